.speeds {
  display: grid;
  grid-template-columns: repeat(auto-fit, minmax(min(100%, 26rem), 1fr));
  align-items: center;
  gap: 2rem;
}

.speed-bars { width: 100%; max-height: 22rem; stroke-width: 1.5; }
.speed-bars line { stroke-opacity: 0.45; }
.speed-bars .axis { stroke: #8185bd; }
.speed-bars circle { fill: var(--night); }
.speed-bars text { fill: var(--muted-foreground); stroke: none; font-size: 10px; text-anchor: middle; }
.missed { color: var(--missed); white-space: normal; }

/* On a phone, the table's last column takes what width is left, and wraps. */
@media (max-width: 26rem) {
  .speeds :global(table) { min-width: 0; }
  .speeds :global(tr > :last-child) { padding-inline: 0.75rem 0; }
}
