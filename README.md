# Hoops in Step

Pin formations, such as a wave or a three-armed star, to a timeline. The page finds a steady speed and a starting phase for each hoop, so that the hoops drift apart and snap into those figures on cue. It plays the loop, and makes a contact sheet of its most orderly moments.

It's HTML and SVG, written in Stet. Stet's pages are experimental, and this one has only been tried in Chromium.

    stet run --watch    # serves it, and prints its address
    stet test           # needs Node 22.15 or later, and Chromium
    stet prove

## Using it

- **Pick a formation,** and it's pinned to the beat that suits it best. A green dot marks those that fit somewhere.
- **Drag a pin,** or use its arrow keys (Shift moves ten beats) and Delete. Green on the timeline shows where it fits. A pin can also be turned or mirrored.
- **A missed pin turns amber.** Press it to see where each hoop should have been, and any one change that would mend it.
- **Motion** sets the allowed speeds, the tolerance, the number of hoops and the loop's length. Rings, Petals and Rows are three drawings of the same motion.
- **Download** the contact sheet or the animated loop as SVG, or copy a link to it. The design is saved in the browser. K plays and pauses, and Ctrl+Z undoes.

Steady motion is strict. Two formations can nearly always share a loop, but a third fits on few beats, or none. Stars and spirals go together easily, and waves and hearts don't.

## The rules

1. Every hoop returns exactly to its starting phase after one loop.
2. Among the allowed speeds that meet all the appointments, each hoop takes the slowest.
3. If none does, the page shows the miss and leaves the appointment unchanged.

The brief left these open, and this is what was decided.

- A loop has 120 beats, and holds up to 8 pins, one to a beat. A speed is whole turns in a loop, up to 60 either way, and a starting phase is whole degrees.
- A formation gives each hoop one place. A hoop meets a pin if it's within the tolerance of that place, which is 5° at first. Set it to 0° for exact figures.
- "Slowest" ignores direction, and clockwise wins a tie.
- A hoop's start is centered on the pins that it meets: it makes the worst error among them as small as it can be. If two starts do, it's the one that's truer to the oldest of those pins.
- A hoop that can't meet every pin favors those that have gone longest without a change, so the pin that was changed last takes the miss. The others fare as they would without it. So changing or removing a pin can let in one that it had kept out, and that one may then keep out a newer pin.
- After a miss, a hoop takes the closest of the speeds that meet the rest. "Closest" adds up the degrees from every pin, met or missed, with each speed judged from its centered start. A tie goes to the slower, and then to clockwise. Another start may give a smaller sum, but it would blur the figures that work for one that still wouldn't.
- A beat's order measures how smoothly the hoops line up in one to six arms. The sheet looks only at whole beats, shows each figure once, and has up to 12 frames with at least 50% order.

## What's proved

- A hoop's phase at the end of the loop is its starting phase, and it moves by the same amount at every tick, including where the loop starts over. On each beat it's where the search took it to be (motion.stet).
- Each hoop's speed is in the allowed range. If any allowed speed, from any start, meets every pin, then the hoop meets every pin, and no slower allowed speed does (plan.stet).
- If a hoop can meet its first few targets together, it does, whatever comes after them (choice.stet). That pins reach it in the right order is only tested.
- A pin's list of misses has just the hoops that are out of place, with where each is and where it should be (plan.stet).
- Adding, changing or removing a pin alters no other. A pin is refused just when its beat is taken or the timeline is full (pins.stet). The search only reads the pins, which the compiler enforces.
- A beat is left off the sheet only if it has under 50% order, or its figure is there at least as orderly, or the sheet is full of moments at least as orderly (frames.stet).

The proofs are about calls that return. The search for a hoop's motion is also proved not to panic.

## What's only tested

The formations' shapes, the measure of order and the figures' names, the tie between directions, the closest speed after a miss, the green marks and the offered remedies. So is all that the page draws and does: playback, dragging, undo, saving, links and the downloads. The animated SVG follows each turn in 72 straight steps, so it's a close copy of the motion and not an exact one.

## The code

It's in site/src. The rules are in motion, limits, search, choice, formations, pins, plan, leeway, remedies, order and frames. The state is in studio, playback, pinning, dragging and opening, and the views start at app.stet.

The page uses Stet's look, icons, tabs, menus, toasts, tooltips, shortcuts, range slider, data table and undo. A pin's own keys aren't in widgets/shortcuts, since they act on whichever pin has the focus. Pins aren't dragged by extra/sortable, which puts rows in order and can't leave one on a beat.
