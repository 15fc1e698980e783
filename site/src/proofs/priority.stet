// What follows from favoring the earlier targets.
part of priority

// The first few targets settle which of them are met, whatever comes after them.
pub proof fn later_targets_spoil_nothing(
  shorter: [Target],
  longer: [Target],
  before: Motion,
  after: Motion,
  limits: Limits,
  count: Size,
) {
  require count <= shorter.size <= longer.size
  require every at in 0..count { shorter[at] == longer[at] }
  require favors_earlier(before, shorter, limits) and favors_earlier(after, longer, limits)
  claim gives_up_none(after, before, shorter, count, limits.tolerance)
  claim gives_up_none(before, after, longer, count, limits.tolerance)

  if count > 0 {
    later_targets_spoil_nothing(shorter, longer, before, after, limits, count - 1)
  }
}

// A target that's added last is met just if some motion that was already right meets it too.
pub proof fn the_last_is_met_if_it_can_be(
  targets: [Target],
  longer: [Target],
  chosen: Motion,
  other: Motion,
  limits: Limits,
) {
  require longer.size == targets.size + 1
  require every at in 0..targets.size { targets[at] == longer[at] }
  require favors_earlier(chosen, longer, limits)

  spec added = longer[targets.size]
  claim favors_earlier(chosen, targets, limits)
  claim if favors_earlier(other, targets, limits) and meets(other, added, limits.tolerance) {
    meets(chosen, added, limits.tolerance)
  }

  if favors_earlier(other, targets, limits) {
    later_targets_spoil_nothing(targets, longer, other, chosen, limits, targets.size)
  }
}
