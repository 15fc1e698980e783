// What follows from favoring the targets of higher rank.
part of priority

// The first few targets settle which of them are met, whatever comes after them.
pub proof fn lower_targets_spoil_nothing(
  shorter: [Target],
  longer: [Target],
  before: Motion,
  after: Motion,
  limits: Limits,
  count: Size,
) {
  require count <= shorter.size <= longer.size
  require every at in 0..count { shorter[at] == longer[at] }
  require favors_higher(before, shorter, limits) and favors_higher(after, longer, limits)
  claim gives_up_none(after, before, shorter, count, limits.tolerance)
  claim gives_up_none(before, after, longer, count, limits.tolerance)

  if count > 0 {
    lower_targets_spoil_nothing(shorter, longer, before, after, limits, count - 1)
  }
}
