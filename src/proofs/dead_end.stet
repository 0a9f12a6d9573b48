// Why a set of arrangements that no step leaves has all that can be reached.
part of dead_end

// Each step of the group's first few pieces leads to an arrangement that's been found.
spec fn leads_within(
  start: Stage,
  group: [Int],
  notches: [Int],
  count: Int,
  found: Set<List<Int>>,
) -> Bool {
  every index in 0..count {
    (after_step(start, group, notches, index, 1) is not some(next) or found.has(next))
      and (after_step(start, group, notches, index, -1) is not some(back) or found.has(back))
  }
}

proof fn stays_within(
  start: Stage,
  group: [Int],
  found: Set<List<Int>>,
  path: [List<Int>],
  at: Int,
) {
  require is_path(start, group, path), found.has(path[0]), 0 <= at < path.size
  require every it in found { leads_within(start, group, it, group.size, found) }
  decreases at
  claim found.has(path[at])

  if at > 0 { stays_within(start, group, found, path, at - 1) }
}
