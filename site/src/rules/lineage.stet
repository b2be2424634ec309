// Follows each bead through a tick, to say that none of them hops. This is only for proofs.
import ./bead { are_touching }
import ./grid { Point }
import ./tongue { max_beads }

// Whether each bead of `after` touches the place, or the two places, that it came from in `before`.
pub spec fn has_crept(after: [Point], before: [Point]) -> Bool {
  any sources: List<Int> { is_lineage(sources, after, before) }
}

// A merge renumbers the beads beyond it, so `sources` says which is which. Bead i came from those
// in `sources[i]..sources[i + 1]`. So they stay in order, and only a tip can be gained or lost.
spec fn is_lineage(sources: [Int], after: [Point], before: [Point]) -> Bool {
  sources.size == after.size + 1
    and sources[0] == 0
    and before.size - 1 <= sources[after.size] <= before.size + 1
    and every i in 0..after.size { came_from(after[i], sources[i], sources[i + 1], before) }
}

spec fn came_from(bead: Point, from: Int, to: Int, before: [Point]) -> Bool {
  1 <= to - from <= 2 and touches_place(bead, from, before) and touches_place(bead, to - 1, before)
}

// A new tip has the number after the old tip's, and starts from the old tip's place.
spec fn touches_place(bead: Point, number: Int, before: [Point]) -> Bool {
  before.size > 0 and number >= 0 and are_touching(before[min(number, before.size - 1)], bead)
}

// Whether at most the tip has changed: by a step, or by a bead more or less.
pub spec fn only_tip_moved(after: [Point], before: [Point]) -> Bool {
  after.size > 0
    and before.size - 1 <= after.size <= before.size + 1
    and touches_place(after[after.size - 1], after.size - 1, before)
    and every i in 0..after.size - 1 { after[i] == before[i] }
}

// Whether at most one bead of the body has changed: by a step, or by merging with the next.
pub spec fn only_bead_moved(index: Int, after: [Point], before: [Point]) -> Bool {
  merges = before.size - after.size
  0 <= merges <= 1
    and 1 <= index < after.size - 1
    and came_from(after[index], index, index + 1 + merges, before)
    and (every i in 0..index { after[i] == before[i] })
    and every i in index + 1..after.size { after[i] == before[i + merges] }
}

// Whether the first beads have moved as `sources` says, and the rest have only been renumbered.
pub spec fn is_partway(sources: [Int], now: [Point], start: [Point]) -> Bool {
  done = sources.size - 1
  merges = start.size - now.size
  1 <= now.size <= start.size <= max_beads
    and 1 <= done <= max(now.size - 1, 1)
    and sources[0] == 0
    and sources[1] == 1
    and sources[done] == done + merges
    and (every i in 0..done { sources[i + 1] <= done + merges })
    and (every i in 0..done { came_from(now[i], sources[i], sources[i + 1], start) })
    and now[0] == start[0]
    and every i in done..now.size { now[i] == start[i + merges] }
}

pub proof fn goes_on(sources: [Int], after: [Point], before: [Point], start: [Point]) {
  require is_partway(sources, before, start) and only_bead_moved(sources.size - 1, after, before)
  claim is_partway(sources + [sources.size + start.size - after.size], after, start)
}

// The tip moved from `earlier` to `start`, and then each bead of the body did.
pub proof fn finishes(sources: [Int], now: [Point], start: [Point], earlier: [Point]) {
  require only_tip_moved(start, earlier)
  require is_partway(sources, now, start) and sources.size >= now.size
  claim has_crept(now, earlier)

  // The loop stops short of the tip, which is its own source.
  if now.size > 1 { prove is_lineage(sources + [start.size], now, earlier) }
}

pub proof fn tip_creeps(after: [Point], before: [Point]) {
  require after.size <= max_beads
  require only_tip_moved(after, before)
  claim has_crept(after, before)

  prove is_lineage(range_list(0, after.size + 1), after, before)
}
