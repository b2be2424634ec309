// The tongue's shape, and the four ways in which it can change. Other code proposes moves, and
// these refuse any that would take it through ice or through itself.
import ./bead { are_touching, fits }
import ./glacier { Glacier }
import ./grid { Point }

pub const max_beads = 72

// The beads go from the mouth to the tip.
pub type Tongue { pub readonly beads: List<Point> }
  claim 1 <= @beads.size <= max_beads
  // The tongue has no gaps, so it can't jump a wall.
  claim every i in 1..@beads.size { are_touching(@beads[i - 1], @beads[i]) }
  // Only neighbors touch, so it can't cross itself.
  claim every j in 0..@beads.size {
    every i in 0..j - 1 { not are_touching(@beads[i], @beads[j]) }
  }
  // Nothing moves the bead that's in the mouth.
  claim every method { @beads[0] == (old @beads)[0] }

pub fn Tongue.new(mouth: Point) -> Tongue { Tongue { beads: [mouth] } }

pub fn Tongue.tip(self) -> Point { @beads[@beads.size - 1] }

pub fn Tongue.is_home(self) -> Bool { @beads.size == 1 }

// Whether a stretch, counted from the tip, is on one of the beads beyond the mouth.
pub spec fn Tongue.is_out(self, stretch: Int) -> Bool { stretch < @beads.size - 1 }

pub spec fn Tongue.is_clear_of(self, glacier: Glacier) -> Bool {
  every i in 0..@beads.size { bead.is_clear(@beads[i], glacier) }
}

pub fn Tongue.overlaps(self, id: grid.CellId) -> Bool { @beads.any(it => bead.overlaps(it, id)) }

// Whether one bead at `place` could stand in for those in `from..to`. That range may be empty.
fn Tongue.has_room(self, place: Point, from: Int, to: Int) -> Bool {
  require 1 <= from <= to <= @beads.size
  claim if result {
    (every i in 0..from { are_touching(@beads[i], place) == (i == from - 1) })
      and every i in to..@beads.size { are_touching(place, @beads[i]) == (i == to) }
  }

  for i in 0..from {
    if are_touching(@beads[i], place) != (i == from - 1) { return false }
  }

  for i in to..@beads.size {
    if are_touching(place, @beads[i]) != (i == to) { return false }
  }

  true
}

// Adds a new tip. This and the next two return false if they had to refuse.
pub fn Tongue.extend(edit self, place: Point, glacier: Glacier) -> Bool {
  claim if old @is_clear_of(glacier) { @is_clear_of(glacier) }
  claim @beads == if result { old @beads + [place] } else { old @beads }

  size = @beads.size
  if size == max_beads or not @has_room(place, size, size) or not fits(place, glacier) {
    return false
  }

  @beads.push(place)
  true
}

// Moves a bead other than the one in the mouth.
pub fn Tongue.shift(edit self, index: Int, place: Point, glacier: Glacier) -> Bool {
  require 1 <= index < @beads.size
  claim if old @is_clear_of(glacier) { @is_clear_of(glacier) }
  claim @beads.size == old @beads.size
  claim every i in 0..@beads.size {
    @beads[i] == if result and i == index { place } else { (old @beads)[i] }
  }

  // A bead can't hop over anything, since it always touches the place that it has left.
  claim are_touching((old @beads)[index], @beads[index])

  if not are_touching(@beads[index], place) { return false }
  if not @has_room(place, index, index + 1) or not fits(place, glacier) { return false }
  @beads[index] = place

  // The links are whole as far as the bead.
  prove every i in 1..index + 1 { are_touching(@beads[i - 1], @beads[i]) }
  true
}

// Takes up slack, by putting one bead in place of the one at `index` and the next.
pub fn Tongue.merge(edit self, index: Int, place: Point, glacier: Glacier) -> Bool {
  require 1 <= index < @beads.size - 1
  claim if old @is_clear_of(glacier) { @is_clear_of(glacier) }

  claim if result {
    @beads == (old @beads)[..index] + [place] + (old @beads)[index + 2..]
  } else {
    @beads == old @beads
  }

  // Neither bead hops, since the new one touches both of the places that they've left.
  claim if result {
    are_touching((old @beads)[index], place) and are_touching((old @beads)[index + 1], place)
  }

  if not (are_touching(@beads[index], place) and are_touching(@beads[index + 1], place)) {
    return false
  }

  if not @has_room(place, index, index + 2) or not fits(place, glacier) { return false }
  _ = @beads.remove(index + 1)
  @beads[index] = place

  // The beads beyond the merge have only been renumbered, so they still touch.
  prove every i in index + 1..@beads.size { @beads[i] == (old @beads)[i + 1] }
  prove every i in 1..index + 1 { are_touching(@beads[i - 1], @beads[i]) }

  // Those before it haven't changed at all.
  prove every i in 0..index { @beads[i] == (old @beads)[i] }
  true
}

// Takes off the tip, unless the tongue is already home.
pub fn Tongue.shorten(edit self) {
  claim @beads == (old @beads)[..max(old @beads.size - 1, 1)]

  if not @is_home() { _ = @beads.pop() }
}
