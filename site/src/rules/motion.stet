// How the tongue tries to move. Each move is only a proposal, which tongue.stet may refuse.
// Distances here are in pixels, and speeds in pixels a tick.
import ./bead { are_touching }
import ./glacier { Glacier }
import ./grid { Point, Vector, vector }
import ./heat
import ./lineage { only_tip_moved }
import ./tongue { Tongue }

const reaching_speed = 6.0
const withdrawing_speed = 11.0

// Where the way ahead is blocked, the tip feels to each side by these angles, in radians. That
// slides it along tunnels and into salty veins.
const swerves = [0.0, 0.45, -0.45, 0.9, -0.9]

// Moves the tip a step toward `target`.
pub fn reach(edit tongue: Tongue, target: Point, glacier: Glacier) {
  claim if old tongue.is_clear_of(glacier) { tongue.is_clear_of(glacier) }
  claim tongue.beads[0] == (old tongue.beads)[0]
  claim only_tip_moved(tongue.beads, old tongue.beads)

  tip = tongue.tip()
  way = target.pixels() - tip.pixels()
  direction = way.normalize() else return

  // The tongue can't fold over or cross itself, so it backs up where it would have to.
  if direction.dot(heading(tongue)) < -0.45 or is_body_nearer(tongue, target) {
    if way.length() > withdrawing_speed { withdraw(edit tongue, glacier) }
    return
  }

  for angle in swerves {
    invariant tongue.beads == old tongue.beads

    stride = min(way.length(), reaching_speed) * (1.0 - 0.6 * angle.abs())
    place = Point.near(tip.pixels() + direction.rotate(vector(angle.cos(), angle.sin())) * stride)
    if not tongue.is_home() and tongue.shift(tongue.beads.size - 1, place, glacier) { return }
    if tongue.extend(place, glacier) { return }
  }
}

fn is_body_nearer(tongue: Tongue, target: Point) -> Bool {
  from_tip = (target.pixels() - tongue.tip().pixels()).length()
  tongue.beads.any(place => (target.pixels() - place.pixels()).length() < from_tip - 16.0)
}

// The way that the tip points, or zero while the tongue is home.
pub fn heading(tongue: Tongue) -> Vector {
  behind = tongue.beads[max(tongue.beads.size - 3, 0)]
  (tongue.tip().pixels() - behind.pixels()).normalize_or_zero()
}

// Whether `after` has fewer beads than `before`, or as many with the last one drawn in.
pub spec fn is_shorter(after: Tongue, before: Tongue) -> Bool {
  after.beads.size < before.beads.size
    or (after.beads.size == before.beads.size and tip_link(after) < tip_link(before))
}

spec fn tip_link(tongue: Tongue) -> Int {
  tongue.beads[max(tongue.beads.size - 2, 0)].distance_squared(tongue.tip())
}

// Draws the tongue in along its own path. Refrozen ice slows that, but can't stop it.
pub fn withdraw(edit tongue: Tongue, glacier: Glacier) {
  claim if old tongue.is_clear_of(glacier) { tongue.is_clear_of(glacier) }
  claim tongue.beads[0] == (old tongue.beads)[0]
  claim only_tip_moved(tongue.beads, old tongue.beads)
  claim old tongue.is_home() or is_shorter(tongue, old tongue)

  if tongue.is_home() { return }
  last = tongue.beads.size - 1
  (behind, tip) = (tongue.beads[last - 1], tongue.tip())
  place = step_toward(tip, behind, speed_home(tongue, glacier))
  is_nearer = 0 < behind.distance_squared(place) < behind.distance_squared(tip)
  if not (is_nearer and tongue.shift(last, place, glacier)) { tongue.shorten() }
}

fn speed_home(tongue: Tongue, glacier: Glacier) -> F64 {
  grips = tongue.beads.count(place => heat.is_gripped(place, glacier))
  withdrawing_speed / F64(1 + min(grips, 5))
}

fn step_toward(from: Point, to: Point, distance: F64) -> Point {
  way = to.pixels() - from.pixels()
  Point.near(from.pixels() + way.normalize_or_zero() * min(distance, way.length()))
}

// Lets the tongue's body ripple, sag and pull taut round the tunnel's bends.
pub fn slither(edit tongue: Tongue, glacier: Glacier, tick: Size) {
  claim if old tongue.is_clear_of(glacier) { tongue.is_clear_of(glacier) }
  claim tongue.beads[0] == (old tongue.beads)[0]

  // It moves each bead once and leaves the tip, so nothing hops even if the tip has just moved.
  claim every earlier: Tongue {
    if only_tip_moved(old tongue.beads, earlier.beads) {
      lineage.has_crept(tongue.beads, earlier.beads)
    }
  }

  spec var sources: List<Int> = [0, 1]
  var index = 1
  while index < tongue.beads.size - 1 {
    // The beads before `index` have each moved once, and the rest are where they were.
    invariant sources.size == index + 1
      and lineage.is_partway(sources, tongue.beads, old tongue.beads)

    spec before = tongue.beads
    settle(edit tongue, index, glacier, tick)
    proof lineage.goes_on(sources, tongue.beads, before, old tongue.beads)
    index += 1
    spec sources = sources + [index + old tongue.beads.size - tongue.beads.size]
  }

  prove every earlier: Tongue {
    if only_tip_moved(old tongue.beads, earlier.beads) {
      lineage.has_crept(tongue.beads, earlier.beads)
    }
  } by {
    lineage.finishes(sources, tongue.beads, old tongue.beads, earlier.beads)
  }
}

// Moves one bead of the body, and merges it with the next if they've bunched up.
fn settle(edit tongue: Tongue, index: Int, glacier: Glacier, tick: Size) {
  require 1 <= index < tongue.beads.size - 1
  claim if old tongue.is_clear_of(glacier) { tongue.is_clear_of(glacier) }
  claim tongue.beads[0] == (old tongue.beads)[0]
  claim lineage.only_bead_moved(index, tongue.beads, old tongue.beads)

  start = tongue.beads[index]
  _ = tongue.shift(index, eased(tongue, index, glacier, tick), glacier)
  if index + 2 < tongue.beads.size and is_slack(tongue, index) {
    between = Point.near(tongue.beads[index].pixels().mix(tongue.beads[index + 1].pixels(), 0.5))

    // The shift and the merge mustn't add up to a hop.
    if are_touching(start, between) { _ = tongue.merge(index, between, glacier) }
  }
}

// Where a bead goes when its neighbors pull on it, and a wave passes down the tongue.
fn eased(tongue: Tongue, index: Int, glacier: Glacier, tick: Size) -> Point {
  (before, after) = (tongue.beads[index - 1].pixels(), tongue.beads[index + 1].pixels())
  sideways = (after - before).normalize_or_zero().perpendicular()
  ripple = sideways * 0.35 * (F64(index) * 0.6 - F64(tick) * 0.11).sin()

  // It sinks in a pool. Otherwise it would pull clear of every dip before the water froze.
  place = tongue.beads[index]
  sag = vector(0.0, if glacier.cells[place.cell()].water > 0 { 0.7 } else { 0.08 })
  Point.near(place.pixels().mix(before.mix(after, 0.5), 0.14) + ripple + sag)
}

// Whether the three links around a bead and the next have bunched into the length of two.
fn is_slack(tongue: Tongue, index: Int) -> Bool {
  (tongue.beads[index + 2].pixels() - tongue.beads[index - 1].pixels()).length() < 36.0
}
