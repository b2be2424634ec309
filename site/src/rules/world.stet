// The ice, the tongue and its warmth, advancing together. The page's three rules are claimed here.
import ./bead
import ./crumbs
import ./flesh { Flesh, blood_heat, blue_point, degree, fastest_cooling }
import ./glacier { Cell, Glacier, Units, capacity, rime_units }
import ./grid { CellId, Point, cell_count }
import ./heat
import ./lineage
import ./meltwater
import ./motion
import ./tongue { Tongue, max_beads }

pub const ticks_per_second = 60

// The tip melts the ice that's this near to it.
pub const lick_radius = 320

// The cow's breath takes this long to pass each bead of a stuck tongue.
const breath_ticks_per_bead = 14

// A puff of snow lasts this long.
pub const puff_ticks = 40

// Where a cell of a crumb was, and the tick on which it went.
pub data Puff { cell: CellId, tick: Size }

// What the player is asking of the tongue.
pub type Intent = reach(Point) | pull_back

pub type World {
  pub readonly glacier: Glacier,
  pub readonly tongue: Tongue,
  pub readonly flesh: Flesh = Flesh(),
  pub readonly ticks: Size = 0,
  // The cells that the latest tick licked.
  pub readonly licked: List<CellId> = [],
  // These are only for show. They outlast a tick, since a frame can have many.
  pub readonly puffs: List<Puff> = [],
  // Once her tongue sticks, the cow breathes down it until it's home. This is for how long so far.
  breath_ticks: Size? = none,
  // How many ticks each stretch has spent blue and out of the mouth, since it was last warm.
  warnings: ProofOnly<List<Int>> = proof_only(range_list(0, max_beads).map(_ => 0)),
}
  // No part of the tongue is ever in solid ice.
  claim @tongue.is_clear_of(@glacier)
  // Each degree that a stretch has lost below the blue point has taken some ticks of warning.
  claim @warnings.size == max_beads
  claim every stretch in 0..max_beads {
    0 <= @warnings[stretch] <= @ticks
      and @flesh.temperatures[stretch] > blue_point - fastest_cooling * @warnings[stretch]
  }
  // So a frozen stretch has shown blue for over a second and a half, and it's still out to be seen.
  claim every stretch in 0..max_beads {
    if @flesh.temperatures[stretch] <= 0 {
      @warnings[stretch] > ticks_per_second * 3 / 2 and @tongue.is_out(stretch)
    }
  }

// Returns none if the mouth would be in the ice.
pub fn World.new(take glacier: Glacier, mouth: Point, ticks: Size = 0) -> World? {
  claim if result is some(world) {
    every warning in world.warnings { warning == 0 }
  }

  if not bead.fits(mouth, glacier) { return none }
  World { glacier, tongue: Tongue(mouth), ticks }
}

pub spec fn World.is_rested(self) -> Bool {
  @tongue.is_home() and every temperature in @flesh.temperatures { temperature == blood_heat }
}

pub fn World.is_breathing(self) -> Bool { @breath_ticks is not none }

// How many beads her breath has reached.
pub fn World.breath_reach(self) -> Size { (@breath_ticks else 0) / breath_ticks_per_bead }

pub fn World.tick(edit self, intent: Intent) {
  // Melting, running and freezing never change the total units of water.
  claim @glacier.units() == old @glacier.units()

  // Ice melts only while she licks, and beyond the tip's reach only crumbs go.
  claim has_shed_only_crumbs(old @tongue.tip(), @glacier, old @glacier)
  claim if intent == :pull_back { @glacier.has_kept_ice_of(old @glacier) }

  // Refrozen ice is slow, whatever ground it's in.
  claim is_refrozen_ice_slow(@glacier, old @glacier)

  // The tongue's root stays in her mouth.
  claim @tongue.beads[0] == (old @tongue.beads)[0]

  // However many moves a tick makes, each bead still touches the place that it left.
  claim lineage.has_crept(@tongue.beads, old @tongue.beads)

  // A frozen stretch holds the tongue fast, and nothing else can keep it from coming back.
  spec has_frozen = any temperature in old @flesh.temperatures { temperature <= 0 }
  claim if has_frozen { @tongue.beads == old @tongue.beads }
  claim if intent == :pull_back and not has_frozen and not old @tongue.is_home() {
    motion.is_shorter(@tongue, old @tongue)
  }

  // Only a frozen stretch makes her take the tongue out of the player's hands.
  claim if @is_breathing() and not old @is_breathing() {
    any temperature in @flesh.temperatures { temperature <= 0 }
  }

  // She always does then, and hands it back as soon as it's home, but no sooner.
  claim if @flesh.is_stuck() { @is_breathing() }
  claim if @tongue.is_home() { not @is_breathing() }
  claim if old @is_breathing() and not @tongue.is_home() { @is_breathing() }

  // A tongue that's left in her mouth stays there, and stays warm.
  claim if intent == :pull_back and old @is_rested() { @is_rested() }

  // The tongue cools gradually, and the warnings are counted fairly.
  claim @flesh.has_cooled_gently_from(old @flesh)
  claim @ticks == old @ticks + 1 and @warnings == counted(old @warnings, @flesh, @tongue)

  @licked.clear()
  @puffs.retain(puff => @ticks - puff.tick < puff_ticks)
  if not @flesh.is_stuck() {
    if intent is :reach(target) and not @is_breathing() {
      @reach(target)
    } else {
      motion.withdraw(edit @tongue, @glacier)
    }
  }

  proof if lineage.only_tip_moved(@tongue.beads, old @tongue.beads) {
    lineage.tip_creeps(@tongue.beads, old @tongue.beads)
  }

  meltwater.flow(edit @glacier, @ticks)
  refreeze(edit @glacier, @tongue, @ticks)
  @flesh.exchange_heat(heat.gains(@tongue, @glacier, not @licked.is_empty(), @breath_reach()))
  @ticks += 1
  @warnings = proof_only(counted(@warnings, @flesh, @tongue))
  @breath_ticks = @next_breath()
}

// Puts the tongue away for the night.
pub fn World.rest(edit self) {
  claim @is_rested() and @tongue.beads[0] == (old @tongue.beads)[0]
  claim identical(@glacier, old @glacier)

  self = World { glacier: @glacier, tongue: Tongue(@tongue.beads[0]), ticks: @ticks }
}

// Whether each cell that has lost ice has its center within 32 pixels of the tip.
spec fn has_melted_only_near(tip: Point, after: Glacier, before: Glacier) -> Bool {
  every id in 0..cell_count {
    if after.cells[id].ice < before.cells[id].ice {
      grid.center(id).is_within(32 * grid.grains_per_pixel, tip)
    }
  }
}

// Whether each cell that has lost ice is that near, or is in a crumb that the lick has cut loose.
spec fn has_shed_only_crumbs(tip: Point, after: Glacier, before: Glacier) -> Bool {
  every id in 0..cell_count {
    if after.cells[id].ice < before.cells[id].ice {
      grid.center(id).is_within(32 * grid.grains_per_pixel, tip) or is_cut_loose(id, tip, before)
    }
  }
}

// Whether a lick leaves a cell in a crumb that shares a side with a cell which it has cleared.
spec fn is_cut_loose(id: CellId, tip: Point, before: Glacier) -> Bool {
  crumbs.is_in_crumb_by(cleared_by_lick(before, tip), id, once_licked(before, tip))
}

spec fn cleared_by_lick(before: Glacier, tip: Point) -> List<CellId> {
  range_list(0, cell_count)
    .filter(id => before.cells[id].ice > 0 and once_licked(before, tip)[id].ice == 0)
    .map(id => CellId(id))
}

// The cells as a lick leaves them, before any crumb has gone.
spec fn once_licked(before: Glacier, tip: Point) -> List<Cell> {
  range_list(0, cell_count).map(id => {
    cell = before.cells[id]
    is_reached = grid.center(id).is_within(32 * grid.grains_per_pixel, tip)
    if is_reached { thawed(cell, melting_rate(cell)) } else { cell }
  })
}

fn thawed(cell: Cell, most: Units) -> Cell {
  amount = min(most, cell.ice)
  Cell { ..cell, ice: cell.ice - amount, water: cell.water + amount }
}

// Whether no refrozen cell has lost more than one of its last 12 units. Plain old ice has just 12,
// and loses one to each lick.
spec fn is_refrozen_ice_slow(after: Glacier, before: Glacier) -> Bool {
  every id in 0..cell_count {
    if before.cells[id].has_refrozen {
      after.cells[id].ice >= min(before.cells[id].ice, rime_units) - 1
    }
  }
}

// The warnings after one more tick. Time in the mouth doesn't count, since nobody can see it there.
spec fn counted(warnings: [Int], flesh: Flesh, tongue: Tongue) -> List<Int> {
  require warnings.size == max_beads

  range_list(0, max_beads).map(stretch => {
    if flesh.temperatures[stretch] > 12 * degree {
      0
    } else if tongue.is_out(stretch) {
      warnings[stretch] + 1
    } else {
      warnings[stretch]
    }
  })
}

fn World.reach(edit self, target: Point) {
  proved require not @flesh.is_stuck()
  claim @glacier.units() == old @glacier.units()
  claim @tongue.beads[0] == (old @tongue.beads)[0]
  claim lineage.has_crept(@tongue.beads, old @tongue.beads)
  claim has_shed_only_crumbs(old @tongue.tip(), @glacier, old @glacier)
  claim is_refrozen_ice_slow(@glacier, old @glacier)

  // All the old ice of each crumb that the lick cuts loose is gone at once.
  claim every id in 0..cell_count {
    if is_cut_loose(id, old @tongue.tip(), old @glacier)
        and not (old @glacier.cells)[id].has_refrozen {
      @glacier.cells[id].ice == 0
    }
  }

  // Every other cell is just as the lick left it.
  claim every id in 0..cell_count {
    is_cut_loose(id, old @tongue.tip(), old @glacier)
      or @glacier.cells[id] == once_licked(old @glacier, old @tongue.tip())[id]
  }

  @licked = lick(edit @glacier, @tongue.tip())
  cleared = @licked.filter(id => @glacier.cells[id].ice == 0)
  proof crumbs.order_is_no_matter(
    cleared,
    cleared_by_lick(old @glacier, @tongue.tip()),
    @glacier.cells,
  )
  crumbled = shed_crumbs(edit @glacier, cleared, @tongue.tip())
  @puffs.extend(crumbled.map(cell => Puff { cell, tick: @ticks }))
  motion.reach(edit @tongue, target, @glacier)
  motion.slither(edit @tongue, @glacier, @ticks)
}

fn World.next_breath(self) -> Size? {
  if @flesh.is_stuck() or (@is_breathing() and not @tongue.is_home()) {
    (@breath_ticks else 0) + 1
  } else {
    none
  }
}

// How many units a lick melts in a tick. Refrozen ice can hold three times as many as rime. It has
// to be thinned to rime first, so it's slower.
fn melting_rate(cell: Cell) -> Units {
  if cell.ground == :rock { return 0 }
  if cell.is_old_salt() { return 6 }
  if cell.ice > rime_units { 2 } else { 1 }
}

// Melts the ice around the tip, and returns the cells that had some.
fn lick(edit glacier: Glacier, tip: Point) -> List<CellId> {
  claim glacier.units() == old glacier.units()
  claim glacier.is_as_open_as(old glacier)
  claim has_melted_only_near(tip, glacier, old glacier)
  claim glacier.cells == once_licked(old glacier, tip)
  claim every id in 0..cell_count {
    result.has(id)
      == (grid.center(id).is_within(lick_radius, tip) and (old glacier.cells)[id].ice > 0)
  }

  claim is_refrozen_ice_slow(glacier, old glacier)
  claim every id in result {
    if (old glacier.cells)[id].ground == :plain {
      glacier.cells[id].ice < (old glacier.cells)[id].ice
    }
  }

  icy = grid.cells_within(lick_radius, tip).filter(id => glacier.cells[id].ice > 0)
  for done, id in icy {
    invariant every i in done..icy.size { glacier.cells[icy[i]] == (old glacier.cells)[icy[i]] }
    invariant every i in 0..done {
      glacier.cells[icy[i]] == once_licked(old glacier, tip)[icy[i]]
    }

    invariant every other in 0..cell_count {
      icy.has(other) or glacier.cells[other] == (old glacier.cells)[other]
    }

    glacier.melt(id, melting_rate(glacier.cells[id]))
  }

  prove every id in 0..cell_count { glacier.cells[id] == once_licked(old glacier, tip)[id] }
  icy
}

// Melts the crumbs beside the cells that a lick has just cleared, and returns the cells that went.
fn shed_crumbs(edit glacier: Glacier, cleared: [CellId], tip: Point) -> List<CellId> {
  claim glacier.units() == old glacier.units()
  claim glacier.is_as_open_as(old glacier)
  claim every id in 0..cell_count {
    if crumbs.is_in_crumb_by(cleared, id, old glacier.cells) and can_crumble(id, old glacier, tip) {
      glacier.cells[id].ice == 0
    } else {
      glacier.cells[id] == (old glacier.cells)[id]
    }
  }

  falling = crumbs.next_to(cleared, glacier).filter(id => can_crumble(id, glacier, tip))
  for done, id in falling {
    invariant every i in 0..done { glacier.cells[falling[i]].ice == 0 }
    invariant every other in 0..cell_count {
      falling.has(other) or glacier.cells[other] == (old glacier.cells)[other]
    }

    glacier.melt(id, capacity)
  }

  falling
}

// Refrozen ice is slow even in a crumb. A tick can take its last unit, but not if the lick has just
// taken another.
fn can_crumble(id: CellId, glacier: Glacier, tip: Point) -> Bool {
  cell = glacier.cells[id]
  not cell.has_refrozen or (cell.ice == 1 and not grid.center(id).is_within(lick_radius, tip))
}

// New ice closes in right up to the tongue's body, but leaves the cells that it's lying in.
fn refreeze(edit glacier: Glacier, tongue: Tongue, tick: Size) {
  claim glacier.units() == old glacier.units()
  claim if tongue.is_clear_of(old glacier) { tongue.is_clear_of(glacier) }
  claim glacier.has_kept_ice_of(old glacier)

  // New ice is never thinner than the old.
  claim every id in 0..cell_count {
    glacier.cells[id] == (old glacier.cells)[id] or glacier.cells[id].ice >= rime_units
  }

  for id in meltwater.due_to_freeze(glacier, tick) {
    invariant every other in 0..cell_count {
      glacier.cells[other].units() == (old glacier.cells)[other].units()
    }

    is_by_the_tip = grid.center(id).is_within(lick_radius, tongue.tip())
    if not is_by_the_tip and not tongue.overlaps(id) { glacier.freeze(id) }
  }
}
