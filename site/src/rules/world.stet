// The ice, the tongue and its warmth, advancing together. The main promises come first, as the
// claims on World and on World.tick. The steps that prove them are in the functions further down.
import ./bead
import ./crumbs { has_shed_only_crumbs, is_cut_loose }
import ./flesh { Flesh, blood_heat }
import ./glacier { Glacier }
import ./grid { CellId, Point, cell_count }
import ./heat
import ./licking { cleared_by_lick, is_refrozen_ice_slow, once_licked }
import ./lineage
import ./meltwater
import ./motion
import ./tongue { Tongue, max_beads }
import ./warnings { counted, explain_the_cold }

pub const ticks_per_second = 60

// The cow's breath takes this long to pass each bead of a stuck tongue.
const breath_ticks_per_bead = 14

// A puff of snow lasts this long.
pub const puff_ticks = 40

// Where a cell of a crumb was, and the tick on which it went.
pub data Puff { cell: CellId, tick: Size }

// What the player is asking of the tongue.
pub type Intent = reach(Point) | pull_back

pub type World {
  pub readonly glacier: Glacier,
  pub readonly tongue: Tongue,
  pub readonly flesh: Flesh = Flesh(),
  pub readonly ticks: Size = 0,
  // The cells that the latest tick licked.
  pub readonly licked: List<CellId> = [],
  // These are only for show. They outlast a tick, since a frame can have many.
  pub readonly puffs: List<Puff> = [],
  // Once her tongue sticks, the cow breathes down it until it's home. This is for how long so far.
  breath_ticks: Size? = none,
  // How many ticks each stretch has spent blue and out of the mouth, since it was last warm.
  warnings: ProofOnly<List<Int>> = proof_only(range_list(0, max_beads).map(_ => 0)),
}
  // No part of the tongue is ever in solid ice.
  claim @tongue.is_clear_of(@glacier)
  // A frozen stretch has shown blue for over a second and a half, and it's still out to be seen.
  claim @warnings.size == max_beads
  claim every stretch in 0..max_beads {
    if @flesh.temperatures[stretch] <= 0 {
      @warnings[stretch] > ticks_per_second * 3 / 2 and @tongue.is_out(stretch)
    }
  }
  // That follows from this.
  claim explain_the_cold(@warnings, @flesh, @ticks)

pub fn World.tick(edit self, intent: Intent) {
  // Melting, running and freezing never change the total units of water.
  claim @glacier.units() == old @glacier.units()

  // Ice melts only while she licks, and beyond the tip's reach only crumbs go.
  claim has_shed_only_crumbs(old @tongue.tip(), @glacier, old @glacier)
  claim if intent == :pull_back { @glacier.has_kept_ice_of(old @glacier) }

  // Refrozen ice is slow, whatever ground it's in.
  claim is_refrozen_ice_slow(@glacier, old @glacier)

  // The tongue's root stays in her mouth, and each bead still touches the place that it left.
  claim @tongue.beads[0] == (old @tongue.beads)[0]
  claim lineage.has_crept(@tongue.beads, old @tongue.beads)

  // A frozen stretch holds the tongue fast, and nothing else can keep it from coming back.
  spec has_frozen = any temperature in old @flesh.temperatures { temperature <= 0 }
  claim if has_frozen { @tongue.beads == old @tongue.beads }
  claim if intent == :pull_back and not has_frozen and not old @tongue.is_home() {
    motion.is_shorter(@tongue, old @tongue)
  }

  // Only a frozen stretch makes her take the tongue out of the player's hands.
  claim if @is_breathing() and not old @is_breathing() {
    any temperature in @flesh.temperatures { temperature <= 0 }
  }

  // She always does then, and hands it back as soon as it's home, but no sooner.
  claim if @flesh.is_stuck() { @is_breathing() }
  claim if @tongue.is_home() { not @is_breathing() }
  claim if old @is_breathing() and not @tongue.is_home() { @is_breathing() }

  // A tongue that's left in her mouth stays there, and stays warm.
  claim if intent == :pull_back and old @is_rested() { @is_rested() }

  // The tongue cools gradually, and the warnings are counted fairly.
  claim @flesh.has_cooled_gently_from(old @flesh)
  claim @ticks == old @ticks + 1 and @warnings == counted(old @warnings, @flesh, @tongue)

  @licked.clear()
  @puffs.retain(puff => @ticks - puff.tick < puff_ticks)
  @obey(intent)
  meltwater.flow(edit @glacier, @ticks)
  meltwater.refreeze(edit @glacier, @tongue, @ticks)
  @flesh.exchange_heat(heat.gains(@tongue, @glacier, not @licked.is_empty(), @breath_reach()))
  @ticks += 1
  @warnings = proof_only(counted(@warnings, @flesh, @tongue))
  @breath_ticks = @next_breath()
}

// Returns none if the mouth would be in the ice.
pub fn World.new(take glacier: Glacier, mouth: Point, ticks: Size = 0) -> World? {
  claim if result is some(world) {
    every warning in world.warnings { warning == 0 }
  }

  if not bead.fits(mouth, glacier) { return none }
  World { glacier, tongue: Tongue(mouth), ticks }
}

// Puts the tongue away for the night.
pub fn World.rest(edit self) {
  claim @is_rested() and @tongue.beads[0] == (old @tongue.beads)[0]
  claim identical(@glacier, old @glacier)

  self = World { glacier: @glacier, tongue: Tongue(@tongue.beads[0]), ticks: @ticks }
}

pub spec fn World.is_rested(self) -> Bool {
  @tongue.is_home() and every temperature in @flesh.temperatures { temperature == blood_heat }
}

pub fn World.is_breathing(self) -> Bool { @breath_ticks is not none }

// How many beads her breath has reached.
pub fn World.breath_reach(self) -> Size { (@breath_ticks else 0) / breath_ticks_per_bead }

// Does what the player asks, unless the tongue is stuck or she's breathing it home.
fn World.obey(edit self, intent: Intent) {
  if not @flesh.is_stuck() {
    if intent is :reach(target) and not @is_breathing() {
      @reach(target)
    } else {
      motion.withdraw(edit @tongue, @glacier)
    }
  }

  proof if lineage.only_tip_moved(@tongue.beads, old @tongue.beads) {
    lineage.tip_creeps(@tongue.beads, old @tongue.beads)
  }
}

// Licks, sheds the crumbs, and moves the tongue. It claims exactly what becomes of each cell.
fn World.reach(edit self, target: Point) {
  proved require not @flesh.is_stuck()
  claim @glacier.units() == old @glacier.units()
  claim @tongue.beads[0] == (old @tongue.beads)[0]
  claim lineage.has_crept(@tongue.beads, old @tongue.beads)
  claim has_shed_only_crumbs(old @tongue.tip(), @glacier, old @glacier)
  claim is_refrozen_ice_slow(@glacier, old @glacier)

  // All the old ice of each crumb that the lick cuts loose is gone at once.
  claim every id in 0..cell_count {
    if is_cut_loose(id, old @tongue.tip(), old @glacier)
        and not (old @glacier.cells)[id].has_refrozen {
      @glacier.cells[id].ice == 0
    }
  }

  // Every other cell is just as the lick left it.
  claim every id in 0..cell_count {
    is_cut_loose(id, old @tongue.tip(), old @glacier)
      or @glacier.cells[id] == once_licked(old @glacier, old @tongue.tip())[id]
  }

  @licked = licking.lick(edit @glacier, @tongue.tip())
  cleared = @licked.filter(id => @glacier.cells[id].ice == 0)
  proof crumbs.order_is_no_matter(
    cleared,
    cleared_by_lick(old @glacier, @tongue.tip()),
    @glacier.cells,
  )
  crumbled = crumbs.shed(edit @glacier, cleared, @tongue.tip())
  @puffs.extend(crumbled.map(cell => Puff { cell, tick: @ticks }))
  motion.reach(edit @tongue, target, @glacier)
  motion.slither(edit @tongue, @glacier, @ticks)
}

fn World.next_breath(self) -> Size? {
  if @flesh.is_stuck() or (@is_breathing() and not @tongue.is_home()) {
    (@breath_ticks else 0) + 1
  } else {
    none
  }
}
