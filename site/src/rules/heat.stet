// What warms the tongue and what chills it. Amounts are thousandths of a degree in a tick.
import ./bead
import ./glacier { Glacier, rime_units }
import ./grid { Point }
import ./tongue { Tongue, max_beads }

const mouth_gain = 900
const breath_gain = 250

const air_loss = 24
const water_loss = 22
const grip_loss = 30
const licking_loss = 24

// The work of melting ice is felt this many stretches back from the tip.
const licking_stretches = 6

// Ice that's this near to a bead's center is pressing on it.
const grip_radius = bead.radius + grid.cell_size

// Whether meltwater has refrozen around a bead.
pub fn is_gripped(place: Point, glacier: Glacier) -> Bool {
  around = grid.cells_within(grip_radius, place)
  around.count(id => glacier.is_solid(id) and glacier.cells[id].has_refrozen) >= 3
}

// What each stretch gains in a tick, starting from the tip. `breath_reach` is how many beads the
// cow's breath is warming, starting from her mouth.
pub fn gains(tongue: Tongue, glacier: Glacier, is_melting: Bool, breath_reach: Size) -> List<Int> {
  claim result.size == max_beads
  claim every stretch in 0..max_beads { tongue.is_out(stretch) or result[stretch] > 0 }

  List.filled_by(max_beads, stretch => {
    index = tongue.beads.size - 1 - stretch
    if index <= 0 { return mouth_gain }
    if index < breath_reach { return breath_gain }
    -loss_at(tongue.beads[index], glacier) - (if is_melting { loss_to_melting(stretch) } else { 0 })
  })
}

fn loss_at(place: Point, glacier: Glacier) -> Int {
  cell = glacier.cells[place.cell()]
  var loss = air_loss + cell.chill
  if cell.water >= rime_units { loss += water_loss }
  if is_gripped(place, glacier) { loss += grip_loss }
  loss
}

fn loss_to_melting(stretch: Int) -> Int {
  licking_loss * max(licking_stretches - stretch, 0) / licking_stretches
}
