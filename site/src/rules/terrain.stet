// Makes a glacier from its design. Distances here are in pixels.
import random
import extra/perlin { Noise }
import ./designs { GlacierNumber, Site, design }
import ./glacier { Cell, Chill, Glacier, rime_units }
import ./god
import ./grid { CellId, Point, Vector, vector }
import ./world { World }

pub const mouth = Point { x: 2620, y: 2160 }

// A vein is a little wider than the tongue.
const vein_radius = 15.0

pub data Circle { middle: Vector, radius: F64 }

type Veins = winding(Noise) | drawn(List<List<Vector>>)

pub type Terrain {
  pub readonly number: GlacierNumber,
  pub readonly cold_pockets: List<Circle>,
  // Caves below the god, into which meltwater can be drained.
  pub readonly hollows: List<Circle>,
  pub readonly boulders: List<Circle> = [],
  veins: Veins,
  roughness: Noise,
}

pub fn Terrain.new(number: GlacierNumber) -> Terrain {
  if number == 1 { return first_terrain() }
  plan = design(number)
  Terrain {
    number,
    cold_pockets: circles(plan.cold_pockets),
    hollows: circles(plan.hollows),
    boulders: circles(plan.boulders),
    veins: :drawn(plan.veins.map(corners => corners.map(((x, y)) => vector(F64(x), F64(y))))),
    roughness: Noise { grid_spacing: 130.0, seed: u64(number), octaves: 2 },
  }
}

fn circles(sites: [Site]) -> List<Circle> {
  sites.map(((x, y, radius)) => Circle { middle: vector(F64(x), F64(y)), radius: F64(radius) })
}

// The first glacier moves these about a little. They leave a warm way to his hair, to learn on.
const pocket_sites = [
  (470.0, 340.0), (690.0, 390.0), (345.0, 535.0), (560.0, 520.0), (790.0, 570.0),
]

const hollow_sites = [(240.0, 565.0), (440.0, 625.0), (640.0, 672.0)]

fn first_terrain() -> Terrain {
  var rng = random.new(1)
  Terrain {
    number: 1,
    cold_pockets: scatter(pocket_sites, 38.0, edit rng),
    hollows: scatter(hollow_sites, 8.0, edit rng),
    veins: :winding(Noise { grid_spacing: 400.0, seed: rng.next(), octaves: 2, gain: 0.2 }),
    roughness: Noise { grid_spacing: 130.0, seed: rng.next(), octaves: 2 },
  }
}

fn scatter(sites: [(F64, F64)], spread: F64, edit rng: random.Rng) -> List<Circle> {
  var scattered = List<Circle>()
  for (x, y) in sites {
    offset = vector(rng.float() - 0.5, rng.float() - 0.5) * 2.0 * spread
    scattered.push(Circle { middle: vector(x, y) + offset, radius: 62.0 + 22.0 * rng.float() })
  }

  scattered
}

// Where the first dawn says to press.
pub fn Terrain.first_lick(self) -> Vector {
  (x, y) = design(@number).first_lick
  vector(F64(x), F64(y))
}

pub fn Terrain.world(self) -> World {
  claim result.tongue.beads == [mouth] and result.is_rested()
  claim result.ticks == 0 and not result.is_breathing()

  World(Glacier(id => @cell_at(id)), mouth) else panic("the mouth is above the ice")
}

fn Terrain.cell_at(self, id: CellId) -> Cell {
  at = grid.center(id).pixels()
  if @is_boulder(at) { return Cell { ground: :rock } }
  bump = @roughness.sample(at.x, at.y)
  if at.y < 256.0 + 9.0 * bump { return Cell {} }
  if is_rock(at, bump) { return Cell { ground: :rock } }

  chill = @chill_at(at)
  if @hollows.any(hollow => is_in_hollow(at, hollow, bump)) and not god.lies_behind(id) {
    return Cell { chill }
  }

  Cell { ice: rime_units, chill, ground: if @is_salty(at) { :salt } else { :plain } }
}

fn Terrain.is_salty(self, at: Vector) -> Bool {
  match @veins {
    :winding(noise) => is_near_zero(at, noise)
    :drawn(veins) => veins.any(corners => is_near_line(at, corners))
  }
}

// Allowing for the noise's slope keeps a vein an even width.
fn is_near_zero(at: Vector, noise: Noise) -> Bool {
  here = noise.sample(at.x, at.y)
  slope = vector(noise.sample(at.x + 1.0, at.y) - here, noise.sample(at.x, at.y + 1.0) - here)
  here.abs() < vein_radius * slope.length()
}

fn is_near_line(at: Vector, corners: [Vector]) -> Bool {
  for i in 1..corners.size {
    (offset, way) = (at - corners[i - 1], corners[i] - corners[i - 1])
    along = (offset.dot(way) / way.dot(way)).clamp(0.0, 1.0)
    if (offset - way * along).length() < vein_radius { return true }
  }

  false
}

fn Terrain.is_boulder(self, at: Vector) -> Bool {
  @boulders.any(boulder => (at - boulder.middle).length() < boulder.radius)
}

// The ice lies in a bowl of rock, with steep sides and a flat floor.
fn is_rock(at: Vector, bump: F64) -> Bool {
  ((at.x - 490.0) / 440.0).powi(4) + ((at.y - 250.0) / 515.0).powi(6) > 1.0 + 0.1 * bump
}

// A hollow is wider than it's high.
fn is_in_hollow(at: Vector, hollow: Circle, bump: F64) -> Bool {
  (at - hollow.middle).times(vector(0.9, 1.7)).length() < hollow.radius * (1.0 + 0.2 * bump)
}

fn Terrain.chill_at(self, at: Vector) -> Chill {
  var depth = 0.0
  for pocket in @cold_pockets {
    depth = max(depth, 1.0 - (at - pocket.middle).length() / pocket.radius)
  }

  (depth * 170.0).to_int_clamped(0, 100)
}
