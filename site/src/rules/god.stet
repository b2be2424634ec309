// Búri, the sleeping god. The same outlines are used to draw him and to measure how much is
// showing.
import ./glacier { Glacier }
import ./grid { CellId, Vector, cell_count, vector }

// Where two parts overlap, the earlier one is in front.
pub type Part = beard | face | hair | body | legs

// The figure has its own coordinates, in which he stands upright with the top of his head at 0, 0.
// This is the right half of each part, from top to bottom.
table half_outline(part: Part) -> List<(Int, Int)> {
  :beard => [(10, 126), (28, 124), (52, 100), (62, 150), (50, 204), (22, 236), (15, 284), (3, 300)]
  :face  => [(4, 40), (38, 52), (52, 80), (51, 122), (36, 152), (10, 160)]
  :hair  => [(10, -6), (26, 8), (52, -4), (58, 22), (88, 24), (76, 54), (106, 70), (84, 94), (112, 122), (86, 138), (106, 178), (60, 184)]
  :body  => [(50, 162), (100, 180), (114, 250), (120, 330), (82, 350), (92, 410), (102, 456), (40, 464)]
  :legs  => [(76, 430), (72, 510), (56, 562), (92, 586), (84, 610), (12, 610), (16, 550), (6, 470)]
}

// How the figure lies in the world: where the top of his head is, and how far he's turned.
pub const crown = vector(250.0, 385.0)
pub const tilt = -1.27

pub fn to_world(on_figure: Vector) -> Vector {
  crown + on_figure.rotate(vector(tilt.cos(), tilt.sin()))
}

fn to_figure(in_world: Vector) -> Vector {
  (in_world - crown).rotate(vector(tilt.cos(), -tilt.sin()))
}

pub fn outline(part: Part) -> List<Vector> {
  right = half_outline(part).map(((x, y)) => vector(F64(x), F64(y)))
  rounded(rounded(right + right.reversed().map(point => vector(-point.x, point.y))))
}

// Cuts every corner off a polygon.
fn rounded(corners: [Vector]) -> List<Vector> {
  var points = List<Vector>()
  for i, corner in corners {
    next = corners[(i + 1) % corners.size]
    points.extend([corner.mix(next, 0.25), corner.mix(next, 0.75)])
  }

  points
}

// A ray from a point inside a polygon crosses its edges an odd number of times.
fn is_inside(point: Vector, polygon: [Vector]) -> Bool {
  var crossings = 0
  for i, a in polygon {
    b = polygon[(i + 1) % polygon.size]
    if (a.y > point.y) == (b.y > point.y) { continue }
    if point.x < a.mix(b, (point.y - a.y) / (b.y - a.y)).x { crossings += 1 }
  }

  crossings % 2 == 1
}

// A cell that he lies behind.
pub data Patch { cell: CellId, part: Part }

pub const patches = find_patches()

fn find_patches() -> List<Patch> {
  outlines = Part.all.map(part => outline(part))
  var found = List<Patch>()
  for cell in 0..cell_count {
    point = to_figure(grid.center(cell).pixels())
    if Part.all.first_where(it => is_inside(point, outlines[Int(it)])) is some(part) {
      found.push(Patch { cell, part })
    }
  }

  found
}

pub fn lies_behind(cell: CellId) -> Bool { patches.any(patch => patch.cell == cell) }

// How many of his cells have no ice or rock in front of them. He shows through water.
pub spec fn bare_cells(glacier: Glacier) -> Int {
  patches.count(
    patch => glacier.cells[patch.cell].ice == 0 and glacier.cells[patch.cell].ground != :rock
  )
}

// Whether that's `percent` of them, rounded down.
pub spec fn is_showing(percent: Int, glacier: Glacier) -> Bool {
  percent * patches.size <= 100 * bare_cells(glacier) < (percent + 1) * patches.size
}

pub fn percent_showing(glacier: Glacier) -> Int {
  claim is_showing(result, glacier)

  percent_bare(patches, glacier)
}

pub fn percent_of_part(part: Part, glacier: Glacier) -> Int {
  percent_bare(patches.filter(patch => patch.part == part), glacier)
}

fn percent_bare(among: [Patch], glacier: Glacier) -> Int {
  100 * among.count(patch => not glacier.is_solid(patch.cell)) / among.size
}
