// Places in the world, and the square cells that it's divided into.
//
// The rules measure in whole grains, so that they're exact. A grain is a tenth of a pixel of the
// picture, and y points down.
import vectors { Vec2 }

pub const grains_per_pixel = 10
pub const cell_size = 80
pub const columns = 120
pub const rows = 100
pub const cell_count = columns * rows
pub const width = columns * cell_size
pub const height = rows * cell_size

// Cells are numbered a row at a time, from the top left.
pub type CellId = Int where 0 <= it < cell_count

pub type X = Int where 0 <= it < width
pub type Y = Int where 0 <= it < height
pub data Point { x: X, y: Y }

// A position or a direction in the picture's pixels.
pub type Vector = Vec2<F64>

pub fn vector(x: F64, y: F64) -> Vector { Vec2 { x, y } }

// The point of the world that's nearest to a position in the picture.
pub fn Point.near(position: Vector) -> Point {
  grains = position * F64(grains_per_pixel)
  Point {
    x: grains.x.round().to_int_clamped(0, width - 1),
    y: grains.y.round().to_int_clamped(0, height - 1),
  }
}

pub fn Point.pixels(self) -> Vector { vector(F64(@x), F64(@y)) / F64(grains_per_pixel) }

pub fn Point.cell(self) -> CellId { @y / cell_size * columns + @x / cell_size }

pub fn Point.distance_squared(self, other: Point) -> Int {
  (@x - other.x) * (@x - other.x) + (@y - other.y) * (@y - other.y)
}

pub fn Point.is_within(self, distance: Int, other: Point) -> Bool {
  @distance_squared(other) <= distance * distance
}

pub fn center(id: CellId) -> Point {
  Point { x: id % columns * cell_size + cell_size / 2, y: id / columns * cell_size + cell_size / 2 }
}

// The cells whose centers are in a circle.
pub fn cells_within(radius: Int, middle: Point) -> List<CellId> {
  require radius >= 0
  claim every id in result { center(id).is_within(radius, middle) }

  claim every id in 0..cell_count {
    if center(id).is_within(radius, middle) { result.has(id) }
  }

  // None is listed twice.
  claim every j in 0..result.size {
    every i in 0..j { result[i] < result[j] }
  }

  prove every id in 0..cell_count {
    if center(id).is_within(radius, middle) {
      (center(id).x - middle.x).abs() <= radius and (center(id).y - middle.y).abs() <= radius
    }
  } by {
    circle_is_in_square(center(id), radius, middle)
  }

  var found = List<CellId>()
  for row in max(middle.y - radius, 0) / cell_size
      ..=min(middle.y + radius, height - 1) / cell_size {
    invariant has_circle_before(row * columns, found, radius, middle)

    for column in max(middle.x - radius, 0) / cell_size
        ..=min(middle.x + radius, width - 1) / cell_size {
      invariant has_circle_before(row * columns + column, found, radius, middle)

      id = row * columns + column
      if center(id).is_within(radius, middle) { found.push(id) }
    }
  }

  found
}

// Whether `found` has all of a circle's cells that come before `end`, and no later ones.
spec fn has_circle_before(end: Int, found: [CellId], radius: Int, middle: Point) -> Bool {
  (every id in found { id < end }) and every id in 0..cell_count {
    if id < end and center(id).is_within(radius, middle) { found.has(id) }
  }
}

proof fn circle_is_in_square(point: Point, radius: Int, middle: Point) {
  require radius >= 0
  claim if point.is_within(radius, middle) {
    (point.x - middle.x).abs() <= radius and (point.y - middle.y).abs() <= radius
  }
}

// The cell that's so many columns across and rows down from another, if the world has one there.
pub fn neighbor(id: CellId, across: Int, down: Int) -> CellId? {
  if not (0 <= id % columns + across < columns) { return none }
  CellId.of(id + down * columns + across)
}

pub spec fn share_a_side(a: CellId, b: CellId) -> Bool {
  (a % columns - b % columns).abs() + (a / columns - b / columns).abs() == 1
}

// The cells that share a side with a cell.
pub fn cells_beside(id: CellId) -> List<CellId> {
  claim every other in 0..cell_count { result.has(other) == share_a_side(id, other) }

  var found = List<CellId>()
  if id >= columns { found.push(id - columns) }
  if id % columns > 0 { found.push(id - 1) }
  if id % columns < columns - 1 { found.push(id + 1) }
  if id < cell_count - columns { found.push(id + columns) }
  found
}
