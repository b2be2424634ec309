// The tongue is a string of round beads. This is the geometry of one, which is given by its center.
import ./glacier { Glacier }
import ./grid { CellId, Point, cell_count, cell_size, columns, height, width }

pub const radius = 100

pub fn are_touching(a: Point, b: Point) -> Bool { a.is_within(2 * radius, b) }

// Whether any part of a bead is in a cell.
pub fn overlaps(bead: Point, id: CellId) -> Bool {
  across = gap(bead.x, id % columns)
  down = gap(bead.y, id / columns)
  across <= radius and down <= radius and across * across + down * down <= radius * radius
}

// How far a coordinate is from the nearest grain of a column or a row.
fn gap(at: Int, line: Int) -> Int {
  max(0, max(line * cell_size - at, at - ((line + 1) * cell_size - 1)))
}

// Whether no part of a bead is in ice or rock.
pub spec fn is_clear(bead: Point, glacier: Glacier) -> Bool {
  every id in 0..cell_count {
    if glacier.is_solid(id) { not overlaps(bead, id) }
  }
}

// Finds that out from just the cells around the bead.
pub fn fits(bead: Point, glacier: Glacier) -> Bool {
  claim result == is_clear(bead, glacier)

  (left, right) = (max(bead.x - radius, 0), min(bead.x + radius, width - 1))
  (top, bottom) = (max(bead.y - radius, 0), min(bead.y + radius, height - 1))
  for row in top / cell_size..bottom / cell_size + 1 {
    for column in left / cell_size..right / cell_size + 1 {
      id = row * columns + column
      if glacier.is_solid(id) and overlaps(bead, id) { return false }
    }
  }

  true
}

// The code and its claims share the helpers above, so these two say what those have to mean.
pub proof fn beads_touch_when_their_rims_meet(a: Point, b: Point) {
  claim are_touching(a, b)
    == ((a.x - b.x) * (a.x - b.x) + (a.y - b.y) * (a.y - b.y) <= 4 * radius * radius)
}

pub proof fn no_point_of_a_clear_bead_is_in_ice(bead: Point, point: Point, glacier: Glacier) {
  require is_clear(bead, glacier) and point.is_within(radius, bead)
  claim glacier.cells[point.cell()].ice == 0 and glacier.cells[point.cell()].ground != :rock

  id = point.cell()
  gap_is_nearest(bead.x, point.x)
  gap_is_nearest(bead.y, point.y)
  prove overlaps(bead, id)
}

proof fn gap_is_nearest(from: grid.X, to: grid.X) {
  claim gap(from, to / cell_size) * gap(from, to / cell_size) <= (to - from) * (to - from)

  prove 0 <= gap(from, to / cell_size) <= (to - from).abs()
}
