// Glaciers and evenings whose ice is cut to a shape that a test needs.
import ./designs { GlacierNumber }
import ./glacier { Cell, Glacier, capacity }
import ./grid { CellId, cell_count, columns }
import ./saga { Saga }
import ./snapshot { KeptPortrait, Snapshot, pack }
import ./terrain { Terrain }
import ./god

pub fn open_air() -> Glacier { Glacier(_ => Cell {}) }

pub fn cell_at(column: Int, row: Int) -> CellId { row * columns + column }

pub fn is_among(id: CellId, left: Int, top: Int, right: Int, bottom: Int) -> Bool {
  left <= id % columns <= right and top <= id / columns <= bottom
}

// A first evening, by which some cells have been cleared. Their water has frozen at the bottom.
pub fn carved(number: GlacierNumber, is_cleared: fn(CellId) -> Bool) -> Snapshot {
  var cells = copy Terrain(number).world().glacier.cells, drained = 0
  for id in 0..cell_count {
    if is_cleared(id) { drained += replace(edit cells[id].ice, 0) }
  }

  for id in reverse 0..cell_count {
    if drained == 0 or cells[id].ice == 0 { continue }
    amount = min(drained, capacity - cells[id].ice)
    cells[id] = Cell { ..cells[id], ice: cells[id].ice + amount, has_refrozen: true }
    drained -= amount
  }

  packed = cells.map(cell => pack((cell.ice, 0, cell.has_refrozen)))
  portrait = KeptPortrait { percent: god.percent_showing(Glacier(id => cells[id])), cells: packed }
  Snapshot { glacier_number: number, ticks: 2520, cells: packed, portraits: [portrait], freezes: 0 }
}

pub fn opened(evening: Snapshot) -> Saga {
  evening.open(Terrain(evening.glacier_number).world().glacier) else panic("it was refused")
}
