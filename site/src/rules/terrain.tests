import ./god

test "every glacier hides the whole god in ice that can be licked" (number: GlacierNumber) {
  cells = Terrain(number).world().glacier.cells
  expect god.patches.all(patch => cells[patch.cell].ice == 12 and cells[patch.cell].ground != :rock)
  expect cells.count(cell => cell.ground == :salt) > 200
  expect cells.count(cell => cell.chill == 100) > 100
  expect cells[70 * grid.columns..].count(cell => not cell.is_solid()) > 100
}

test "a number always gives the same glacier, and the next gives another" {
  expect Terrain(7).world().glacier.cells == Terrain(7).world().glacier.cells
  expect Terrain(7).world().glacier.cells != Terrain(8).world().glacier.cells
}

test "a hollow that reaches the god leaves him covered" {
  cells = Terrain(6).world().glacier.cells
  expect god.patches.all(patch => cells[patch.cell].ice > 0)
}
