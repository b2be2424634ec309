import ./god

test "every glacier hides the whole god in ice that can be licked" {
  for number in 1..=9 {
    cells = Terrain(number).world().glacier.cells
    expect god.patches.all(
      patch => cells[patch.cell].ice == 12 and cells[patch.cell].ground != :rock
    )
    expect cells.count(cell => cell.ground == :salt) > 200
    expect cells.count(cell => cell.chill == 100) > 100
    expect cells[70 * grid.columns..].count(cell => not cell.is_solid()) > 100
  }
}

test "a number always gives the same glacier, and the next gives another" {
  expect Terrain(7).world().glacier.cells == Terrain(7).world().glacier.cells
  expect Terrain(7).world().glacier.cells != Terrain(8).world().glacier.cells
}

test "a hollow that reaches the god leaves him covered" {
  middle = god.to_world(vector(0.0, 300.0))
  cells = Terrain { ..Terrain(6), hollows: [Circle { middle, radius: 80.0 }] }.world().glacier.cells
  expect god.patches.all(patch => cells[patch.cell].ice > 0)
}

test "the first glacier has the ice that it had among the 9,999" {
  var checksum = 0
  for cell in Terrain(1).world().glacier.cells {
    checksum = (checksum * 31 + cell.ice + 41 * Int(cell.ground) + 123 * cell.chill) % 1_000_000_007
  }

  expect checksum == 205_535_406
}
