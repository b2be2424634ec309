import ./glacier { Cell }

fn part_at(x: F64, y: F64) -> Part? {
  cell = grid.Point.near(to_world(vector(x, y))).cell()
  patches.first_where(patch => patch.cell == cell)?.part
}

test "each part is where it should be, from his head to his feet" {
  expect part_at(0.0, 20.0) == :hair
  expect part_at(0.0, 90.0) == :face
  expect part_at(0.0, 200.0) == :beard
  expect part_at(-70.0, 300.0) == :body
  expect part_at(40.0, 540.0) == :legs
  expect part_at(0.0, 560.0) is none and part_at(140.0, 300.0) is none
}

test "the thinnest ice hides him, and water doesn't" {
  expect percent_showing(Glacier(_ => Cell { ice: 1 })) == 0
  expect percent_showing(Glacier(_ => Cell { water: 40 })) == 100
}

test "he isn't all showing while one cell is covered" {
  expect percent_showing(Glacier(id => Cell { ice: if id == patches[0].cell { 1 } else { 0 } }))
    == 99
}

test "clearing the left of the world shows his head and not his legs" {
  glacier = Glacier(id => Cell { ice: if grid.center(id).x < 4800 { 0 } else { 12 } })
  expect [Part.hair, :face, :legs].map(part => percent_of_part(part, glacier)) == [100, 100, 0]
  expect 35 < percent_showing(glacier) < 42
}
