import ./grid { columns }

// Draws the top left corner of a world that's otherwise ice. `#` is ice, and `~` is full of water.
fn sketch(lines: [Str]) -> Glacier {
  Glacier(id => match (lines.get(id / columns) else "").bytes.get(id % columns) else '#' {
    '~' => Cell { water: capacity }
    ' ' => Cell {}
    else => Cell { ice: rime_units }
  })
}

fn water_at(glacier: Glacier, column: Int, row: Int) -> Int {
  glacier.cells[row * columns + column].water
}

fn settled(lines: [Str]) -> Glacier {
  var glacier = sketch(lines)
  for tick in 0..60 { flow(edit glacier, tick) }
  glacier
}

test "water runs down steps to the lowest place, to either side" {
  expect water_at(settled(["~ ##", "#  #", "##  ", "### "]), 3, 3) == 40
  expect water_at(settled(["## ~", "#  #", "  ##", " ###"]), 0, 3) == 40
}

test "a pool levels out" {
  glacier = settled(["~###", "~   "])
  for column in 0..4 { expect 19 <= water_at(glacier, column, 1) <= 21 }
}

test "water doesn't climb, or leak through a corner" {
  expect water_at(settled([" #", "~#", "# "]), 0, 1) == 40
}

test "a pool freezes first at its floor and its walls" {
  glacier = sketch(["#~~~", "#~~~"])
  var due = List<CellId>()
  for tick in 0..160 { due.extend(due_to_freeze(glacier, tick)) }
  expect due.sorted() == [1, 3, 121, 122, 123]
}

fn chances_in_eight_seconds(cell: Cell) -> Int {
  glacier = Glacier(id => if id == 0 { cell } else { Cell { ice: rime_units } })
  var chances = 0
  for tick in 0..480 { chances += due_to_freeze(glacier, tick).size }
  chances
}

test "water freezes sooner in a cold pocket, later in salt, and not at all as a trickle" {
  expect chances_in_eight_seconds(Cell { water: 30, chill: 80 }) == 6
  expect chances_in_eight_seconds(Cell { water: 30 }) == 3
  expect chances_in_eight_seconds(Cell { water: 30, ground: :salt }) == 1
  expect chances_in_eight_seconds(Cell { water: 3 }) == 0
}
