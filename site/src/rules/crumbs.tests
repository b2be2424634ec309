import random
import ./grid { columns }

// Reads a picture of the world's top left corner, in which # is ice, R is rock and ~ is water.
fn pictured(lines: [Str]) -> Glacier {
  Glacier(id => {
    match lines.get(id / columns)?.bytes.get(id % columns) else '.' {
      '#' => Cell { ice: 12 }
      'R' => Cell { ground: :rock }
      '~' => Cell { water: 40 }
      else => Cell {}
    }
  })
}

// How many cells are in the crumbs beside the x.
fn loosened(lines: [Str]) -> Int {
  row = lines.find_where(line => line.has('x')) else panic("there's an x")
  column = lines[row].find('x') else panic("there's an x")
  next_to([row * columns + column], pictured(lines)).size
}

test "eight cells are a crumb, and nine aren't" {
  expect loosened(["x########"]) == 8 and loosened(["x#########"]) == 0
  expect loosened([".###", "x#.#", ".###"]) == 8 and loosened([".###", "x###", ".###"]) == 0
}

test "rock holds a piece up by a side, but not by a corner, and water holds nothing up" {
  expect loosened(["x###R"]) == 0 and loosened(["x###", "..R."]) == 0
  expect loosened(["x###.", "....R"]) == 3 and loosened(["x###~", "~~~~~"]) == 3
}

test "a corner joins nothing, and a crumb that touches the cell twice is found once" {
  expect loosened(["x#.........", "..#########"]) == 1 and loosened(["x.", ".#"]) == 0
  expect loosened(["x#", "##"]) == 3 and loosened(["#####x#####"]) == 10
}

test "a piece doesn't run on from the end of one row to the start of the next" {
  glacier = Glacier(id => Cell { ice: if columns - 2 <= id < columns + 9 { 12 } else { 0 } })
  expect next_to([columns - 3], glacier).sorted() == [columns - 2, columns - 1]
}

// The model works on a patch of this many cells each way, in the world's corner.
const patch = 12

fn are_joined(a: CellId, b: CellId) -> Bool {
  (a % columns - b % columns).abs() + (a / columns - b / columns).abs() == 1
}

// A slow model. Each icy cell takes the lowest label of those joined to it, until none changes.
fn modeled(cleared: [CellId], glacier: Glacier) -> List<CellId> {
  ids = List<CellId>.filled_by(patch * patch, i => i / patch * columns + i % patch)
  icy = ids.filter(id => glacier.cells[id].ice > 0)
  rocks = ids.filter(id => glacier.cells[id].ground == :rock)
  var labels = List.filled_by(cell_count, id => id), is_settled = false
  while not is_settled {
    is_settled = true
    for a in icy {
      for b in icy {
        if are_joined(a, b) and labels[b] < labels[a] {
          labels[a] = labels[b]
          is_settled = false
        }
      }
    }
  }

  icy.filter(id => {
    piece = icy.filter(other => labels[other] == labels[id])
    piece.size <= 8
      and not piece.any(a => rocks.any(b => are_joined(a, b)))
      and piece.any(a => cleared.any(b => are_joined(a, b)))
  })
}

test "the crumbs in a random patch are those that a slow model finds" {
  var rng = random.new(1), total = 0
  for _ in 0..200 {
    var lines = List<Text>(), cleared = List<CellId>()
    for row in 0..patch {
      var line = ""
      for column in 0..patch {
        mark = "#########.......~xxR"[rng.below(20)]
        if mark == 'x' { cleared.push(row * columns + column) }
        line.push(mark)
      }

      lines.push(line)
    }

    glacier = pictured(lines.map(line => line[..]))
    expect next_to(cleared, glacier).sorted() == modeled(cleared, glacier)
    total += next_to(cleared, glacier).size
  }

  expect total > 1000
}
