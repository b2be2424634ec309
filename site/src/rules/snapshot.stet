// A game on one of its evenings, in the form that the browser keeps. What comes back may have been
// damaged, so it's checked against the rules before it's a game again.
import json { Json }
import ./glacier { Cell, Glacier, Units, capacity }
import ./grid { cell_count, columns }
import ./saga { Day, Freezes, Portrait, Saga }
import ./terrain { GlacierNumber, mouth }
import ./world { World }

// A cell's ice, its water and whether it has refrozen. The glacier's number gives the rest. With
// a name on each, a whole game would take half of what a browser can store.
pub type Contents = (Units, Units, Bool)

pub data KeptPortrait { percent: Int, cells: List<Contents> }

// The tongue is left out, since the night brings it home anyway. The ticks decide which way the
// water runs and when it freezes, and they give the game's time.
pub data Snapshot {
  glacier_number: GlacierNumber,
  ticks: Size,
  cells: List<Contents>,
  portraits: List<KeptPortrait>,
  freezes: Freezes,
}

pub Snapshot is Json { is_saved = true }

pub fn Snapshot.new(glacier_number: GlacierNumber, saga: Saga) -> Snapshot {
  require saga.phase == :night
  claim result.is_of(saga)

  Snapshot {
    glacier_number,
    ticks: saga.world.ticks,
    cells: contents_of(saga.world.glacier),
    portraits: saga.portraits.map(it => KeptPortrait {
      percent: it.percent,
      cells: contents_of(it.glacier),
    }),
    freezes: saga.freezes,
  }
}

fn contents_of(glacier: Glacier) -> List<Contents> {
  glacier.cells.map(cell => (cell.ice, cell.water, cell.has_refrozen))
}

spec fn Snapshot.is_of(self, saga: Saga) -> Bool {
  saga.phase == :night
    and @ticks == saga.world.ticks
    and @freezes == saga.freezes
    and holds(saga.world.glacier, @cells)
    and @portraits.size == saga.portraits.size
    and every i in 0..@portraits.size {
      @portraits[i].percent == saga.portraits[i].percent
        and holds(saga.portraits[i].glacier, @portraits[i].cells)
    }
}

spec fn holds(glacier: Glacier, cells: [Contents]) -> Bool {
  cells.size == cell_count and every id in 0..cell_count {
    cells[id] == (glacier.cells[id].ice, glacier.cells[id].water, glacier.cells[id].has_refrozen)
  }
}

// `untouched` is its glacier before the first lick. Returns none if the game would break a rule.
pub fn Snapshot.open(self, untouched: Glacier) -> Saga? {
  // Whatever was kept, the glacier has just the water that it began with.
  claim if result is some(saga) { saga.world.glacier.units() == untouched.units() }

  claim if result is some(saga) { @is_of(saga) and saga.world.is_rested() }

  var glacier = untouched, portraits = List<Portrait>()
  for i, kept in @portraits {
    glacier = try refilled(glacier, kept.cells)
    portraits.push(Portrait {
      day: try Day.of(i + 1),
      percent: kept.percent,
      glacier: Frozen.of(glacier),
    })
  }

  world = try World(try refilled(glacier, @cells), mouth, ticks: @ticks)
  Saga.at_evening(world, portraits, @freezes)
}

// The same glacier later on, or none if melting, running and freezing couldn't leave it like that.
fn refilled(earlier: Glacier, cells: [Contents]) -> Glacier? {
  claim if result is some(later) { later.units() == earlier.units() and holds(later, cells) }

  if cells.size != cell_count or cells.any(((ice, water, _)) => ice + water > capacity) {
    return none
  }

  later = Glacier(id => {
    (ice, water, has_refrozen) = cells[id]
    Cell { ..earlier.cells[id], ice, water, has_refrozen }
  })

  if later.units() != earlier.units() or has_water_risen(later, earlier) { return none }
  for id, cell in later.cells {
    if not could_become(earlier.cells[id], cell) { return none }
  }

  later
}

// Rock stays dry, and old ice never comes back.
fn could_become(earlier: Cell, later: Cell) -> Bool {
  if earlier.ground == :rock { return later == earlier }
  later.has_refrozen or (not earlier.has_refrozen and later.ice <= earlier.ice)
}

// Whether there are more units above some level than there were.
fn has_water_risen(later: Glacier, earlier: Glacier) -> Bool {
  var gained = 0
  for id, cell in later.cells {
    if id % columns == 0 and gained > 0 { return true }
    gained += cell.units() - earlier.cells[id].units()
  }

  false
}
