// A game on one of its evenings, in the form that the browser keeps. What comes back may have been
// damaged, so it's checked against the rules before it's a game again.
import json { Json }
import ./designs { GlacierNumber }
import ./glacier { Cell, Glacier, Units, capacity }
import ./grid { cell_count, columns }
import ./old_page { SnapshotV1 }
import ./record
import ./saga { Day, Freezes, Portrait, Saga }
import ./terrain { mouth }
import ./world { World }

// A cell's ice, its water and whether it has refrozen. The glacier's number gives the rest.
pub type Contents = (Units, Units, Bool)

// Those are kept as the three digits of one number. Written out, nine games wouldn't fit in a
// browser.
const base = capacity + 1
pub type Packed = Int where 0 <= it < 2 * base * base

pub fn pack(contents: Contents) -> Packed {
  claim unpack(result) == contents

  (ice, water, has_refrozen) = contents
  ice + base * (water + (if has_refrozen { base } else { 0 }))
}

pub fn unpack(packed: Packed) -> Contents {
  (packed % base, packed / base % base, packed >= base * base)
}

pub data KeptPortrait { percent: Int, cells: List<Packed> }

// The tongue is left out, since the night brings it home anyway. The ticks decide which way the
// water runs and when it freezes, and they give the game's time.
pub data Snapshot {
  glacier_number: Int,
  ticks: Size,
  cells: List<Packed>,
  portraits: List<KeptPortrait>,
  freezes: Freezes,
}

pub Snapshot is Json {
  is_saved = true
  version = 2

  fn upgrade(take old: SnapshotV1) -> Snapshot { old_page.upgraded(old) }
}

pub fn Snapshot.new(glacier_number: GlacierNumber, saga: Saga) -> Snapshot {
  require saga.phase == :night
  claim result.is_of(saga)

  Snapshot {
    glacier_number,
    ticks: saga.world.ticks,
    cells: contents_of(saga.world.glacier),
    portraits: saga.portraits.map(it => KeptPortrait {
      percent: it.percent,
      cells: contents_of(it.glacier),
    }),
    freezes: saga.freezes,
  }
}

fn contents_of(glacier: Glacier) -> List<Packed> {
  glacier.cells.map(cell => pack((cell.ice, cell.water, cell.has_refrozen)))
}

spec fn Snapshot.is_of(self, saga: Saga) -> Bool {
  saga.phase == :night
    and @ticks == saga.world.ticks
    and @freezes == saga.freezes
    and holds(saga.world.glacier, @cells)
    and @portraits.size == saga.portraits.size
    and every i in 0..@portraits.size {
      @portraits[i].percent == saga.portraits[i].percent
        and holds(saga.portraits[i].glacier, @portraits[i].cells)
    }
}

spec fn holds(glacier: Glacier, cells: [Packed]) -> Bool {
  cells.size == cell_count and every id in 0..cell_count {
    unpack(cells[id])
      == (glacier.cells[id].ice, glacier.cells[id].water, glacier.cells[id].has_refrozen)
  }
}

// `untouched` is its glacier before the first lick. Returns none if the game would break a rule.
pub fn Snapshot.open(self, untouched: Glacier) -> Saga? {
  // Whatever was kept, the glacier has just the water that it began with.
  claim if result is some(saga) { saga.world.glacier.units() == untouched.units() }

  claim if result is some(saga) { @is_of(saga) and saga.world.is_rested() }

  var glacier = untouched, portraits = List<Portrait>()
  for i, kept in @portraits {
    glacier = try refilled(glacier, kept.cells)
    portraits.push(Portrait {
      day: try Day.of(i + 1),
      percent: kept.percent,
      glacier: Frozen.of(glacier),
    })
  }

  world = try World(try refilled(glacier, @cells), mouth, ticks: @ticks)
  Saga.at_evening(world, portraits, @freezes)
}

// So a reload never changes an evening's time, freezes or stars.
pub proof fn reload_keeps_the_score(
  kept: Snapshot,
  before: Saga,
  after: Saga,
  number: GlacierNumber,
) {
  require kept.is_of(before) and kept.is_of(after)
  claim after.tenths() == before.tenths() and after.freezes == before.freezes
  claim record.earned(number, after) == record.earned(number, before)
}

// The same glacier later on, or none if melting, running and freezing couldn't leave it like that.
fn refilled(earlier: Glacier, packed: [Packed]) -> Glacier? {
  claim if result is some(later) { later.units() == earlier.units() and holds(later, packed) }

  cells = packed.map(unpack)
  if cells.size != cell_count or cells.any(((ice, water, _)) => ice + water > capacity) {
    return none
  }

  later = Glacier(id => {
    (ice, water, has_refrozen) = cells[id]
    Cell { ..earlier.cells[id], ice, water, has_refrozen }
  })

  if later.units() != earlier.units() or has_water_risen(later, earlier) { return none }
  for id, cell in later.cells {
    if not could_become(earlier.cells[id], cell) { return none }
  }

  later
}

// Rock stays dry, and old ice never comes back.
fn could_become(earlier: Cell, later: Cell) -> Bool {
  if earlier.ground == :rock { return later == earlier }
  later.has_refrozen or (not earlier.has_refrozen and later.ice <= earlier.ice)
}

// Whether there are more units above some level than there were.
fn has_water_risen(later: Glacier, earlier: Glacier) -> Bool {
  var gained = 0
  for id, cell in later.cells {
    if id % columns == 0 and gained > 0 { return true }
    gained += cell.units() - earlier.cells[id].units()
  }

  false
}
