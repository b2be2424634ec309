import random
import ./flesh
import ./grid { CellId, Point }
import ./old_page
import ./player { Player, champion, played }
import ./terrain { Terrain }

fn reloaded(snapshot: Snapshot) -> Saga? {
  kept = try json.try_decode<Snapshot>(json.encode(snapshot))
  kept.open(Terrain(kept.glacier_number).world().glacier)
}

fn are_alike(a: Saga, b: Saga) -> Bool {
  (a.day, a.phase, a.world.ticks) == (b.day, b.phase, b.world.ticks)
    and (a.tenths(), a.freezes) == (b.tenths(), b.freezes)
    and a.world.glacier.cells == b.world.glacier.cells
    and a.portraits == b.portraits
}

test "each evening of a good game opens again as it was, up to the one on which he wakes" {
  set_time_limit(120s)
  for days in 1..=3 {
    saga = played(9, champion(9), days)
    expect reloaded(Snapshot(9, saga)) is some(again) and are_alike(again, saga)
    expect days < 3 or saga.is_god_awake()
  }
}

test "a wild game that's reloaded each evening goes on just as one that isn't" {
  set_time_limit(120s)
  var stuck_evenings = 0
  for number in 1..=9 {
    var rng = random.new(number), saga = Saga(Terrain(number).world())
    var again = Saga(Terrain(number).world())
    for _ in 0..3 {
      while saga.phase != :night {
        target = Point { x: rng.below(grid.width), y: rng.below(grid.height) }
        for _ in 0..rng.below(300) {
          saga.tick(:reach(target))
          again.tick(:reach(target))
        }
      }

      if saga.world.flesh.is_stuck() { stuck_evenings += 1 }
      again = reloaded(Snapshot(number, again)) else panic("a real evening was refused")
      expect are_alike(again, saga)
      saga.sleep()
      again.sleep()
      expect are_alike(again, saga)
      expect again.world.tongue.is_home() and again.world.flesh.coldest() == flesh.blood_heat
    }
  }

  expect stuck_evenings > 0
}

type Damage =
  | unit_added
  | unit_lost
  | unit_added_to_portrait
  | overfull_cell
  | cell_missing
  | water_in_rock
  | water_in_sky
  | old_ice_grown
  | refrozen_ice_made_old
  | melted_at_dusk
  | wrong_percent
  | portraits_swapped
  | portrait_missing
  | no_portraits
  | four_portraits
  | tick_added
  | endless_freezes
  | other_glacier

fn last_with(cells: [Contents], is_wanted: fn(Contents) -> Bool) -> CellId {
  cells.find_last_where(it => is_wanted(it)) else panic("this game has such a cell")
}

// Apart from the first few, these keep the total, so that some other check has to notice them.
fn Snapshot.suffer(edit self, damage: Damage) {
  var cells = @cells.map(unpack)
  wet = cells.find_where(it => it.1 > 0) else panic("this game has meltwater")
  rime = last_with(cells, it => it == (12, 0, false))
  pool = last_with(@portraits[1].cells.map(unpack), it => it == (40, 0, true))
  if damage is :unit_lost | :overfull_cell | :water_in_rock | :water_in_sky | :old_ice_grown {
    cells[wet].1 -= 1
  }

  match damage {
    :unit_added => cells[rime].1 += 1
    :unit_lost => {}
    :unit_added_to_portrait => @portraits[0].cells[rime] = pack((12, 1, false))
    :overfull_cell => cells[pool].1 += 1
    :cell_missing => cells.truncate(cell_count - 1)
    :water_in_rock => cells[cell_count - 1].1 += 1
    :water_in_sky => cells[0].1 += 1
    :old_ice_grown => cells[rime].0 += 1
    :refrozen_ice_made_old => cells[pool].2 = false
    :melted_at_dusk => cells[rime] = (11, 1, false)
    :wrong_percent => @portraits[0].percent += 1
    :portraits_swapped => @portraits.reverse()
    :portrait_missing => _ = @portraits.remove(0)
    :no_portraits => @portraits.clear()
    :four_portraits => @portraits.grow_by(2, copy @portraits[1])
    :tick_added => @ticks += 1
    :endless_freezes => @freezes = 1 << 56
    :other_glacier => @glacier_number += 1
  }

  @cells = cells.map(pack)
}

test "a kept game that breaks any rule isn't opened" {
  whole = Snapshot(3, played(3, Player {}, 2))
  expect reloaded(whole) is not none
  var opened = List<Damage>()
  for damage in Damage.all {
    var snapshot = copy whole
    snapshot.suffer(damage)
    if reloaded(snapshot) is not none { opened.push(damage) }
  }

  expect opened == []
}

test "a kept game that goes on after he has woken isn't opened" {
  var snapshot = Snapshot(9, played(9, champion(9), 3))
  last = snapshot.portraits.size - 1
  snapshot.portraits[last - 1] = snapshot.portraits[last]
  expect reloaded(snapshot) is none
}

test "each evening that the old page kept opens with its time, and its freezes stay unknown" {
  for days in 1..=2 {
    saga = played(1, Player {}, days)
    kept = json.decode<Snapshot>(old_page.kept_game(1, saga))
    expect kept == Snapshot { ..Snapshot(1, saga), freezes: none }

    var again = reloaded(kept) else panic("a real evening was refused")
    expect again.tenths() == saga.tenths()
    again.sleep()
    while again.phase != :night { again.tick(:reach(Point { x: 4850, y: 3410 })) }
    expect reloaded(Snapshot(1, again)) is some(later) and later.freezes is none
  }
}
