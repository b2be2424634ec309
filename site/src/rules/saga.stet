// A whole game: three days of licking, each of which ends with a portrait.
import ./glacier { Glacier }
import ./god
import ./terrain { mouth }
import ./world { Intent, World, ticks_per_second }

pub const last_day = 3
pub const day_ticks = 40 * ticks_per_second
const dusk_ticks = 2 * ticks_per_second

// The dusk on which the god wakes is longer.
pub const waking_ticks = 4 * ticks_per_second

// This is long enough for the pools to freeze.
const night_ticks = 30 * ticks_per_second

// The god wakes as soon as this much of him is showing.
pub const waking_percent = 90

pub type Day = Int where 1 <= it <= last_day

// How often the tongue has frozen fast. It's none in a game from the old page (old_page.stet).
pub type Freezes = Size?

// Dawn waits for the first lick, and night waits while the portrait is looked at.
pub type Phase = dawn | daylight(ticks_left: Int) | dusk(ticks_left: Int) | night

// The ice as it was when a day ended.
pub data Portrait { key day: Day, percent: Int, glacier: Frozen<Glacier> }

pub fn Portrait.is_awake(self) -> Bool { @percent >= waking_percent }

pub type Saga {
  pub readonly world: World,
  pub readonly day: Day = 1,
  pub readonly phase: Phase = :dawn,
  pub readonly portraits: List<Portrait> = [],
  pub readonly freezes: Freezes = 0,
}
  // The tongue always starts at the place where the cow's mouth is drawn.
  claim @world.tongue.beads[0] == mouth
  // Each day starts with the tongue at home, and warm.
  claim if @phase == :dawn { @world.is_rested() and not @world.is_breathing() }
  // A tongue that's stuck by daylight has always been counted.
  claim if @phase is :daylight(_) and (@world.flesh.is_stuck() or @world.is_breathing()) {
    @freezes != 0
  }
  // No part of a day or a night changes the total units of water.
  claim every method { @world.glacier.units() == old @world.glacier.units() }
  // Every day that has ended has exactly one portrait.
  claim @portraits.size == if @phase is :dawn | :daylight(_) { @day - 1 } else { @day }
  claim every i in 0..@portraits.size { @portraits[i].day == i + 1 }
  // A portrait's percentage is that of the ice which it keeps, and it never changes.
  claim every portrait in @portraits { god.is_showing(portrait.percent, portrait.glacier) }
  claim every method { @portraits.starts_with(old @portraits) }
  // A dusk never runs past its end.
  claim if @phase is :dusk(ticks_left) { ticks_left >= 1 }
  // No day follows the one on which he wakes.
  claim every portrait in @portraits { portrait.day == @day or not portrait.is_awake() }

pub fn Saga.new(take world: World) -> Saga {
  proved require world.tongue.beads[0] == mouth and world.is_rested()
  proved require world.ticks == 0 and not world.is_breathing()
  claim result.daylight_ticks_used() == 0 and result.freezes == 0

  Saga { world }
}

// A game on the evening of its last portrait. Returns none if its days couldn't have ended so.
pub fn Saga.at_evening(
  take world: World,
  take portraits: List<Portrait>,
  freezes: Freezes,
) -> Saga? {
  proved require world.tongue.beads[0] == mouth
  proved require every i in 0..portraits.size { portraits[i].day == i + 1 }
  claim if result is some(saga) {
    saga.phase == :night and identical(saga.world, world) and identical(saga.portraits, portraits)
  }

  claim if result is some(saga) { saga.freezes == freezes }

  latest = try portraits.last()
  for portrait in portraits {
    if portrait.percent != god.percent_showing(portrait.glacier) { return none }
    if portrait.is_awake() and portrait.day != latest.day { return none }
  }

  // Nothing melts at dusk.
  for id, cell in world.glacier.cells {
    if cell.ice < latest.glacier.cells[id].ice { return none }
  }

  if not latest.could_be_shown_at(world.ticks) { return none }
  if freezes is some(count) and count > world.ticks { return none }
  Saga { world, day: latest.day, phase: :night, portraits, freezes }
}

// Only his waking can cut a day short.
fn Portrait.could_be_shown_at(self, ticks: Size) -> Bool {
  since_dawn = ticks - (@day - 1) * (day_ticks + dusk_ticks + night_ticks)
  if @is_awake() {
    0 < since_dawn - waking_ticks <= day_ticks
  } else {
    since_dawn == day_ticks + dusk_ticks
  }
}

pub fn Saga.is_god_awake(self) -> Bool { @portraits.any(portrait => portrait.is_awake()) }

pub fn Saga.is_over(self) -> Bool { @phase == :night and (@day == last_day or @is_god_awake()) }

// Whether it's between its first lick and its last evening.
pub fn Saga.is_under_way(self) -> Bool { (@day > 1 or @phase != :dawn) and not @is_over() }

// Whether a day has begun, and hasn't reached its evening.
pub fn Saga.is_mid_day(self) -> Bool { @phase is :daylight(_) | :dusk(_) }

// Once a day has ended, this keeps to its portrait, though the pools go on freezing.
pub fn Saga.percent_showing(self) -> Int {
  @portraits.get(@day - 1)?.percent else god.percent_showing(@world.glacier)
}

pub fn Saga.daylight_ticks_left(self) -> Int {
  match @phase {
    :dawn => day_ticks
    :daylight(ticks_left) => ticks_left
    :dusk(_) | :night => 0
  }
}

// The daylight that has been used, over all days. The world's other ticks were dusks and nights.
pub fn Saga.daylight_ticks_used(self) -> Int {
  whole_dusk = if @is_god_awake() { waking_ticks } else { dusk_ticks }
  since_sunset = match @phase {
    :dawn | :daylight(_) => 0
    :dusk(ticks_left) => whole_dusk - ticks_left
    :night => whole_dusk
  }

  @world.ticks - (@day - 1) * (dusk_ticks + night_ticks) - since_sunset
}

// The game's time, in tenths of a second.
pub fn Saga.tenths(self) -> Int {
  claim 6 * (result - 1) < @daylight_ticks_used() <= 6 * result

  @daylight_ticks_used().ceil_div(ticks_per_second / 10)
}

pub fn Saga.tick(edit self, intent: Intent) {
  claim @world.ticks <= old @world.ticks + 1

  // By day the tongue is asked for just what the player asks, and at dusk to come back.
  claim before World.tick(_, asked) {
    asked == if old @phase is :daylight(_) { intent } else { Intent.pull_back }
  }

  claim if old @phase is :daylight(_) | :dusk(_) { @world.ticks == old @world.ticks + 1 }

  // The light runs down by a tick at a time, and so does the dusk before a portrait is shown.
  claim if old @phase is :daylight(left) {
    @phase is :dusk(_) or (left > 1 and @phase == :daylight(left - 1))
  }

  claim if old @phase is :dusk(left) {
    @phase == :night or (left > 1 and @phase == :dusk(left - 1))
  }

  // A day ends when its light runs out or 90% of him is showing, and its portrait is of that
  // moment.
  spec earlier = old @portraits.size
  claim if old @phase is :daylight(ticks_left) {
    (@portraits.size > earlier)
      == (ticks_left <= 1 or 10 * god.bare_cells(@world.glacier) >= 9 * god.patches.size)
  }

  claim if @portraits.size > earlier { @portraits[earlier].glacier.cells == @world.glacier.cells }

  // Each tick of daylight adds to the time, and no other does.
  spec is_day = old @phase is :daylight(_)
  claim @daylight_ticks_used() == old @daylight_ticks_used() + (if is_day { 1 } else { 0 })

  // A freeze counts if a stretch sticks by daylight, unless one has since the tongue was last home.
  spec would_count = is_day and not old @world.is_breathing()
  claim if old @freezes is some(count) {
    @freezes is some(now)
      and now == count + (if would_count and @world.flesh.is_stuck() { 1 } else { 0 })
  } else {
    @freezes is none
  }

  match @phase {
    :dawn => if intent is :reach(_) { @phase = :daylight(day_ticks) }
    :daylight(ticks_left) => {
      // She breathes from when a stretch sticks until the tongue is home, so that's one freeze.
      was_breathing = @world.is_breathing()
      @world.tick(intent)
      if @world.is_breathing() and not was_breathing { @freezes = @freezes.map(count => count + 1) }

      percent = god.percent_showing(@world.glacier)
      if ticks_left > 1 and percent < waking_percent {
        @phase = :daylight(ticks_left - 1)
      } else {
        @portraits.push(Portrait { day: @day, percent, glacier: Frozen.of(@world.glacier) })
        @phase = :dusk(if percent < waking_percent { dusk_ticks } else { waking_ticks })
      }
    }
    :dusk(ticks_left) => {
      @world.tick(:pull_back)
      @phase = if ticks_left > 1 { :dusk(ticks_left - 1) } else { :night }
    }
    :night => {}
  }
}

// Passes the night, if there's another day to come.
pub fn Saga.sleep(edit self) {
  // It can't cut a day or a dusk short.
  claim if old @phase != :night { identical(self, old self) }

  claim @daylight_ticks_used() == old @daylight_ticks_used() and @freezes == old @freezes

  // Nothing melts in the night.
  claim @world.glacier.has_kept_ice_of(old @world.glacier)

  // A night isn't drawn, so the tongue mustn't be out in it, where it could stick unseen.
  claim before World.tick(world, _) { world.is_rested() }

  if @phase != :night or @is_over() { return }
  @world.rest()
  for passed in 0..night_ticks {
    invariant @world.is_rested() and not @world.is_breathing()
    invariant @world.ticks == old @world.ticks + passed

    @world.tick(:pull_back)
  }

  @day += 1
  @phase = :dawn
}
