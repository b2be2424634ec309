// Which hint to give by daylight. What's true can change with every tick, too fast to be read.
import ./flesh { degree }
import ./heat
import ./saga { Saga, day_ticks }
import ./world { ticks_per_second }

pub type Hint = frozen | freed | home | blue | gripped | cold_pocket | salt

// `since` is the tick of the frame that first showed the hint. It's none except by daylight.
pub type Advice { pub readonly hint: Hint = :salt, since: Size? = none }

pub fn Advice.new() -> Advice { Advice {} }

// Brings it up to date for a frame that's about to be shown.
pub fn Advice.follow(edit self, saga: Saga) {
  spec is_day = saga.phase is :daylight(_)
  spec world = saga.world

  // Neither warning is ever late.
  claim if is_day and world.flesh.is_stuck() {
    @hint == :frozen
  } else if is_day and not world.tongue.is_home() and not world.is_breathing() {
    if world.flesh.coldest() <= 12 * degree { @hint == :blue }
  }

  // Only those cut a hint short. After its second, it gives way to whichever is true.
  claim if is_day and old @since is some(since) and world.ticks < since + 60 {
    @hint == old @hint or (@hint is :blue | :frozen and @hint == true_hint(saga))
  } else if is_day {
    @hint == true_hint(saga)
  }

  // Its second starts with the frame that first shows it.
  claim if not is_day {
    @since is none
  } else if old @since is none or @hint != old @hint {
    @since == world.ticks
  } else {
    @since == old @since
  }

  if saga.phase is not :daylight(_) {
    self = Advice()
    return
  }

  hint = true_hint(saga)
  if @since is some(since) {
    can_change = hint is :blue | :frozen or saga.world.ticks - since >= ticks_per_second
    if hint == @hint or not can_change { return }
  }

  self = Advice { hint, since: saga.world.ticks }
}

fn true_hint(saga: Saga) -> Hint {
  world = saga.world
  beads = world.tongue.beads
  if world.flesh.is_stuck() { return :frozen }
  if world.is_breathing() { return :freed }

  // As the day begins it's on its way out, so the player needn't be told to press.
  if world.tongue.is_home() and saga.phase != :daylight(day_ticks) { return :home }
  if world.flesh.has_blue_stretch() { return :blue }
  if beads.any(place => heat.is_gripped(place, world.glacier)) { return :gripped }
  if beads.any(place => world.glacier.cells[place.cell()].chill > 30) { return :cold_pocket }
  :salt
}
