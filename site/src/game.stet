// The game that's being played. To leave it for another, the page goes through leaving.stet.
import ./controls
import ./graphics
import ./kept_game
import ./present_glacier
import ./progress
import ./rules/advice { Advice }
import ./rules/designs { GlacierNumber }
import ./rules/pace { Pace }
import ./rules/record
import ./rules/saga { Saga }
import ./rules/world { ticks_per_second }

pub var saga = kept_or_new_game()
pub var advice = Advice()
pub var is_paused = false
var pace = Pace()

pub live earned = record.earned(present_glacier.number, @saga)
pub live next_glacier = GlacierNumber.of(present_glacier.number + 1)
pub live is_ending = @earned is not none and @next_glacier is none

// Moves the game on for one frame.
pub fn advance(seconds: F64) {
  // However late the frame is, that's by a quarter of a second at most.
  claim Saga.tick.calls.size <= ticks_per_second / 4

  if @is_paused { return }
  for _ in 0..@pace.ticks_for(seconds) { @saga.tick(controls.intent(@saga)) }
  @advice.follow(@saga)
}

task keep_each_evening {
  run while @saga.phase == :night
  restart on present_glacier.number

  progress.note_evening(present_glacier.number, @saga)
  kept_game.keep(present_glacier.number, @saga)
}

pub fn begin_next_day() {
  @saga.sleep()
  controls.start_afresh()
}

pub fn start_over() {
  kept_game.drop(present_glacier.number)

  // That may have made room for a record which there was none for.
  progress.save()
  play(present_glacier.first_dawn)
}

pub fn enter(number: GlacierNumber) {
  present_glacier.enter(number)
  graphics.paint_layers()
  play(kept_or_new_game())
}

fn kept_or_new_game() -> Saga {
  kept_game.open(present_glacier.number, present_glacier.untouched) else present_glacier.first_dawn
}

fn play(take chosen: Saga) {
  @saga = chosen
  @advice = Advice()
  @is_paused = false
  controls.start_afresh()
}

pub fn pause() {
  controls.let_go()
  @is_paused = true
}

pub fn resume() {
  @is_paused = false
  controls.wait_out_double_click()
}
