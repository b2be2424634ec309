// The game that's being played.
import browser
import widgets/dialog
import ./controls
import ./kept_game
import ./picture/layers { Layers }
import ./progress
import ./rules/advice { Advice }
import ./rules/designs { GlacierNumber }
import ./rules/pace { Pace }
import ./rules/record
import ./rules/saga { Saga }
import ./rules/terrain { Terrain }
import ./rules/world { ticks_per_second }

pub var glacier_number: GlacierNumber = progress.last_entered()
pub live terrain = Terrain(@glacier_number)

// A kept game is checked against the untouched glacier, and the layers are painted from that too.
var first_dawn = Saga(@terrain.world())
pub var saga = kept_game.open(@glacier_number, @first_dawn.world.glacier) else @first_dawn
pub var layers = Layers(@terrain, @first_dawn.world.glacier)
pub var advice = Advice()
pub var is_paused = false
var pace = Pace()

pub live earned = record.earned(@glacier_number, @saga)
pub live next_glacier = GlacierNumber.of(@glacier_number + 1)
pub live is_ending = @earned is not none and @next_glacier is none

// Moves the game on for one frame.
pub fn advance(seconds: F64) {
  // However late the frame is, that's by a quarter of a second at most.
  claim Saga.tick.calls.size <= ticks_per_second / 4

  if @is_paused { return }
  for _ in 0..@pace.ticks_for(seconds) { @saga.tick(controls.intent(@saga)) }
  @advice.follow(@saga)
}

task keep_each_evening {
  run while @saga.phase == :night
  restart on @glacier_number

  progress.note_evening(@glacier_number, @saga)
  kept_game.keep(@glacier_number, @saga)
}

// When its graphics restart, the browser hands each canvas back blank. One that's painted just once
// has this as its key, so that it's made again.
pub var repaints = 0

task watch_for_blank_canvases {
  restart on @glacier_number, @repaints

  document.on_contextrestored(_ => repaint(), capture: true)

  // The layers aren't in the document.
  for canvas in @layers.canvases { canvas.on_contextrestored(_ => repaint()) }
}

// Many canvases come back together, and one repainting does for them all.
action repaint() {
  skip if running

  _ = await Window.next_frame()
  @layers = Layers(@terrain, @first_dawn.world.glacier)
  @repaints += 1
}

// A key that was held at sunset may have been let go in the dialog, where the game doesn't hear it.
pub fn begin_next_day() {
  controls.let_go()
  @saga.sleep()
  resume()
}

// It asks only if there's a game to lose, and that stays paused meanwhile.
pub fn ask_to_start_over() {
  if @saga.is_under_way() {
    is_agreed = await dialog.confirm(
      "Start this glacier over?",
      detail: "All the ice comes back, and any portraits are lost.",
      accept: "Start over",
      decline: "Keep this game",
      is_destructive: true,
    )
    if not is_agreed { return }
  }

  start_over()
}

fn start_over() {
  kept_game.drop(@glacier_number)

  // That may have made room for a record which there was none for.
  progress.save()
  play(@first_dawn)
}

pub fn start_next_glacier() {
  next = @next_glacier else return
  kept_game.drop(@glacier_number)
  await ask_to_enter(next)
}

// It asks only if there's a day to lose. The game that's left stays kept.
pub fn ask_to_enter(number: GlacierNumber) {
  if number == @glacier_number or not progress.journey.is_open(number) { return }
  if @saga.is_mid_day() {
    is_agreed = await dialog.confirm(
      "Leave in the middle of the day?",
      detail: "Today's licking will be lost. Any earlier evening is kept.",
      accept: "Leave",
      decline: "Stay here",
      is_destructive: true,
    )
    if not is_agreed { return }
  }

  enter(number)
}

fn enter(number: GlacierNumber) {
  progress.note_entry(number)
  @glacier_number = number
  @first_dawn = Saga(@terrain.world())
  @layers = Layers(@terrain, @first_dawn.world.glacier)
  play(kept_game.open(number, @first_dawn.world.glacier) else @first_dawn)
}

fn play(take chosen: Saga) {
  controls.let_go()
  resume()
  @saga = chosen
  @advice = Advice()
}

pub fn pause() {
  controls.let_go()
  @is_paused = true
}

// Every way out of the dialogs and back to the picture ends here.
pub fn resume() {
  @is_paused = false
  controls.wait_out_double_click()
}
