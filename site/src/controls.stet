// Turns the pointer and the arrow keys into what the tongue is asked to do. With either, holding
// reaches out and letting go pulls back.
import ./picture/camera { Camera }
import ./rules/grid { Point, Vector, vector }
import ./rules/saga { Saga }
import ./rules/world { Intent }

data Press { pointer: Int, at: Point }

var press: Press? = none
var held_keys = Set<Text>()

pub fn intent(saga: Saga) -> Intent {
  is_too_soon = saga.phase == :dawn and wait_out_double_click.running
  if @press is some(press) and not is_too_soon { return :reach(press.at) }
  if @held_keys.is_empty() and not linger.running { return :pull_back }
  :reach(Point.near(saga.world.tongue.tip().pixels() + key_direction() * 40.0))
}

fn key_direction() -> Vector {
  vector(held("ArrowRight") - held("ArrowLeft"), held("ArrowDown") - held("ArrowUp"))
}

fn held(key: Str) -> F64 {
  if @held_keys.has(key) { 1.0 } else { 0.0 }
}

// The first finger keeps the tongue until it lifts.
pub fn pointer_down(event: PointerEvent) {
  if event.button == 0 and @press is none { follow(event) }
}

pub fn pointer_move(event: PointerEvent) {
  if @press?.pointer == event.id { follow(event) }
}

pub fn pointer_up(event: PointerEvent) {
  if @press?.pointer == event.id { @press = none }
}

fn follow(event: PointerEvent) {
  at = Camera(event.width, event.height).to_world(vector(event.x, event.y))
  @press = Press { pointer: event.id, at: Point.near(at) }
}

pub fn key_down(event: KeyEvent) {
  if not event.key.starts_with("Arrow") or event.alt or event.ctrl or event.meta { return }
  event.prevent_default()
  @held_keys.add(event.key)
}

pub fn key_up(event: KeyEvent) {
  if not @held_keys.has(event.key) { return }
  @held_keys.swap_remove(event.key)
  linger()
}

// The tongue stays out for a moment, so that a finger can move from one arrow to another.
action linger() {
  restart if running

  await sleep(200ms)
}

// When a dialog closes, the second press of a double click lands on the picture. That mustn't begin
// a day, unless it's still held after this.
pub action wait_out_double_click() {
  restart if running

  await sleep(500ms)
}

// For a new day or a new game. A key that was held before it may have been let go in a dialog,
// where the game doesn't hear it.
pub fn start_afresh() {
  let_go()
  wait_out_double_click()
}

pub fn let_go() {
  @press = none
  @held_keys.clear()
  linger.stop()
}

// A key or a button that's let go in another window is never reported.
task let_go_on_leaving {
  loop {
    await Window.wait_for(["blur"])
    let_go()
  }
}
