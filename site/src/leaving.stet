// The ways to leave a game, and the questions that they ask first. app.stet claims that nothing is
// lost without one.
import widgets/dialog
import ./game
import ./kept_game
import ./present_glacier
import ./progress
import ./rules/designs { GlacierNumber }

// It asks only if there's a game to lose, and that stays paused meanwhile.
pub fn ask_to_start_over() {
  if game.saga.is_under_way() {
    is_agreed = await dialog.confirm(
      "Start this glacier over?",
      detail: "All the ice comes back, and any portraits are lost.",
      accept: "Start over",
      decline: "Keep this game",
      is_destructive: true,
    )
    if not is_agreed { return }
  }

  game.start_over()
}

pub fn start_next_glacier() {
  next = game.next_glacier else return
  kept_game.drop(present_glacier.number)
  await ask_to_enter(next)
}

// It asks only if there's a day to lose. The game that's left stays kept.
pub fn ask_to_enter(number: GlacierNumber) {
  if number == present_glacier.number or not progress.journey.is_open(number) { return }
  if game.saga.is_mid_day() {
    is_agreed = await dialog.confirm(
      "Leave in the middle of the day?",
      detail: "Today's licking will be lost. Any earlier evening is kept.",
      accept: "Leave",
      decline: "Stay here",
      is_destructive: true,
    )
    if not is_agreed { return }
  }

  game.enter(number)
}
