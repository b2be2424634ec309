// A game in which a cow licks a god out of the ice. README.md says how the files fit together.
import icons { Icon }
import widgets/dialog
import widgets/shortcuts { Command }
import ./controls
import ./evening { Evening }
import ./game
import ./gauges { Gauges, Legend, Tally, WaterCount }
import ./glacier_map { GlacierMap }
import ./kept_game
import ./pause { Pause }
import ./preferences
import ./present_glacier
import ./progress
import ./rules/glacier { Glacier }
import ./rules/journey { Journey }
import ./rules/meltwater
import ./rules/record
import ./rules/saga { Saga }
import ./rules/world { World }
import ./sounds { SoundSwitch, Speaker, Synthesizer }
import ./stage { Stage }
import ./words

with Speaker = Synthesizer {}

// Only the frame loop moves a day on, so its claims cover all of a day's ticks.
claim never uses Saga.tick except [game.advance]
claim never uses game.advance except [stage.animate]

// Only a night can bring the tongue home all at once.
claim never uses World.rest except [Saga.sleep]

// Water runs only where it's claimed to run downhill.
claim never uses Glacier.pour except [meltwater.flow]

// Ice forms only where it's claimed to be as thick as the old.
claim never uses Glacier.freeze except [meltwater.refreeze]

// Nothing else changes what the browser keeps.
claim never uses Storage.set except [
  kept_game.keep,
  kept_game.drop,
  preferences.toggle_sound,
  progress.store,
]

// A game that's under way is lost only if the player agrees.
claim before game.start_over() {
  Saga.is_under_way returned false or dialog.confirm returned true
}

// The same goes for a day, and a locked glacier can't be entered.
claim before game.enter(number) {
  Journey.is_open(_, number) returned true
    and (Saga.is_mid_day returned false or dialog.confirm returned true)
}

claim never uses present_glacier.enter except [game.enter]

// A record changes only by a win, in this tab or in one that has stored it.
claim never uses Journey.add_win except [progress.note_evening, progress.with_stored]
claim never uses progress.store_record except [progress.improve_record]

type Shortcut = pause | toggle_sound

const commands = [
  Command { id: Shortcut.pause, label: "Pause", keys: "p" },
  Command { id: Shortcut.toggle_sound, label: "Sound", keys: "m" },
]

var listener = shortcuts.Listener()

fn press_key(event: KeyEvent) {
  shortcut = if event.repeat { none } else { @listener.press(event, commands) }
  match shortcut {
    some(:pause) => game.pause()
    some(:toggle_sound) => preferences.toggle_sound()
    else => controls.key_down(event)
  }
}

view Page() {
  <main class="dark" on.keydown={press_key(event)} on.keyup={controls.key_up(event)}>
    <header class.outshone={game.saga.is_god_awake() and game.saga.phase != :night}>
      <h1>"The Cow Licks the Ice"</h1>
      <Gauges/>
      <Tally/>
    </header>
    <Stage/>
    if game.saga.phase == :dawn and game.saga.day == 1 {
      <p class="welcome">
        <b>{words.title(present_glacier.number)}</b>" Par {words.par(present_glacier.number)}"
      </p>
    }
    <p class="advice" role="status">
      {words.advice(present_glacier.number, game.saga, game.advice.hint)}
    </p>
    <footer>
      <Legend/>
      <WaterCount/>
      <div class="tools">
        <SoundSwitch/>
        <button class="ghost small" aria-keyshortcuts="P" on.click={game.pause()}>
          <Icon name={icons.pause}/>"Pause and help"
        </button>
      </div>
    </footer>
    if game.is_paused { <Pause/> }
    if game.saga.phase == :night and game.saga.portraits.last() is some(latest) {
      <Evening key={present_glacier.number} latest={latest}/>
    }
    if glacier_map.is_showing { <GlacierMap/> }
    <dialog.ConfirmDialog/>
  </main>
}
