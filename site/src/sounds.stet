// The game's sounds, which are all made from plain tones.
import browser
import icons { Icon }
import ./game
import ./preferences
import ./rules/saga { Saga }
import ./rules/world { World }

// A cue that repeats plays for as long as it applies, and any other plays as it begins.
pub table Cue | repeats: Bool {
  slurp       | true
  salt        | true
  shiver      | true
  moo         | false
  sunset      | false
  fanfare     | false
}

fn cue_for(saga: Saga) -> Cue? {
  match saga.phase {
    :dawn | :night => none
    :daylight(_) => licking_cue(saga.world)
    :dusk(_) => if saga.is_god_awake() { :fanfare } else { :sunset }
  }
}

fn licking_cue(world: World) -> Cue? {
  if world.is_breathing() { return :moo }
  if world.flesh.has_blue_stretch() { return :shiver }
  if world.licked.any(id => world.glacier.cells[id].is_old_salt()) { return :salt }
  if world.licked.is_empty() { none } else { :slurp }
}

pub view SoundSwitch() {
  <button
    class="ghost small"
    aria-pressed={preferences.has_sound}
    aria-keyshortcuts="M"
    on.click={preferences.toggle_sound()}
  >
    <Icon name={if preferences.has_sound { icons.volume_2 } else { icons.volume_x }}/>"Sound"
  </button>
}

task accompany {
  run while preferences.has_sound

  var previous: Cue? = none
  loop {
    ticks = game.saga.world.ticks
    await sleep(130ms)

    // A game that's standing still is silent. Timers go on in a hidden tab, though frames don't.
    if game.is_paused or game.saga.world.ticks == ticks { continue }
    current = cue_for(game.saga)
    if current is some(cue) and (cue.repeats or current != previous) { Speaker.play(cue) }
    previous = current
  }
}

// This is a port so that a test can hear what's played.
pub port Speaker {
  play(cue: Cue)
}

pub data Synthesizer {}

pub Synthesizer is Speaker {
  fn play(self, cue: Cue) { synthesize(cue) }
}

// A tone's pitch slides from `pitch` to `bend` times that. Times are in seconds.
data Tone {
  pitch: F64,
  length: F64,
  volume: F64,
  bend: F64 = 1.0,
  delay: F64 = 0.0,
  wave: OscillatorType = :sine,
}

fn synthesize(cue: Cue) {
  match cue {
    :slurp =>
      sound(Tone { pitch: 150.0 + F64(Random.below(140)), bend: 2.4, length: 0.12, volume: 0.08 })
    :salt => sound(Tone {
      pitch: [784.0, 880.0, 1047.0, 1175.0, 1319.0][Random.below(5)],
      length: 0.3,
      volume: 0.04,
    })
    :shiver => sound(Tone { pitch: 1900.0, bend: 0.8, length: 0.06, volume: 0.06, wave: :triangle })
    :moo => {
      sound(Tone { pitch: 104.0, bend: 1.35, length: 0.6, volume: 0.2, wave: :sawtooth })
      sound(Tone {
        pitch: 138.0,
        bend: 0.65,
        length: 1.5,
        volume: 0.25,
        delay: 0.2,
        wave: :sawtooth,
      })
    }
    :sunset => play_tune([523.0, 440.0, 349.0])
    :fanfare => play_tune([262.0, 330.0, 392.0, 523.0, 392.0, 523.0, 659.0, 784.0])
  }
}

fn play_tune(pitches: [F64]) {
  for i, pitch in pitches {
    sound(Tone { pitch, length: 1.0, volume: 0.14, delay: 0.2 * F64(i), wave: :triangle })
  }
}

// A browser allows sound only after a press, so this is made for the first tone.
var audio: AudioContext? = none

fn sound(tone: Tone) {
  if @audio is none and window.supports("AudioContext") { @audio = AudioContext() }
  context = @audio else return

  // A finger counts as a press only once it lifts, so the first lick on a phone may be silent.
  if context.state == :suspended {
    wake(context)
    return
  }

  start = context.current_time + tone.delay
  end = start + tone.length
  oscillator = OscillatorNode(context, type: tone.wave)
  oscillator.frequency.set_value_at_time(tone.pitch, start)
  oscillator.frequency.exponential_ramp_to_value_at_time(tone.pitch * tone.bend, end)
  muffle = BiquadFilterNode(context, type: :lowpass, frequency: 4.0 * tone.pitch, q: 6)
  envelope = GainNode(context)
  envelope.gain.set_value_at_time(0, start)
  envelope.gain.linear_ramp_to_value_at_time(tone.volume, start + 0.12 * tone.length)
  envelope.gain.exponential_ramp_to_value_at_time(0.002, end)

  oscillator.connect(muffle)
  muffle.connect(envelope)
  envelope.connect(context.destination)
  oscillator.start(start)
  oscillator.stop(end)
}

action wake(context: AudioContext) {
  restart if running

  // If the browser refuses, the game goes on in silence.
  await context.resume() catch _ {}
}
