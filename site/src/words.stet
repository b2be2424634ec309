// What the page says about the state of the game.
import ./rules/advice { Hint }
import ./rules/designs { GlacierNumber, design }
import ./rules/journey { Journey, most_stars }
import ./rules/record { Record, Star }
import ./rules/saga { Day, Freezes, Portrait, Saga, last_day, waking_percent }

pub table day_name(day: Day) -> Str {
  1    => "The first day"
  2    => "The second day"
  else => "The third day"
}

pub fn advice(number: GlacierNumber, saga: Saga, hint: Hint) -> Str {
  match saga.phase {
    :dawn if saga.day == 1 => design(number).news
    :dawn => "Any pools have frozen in the night. The day begins with her first lick."
    :daylight(_) => advice_on_licking(hint)
    :dusk(_) | :night => if saga.is_god_awake() { "He wakes!" } else { "The sun has set." }
  }
}

table advice_on_licking(hint: Hint) -> Str {
  :frozen      => "Frozen fast! She has to breathe it free, and the day runs on."
  :freed       => "Free again. Next time, let go when it turns blue."
  :home        => "Her mouth warms her tongue. Press and hold to lick again."
  :blue        => "It's turning blue. Let go!"
  :gripped     => "Meltwater has refrozen against her tongue. It will be slow coming home."
  :cold_pocket => "A cold pocket is draining her warmth."
  :salt        => "Follow the salt, and lick a drain down to a hollow for the meltwater."
}

pub fn verdict(portrait: Portrait) -> Text {
  if portrait.is_awake() {
    return "He opens his eyes, and steps out of the ice a little damp. His grandson will be Odin."
  }

  needed = "He wakes when {waking_percent}% of him is showing."
  if portrait.day == last_day {
    return "{needed} Meltwater that has nowhere to go freezes over him again, so drain it early."
  }

  "{needed} Tonight the pools will freeze wherever they lie."
}

pub fn headline(portrait: Portrait) -> Text {
  if portrait.is_awake() { return "Búri is free!" }
  if portrait.day == last_day { "Búri sleeps on" } else { "{day_name(portrait.day)} ends" }
}

pub fn caption(portrait: Portrait) -> Text { "Day {portrait.day}: {portrait.percent}%" }

pub fn time(tenths: Int) -> Text { "{tenths / 10}.{tenths % 10} s" }

pub fn freezes(count: Freezes) -> Text { count.map(it => "{it}") else "unknown" }

pub fn title(number: GlacierNumber) -> Text { "Glacier {number}: {design(number).name}" }

pub fn par(number: GlacierNumber) -> Text { "{design(number).par_seconds} s" }

// What a win's star is for, or why it was missed.
pub fn reason(star: Star, win: Record, number: GlacierNumber, count: Freezes) -> Text {
  match star {
    :waking => "Woke Búri"
    :warmth if win.never_froze => "Never froze fast"
    :warmth => match count {
      none => "Missed: this game began before freezes were counted"
      some(1) => "Missed: the tongue froze fast once"
      some(times) => "Missed: the tongue froze fast {times} times"
    }
    :speed if win.met_par => "At or under par"
    :speed => "Missed par by {time(win.tenths - 10 * design(number).par_seconds)}"
  }
}

// What the map says of a glacier's kept game.
pub fn game_note(kept: Saga) -> Str {
  if kept.is_over() { "Portraits kept" } else { "Game waiting" }
}

pub fn star_total(journey: Journey) -> Text { "{journey.stars()} of {most_stars} stars" }
