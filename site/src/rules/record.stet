// The stars and the time that a win earns, and a glacier's record of them.
import json { Json }
import ./designs { GlacierNumber, design }
import ./saga { Saga, day_ticks, last_day }
import ./world { ticks_per_second }

pub type Star = waking | warmth | speed

// In tenths of a second.
type WinningTime = Int where 1 <= it <= 10 * last_day * day_ticks / ticks_per_second

// What one win earned, or the best of several.
pub data Record { tenths: WinningTime, never_froze: Bool, met_par: Bool }
pub Record is Json { is_saved = true }

pub fn Record.has(self, star: Star) -> Bool {
  match star {
    :waking => true
    :warmth => @never_froze
    :speed => @met_par
  }
}

pub fn Record.stars(self) -> Int { Star.all.count(star => @has(star)) }

// Returns none unless the game is at a winning evening.
pub fn earned(number: GlacierNumber, saga: Saga) -> Record? {
  claim (result is not none)
    == (saga.phase == :night and any it in saga.portraits { it.percent >= 90 })
  claim if result is some(win) {
    win.tenths == saga.tenths()
      and win.has(:waking)
      and win.has(:warmth) == (saga.freezes == 0)
      and win.has(:speed) == (saga.daylight_ticks_used() <= 60 * design(number).par_seconds)
  }

  if saga.phase != :night or not saga.is_god_awake() { return none }
  Record {
    tenths: saga.tenths(),
    never_froze: saga.freezes == 0,
    met_par: saga.tenths() <= 10 * design(number).par_seconds,
  }
}

// Whether no star has been lost, and the best time is no longer.
pub spec fn is_no_worse(now: Record?, earlier: Record?) -> Bool {
  was = earlier else return true
  now is some(it)
    and it.tenths <= was.tenths
    and every star: Star { it.has(star) or not was.has(star) }
}

// Whether `now` has what was won and what there was already, and nothing else.
pub spec fn has_gained_just(win: Record, now: Record?, earlier: Record?) -> Bool {
  was = earlier else return now == win
  now is some(it)
    and it.tenths == min(win.tenths, was.tenths)
    and every star: Star { it.has(star) == (win.has(star) or was.has(star)) }
}

pub fn best_of(record: Record, earlier: Record?) -> Record {
  claim has_gained_just(record, result, earlier)

  other = earlier else return record
  Record {
    tenths: min(record.tenths, other.tenths),
    never_froze: record.never_froze or other.never_froze,
    met_par: record.met_par or other.met_par,
  }
}
