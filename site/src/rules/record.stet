// The stars and the time that a win earns, and a glacier's record of them.
import json { Json }
import ./designs { GlacierNumber, design }
import ./saga { Saga, day_ticks, last_day }
import ./world { ticks_per_second }

pub type Star = waking | warmth | speed

// In tenths of a second.
type WinningTime = Int where 1 <= it <= 10 * last_day * day_ticks / ticks_per_second

// What one win earned, or the best of several.
pub data Record { tenths: WinningTime, never_froze: Bool, met_par: Bool }
pub Record is Json { is_saved = true }

pub fn Record.has(self, star: Star) -> Bool {
  match star {
    :waking => true
    :warmth => @never_froze
    :speed => @met_par
  }
}

pub fn Record.stars(self) -> Int { Star.all.count(star => @has(star)) }

// Returns none unless the game is at a winning evening.
pub fn earned(number: GlacierNumber, saga: Saga) -> Record? {
  if saga.phase != :night or not saga.is_god_awake() { return none }
  Record {
    tenths: saga.tenths(),
    never_froze: saga.freezes == 0,
    met_par: saga.tenths() <= 10 * design(number).par_seconds,
  }
}

pub fn best_of(record: Record, earlier: Record?) -> Record {
  other = earlier else return record
  Record {
    tenths: min(record.tenths, other.tenths),
    never_froze: record.never_froze or other.never_froze,
    met_par: record.met_par or other.met_par,
  }
}
