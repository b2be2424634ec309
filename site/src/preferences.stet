// What the browser remembers from one visit to the next.
import json { Json }
import storage
import ./rules/designs { GlacierNumber, last_glacier }

// The page used to have this many glaciers.
type OldGlacierNumber = Int where 1 <= it <= 9999

data Preferences { glacier: OldGlacierNumber = 1, has_sound: Bool = true }
Preferences is Json

fn Preferences.finish_glacier(edit self, finished: GlacierNumber) {
  // No progress is lost, even if another tab has got further.
  claim if finished < last_glacier { @glacier == max(old @glacier, finished + 1) }

  if finished >= @glacier { @glacier = finished + 1 }
}

const storage_key = "preferences"

live saved = storage.slot(storage_key, Preferences {})

pub live glacier: GlacierNumber = min(@saved.value.glacier, last_glacier)
pub live has_sound = @saved.value.has_sound

// An empty change is enough to save whatever there was no room for earlier.
pub fn retry_failed_save() {
  if @saved.has_failed {
    @saved.change(_ => {})
  }
}

pub fn finish_glacier(number: GlacierNumber) { @saved.change(it => it.finish_glacier(number)) }

pub fn toggle_sound() { @saved.change(it => it.has_sound = not it.has_sound) }
