// What the browser remembers from one visit to the next.
import json { Json }
import storage
import ./rules/terrain { GlacierNumber, glacier_after, last_glacier }

data Preferences { glacier: GlacierNumber = 1, has_sound: Bool = true }
Preferences is Json

fn Preferences.finish_glacier(edit self, finished: GlacierNumber) {
  // No progress is lost, even if another tab has got further.
  claim if finished < last_glacier { @glacier == max(old @glacier, finished + 1) }

  if finished >= @glacier { @glacier = glacier_after(finished) }
}

live saved = storage.slot("preferences", Preferences {})

pub live glacier = @saved.value.glacier
pub live has_sound = @saved.value.has_sound

pub fn finish_glacier(number: GlacierNumber) { @saved.change(it => it.finish_glacier(number)) }

pub fn toggle_sound() { @saved.change(it => it.has_sound = not it.has_sound) }
