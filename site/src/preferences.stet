// The sound switch, which the browser remembers from one visit to the next.
import json { Json }
import storage
import ./rules/designs { GlacierNumber, last_glacier }

// When the page had this many glaciers, it kept the furthest here. That's now only read.
type OldGlacierNumber = Int where 1 <= it <= 9999

data Preferences { glacier: OldGlacierNumber = 1, has_sound: Bool = true }
Preferences is Json

live saved = storage.slot("preferences", Preferences {})

pub live old_furthest: GlacierNumber = min(@saved.value.glacier, last_glacier)
pub live has_sound = @saved.value.has_sound

pub fn toggle_sound() { @saved.change(it => it.has_sound = not it.has_sound) }
