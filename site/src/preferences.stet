// The sound switch, which the browser remembers from one visit to the next.
import json { Json }
import storage
import ./rules/old_page { OldGlacierNumber }

// `glacier` is the old page's, and is now only read.
data Preferences { glacier: OldGlacierNumber = 1, has_sound: Bool = true }
Preferences is Json

live saved = storage.slot("preferences", Preferences {})

pub live old_furthest = old_page.furthest_open(@saved.value.glacier)
pub live has_sound = @saved.value.has_sound

pub fn toggle_sound() { @saved.change(it => it.has_sound = not it.has_sound) }
