// What the browser remembers from one visit to the next.
import json { Json }
import storage
import ./rules/terrain { GlacierNumber }

data Preferences { glacier: GlacierNumber = 1, has_sound: Bool = true }
Preferences is Json

live saved = storage.slot("preferences", Preferences {})

pub live glacier = @saved.value.glacier
pub live has_sound = @saved.value.has_sound

pub fn remember_glacier(number: GlacierNumber) { @saved.change(it => it.glacier = number) }

pub fn toggle_sound() { @saved.change(it => it.has_sound = not it.has_sound) }
