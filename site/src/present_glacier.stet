// The glacier that's being played, as it is before the first lick.
import ./progress
import ./rules/designs { GlacierNumber }
import ./rules/saga { Saga }
import ./rules/terrain { Terrain }

pub var number: GlacierNumber = progress.last_entered()
pub live terrain = Terrain(@number)
pub live first_dawn = Saga(@terrain.world())

// A kept game is checked against this, and the layers are painted from it.
pub live untouched = @first_dawn.world.glacier

pub fn enter(number: GlacierNumber) {
  progress.note_entry(number)
  @number = number
}
