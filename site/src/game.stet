// The game that's being played.
import ./picture/ice { Layers }
import ./rules/saga { Saga }
import ./rules/terrain { Terrain }

pub var saga = Saga(Terrain(1).world())
pub var layers = Layers(@saga.world.glacier, Terrain(1).cold_pockets)
