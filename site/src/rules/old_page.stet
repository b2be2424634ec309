// All that's needed to read what the old page stored, when there were 9,999 glaciers.
//
// - It kept the furthest glacier with the sound switch. preferences.stet reads that, and
//   progress.stet opens the glaciers up to there, and starts there if none has been entered.
// - It kept one game, under `game_key`. kept_game.stet still keeps the first glacier's there.
// - That game was a SnapshotV1, which snapshot.stet upgrades as it's read. Its freezes weren't
//   counted, and no other game's are unknown.
import json { Json }
import ./designs { GlacierNumber, last_glacier }
import ./snapshot { Contents, KeptPortrait, Snapshot, pack }

pub type OldGlacierNumber = Int where 1 <= it <= 9999

pub fn furthest_open(reached: OldGlacierNumber) -> GlacierNumber { min(reached, last_glacier) }

// Only the first glacier has the ice that it had then, so only a game on that one can go on.
pub const game_key = "game"

pub data SnapshotV1 {
  glacier_number: Int,
  ticks: Size,
  cells: List<Contents>,
  portraits: List<KeptPortraitV1>,
}

pub data KeptPortraitV1 { percent: Int, cells: List<Contents> }
pub SnapshotV1 is Json

pub fn upgraded(kept: SnapshotV1) -> Snapshot {
  Snapshot {
    glacier_number: kept.glacier_number,
    ticks: kept.ticks,
    cells: kept.cells.map(pack),
    portraits: kept.portraits.map(it => KeptPortrait {
      percent: it.percent,
      cells: it.cells.map(pack),
    }),
    freezes: none,
  }
}
