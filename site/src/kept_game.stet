// The game that the browser keeps for each glacier. It's read only when it's asked for, and not
// through a slot, so no tab disturbs another's.
import json
import ./rules/designs { GlacierNumber }
import ./rules/glacier { Glacier }
import ./rules/saga { Saga }
import ./rules/snapshot { Snapshot }

// The latest evening that this tab has kept or opened.
var own: Snapshot? = none

// The page used to keep its one game under "game", and only one on the first glacier can go on.
pub fn storage_key(number: GlacierNumber) -> Text {
  if number == 1 { "game" } else { "game/{number}" }
}

fn stored(number: GlacierNumber) -> Snapshot? {
  kept = try json.try_decode<Snapshot>(try Storage.get(:local, storage_key(number)))
  if kept.glacier_number == number { kept } else { none }
}

pub fn open(number: GlacierNumber, untouched: Glacier) -> Saga? {
  (try stored(number)).open(untouched)
}

// An evening that has just been opened is there already. If the browser refuses another, play goes
// on.
pub fn keep(number: GlacierNumber, saga: Saga) {
  evening = Snapshot(number, saga)
  if stored(number) == evening or Storage.set(:local, storage_key(number), json.encode(evening)) {
    @own = evening
  }
}

pub fn drop(number: GlacierNumber) {
  // A tab drops only an evening that it kept or opened itself.
  claim before Storage.set(_, _, _) { last is_own(number) returned true }

  if is_own(number) { _ = Storage.set(:local, storage_key(number), none) }
  @own = none
}

fn is_own(number: GlacierNumber) -> Bool { @own is not none and stored(number) == @own }
