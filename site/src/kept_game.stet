// The one game that the browser keeps. It's read only as the page opens, and not through a slot,
// so no tab hears of another's.
import json
import ./preferences
import ./rules/designs { GlacierNumber }
import ./rules/glacier { Glacier }
import ./rules/saga { Saga }
import ./rules/snapshot { Snapshot }

const storage_key = "game"

pub fn open(number: GlacierNumber, untouched: Glacier) -> Saga? {
  kept = try json.try_decode<Snapshot>(try Storage.get(:local, storage_key))
  if kept.glacier_number == number { kept.open(untouched) } else { none }
}

pub fn keep(snapshot: Snapshot) {
  preferences.retry_failed_save()
  store(snapshot.glacier_number, json.encode(snapshot))
}

pub fn drop(number: GlacierNumber) { store(number, none) }

fn store(number: GlacierNumber, text: Str?) {
  // A tab on an earlier glacier never replaces or drops the kept game.
  claim before Storage.set(_, key, _) {
    key != storage_key or last preferences.is_furthest(number) returned true
  }

  // If the browser refuses, play goes on.
  if preferences.is_furthest(number) { _ = Storage.set(:local, storage_key, text) }
}
