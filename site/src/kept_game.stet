// The one game that the browser keeps. It's read only as the page opens, and not through a slot,
// so no tab hears of another's.
import json
import ./preferences
import ./rules/saga { Saga }
import ./rules/snapshot { Snapshot }
import ./rules/terrain { GlacierNumber }

const storage_key = "game"

pub fn open(number: GlacierNumber) -> Saga? {
  kept = try json.try_decode<Snapshot>(try Storage.get(:local, storage_key))
  if kept.glacier_number == number { kept.open() } else { none }
}

pub fn keep(snapshot: Snapshot) {
  // If the browser refuses, play goes on.
  if preferences.is_furthest(snapshot.glacier_number) {
    _ = Storage.set(:local, storage_key, json.encode(snapshot))
  }
}
