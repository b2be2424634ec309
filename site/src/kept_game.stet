// The game that the browser keeps for each glacier. It's read only when it's asked for, and not
// through a slot, so no tab disturbs another's.
import json
import ./rules/designs { GlacierNumber }
import ./rules/glacier { Glacier }
import ./rules/late_write { LateWrite }
import ./rules/old_page
import ./rules/saga { Saga }
import ./rules/snapshot { Snapshot }

// For each glacier, the latest evening that this tab has stored or found stored.
var own = Map<GlacierNumber, Snapshot>()

// Evenings that the browser refused stay here, so that leaving by the map doesn't lose them.
var refused = Map<GlacierNumber, LateWrite<Snapshot>>()

fn storage_key(number: GlacierNumber) -> Text {
  if number == 1 { old_page.game_key } else { "game/{number}" }
}

fn stored(number: GlacierNumber) -> Snapshot? {
  kept = try json.try_decode<Snapshot>(try Storage.get(:local, storage_key(number)))
  if kept.glacier_number == number { kept } else { none }
}

pub fn open(number: GlacierNumber, untouched: Glacier) -> Saga? {
  if @refused.get(number) is some(late) { return late.value.open(untouched) }
  (try stored(number)).open(untouched)
}

// This is called each time that an evening is shown, whether it's new or only seen again.
pub fn keep(number: GlacierNumber, saga: Saga) {
  evening = Snapshot(number, saga)
  found = stored(number)

  // One that has just been opened is there already.
  if found == evening { return note_stored(number, evening) }

  // One that was refused earlier mustn't undo what another tab has stored or dropped since.
  if @refused.get(number) is some(late) and late.value == evening and late.is_overtaken(found) {
    return
  }

  // Any other is the latest. If there's no room for it, it's tried again when it's next seen.
  if Storage.set(:local, storage_key(number), json.encode(evening)) {
    note_stored(number, evening)
  } else {
    @refused[number] = LateWrite { value: evening, replaces: found }
  }
}

fn note_stored(number: GlacierNumber, take evening: Snapshot) {
  @own[number] = evening
  _ = @refused.swap_remove(number)
}

pub fn drop(number: GlacierNumber) {
  // A tab drops only an evening that it kept or opened itself.
  claim before Storage.set(_, _, _) { last is_own(number) returned true }

  if is_own(number) { _ = Storage.set(:local, storage_key(number), none) }
  _ = @own.swap_remove(number)
  _ = @refused.swap_remove(number)
}

fn is_own(number: GlacierNumber) -> Bool {
  stored(number) is some(evening) and @own.get(number) == evening
}
