// The game that the browser keeps for each glacier. It's read only when it's asked for, and not
// through a slot, so no tab disturbs another's.
import json
import ./rules/designs { GlacierNumber }
import ./rules/glacier { Glacier }
import ./rules/saga { Saga }
import ./rules/snapshot { Snapshot }

// For each glacier, the latest evening that this tab has stored or found stored.
var own = Map<GlacierNumber, Snapshot>()

// An evening that the browser refused, and what it would have replaced.
data Refusal { evening: Snapshot, replaces: Snapshot? }

// Those stay here, so that leaving by the map doesn't lose them.
var refused = Map<GlacierNumber, Refusal>()

// The page used to keep its one game under "game", and only one on the first glacier can go on.
fn storage_key(number: GlacierNumber) -> Text {
  if number == 1 { "game" } else { "game/{number}" }
}

fn stored(number: GlacierNumber) -> Snapshot? {
  kept = try json.try_decode<Snapshot>(try Storage.get(:local, storage_key(number)))
  if kept.glacier_number == number { kept } else { none }
}

pub fn open(number: GlacierNumber, untouched: Glacier) -> Saga? {
  if @refused.get(number) is some(refusal) { return refusal.evening.open(untouched) }
  (try stored(number)).open(untouched)
}

// An evening that has just been opened is there already.
pub fn keep(number: GlacierNumber, saga: Saga) {
  evening = Snapshot(number, saga)
  found = stored(number)
  if found != evening and is_overtaken(number, evening, found) { return }
  if found == evening or Storage.set(:local, storage_key(number), json.encode(evening)) {
    @own[number] = evening
    _ = @refused.swap_remove(number)
  } else {
    @refused[number] = Refusal { evening, replaces: found }
  }
}

// Whether this is a refused evening that's only being seen again, and another tab has stored or
// dropped one since it was reached.
fn is_overtaken(number: GlacierNumber, evening: Snapshot, found: Snapshot?) -> Bool {
  @refused.get(number) is some(refusal) and refusal.evening == evening and refusal.replaces != found
}

pub fn drop(number: GlacierNumber) {
  // A tab drops only an evening that it kept or opened itself.
  claim before Storage.set(_, _, _) { last is_own(number) returned true }

  if is_own(number) { _ = Storage.set(:local, storage_key(number), none) }
  _ = @own.swap_remove(number)
  _ = @refused.swap_remove(number)
}

fn is_own(number: GlacierNumber) -> Bool {
  stored(number) is some(evening) and @own.get(number) == evening
}
