// The journey, as the browser keeps it. Each tab only ever adds to what it finds there. One that
// can't store anything still has its own journey, until it's closed.
import json
import storage
import ./preferences
import ./rules/designs { GlacierNumber, last_glacier }
import ./rules/journey { Journey }
import ./rules/late_write { LateWrite }
import ./rules/record { Record, best_of, earned, is_no_worse }
import ./rules/saga { Saga }

const entered_key = "entered"

// Each record has its own key, so that a damaged one spoils no other.
fn record_key(number: GlacierNumber) -> Text { "journey/record/{number}" }

// So does each open glacier. Nothing removes one, so no race between tabs can lock it again.
fn open_key(number: GlacierNumber) -> Text { "journey/open/{number}" }

pub var journey = with_stored(Journey())

// The glacier last entered, until that's stored.
var unsaved_entry: LateWrite<Text>? = none

live other_tabs = storage.watch("journey/", on.outside_change: @journey = with_stored(@journey))

// What the old page had reached stays open from now on, whatever becomes of its preferences. See
// rules/old_page.stet.
task save_on_opening { save() }

fn with_stored(take known: Journey) -> Journey {
  // Whatever is stored, this tab loses nothing by reading it.
  claim every number: GlacierNumber {
    is_no_worse(result.record(number), (old known).record(number))
      and (result.is_open(number) or not (old known).is_open(number))
  }

  known.open_up_to(preferences.old_furthest)
  for number in 1..=last_glacier {
    if Storage.get(:local, open_key(number)) is not none { known.open_up_to(number) }
    if stored_record(number) is some(record) { known.add_win(number, record) }
  }

  known
}

fn stored_record(number: GlacierNumber) -> Record? {
  json.try_decode<Record>(try Storage.get(:local, record_key(number)))
}

pub fn last_entered() -> GlacierNumber { stored_entry() else preferences.old_furthest }

fn stored_entry() -> GlacierNumber? {
  number = try json.try_decode<GlacierNumber>(try Storage.get(:local, entered_key))
  if @journey.is_open(number) { number } else { none }
}

pub fn note_entry(number: GlacierNumber) {
  @unsaved_entry = LateWrite { value: "{number}", replaces: Storage.get(:local, entered_key) }
  save()
}

pub fn note_evening(number: GlacierNumber, saga: Saga) {
  // A win goes to its own glacier's record, just as it was earned.
  claim before Journey.add_win(_, won, win) { won == number and earned(number, saga) == win }

  if earned(number, saga) is some(win) { @journey.add_win(number, win) }
  save()
}

// If the browser refuses, play goes on, and the next save makes up for it.
pub fn save() {
  for number in 1..=last_glacier {
    if @journey.record(number) is some(record) { improve_record(number, record) }
    if @journey.is_open(number) { _ = store(open_key(number), "true") }
  }

  entry = @unsaved_entry else return
  if entry.is_overtaken(Storage.get(:local, entered_key)) or store(entered_key, entry.value) {
    @unsaved_entry = none
  }
}

// This tab may not have heard of another's win yet.
fn improve_record(number: GlacierNumber, record: Record) {
  claim before store_record(changed, now) {
    last stored_record(changed) returned was and is_no_worse(now, was)
  }

  stored = stored_record(number)
  best = best_of(record, stored)
  if best != stored { store_record(number, best) }
}

fn store_record(number: GlacierNumber, record: Record) {
  _ = store(record_key(number), json.encode(record))
}

fn store(key: Str, text: Str) -> Bool { Storage.set(:local, key, text) }
