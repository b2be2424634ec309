// Which glaciers are open, and the record of each.
import ./designs { GlacierNumber, last_glacier }
import ./record { Record, best_of, has_gained_just, is_no_worse }

pub const most_stars = 3 * last_glacier

pub type Journey { furthest: GlacierNumber, records: List<Record?> }
  claim @records.size == last_glacier
  // A record never gets worse, and an open glacier never locks again.
  claim every method { @furthest >= old @furthest }
  claim every method {
    every i in 0..last_glacier { is_no_worse(@records[i], (old @records)[i]) }
  }

pub fn Journey.new() -> Journey {
  Journey { furthest: 1, records: List.filled(last_glacier, none) }
}

pub fn Journey.is_open(self, number: GlacierNumber) -> Bool { number <= @furthest }

pub fn Journey.record(self, number: GlacierNumber) -> Record? { @records[number - 1] }

pub fn Journey.stars(self) -> Int { @records.sum(record => record?.stars() else 0) }

pub fn Journey.open_up_to(edit self, number: GlacierNumber) {
  claim @records == old @records

  @furthest = max(@furthest, number)
}

pub fn Journey.add_win(edit self, number: GlacierNumber, win: Record) {
  claim has_gained_just(win, @record(number), old @record(number))
  claim every other: GlacierNumber {
    other == number or @record(other) == (old self).record(other)
  }

  claim every other: GlacierNumber {
    @is_open(other) == ((old self).is_open(other) or other <= number + 1)
  }

  @records[number - 1] = best_of(win, @records[number - 1])
  @open_up_to(min(number + 1, last_glacier))
}
