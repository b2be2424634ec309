import ./record { Star }

test "a journey has just what its wins earned, in whatever order" (
  wins: List<(GlacierNumber, Record)>,
) {
  var journey = Journey(), total = 0
  for (number, win) in wins { journey.add_win(number, win) }
  for number in 1..=9 {
    own = wins.filter(it => it.0 == number).map(it => it.1)
    expect journey.record(number)?.tenths == own.map(win => win.tenths).min()
    expect journey.is_open(number) == (number == 1 or wins.any(it => it.0 >= number - 1))
    for star in Star.all {
      is_earned = own.any(win => win.has(star))
      expect (journey.record(number)?.has(star) else false) == is_earned
      if is_earned { total += 1 }
    }
  }

  expect journey.stars() == total
}

test "a record on the ninth is enough to show that it's open" {
  var journey = Journey()
  journey.add_win(9, Record { tenths: 900, never_froze: false, met_par: true })
  expect journey.is_open(9) and journey.stars() == 2
}
