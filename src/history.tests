// Hours are counted from the start of 1970.
fn at(hour: Int, muf: Kilohertz, past: Duration = 0s) -> Sounding {
  Sounding { taken: Moment.epoch() + 1h * hour + past, fo_e: none, fo_f2: 3000, muf }
}

fn history_of(soundings: [Sounding]) -> History {
  var known = History.new(soundings[0])
  for next in soundings[1..] { known = known.followed_by(next) }
  known
}

test "an hour's low is its lowest MUF, up to its last second, and before 1970 too" {
  hour = each(-25, -1, 0, 22)
  known =
    history_of([at(hour, 5000), at(hour, 4600, 30m), at(hour, 4800, 1h - 1s), at(hour + 1, 7000)])
  expect known.lows == Map.of_pairs([(hour, 4600), (hour + 1, 7000)])
  expect known.usual(hour.floor_mod(24), 1) == Usual { muf: 4600, days: 1 }
}

test "the usual MUF is the median, or the lower middle one" {
  known = history_of([at(22, 5000), at(46, 8000), at(70, 3000), at(94, 7000), at(105, 9000)])
  expect known.usual(22, 7) == Usual { muf: 5000, days: 4 }
  expect known.usual(22, 3) == Usual { muf: 7000, days: 3 }
  expect known.usual(22, 0) == Usual { muf: none, days: 0 }
  expect known.usual(21, 7) == Usual { muf: none, days: 0 }
}

test "the days that count end just before the last sounding's hour" {
  known = history_of([at(8, 5000), at(9, 6000), at(32, 7000), at(33, 3000)])
  expect known.usual(8, 1) == Usual { muf: 7000, days: 1 }
  expect known.usual(9, 1) == Usual { muf: 6000, days: 1 }
}

test "a low is kept for as long as 14 days need it, and no longer" {
  known = history_of([at(0, 4000), at(1, 5000), at(337, 9000, 1h - 1s)])
  expect known.lows == Map.of_pairs([(1, 5000), (337, 9000)])
  expect known.usual(1, 14) == Usual { muf: 5000, days: 1 }
  expect known.followed_by(at(1_000_000, 6000)) == History.new(at(1_000_000, 6000))
}
