const noon = Moment.from_seconds(1_799_323_200)  // 2027-01-07T12:00:00Z
const last = Sounding { taken: noon, fo_e: 3000, fo_f2: 6000, muf: 18_000 }

// Screens a sounding as soon as it's taken, against `last` and a limit of 100 kHz a minute.
fn after(elapsed: Duration, fo_e: Kilohertz = 3000, fo_f2: Kilohertz = 6000) -> Rejection? {
  rejection(Sounding { ..last, taken: noon + elapsed, fo_e, fo_f2 }, last, 100, 500, noon + elapsed)
}

test "a change that equals the limit is accepted, up or down, in either layer" {
  expect after(15m, fo_e: each(1500, 3000, 4500), fo_f2: each(4500, 6000, 7500)) is none
}

test "a change of one kilohertz more than the rate allows is rejected" {
  expect after(15m, fo_e: each(1499, 4501)) is some(:too_fast(:fo_e, _, _))
  expect after(15m, fo_f2: each(4499, 7501)) is some(:too_fast(:fo_f2, _, _))
}

test "the allowance grows with the time, to the second" {
  expect after(30m, fo_f2: 9000) is none
  expect after(15m - 3s, fo_f2: 7495) is none
  expect after(15m - 3s, fo_f2: 7496) is not none
}

test "the reason for a change that's too fast gives the numbers" {
  reason = after(15m, fo_f2: 7501) else panic("that's too fast")
  expect "{reason}"
    == "its foF2 moved from 6000 to 7501 kHz in 900s, which is 101 kHz/min, and the limit is 100"
}

test "a sounding from the same time or earlier is rejected" {
  expect after(each(0s, -1s, -24h)) == :not_newer(noon)
}

test "the first sounding is accepted, unless it's from the future" {
  expect rejection(last, none, 0, 500, noon - 5m) is none
  expect rejection(last, none, 0, 500, noon - 5m - 1s) == :from_the_future
}

test "a wrong year doesn't buy a large allowance" {
  next_year = Sounding { ..last, taken: noon + 24h * 365, fo_f2: 12_000 }
  expect rejection(next_year, last, 100, 500, noon + 15m) == :from_the_future
}

test "the MUF may move at any rate within its bounds" {
  next = Sounding { ..last, taken: noon + 1s, muf: each(6000, 30_000) }
  expect rejection(next, last, 0, 500, noon) is none
}

test "a wrong time or rate is blamed before the MUF" {
  next = Sounding { ..last, taken: noon + 1m, muf: each(900, 90_000) }
  expect rejection(next, none, 100, 500, noon - 1h) == :from_the_future
  expect rejection(Sounding { ..next, taken: noon }, last, 100, 500, noon) == :not_newer(noon)
  expect rejection(Sounding { ..next, fo_e: 1 }, last, 100, 500, noon)
    is some(:too_fast(:fo_e, _, _))
}

test "foE may equal foF2, and one kilohertz more is rejected" {
  expect after(1h, fo_e: 6000) is none
  expect after(1h, fo_e: 6001) == :fo_e_too_high(6001, 6000)
}
