// What's remembered of the accepted soundings: the last one, and the lowest MUF of each clock hour.
import time
import ./sounding { Kilohertz, Sounding }

const max_days = 14

// How many days back to look.
pub type Days = Int where 0 <= it <= max_days

// Counted in UTC from the start of 1970.
pub type ClockHour = Int

// An hour with no accepted sounding has no low.
pub type History { pub readonly last: Sounding, pub readonly lows: Map<ClockHour, Kilohertz> }
  // It has nothing older than 14 days need, and nothing from after its last sounding.
  claim every hour, _ in @lows { 0 <= clock_hour(@last.taken) - hour <= 14 * 24 }
  claim @lows.get(clock_hour(@last.taken)) is some(low) and low <= @last.muf

// A row's usual MUF, and the number of lows that it's the median of.
pub data Usual { muf: Kilohertz?, days: Size }

pub fn clock_hour(taken: Moment) -> ClockHour {
  claim result * 3_600_000_000 <= taken.micros() < (result + 1) * 3_600_000_000

  taken.micros().floor_div(1h.micros())
}

pub fn History.new(first: Sounding) -> History {
  claim result.last == first
  claim every hour: ClockHour {
    result.lows.get(hour) == if hour == clock_hour(first.taken) { first.muf } else { none }
  }

  var lows = Map<ClockHour, Kilohertz>()
  lows[clock_hour(first.taken)] = first.muf
  History { last: first, lows }
}

// Returns none if no run of soundings that ends with `last` could have left these lows.
pub fn History.restore(last: Sounding, take lows: Map<ClockHour, Kilohertz>) -> History? {
  claim if result is some(known) { known.last == last and known.lows == old lows }

  now = clock_hour(last.taken)
  is_possible = lows.all((hour, _) => now - max_days * 24 <= hour <= now)
    and lows.get(now) is some(low)
    and low <= last.muf
  if is_possible { History { last, lows } } else { none }
}

// The clock hour that holds the last sounding.
pub fn History.hour(self) -> ClockHour { clock_hour(@last.taken) }

// The row of the plan that the last sounding is in.
pub fn History.own_row(self) -> time.Hour {
  claim result == @last.taken.micros().floor_mod(86_400_000_000) / 3_600_000_000

  @hour().floor_mod(24)
}

// Returns the history once `next` has been accepted too.
pub fn History.followed_by(self, next: Sounding) -> History {
  require next.taken > @last.taken
  claim result.last == next

  // Only its own hour's low can change, and a low is only forgotten once 14 days don't need it.
  claim every hour: ClockHour {
    result.lows.get(hour)
      == if hour == result.hour() {
        min(@lows.get(hour) else next.muf, next.muf)
      } else if hour >= result.hour() - 14 * 24 {
        @lows.get(hour)
      } else {
        none
      }
  }

  now = clock_hour(next.taken)
  var lows = copy @lows
  lows.retain((hour, _) => hour >= now - max_days * 24)
  lows[now] = min(lows.get(now) else next.muf, next.muf)
  History { last: next, lows }
}

// Whether this clock hour is in the row, and among the `days` × 24 just before the last sounding's.
spec fn is_behind(known: History, hour: ClockHour, row: time.Hour, days: Days) -> Bool {
  1 <= known.hour() - hour <= days * 24 and (hour - row).floor_mod(24) == 0
}

spec fn lows_behind(known: History, row: time.Hour, days: Days) -> [Kilohertz] {
  known.lows.filter_map((hour, low) => if is_behind(known, hour, row, days) { low } else { none })
}

// Fewer than half are below it, and at least half are no higher.
spec fn is_lower_median(muf: Kilohertz, mufs: [Kilohertz]) -> Bool {
  2 * mufs.count(each => each < muf) < mufs.size <= 2 * mufs.count(each => each <= muf)
}

pub fn History.usual(self, row: time.Hour, days: Days) -> Usual {
  spec behind = lows_behind(self, row, days)
  claim result.days == behind.size
  claim if result.muf is some(muf) { is_lower_median(muf, behind) } else { behind.size == 0 }
  claim if days == 0 { result.muf is none }

  now = @hour()
  lows = @lows.filter_map((hour, low) => {
    if hour.floor_mod(24) == row and now - days * 24 <= hour < now { low } else { none }
  })

  Usual { muf: median(lows), days: lows.size }
}

// Of an even number, it's the lower middle one.
fn median(mufs: [Kilohertz]) -> Kilohertz? {
  claim if result is some(muf) { is_lower_median(muf, mufs) } else { mufs.size == 0 }

  if mufs.is_empty() { none } else { mufs.sorted()[(mufs.size - 1) / 2] }
}
