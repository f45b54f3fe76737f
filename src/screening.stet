// Decides whether a sounding can be believed, given the last one that was.
import ./sounding { Field, Kilohertz, Sounding }

// In kilohertz per minute.
pub type Rate = Int where it >= 0

// The highest MUF that's believed, as a percentage of the same sounding's foF2.
pub type MufPercent = Int where 100 <= it <= 1000

// How far the sounder's clock may be ahead of ours. A sounding from the future would pass the rate
// check easily, and then make every real one look old.
const clock_tolerance = 5m

pub type Rejection =
  | from_the_future
  | not_newer(last_taken: Moment)
  | too_fast(field: Field, change: Change, limit: Rate)
  | muf_too_low(muf: Kilohertz, fo_f2: Kilohertz)
  | muf_too_high(muf: Kilohertz, fo_f2: Kilohertz, limit: MufPercent)
  | fo_e_too_high(fo_e: Kilohertz, fo_f2: Kilohertz)

// How one critical frequency has moved between two soundings.
pub data Change { from: Kilohertz, to: Kilohertz, elapsed: Duration } where elapsed > 0s

// It's rounded up, so that it's over a whole limit just when the exact rate is.
fn Change.rate(self) -> Int {
  ((@to - @from).abs() * 1m.micros()).ceil_div(@elapsed.micros())
}

pub Rejection is Shown {
  fn text(self) -> LogLine {
    match self {
      :from_the_future => "it's dated in the future"
      :not_newer(last_taken) =>
        "it's no newer than the last accepted sounding, of {sounding.time_text(last_taken)}"
      :too_fast(field, change, limit) => "its {field.label} moved from {change.from} to {change.to} kHz in {change.elapsed}, which is {change.rate()} kHz/min, and the limit is {limit}"
      :muf_too_low(muf, fo_f2) => "its MUF of {muf} kHz is below its foF2 of {fo_f2} kHz"
      :muf_too_high(muf, fo_f2, limit) => "its MUF of {muf} kHz is above {limit}% of its foF2 of {fo_f2} kHz, which allows up to {highest_muf(fo_f2, limit)} kHz"
      :fo_e_too_high(fo_e, fo_f2) => "its foE of {fo_e} kHz is above its foF2 of {fo_f2} kHz"
    }
  }
}

// The rule in exact arithmetic, with no division: the distance is at most the rate times the time.
spec fn is_within_rate(from: Int, to: Int, micros: Int, limit: Int) -> Bool {
  (to - from) * 60_000_000 <= limit * micros and (from - to) * 60_000_000 <= limit * micros
}

pub spec fn is_muf_in_bounds(next: Sounding, percent: MufPercent) -> Bool {
  next.fo_f2 * 100 <= next.muf * 100 <= next.fo_f2 * percent
}

pub spec fn is_fo_e_in_bounds(next: Sounding) -> Bool {
  if next.fo_e is some(fo_e) { fo_e <= next.fo_f2 }
}

pub spec fn can_follow(next: Sounding, last: Sounding?, limit: Rate, now: Moment) -> Bool {
  if next.taken.micros() - now.micros() > 300_000_000 { return false }
  previous = last else return true
  micros = next.taken.micros() - previous.taken.micros()
  micros > 0
    and is_within_rate(previous.fo_f2, next.fo_f2, micros, limit)
    and if previous.fo_e is some(from) and next.fo_e is some(to) {
      is_within_rate(from, to, micros, limit)
    }
}

// Returns why `next` has to be set aside, or none if it's accepted. `last` is the last accepted
// sounding.
pub fn rejection(
  next: Sounding,
  last: Sounding?,
  limit: Rate,
  muf_limit: MufPercent,
  now: Moment,
) -> Rejection? {
  claim (result is none)
    == (can_follow(next, last, limit, now)
      and is_muf_in_bounds(next, muf_limit)
      and is_fo_e_in_bounds(next))

  // The MUF is only blamed when the time and the rates are right, and the foE when the MUF is too.
  claim if result is some(:muf_too_low(_, _) | :muf_too_high(_, _, _)) {
    can_follow(next, last, limit, now)
  }

  claim if result is some(:fo_e_too_high(_, _)) {
    can_follow(next, last, limit, now) and is_muf_in_bounds(next, muf_limit)
  }

  // A steady ionosphere never costs the net a fresh plan, whatever the rate limit. Nor does an E
  // layer that comes or goes.
  claim if last is some(steady)
      and steady.fo_f2 == next.fo_f2
      and (steady.fo_e == next.fo_e or steady.fo_e is none or next.fo_e is none) {
    if steady.taken < next.taken <= now
        and is_muf_in_bounds(next, muf_limit)
        and is_fo_e_in_bounds(next) {
      result is none
    }
  }

  cannot_follow(next, last, limit, now)
    else impossible_muf(next, muf_limit)
    else impossible_fo_e(next)
}

fn cannot_follow(next: Sounding, last: Sounding?, limit: Rate, now: Moment) -> Rejection? {
  if next.taken - now > clock_tolerance { return :from_the_future }
  previous = try last
  if next.taken <= previous.taken { return :not_newer(previous.taken) }

  elapsed = next.taken - previous.taken
  too_fast(:fo_f2, Change { from: previous.fo_f2, to: next.fo_f2, elapsed }, limit)
    else too_fast(:fo_e, Change { from: try previous.fo_e, to: try next.fo_e, elapsed }, limit)
}

fn too_fast(field: Field, change: Change, limit: Rate) -> Rejection? {
  if change.rate() > limit { :too_fast(field, change, limit) } else { none }
}

fn impossible_muf(next: Sounding, limit: MufPercent) -> Rejection? {
  if next.muf < next.fo_f2 { return :muf_too_low(next.muf, next.fo_f2) }
  if next.muf > highest_muf(next.fo_f2, limit) { return :muf_too_high(next.muf, next.fo_f2, limit) }
  none
}

fn impossible_fo_e(next: Sounding) -> Rejection? {
  fo_e = try next.fo_e
  if fo_e > next.fo_f2 { :fo_e_too_high(fo_e, next.fo_f2) } else { none }
}

// It's rounded down, so that a whole MUF is over it just when it's over the exact bound.
fn highest_muf(fo_f2: Kilohertz, limit: MufPercent) -> Int { fo_f2 * limit / 100 }
