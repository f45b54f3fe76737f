// Holds the current plan, and replaces it whenever a sounding is accepted.
part planner/promises

import ./config { Config }
import ./history { History }
import ./plan { Plan }
import ./screening { Rejection }
import ./sounding { Sounding }

// The history is kept only in the plan, so the two can't disagree.
pub type Planner { pub readonly net: Config, pub readonly current: Plan? }
  claim if @current is some(made) { plan.is_right(made, @net) }

// A `repeat` is the last accepted sounding over again.
pub type Verdict = accepted | repeat | rejected(Rejection)

// `saved` is what an earlier run remembered.
pub fn Planner.new(take net: Config, saved: History?) -> Planner {
  claim result.net == old net and result.history() == saved

  current = saved.map(known => Plan.new(net, known))
  Planner { net, current }
}

pub fn Planner.history(self) -> History? { @current?.history }
pub fn Planner.last_accepted(self) -> Sounding? { @current?.history.last }

pub fn Planner.consider(edit self, next: Sounding, now: Moment) -> Verdict {
  // Each of these is a promise to the user. First come the exact rules for each verdict.
  claim (result is :accepted)
    == (screening.can_follow(next, old @last_accepted(), @net.max_rate_khz_per_minute, now)
      and screening.is_muf_in_bounds(next, @net.max_muf_percent_of_fof2)
      and screening.is_fo_e_in_bounds(next))
  claim (result is :repeat) == (old @last_accepted() == next)
  claim if result is :accepted {
    @last_accepted() == next and @net == old @net
  } else {
    identical(self, old self)
  }

  // An accepted sounding is added to what's remembered, and nothing else is.
  claim if result is :accepted {
    @history()
      == if old @history() is some(known) { known.followed_by(next) } else { History.new(next) }
  }

  // The rest say what must never happen without using screening's spec functions, and so check
  // those too. Whatever its MUF says, a new sounding can't put the working limit far above what the
  // F2 layer could reflect, or cost the net a channel that's within its share of foF2.
  claim if result is :accepted {
    @current is some(made)
      and next.fo_f2 * @net.working_percent_of_muf / 100
        <= made.working_limit_khz
        <= next.fo_f2 * 10
  }

  // The E layer that later soundings are compared with is never above the F2 layer.
  claim if result is :accepted and next.fo_e is some(fo_e) { fo_e <= next.fo_f2 }

  // Whatever either sounding has for foE, a foF2 that moved too fast never gets through.
  claim if result is :accepted and old @last_accepted() is some(previous) {
    (next.fo_f2 - previous.fo_f2).abs() * 60_000_000
      <= @net.max_rate_khz_per_minute * (next.taken.micros() - previous.taken.micros())
  }

  last = @last_accepted()
  if last == next { return :repeat }
  rate_limit = @net.max_rate_khz_per_minute
  if screening.rejection(next, last, rate_limit, @net.max_muf_percent_of_fof2, now)
      is some(reason) {
    return :rejected(reason)
  }

  known = if @current is some(made) { made.history.followed_by(next) } else { History.new(next) }
  @current = Plan.new(@net, known)
  :accepted
}
