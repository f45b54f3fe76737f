// Holds the current plan, and replaces it whenever a sounding is accepted.
import ./config { Config }
import ./history { History }
import ./plan { Plan }
import ./screening { Rejection }
import ./sounding { Sounding }

// The history is kept only in the plan, so the two can't disagree.
pub type Planner { pub readonly net: Config, pub readonly current: Plan? }
  claim if @current is some(made) { plan.is_right(made, @net) }

// A `repeat` is the last accepted sounding over again.
pub type Verdict = accepted | repeat | rejected(Rejection)

// `saved` is what an earlier run remembered.
pub fn Planner.new(take net: Config, saved: History?) -> Planner {
  claim result.net == old net and result.history() == saved

  current = saved.map(known => Plan.new(net, known))
  Planner { net, current }
}

pub fn Planner.history(self) -> History? { @current?.history }
pub fn Planner.last_accepted(self) -> Sounding? { @current?.history.last }

pub fn Planner.consider(edit self, next: Sounding, now: Moment) -> Verdict {
  claim (result is :accepted)
    == (screening.can_follow(next, old @last_accepted(), @net.max_rate_khz_per_minute, now)
      and screening.is_muf_in_bounds(next, @net.max_muf_percent_of_fof2)
      and screening.is_fo_e_in_bounds(next))
  claim (result is :repeat) == (old @last_accepted() == next)
  claim if result is :accepted {
    @last_accepted() == next and @net == old @net
  } else {
    identical(self, old self)
  }

  // An accepted sounding is added to what's remembered, and nothing else is.
  claim if result is :accepted {
    @history()
      == if old @history() is some(known) { known.followed_by(next) } else { History.new(next) }
  }

  // Whatever its MUF says, a new sounding can't put the working limit far above what the F2 layer
  // could reflect, or cost the net a channel that's within its share of foF2.
  claim if result is :accepted {
    @current is some(made)
      and next.fo_f2 * @net.working_percent_of_muf / 100
        <= made.working_limit_khz
        <= next.fo_f2 * 10
  }

  // The E layer that later soundings are compared with is never above the F2 layer.
  claim if result is :accepted and next.fo_e is some(fo_e) { fo_e <= next.fo_f2 }

  // Whatever either sounding has for foE, a foF2 that moved too fast never gets through.
  claim if result is :accepted and old @last_accepted() is some(previous) {
    (next.fo_f2 - previous.fo_f2).abs() * 60_000_000
      <= @net.max_rate_khz_per_minute * (next.taken.micros() - previous.taken.micros())
  }

  last = @last_accepted()
  if last == next { return :repeat }
  rate_limit = @net.max_rate_khz_per_minute
  if screening.rejection(next, last, rate_limit, @net.max_muf_percent_of_fof2, now)
      is some(reason) {
    return :rejected(reason)
  }

  known = if @current is some(made) { made.history.followed_by(next) } else { History.new(next) }
  @current = Plan.new(@net, known)
  :accepted
}

// The net is never sent to a frequency that it has no licence for, or that's above what the sounder
// found the ionosphere to reflect. Nor is a backup ever the channel that has just failed.
// The limit is compared without `plan.is_within` here, so that this checks that too.
pub proof fn does_no_harm(planner: Planner, hour: Int) {
  require 0 <= hour < 24
  claim if planner.current is some(made) {
    block = made.blocks[hour]
    every picked in [block.primary, block.backup] {
      if picked is some(khz) {
        planner.net.channels.any(channel => channel.khz == khz)
          and khz.units <= made.working_limit_khz * 10 <= made.history.last.muf * 10
      }
    } and (block.backup is none or block.backup != block.primary)
  }

  // History can only lower an hour's limit, and a channel above that is never given without a mark.
  claim if planner.current is some(made) {
    block = made.blocks[hour]
    block.hour_limit_khz <= made.working_limit_khz
      and (if block.backup is some(khz) { plan.is_within(khz, block.hour_limit_khz) })
      and block.is_doubtful
        == (block.primary is some(top) and not plan.is_within(top, block.hour_limit_khz))
  }
}

// No past sounding, however low, can leave the net without a channel to try.
pub proof fn history_costs_no_primary(net: Config, known: History, hour: Int) {
  require 0 <= hour < 24
  claim if Plan.new(Config { ..net, history_days: 0 }, known).blocks[hour].primary is not none {
    Plan.new(net, known).blocks[hour].primary is not none
  }
}

// Stations that come up on a published channel find the net there, whatever earlier days were like,
// unless the sounder has just ruled it out. Nor is any other channel passed off as the published
// one.
pub proof fn keeps_check_ins(net: Config, known: History, hour: Int) {
  require 0 <= hour < 24

  spec made = Plan.new(net, known)
  spec block = made.blocks[hour]
  claim every entry in net.channels {
    if entry.scheduled
        and entry.is_licensed_at(hour)
        and plan.is_within(entry.khz, made.working_limit_khz) {
      block.primary == entry.khz and block.check_in == :scheduled
    }
  }

  claim if block.check_in == :scheduled {
    net.channels.any(
      entry => entry.scheduled and entry.is_licensed_at(hour) and block.primary == entry.khz
    )
  }
}

// Net control is told whenever stations would come up on a channel that isn't the hour's primary,
// and never of a check-in that doesn't exist or hasn't moved.
pub proof fn no_check_in_moves_unmarked(net: Config, known: History, hour: Int) {
  require 0 <= hour < 24

  spec block = Plan.new(net, known).blocks[hour]
  claim (block.check_in is not none) == net.channels.any(entry => entry.is_scheduled_at(hour))
  claim every entry in net.channels {
    if entry.is_scheduled_at(hour) { (block.check_in == :moved) == (block.primary != entry.khz) }
  }
}

// A check-in that's out of reach doesn't take the hour's other channels with it.
pub proof fn schedule_costs_no_primary(net: Config, known: History, hour: Int) {
  require 0 <= hour < 24

  spec made = Plan.new(net, known)
  claim if net.channels.any(
    entry => entry.is_licensed_at(hour) and plan.is_within(entry.khz, made.working_limit_khz)
  ) {
    made.blocks[hour].primary is not none
  }
}
