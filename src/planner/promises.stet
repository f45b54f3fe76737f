// What the net is promised about every plan. No proof needs these. They say in the net's own terms
// what must never happen, and so they check `plan.is_right`, which has the exact rules.
part of planner

// The net is never sent to a frequency that it has no licence for, or that's above what the sounder
// found the ionosphere to reflect. Nor is a backup ever the channel that has just failed.
// The limit is compared without `plan.is_within` here, so that this checks that too.
pub proof fn does_no_harm(planner: Planner, hour: Int) {
  require 0 <= hour < 24
  claim if planner.current is some(made) {
    block = made.blocks[hour]
    every picked in [block.primary, block.backup] {
      if picked is some(khz) {
        planner.net.channels.any(channel => channel.khz == khz)
          and khz.units <= made.working_limit_khz * 10 <= made.history.last.muf * 10
      }
    } and (block.backup is none or block.backup != block.primary)
  }

  // History can only lower an hour's limit, and a channel above that is never given without a mark.
  claim if planner.current is some(made) {
    block = made.blocks[hour]
    block.hour_limit_khz <= made.working_limit_khz
      and (if block.backup is some(khz) { plan.is_within(khz, block.hour_limit_khz) })
      and block.is_doubtful
        == (block.primary is some(top) and not plan.is_within(top, block.hour_limit_khz))
  }
}

// An hour has a channel to try exactly when the last MUF allows one that it's licensed for. So
// neither a past sounding, however low, nor a check-in that's out of reach can leave it without.
pub proof fn leaves_no_hour_empty(net: Config, known: History, hour: Int) {
  require 0 <= hour < 24

  spec working_limit_khz = known.last.muf * net.working_percent_of_muf / 100
  claim (Plan.new(net, known).blocks[hour].primary is not none) == any entry in net.channels {
    entry.is_licensed_at(hour) and plan.is_within(entry.khz, working_limit_khz)
  }
}

// Stations that come up on a published channel find the net there, or else net control is told.
// `is_scheduled_at` is spelled out here, so that this checks that too.
pub proof fn keeps_check_ins(net: Config, known: History, hour: Int) {
  require 0 <= hour < 24

  spec made = Plan.new(net, known)
  spec block = made.blocks[hour]

  // Every hour with a check-in has a mark, and no other has.
  claim (block.check_in is not none)
    == net.channels.any(entry => entry.scheduled and entry.is_licensed_at(hour))

  // A check-in only moves if the sounder has just ruled it out, whatever earlier days were like,
  // and it says `moved` just when it has. So no other channel is passed off as the published one.
  claim every entry in net.channels {
    if entry.scheduled and entry.is_licensed_at(hour) {
      (block.primary == entry.khz) == plan.is_within(entry.khz, made.working_limit_khz)
        and (block.check_in == :moved) == (block.primary != entry.khz)
    }
  }
}
