// The frequency plan that follows from the accepted soundings.
import time
import ./config { Channel, Channels, Config, Frequency }
import ./history { History }
import ./sounding { Kilohertz }

// Whether a check-in is on the channel that the net has published. The names are the plan's words.
pub type CheckIn = scheduled | moved

// The channels for one hour. Either is none if too few channels are usable then.
pub data Block {
  primary: Frequency?,
  backup: Frequency?,
  hour_limit_khz: Int,        // never above the working limit
  days: Size,                 // the number of lows behind the hour's usual MUF
  is_doubtful: Bool,          // whether the primary is above the hour's limit
  check_in: CheckIn? = none,  // none if the hour has no scheduled channel
}

// `blocks` has one for each hour of the UTC day, from midnight.
pub type Plan {
  pub readonly history: History,
  pub readonly working_limit_khz: Int,
  pub readonly blocks: List<Block>,
}

// A frequency's units are tenths of a kilohertz. Claims use this, and the code has `fits`.
pub spec fn is_within(khz: Frequency, limit_khz: Int) -> Bool { khz.units <= limit_khz * 10 }

// Whether the net may use this frequency in this hour.
pub spec fn is_usable(
  khz: Frequency,
  hour: time.Hour,
  channels: [Channel],
  limit_khz: Int,
) -> Bool {
  is_within(khz, limit_khz)
    and any channel in channels { channel.khz == khz and channel.is_licensed_at(hour) }
}

// The block has the highest usable frequency and the next highest, as far as there are any.
pub spec fn is_best(block: Block, hour: time.Hour, channels: [Channel], limit_khz: Int) -> Bool {
  (if block.primary is some(primary) { is_usable(primary, hour, channels, limit_khz) })
    and (if block.backup is some(backup) {
      is_usable(backup, hour, channels, limit_khz) and block.primary is some(top) and backup < top
    })
    and every channel in channels {
      if is_within(channel.khz, limit_khz) and channel.is_licensed_at(hour) {
        block.primary == channel.khz or (block.backup is some(second) and channel.khz <= second)
      }
    }
}

// No channel is within the block's limit, so it has the lowest usable one, if there is one.
pub spec fn is_last_resort(
  block: Block,
  hour: time.Hour,
  channels: [Channel],
  working_limit_khz: Int,
) -> Bool {
  block.backup is none
    and block.is_doubtful == (block.primary is not none)
    and (if block.primary is some(primary) {
      is_usable(primary, hour, channels, working_limit_khz)
    })
    and every channel in channels {
      if is_within(channel.khz, working_limit_khz) and channel.is_licensed_at(hour) {
        block.primary is some(lowest) and lowest <= channel.khz
      }
    }
}

// The block has the published frequency, and the highest other one within its limit, if any.
pub spec fn keeps_schedule(block: Block, hour: time.Hour, channels: [Channel]) -> Bool {
  block.is_doubtful
      == (block.primary is some(primary) and not is_within(primary, block.hour_limit_khz))
    and (if block.backup is some(backup) {
      is_usable(backup, hour, channels, block.hour_limit_khz) and block.primary != backup
    })
    and every channel in channels {
      (if channel.is_scheduled_at(hour) { block.primary == channel.khz })
        and if is_within(channel.khz, block.hour_limit_khz) and channel.is_licensed_at(hour) {
          block.primary == channel.khz or (block.backup is some(best) and channel.khz <= best)
        }
    }
}

pub spec fn has_right_channels(
  block: Block,
  hour: time.Hour,
  channels: [Channel],
  working_limit_khz: Int,
) -> Bool {
  if channels.any(each => is_within(each.khz, working_limit_khz) and each.is_scheduled_at(hour)) {
    keeps_schedule(block, hour, channels)
  } else if channels.any(
    each => is_within(each.khz, block.hour_limit_khz) and each.is_licensed_at(hour)
  ) {
    is_best(block, hour, channels, block.hour_limit_khz) and not block.is_doubtful
  } else {
    is_last_resort(block, hour, channels, working_limit_khz)
  }
}

pub spec fn right_check_in(
  hour: time.Hour,
  channels: [Channel],
  working_limit_khz: Int,
) -> CheckIn? {
  if channels.any(each => is_within(each.khz, working_limit_khz) and each.is_scheduled_at(hour)) {
    :scheduled
  } else if channels.any(each => each.is_scheduled_at(hour)) {
    :moved
  } else {
    none
  }
}

// The last sounding's own hour has the working limit, and so does one with no usual MUF. Any other
// has the net's share of the MUF that it expects, unless the working limit is lower.
pub spec fn right_limit(known: History, hour: time.Hour, net: Config) -> Int {
  working = known.last.muf * net.working_percent_of_muf / 100
  if hour == known.own_row() { return working }
  usual = known.usual(hour, net.history_days).muf else return working
  expected = match known.usual(known.own_row(), net.history_days).muf {
    some(own) if known.last.muf < own => usual * known.last.muf / own
    else => usual
  }

  min(expected * net.working_percent_of_muf / 100, working)
}

// All that a plan promises. The working limit is the net's share of the MUF, rounded down.
pub spec fn is_right(plan: Plan, net: Config) -> Bool {
  plan.working_limit_khz * 100
      <= plan.history.last.muf * net.working_percent_of_muf
      < (plan.working_limit_khz + 1) * 100
    and plan.blocks.size == 24
    and every hour in 0..24 {
      plan.blocks[hour].hour_limit_khz == right_limit(plan.history, hour, net)
        and plan.blocks[hour].days == plan.history.usual(hour, net.history_days).days
        and has_right_channels(plan.blocks[hour], hour, net.channels, plan.working_limit_khz)
        and plan.blocks[hour].check_in == right_check_in(hour, net.channels, plan.working_limit_khz)
    }
}

pub fn Plan.new(net: Config, known: History) -> Plan {
  claim result.history == known and is_right(result, net)

  working_limit_khz = known.last.muf * net.working_percent_of_muf / 100
  own_usual = known.usual(known.own_row(), net.history_days).muf
  blocks = List.filled_by(24, hour => {
    usual = known.usual(hour, net.history_days)
    hour_limit_khz = if hour != known.own_row() and usual.muf is some(muf) {
      min(
        expected_muf(muf, known.last.muf, own_usual) * net.working_percent_of_muf / 100,
        working_limit_khz,
      )
    } else {
      working_limit_khz
    }

    choose(net.channels, hour, hour_limit_khz, working_limit_khz, usual.days)
  })

  Plan { history: known, working_limit_khz, blocks }
}

// A storm lowers the whole day, by as much as the last MUF is below its own row's usual one.
fn expected_muf(usual: Kilohertz, last: Kilohertz, own_usual: Kilohertz?) -> Int {
  if own_usual is some(calm) and last < calm { usual * last / calm } else { usual }
}

// The highest channel is the best one, since the D layer absorbs it least.
fn choose(
  channels: Channels,
  hour: time.Hour,
  hour_limit_khz: Int,
  working_limit_khz: Int,
  days: Size,
) -> Block {
  require hour_limit_khz <= working_limit_khz
  claim has_right_channels(result, hour, channels, working_limit_khz)
  claim result.check_in == right_check_in(hour, channels, working_limit_khz)
  claim result.hour_limit_khz == hour_limit_khz and result.days == days

  usable = channels
    .filter(channel => channel.is_licensed_at(hour) and fits(channel.khz, working_limit_khz))
    .map(channel => channel.khz)
  fitting = usable.filter(khz => fits(khz, hour_limit_khz))
  prove every khz in usable { is_usable(khz, hour, channels, working_limit_khz) }
  prove every khz in fitting { is_usable(khz, hour, channels, hour_limit_khz) }
  prove every channel in channels {
    if channel.is_licensed_at(hour) and is_within(channel.khz, hour_limit_khz) {
      fitting.has(channel.khz)
    }
  }

  // An estimate doesn't move a check-in, but the working limit does, since that was measured.
  published = config.scheduled_at(channels, hour)
  is_kept = published is some(khz) and fits(khz, working_limit_khz)

  // Nor may an estimate leave the net with nothing to try, so the last resort is the lowest
  // channel.
  primary = if is_kept { published } else { fitting.max() else usable.min() }
  Block {
    primary,
    backup: fitting.filter(khz => khz != primary).max(),
    hour_limit_khz,
    days,
    is_doubtful: primary is some(khz) and not fits(khz, hour_limit_khz),
    check_in: if is_kept { :scheduled } else if published is not none { :moved } else { none },
  }
}

fn fits(khz: Frequency, limit_khz: Int) -> Bool { khz.units <= limit_khz * 10 }
