// The frequency plan that follows from the accepted soundings.
import time
import ./config { Channel, Config, Frequency }
import ./history { History }

// The channels for one hour. Either is none if too few channels are usable then. `days` is the
// number of lows behind the hour's usual MUF.
pub data Block { primary: Frequency?, backup: Frequency?, limit_khz: Int, days: Size }

// `blocks` has one for each hour of the UTC day, from midnight.
pub type Plan {
  pub readonly history: History,
  pub readonly limit_khz: Int,
  pub readonly blocks: List<Block>,
}

// Whether the net may use this frequency in this hour. Its units are tenths of a kilohertz.
pub spec fn is_usable(
  khz: Frequency,
  hour: time.Hour,
  channels: [Channel],
  limit_khz: Int,
) -> Bool {
  khz.units <= limit_khz * 10
    and any channel in channels { channel.khz == khz and channel.is_licensed_at(hour) }
}

// The block has the highest usable frequency and the next highest, as far as there are any.
pub spec fn is_best(block: Block, hour: time.Hour, channels: [Channel], limit_khz: Int) -> Bool {
  (if block.primary is some(primary) { is_usable(primary, hour, channels, limit_khz) })
    and (if block.backup is some(backup) {
      is_usable(backup, hour, channels, limit_khz) and block.primary is some(top) and backup < top
    })
    and every channel in channels {
      if channel.khz.units <= limit_khz * 10 and channel.is_licensed_at(hour) {
        block.primary == channel.khz or (block.backup is some(second) and channel.khz <= second)
      }
    }
}

// All that a plan promises. The working limit is the net's share of the MUF, rounded down.
pub spec fn is_right(plan: Plan, net: Config) -> Bool {
  plan.limit_khz * 100
      <= plan.history.last.muf * net.working_percent_of_muf
      < (plan.limit_khz + 1) * 100
    and plan.blocks.size == 24
    and every hour in 0..24 {
      is_best(plan.blocks[hour], hour, net.channels, plan.limit_khz)
    }
}

pub fn Plan.new(net: Config, known: History) -> Plan {
  claim result.history == known and is_right(result, net)

  limit_khz = known.last.muf * net.working_percent_of_muf / 100
  blocks = List.filled_by(24, hour => {
    choose(net.channels, hour, limit_khz, known.usual(hour, net.history_days).days)
  })

  Plan { history: known, limit_khz, blocks }
}

// The highest channel is the best one, since the D layer absorbs it least.
fn choose(channels: [Channel], hour: time.Hour, limit_khz: Int, days: Size) -> Block {
  claim is_best(result, hour, channels, limit_khz)

  usable = channels
    .filter(channel => channel.is_licensed_at(hour) and channel.khz.units <= limit_khz * 10)
    .map(channel => channel.khz)
  primary = usable.max() else return Block { primary: none, backup: none, limit_khz, days }
  Block { primary, backup: usable.filter(khz => khz < primary).max(), limit_khz, days }
}
