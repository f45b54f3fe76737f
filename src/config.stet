// What the net has chosen: its licensed channels and its limits.
import json { Json }
import time
import ./history { Days }
import ./screening { MufPercent, Rate }

// In kilohertz. It has a decimal place for channels such as 5330.5.
pub type Frequency = Decimal(1) where it > 0

pub type Percent = Int where 1 <= it <= 100
pub type EndHour = Int where 0 <= it <= 24

// The hours are UTC, and run past midnight if `to_hour` is the smaller.
pub data Channel {
  khz: Frequency,
  from_hour: time.Hour = 0,
  to_hour: EndHour = 24,
  scheduled: Bool = false,  // whether the net has published a check-in on it for these hours
} where from_hour != to_hour, "from_hour and to_hour can't be the same"

pub type Channels = List<Channel>
  where not it.is_empty(), "needs at least one channel",
    not has_clash(it), "has scheduled entries that share an hour on different frequencies"

pub data Config {
  channels: Channels,
  max_rate_khz_per_minute: Rate,
  working_percent_of_muf: Percent = 85,
  max_muf_percent_of_fof2: MufPercent = 500,
  history_days: Days = 7,
}

pub Config is Json

pub fn Channel.is_licensed_at(self, hour: time.Hour) -> Bool {
  // The hour comes before the end does, counting around the clock from the start.
  claim result == ((hour - @from_hour).floor_mod(24) <= (@to_hour - 1 - @from_hour).floor_mod(24))

  if @from_hour < @to_hour {
    @from_hour <= hour < @to_hour
  } else {
    hour >= @from_hour or hour < @to_hour
  }
}

pub fn Channel.is_scheduled_at(self, hour: time.Hour) -> Bool {
  @scheduled and @is_licensed_at(hour)
}

// Returns the frequency that the net has published for this hour, if there is one.
pub fn scheduled_at(channels: [Channel], hour: time.Hour) -> Frequency? {
  channels.first_where(channel => channel.is_scheduled_at(hour))?.khz
}

fn has_clash(channels: [Channel]) -> Bool {
  claim result == any hour in 0..24 {
    any one in channels {
      any other in channels {
        one.is_scheduled_at(hour) and other.is_scheduled_at(hour) and one.khz != other.khz
      }
    }
  }

  for hour in 0..24 {
    khz = scheduled_at(channels, hour) else continue
    if channels.any(other => other.is_scheduled_at(hour) and other.khz != khz) { return true }
  }

  false
}
