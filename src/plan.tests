import ./sounding { Sounding }

const channels: List<Channel> = [
  Channel { khz: 7195, from_hour: 6, to_hour: 18 },
  Channel { khz: 3815 },
  Channel { khz: 10_200 },
  Channel { khz: 5330.5 },
]

fn plan_for(muf: sounding.Kilohertz, licensed: config.Channels = channels) -> Plan {
  net = Config { channels: licensed, max_rate_khz_per_minute: 100 }
  Plan.new(net, History.new(Sounding { taken: Moment.epoch(), fo_e: 2850, fo_f2: 6425, muf }))
}

fn Block.pair(self) -> (Frequency?, Frequency?) { (@primary, @backup) }

test "each hour gets the two highest channels that are licensed then, under 85% of the MUF" {
  plan = plan_for(9801)
  expect plan.working_limit_khz == 8330
  expect plan.blocks[each(6..18)].pair() == (7195, 5330.5)
  expect plan.blocks[each(0, 5, 18, 23)].pair() == (5330.5, 3815)
}

test "a channel at the limit is used, and one half a kilohertz above it isn't" {
  expect plan_for(12_000).blocks[0].primary == 10_200
  expect plan_for(6271).working_limit_khz == 5330
  expect plan_for(6271).blocks[0].pair() == (3815, none)
}

test "a block is empty if every channel is above the limit" {
  expect plan_for(4000).blocks.all(block => block.pair() == (none, none))
}

test "a channel that's listed twice isn't its own backup" {
  twice = [Channel { khz: 3815 }, Channel { khz: 3815, from_hour: 6 }]
  expect plan_for(9800, twice).blocks[12].pair() == (3815, none)
}

// Returns the block for 22-23 at 09:00, when yesterday's MUF at that hour was `low`.
fn night_block(low: Kilohertz, muf: Kilohertz, licensed: config.Channels = channels) -> Block {
  last = Sounding { taken: Moment.epoch() + 9h, fo_e: none, fo_f2: 3000, muf }
  known = History.new(Sounding { ..last, taken: last.taken - 11h, muf: low }).followed_by(last)
  Plan.new(Config { channels: licensed, max_rate_khz_per_minute: 100 }, known).blocks[22]
}

test "a channel at an hour's own limit isn't doubtful, and one just above it is" {
  expect night_block(4489, 9000)
    == Block { primary: 3815, backup: none, hour_limit_khz: 3815, days: 1, is_doubtful: false }
  expect night_block(4488, 9000)
    == Block { primary: 3815, backup: none, hour_limit_khz: 3814, days: 1, is_doubtful: true }
}

test "a doubtful channel is the lowest that's licensed then, and is within the working limit" {
  licensed = [Channel { khz: 7195 }, Channel { khz: 3815, to_hour: 22 }, Channel { khz: 5330.5 }]
  expect night_block(3000, 9000, licensed).pair() == (5330.5, none)
  expect night_block(3000, 6272, licensed).pair() == (5330.5, none)
  expect night_block(3000, 6271, licensed)
    == Block { primary: none, backup: none, hour_limit_khz: 2550, days: 1, is_doubtful: false }
}

fn scheduling(khz: Frequency) -> List<Channel> {
  channels + [Channel { khz, from_hour: 22, to_hour: 23, scheduled: true }]
}

test "a scheduled channel at an hour's own limit isn't doubtful, and one just above it is" {
  at_limit = night_block(4489, 9000, scheduling(3815))
  expect at_limit.pair() == (3815, none)
    and at_limit.check_in == :scheduled
    and not at_limit.is_doubtful
  above = night_block(4488, 9000, scheduling(3815))
  expect above.pair() == (3815, none) and above.check_in == :scheduled and above.is_doubtful
}

test "a scheduled channel at the working limit is kept, and one just above it gives way" {
  expect night_block(20_000, 12_000, scheduling(10_200)).check_in == :scheduled
  expect night_block(20_000, 12_000, scheduling(10_200.1))
    == Block { ..night_block(20_000, 12_000), check_in: :moved }

  // Its channels are then like any other's, whether something fits, is doubtful or is out of reach.
  (low, muf) = each((9000, 6271), (3000, 6271), (3000, 4000))
  expect night_block(low, muf, scheduling(5330.5))
    == Block { ..night_block(low, muf), check_in: :moved }
}

test "a scheduled channel isn't its own backup, however often it's listed" {
  thrice = scheduling(5330.5) + [Channel { khz: 5330.5, from_hour: 20, scheduled: true }]
  expect plan_for(9000, thrice).blocks[22].pair() == (5330.5, 3815)
}
