import ./config { Channel }

const net = Config {
  channels: [Channel { khz: 3815 }, Channel { khz: 5357 }, Channel { khz: 7195 }],
  max_rate_khz_per_minute: 100,
}

const now = Moment.epoch() + 24h

fn at(minute: Int, fo_f2: sounding.Kilohertz, muf: sounding.Kilohertz = 9000) -> Sounding {
  Sounding { taken: Moment.epoch() + 1m * minute, fo_e: 2000, fo_f2, muf }
}

fn Planner.primary(self) -> config.Frequency? { (try @current).blocks[0].primary }

test "each accepted sounding makes a fresh plan" {
  var planner = Planner.new(net, none)
  expect planner.current is none
  expect planner.consider(at(0, 6000), now) == :accepted and planner.primary() == 7195
  expect planner.consider(at(15, 5000, muf: 7000), now) == :accepted and planner.primary() == 5357
}

test "later soundings are compared with the last accepted one, and not with a rejected one" {
  var planner = Planner.new(net, History.new(at(0, 6000)))
  expect planner.consider(at(15, 2000, muf: 5000), now) is :rejected(_)
  expect planner.consider(at(30, 2000, muf: 5000), now) is :rejected(_)
  expect planner.primary() == 7195
  expect planner.consider(at(45, 6100), now) == :accepted
}

test "a real jump is believed once enough time has passed" {
  var planner = Planner.new(net, History.new(at(0, 6000)))
  expect planner.consider(at(15, 3000), now) is :rejected(_)
  expect planner.consider(at(30, 3000), now) == :accepted
}

test "the same sounding again is a repeat, but another from the same time is rejected" {
  var planner = Planner.new(net, History.new(at(0, 6000)))
  expect planner.consider(at(0, 6000), now) == :repeat
  expect planner.consider(at(0, 6001), now) is :rejected(:not_newer(_))
}
