// Compares the program with a slow, plain model, which shares no code with it.
import time
import server/scenarios { HostProcess, write_file }
import ../main {
  accepted, check_in, deliver, has, net_json, rejected, rows, sounding, start_watching, stop,
  with_machine,
}

// The frequencies and rates are on a coarse grid, so that changes often equal the limit.
type Notch = Int where 1 <= it <= 6
type ELayer = scaled(Notch) | unscaled(is_marked: Bool)
type Gap = Int where 0 <= it <= 2
data Step { gap: Gap, fo_e: ELayer, fo_f2: Notch, muf: Notch, restarts_with: Choices? }
type Steps = List<Step> where it.size <= 12

// What a net may choose. Of its licences only 5357 kHz has hours, and it has `span` of them.
data Choices {
  rate: Notch,
  max_muf: Notch,
  percent: Percent,
  from_hour: time.Hour,
  span: Span,
  days: Days,
  schedule: Schedule?,
}

data Schedule { channel: Published, from_hour: time.Hour, span: Span }

table Published    | khz: Int {
  lowest           | 3815
  middle           | 5357
  highest          | 7195
  unlisted_below   | 1995
  unlisted_between | 4450
}

type Percent = Int where 1 <= it <= 100
type Days = Int where 0 <= it <= 14
type Span = Int where 1 <= it <= 23

fn Choices.khz_per_minute(self) -> Int { 50 * @rate }
fn Choices.max_muf_percent(self) -> Int { 150 * @max_muf }

fn start_with(net: Choices) -> HostProcess {
  hours = "\"from_hour\": {net.from_hour}, \"to_hour\": {(net.from_hour + net.span) % 24}"
  percents = "\"working_percent_of_muf\": {net.percent}, \"max_muf_percent_of_fof2\": {net.max_muf_percent()}"
  scheduled = match net.schedule {
    some(its) => "{check_in("{its.channel.khz}", its.from_hour, (its.from_hour + its.span) % 24)}, "
    none => ""
  }

  write_file(
    "net.json",
    net_json
      .replace("5357", "5357, {hours}")
      .replace("[", "[{scheduled}")
      .replace("100,", "{net.khz_per_minute()}, {percents}, \"history_days\": {net.days},"),
  )
  start_watching()
}

// An accepted sounding. Its minute is counted from some midnight.
data Heard { minute: Int, muf_khz: Int }

// Returns a row's lows, lowest first.
fn model_lows(heard: [Heard], row: Int, days: Int) -> List<Int> {
  now = heard[heard.size - 1].minute / 60
  var lows = List<Int>()
  for hour in now - 24 * days..now {
    if hour.floor_mod(24) != row { continue }
    if heard.filter(each => each.minute / 60 == hour).map(each => each.muf_khz).min() is some(low) {
      lows.push(low)
    }
  }

  lows.sorted()
}

fn model_usual(lows: [Int]) -> Int? {
  if lows.size % 2 == 1 { lows[lows.size / 2] } else { lows.get(lows.size / 2 - 1) }
}

// Returns what `rows` should, from every sounding that was ever accepted.
fn model_rows(net: Choices, heard: [Heard]) -> List<Text> {
  last = heard[heard.size - 1]
  own_row = last.minute / 60 % 24
  working = last.muf_khz * net.percent / 100
  List.filled_by(24, hour => {
    lows = model_lows(heard, hour, net.days)
    var limit = working
    if hour != own_row and model_usual(lows) is some(usual) {
      var expected = usual
      if model_usual(model_lows(heard, own_row, net.days)) is some(own) and last.muf_khz < own {
        expected = expected * last.muf_khz / own
      }

      limit = min(expected * net.percent / 100, working)
    }

    licensed: List<Int> = if (hour + 24 - net.from_hour) % 24 < net.span {
      [7195, 5357, 3815]
    } else {
      [7195, 3815]
    }

    usable = licensed.filter(khz => khz <= limit).map(khz => "{khz}")
    has_check_in = net.schedule is some(its) and (hour + 24 - its.from_hour) % 24 < its.span
    if has_check_in and net.schedule is some(its) and its.channel.khz <= working {
      backup = usable.first_where(khz => khz != "{its.channel.khz}") else "none"
      words = if its.channel.khz > limit { "scheduled doubtful" } else { "scheduled" }
      return "{its.channel.khz} {backup} {limit} {lows.size} {words}"
    }

    moved = if has_check_in { " moved" } else { "" }
    if usable.is_empty() and 3815 <= working {
      return "3815 none {limit} {lows.size}{moved} doubtful"
    }

    "{(usable + ["none", "none"])[..2].join(" ")} {limit} {lows.size}{moved}"
  })
}

test "verdicts and plans match a simple model, for any config and with or without restarts" (
  first_net: Choices,
  steps: Steps,
) with scenarios {
  set_time_limit(120s)
  with_machine(() => {
    var net = first_net, process = start_with(first_net)
    var minute = 0, last: (Int, Step)? = none, heard = List<Heard>()
    for index, step in steps {
      if step.restarts_with is some(next_net) {
        stop(process)
        net = next_net
        process = start_with(net)
      }

      minute += 10 * step.gap
      clock = "{(minute / 60).zero_pad(2)}:{(minute % 60).zero_pad(2)}"
      fo_e = match step.fo_e {
        :scaled(mhz) => "{mhz}"
        :unscaled(is_marked) => if is_marked { "999.9" } else { "none" }
      }

      deliver("{index}", sounding(clock, "{2 * step.muf}", "{step.fo_f2}", fo_e))

      is_muf_possible = 100 * step.fo_f2 <= 200 * step.muf <= net.max_muf_percent() * step.fo_f2
      is_possible = is_muf_possible and not (step.fo_e is :scaled(mhz) and mhz > step.fo_f2)
      is_kept = match last {
        none => is_possible
        some((then, was)) => {
          e_moved = if (was.fo_e, step.fo_e) is (:scaled(from), :scaled(to)) {
            to - from
          } else {
            0
          }

          moved = 1000 * max(e_moved.abs(), (step.fo_f2 - was.fo_f2).abs())
          is_alike = step.muf == was.muf and (step.fo_e is :scaled(_)) == (was.fo_e is :scaled(_))
          moved <= net.khz_per_minute() * (minute - then)
            and if minute > then { is_possible } else { is_alike }
        }
      }

      if is_kept {
        last = (minute, step)
        heard.push(Heard { minute, muf_khz: 2000 * step.muf })
      }

      expect has(accepted, "{index}") == is_kept and has(rejected, "{index}") == not is_kept
      if heard.is_empty() {
        expect rows().is_empty()
      } else {
        expect rows() == model_rows(net, heard)
      }
    }

    stop(process)
  })
}

// The gaps are near whole days, so that a row often has several lows, some of them too old to
// count.
table Pause     | minutes: Int {
  short         | 20
  hour          | 60
  nearly_a_day  | 23 * 60
  day           | 24 * 60
  six_days      | 6 * 24 * 60
  thirteen_days | 13 * 24 * 60
}

// With a foF2 of 3 MHz, some of these are out of any net's bounds.
type Muf = Int where 2500 <= it <= 13_000
data Visit { pause: Pause, muf_khz: Muf, is_sent_twice: Bool, killed_for: Choices? }
type Visits = List<Visit> where it.size <= 16

test "plans match a simple model over weeks, with rejections, copies, kills and new configs" (
  first_net: Choices,
  visits: Visits,
) with scenarios {
  set_time_limit(120s)
  with_machine(() => {
    midnight = time.parse("2026-01-01T00:00:00Z") else panic("that's a time")
    var net = first_net, process = start_with(first_net), minute = 0, heard = List<Heard>()
    for index, visit in visits {
      minute += visit.pause.minutes
      mhz = "{visit.muf_khz / 1000}.{(visit.muf_khz % 1000).zero_pad(3)}"
      text = "time {midnight + 1m * minute}\nfoE none\nfoF2 3.0\nMUF {mhz}\n"
      deliver("{index}", text)
      if 3000 <= visit.muf_khz <= 30 * net.max_muf_percent() {
        heard.push(Heard { minute, muf_khz: visit.muf_khz })
      }

      if visit.is_sent_twice { deliver("{index} again", text) }
      if visit.killed_for is some(next_net) {
        process.signal(:kill)
        expect process.wait_for_exit(1s) is not none
        net = next_net
        process = start_with(net)
      }

      if heard.is_empty() {
        expect rows().is_empty()
      } else {
        expect rows() == model_rows(net, heard)
      }
    }

    stop(process)
  })
}
