import system { FakeDisk }
import time
import ./config { Channel, Config }

with Fs, Disk, FileInfo, FileControl = FakeDisk.new()

type Tenths = Decimal(1)

const net = Config {
  channels: [Channel { khz: 3800, from_hour: 2 }, Channel { khz: 5330.5, from_hour: 3 }],
  max_rate_khz_per_minute: 100,
}

const basis = Sounding { taken: Moment.epoch(), fo_e: 2850, fo_f2: 6425, muf: 9800 }

// It has a low from the day before.
const known =
  History.new(Sounding { ..basis, taken: basis.taken - 21h + 15m, muf: 4000 }).followed_by(basis)

test "the file has the sounding, the limit, a row for each hour and the lows" {
  save("plan", Plan.new(net, known))
  lines = io.read_text("plan").lines().map(line => copy line)
  expect lines[..12].join("\n") == """
    # The last accepted sounding, in MHz
    time 1970-01-01T00:00:00Z
    foE  2.850
    foF2 6.425
    MUF  9.800

    # The channels, in kHz, for a working limit of 8330 kHz
    UTC    primary   backup    limit days
    00-01     none     none     8330    0
    01-02     none     none     8330    0
    02-03     3800     none     8330    0
    03-04     3800     none     3400    1 doubtful
    """
  expect lines[31..].join("\n") == """
    23-24   5330.5     3800     8330    0

    # The lowest MUF of each clock hour, in MHz
    1969-12-31T03:00:00Z 4.000
    1970-01-01T00:00:00Z 9.800
    """
}

test "the summary joins hours with the same channels, whatever their limits" {
  expect summary(Plan.new(net, known)) == "00-02 none/none, 02-04 3800/none, 04-24 5330.5/3800"
}

// How long before the next sounding, and its MUF.
data Earlier { minutes: Minutes, muf: Kilohertz }
type Minutes = Int where 1 <= it <= 10_000

test "any plan's history and channels can be read back from its file" (
  any_net: Config,
  seconds: time.UnixSeconds,
  muf: Kilohertz,
  earlier: List<Earlier>,
) {
  var soundings: List<Sounding> = [Sounding { ..basis, taken: seconds.moment(), muf }]
  for step in earlier {
    taken = soundings[0].taken - 1m * step.minutes
    if taken.ms() < time.min_millis { break }  // No sounding can be dated before the year 0.
    soundings.insert(0, Sounding { ..basis, taken, muf: step.muf })
  }

  var any_history = History.new(soundings[0])
  for next in soundings[1..] { any_history = any_history.followed_by(next) }

  made = Plan.new(any_net, any_history)
  save("plan", made)
  expect load("plan") == any_history

  text = io.read_text("plan")
  for hour, line in text.lines()[8..32] {
    cells = line.words().list()
    expect cells[0].starts_with(hour.zero_pad(2))
    expect Tenths.read(cells[1])?.units == made.blocks[hour].primary?.units
    expect Tenths.read(cells[2])?.units == made.blocks[hour].backup?.units
    expect cells[3].to_int() == made.blocks[hour].hour_limit_khz
    expect cells[4].to_int() == made.blocks[hour].days
    expect cells[5..].join(" ")
      == match (made.blocks[hour].check_in, made.blocks[hour].is_doubtful) {
        (some(:scheduled), true) => "scheduled doubtful"
        (some(:scheduled), false) => "scheduled"
        (some(:moved), true) => "moved doubtful"
        (some(:moved), false) => "moved"
        (none, true) => "doubtful"
        (none, false) => ""
      }
  }
}

// Few frequencies, and MUFs around them, so that a check-in is often kept and often moved.
type Megahertz = Int where 1 <= it <= 6
data Entry { mhz: Megahertz, from_hour: time.Hour, hours: Hours, scheduled: Bool }
type Hours = Int where 1 <= it <= 23

test "an hour says either `scheduled` or `moved` exactly if it has a scheduled channel" (
  entries: List<Entry>,
  published: Megahertz,
  muf: Megahertz,
  low: Megahertz,
) {
  var channels: List<Channel> = [Channel { khz: 2000 }]
  for entry in entries {
    mhz = if entry.scheduled { published } else { entry.mhz }
    channels.push(Channel {
      khz: Frequency.units(10_000 * mhz),
      from_hour: entry.from_hour,
      to_hour: (entry.from_hour + entry.hours) % 24,
      scheduled: entry.scheduled,
    })
  }

  earlier = Sounding { ..basis, taken: basis.taken - 21h, muf: 1000 * low }
  heard = History.new(earlier).followed_by(Sounding { ..basis, muf: 1200 * muf })
  text = contents(Plan.new(Config { ..net, channels }, heard))
  for hour, line in text.lines()[8..32] {
    cells = line.words().list()
    has_check_in =
      entries.any(its => its.scheduled and (hour + 24 - its.from_hour) % 24 < its.hours)
    is_on_its_channel = cells[1] == "{1000 * published}"
    expect cells.count(cell => cell == "scheduled") == Int(has_check_in and is_on_its_channel)
    expect cells.count(cell => cell == "moved") == Int(has_check_in and not is_on_its_channel)
  }
}

test "only a missing file or the placeholder means that nothing has been accepted" {
  expect load("plan") is none
  save_placeholder("plan")
  expect load("plan") is none
  io.save("plan", "a shopping list\n")
  expect load("plan") fails Damaged.not_a_plan
  io.save("plan", "Notes on a sounding\n{basis.file_text()}")
  expect load("plan") fails Damaged.not_a_plan
  io.save("plan", heading)
  expect load("plan") fails Damaged.bad_sounding(:missing(:taken))
  Fs.denied = ["plan"]
  expect load("plan") fails io.Error { reason: :denied, .. }
}

test "a file that's cut short anywhere is refused, and isn't taken for one of the old form" {
  whole = contents(Plan.new(net, known))
  for size in 0..whole.size {
    io.save("plan", whole[..size])
    expect load("plan") fails Damaged
  }
}

test "lows that can't be read, or can't be right, are refused" {
  (was, now, reason) = each(
    ("# The lowest", "# The", Damaged.no_lows),
    ("4.000", "4.0x0", :bad_low(35)),
    ("4.000", "0", :bad_low(35)),
    ("4.000", "4.000 MHz", :bad_low(35)),
    (" 4.000", "", :bad_low(35)),
    ("31T03:00", "32T03:00", :bad_low(35)),
    ("31T03:00", "31T03:15", :bad_low(35)),
    ("1969-12-31T03", "1970-01-01T00", :bad_low(36)),
    ("1969-12-31T03", "1970-01-01T01", :bad_low(36)),
    ("Z 9.800\n", "Z 9.800\nmore\n", :bad_low(37)),
    ("Z 9.800\n", "Z 9.800\n1970-01-01T01:00:00Z 9.800\n", :lows_do_not_fit),
    ("Z 9.800", "Z 9.801", :lows_do_not_fit),
    ("1969-12-31T03", "1969-12-17T23", :lows_do_not_fit),
  )
  io.save("plan", contents(Plan.new(net, known)).replace(was, now))
  found: Damaged? = {
    _ = load("plan")
    none
  } catch Damaged(damage) {
    damage
  }

  expect found == reason
}
