import system { FakeDisk }
import time
import ./config { Channel, Config }

with Fs, Disk, FileInfo, FileControl = FakeDisk.new()

type Tenths = Decimal(1)

const net = Config {
  channels: [Channel { khz: 3800, from_hour: 2 }, Channel { khz: 5330.5, from_hour: 3 }],
  max_rate_khz_per_minute: 100,
}

const basis = Sounding { taken: Moment.epoch(), fo_e: 2850, fo_f2: 6425, muf: 9800 }

test "the file has the sounding, the limit and a row for each hour" {
  save("plan", Plan.new(net, basis))
  lines = io.read_text("plan").lines().map(line => copy line)
  expect lines.size == 32 and lines[31] == "23-24   5330.5     3800"
  expect lines[..12].join("\n") == """
    # The last accepted sounding, in MHz
    time 1970-01-01T00:00:00Z
    foE  2.850
    foF2 6.425
    MUF  9.800

    # The channels, in kHz, for a working limit of 8330 kHz
    UTC    primary   backup
    00-01     none     none
    01-02     none     none
    02-03     3800     none
    03-04   5330.5     3800
    """
}

test "the summary joins equal blocks" {
  expect summary(Plan.new(net, basis)) == "00-02 none/none, 02-03 3800/none, 03-24 5330.5/3800"
}

test "any plan's sounding and channels can be read back from its file" (
  any_net: Config,
  seconds: time.UnixSeconds,
  muf: sounding.Kilohertz,
) {
  made = Plan.new(any_net, Sounding { ..basis, taken: seconds.moment(), muf })
  save("plan", made)
  expect last_accepted("plan") == made.sounding

  text = io.read_text("plan")
  for hour, line in text.lines().last_items(24) {
    cells = line.words().list()
    expect cells[0].starts_with(hour.zero_pad(2))
    expect Tenths.read(cells[1])?.units == made.blocks[hour].primary?.units
    expect Tenths.read(cells[2])?.units == made.blocks[hour].backup?.units
  }
}

test "only a missing file or the placeholder means that nothing has been accepted" {
  expect last_accepted("plan") is none
  save_placeholder("plan")
  expect last_accepted("plan") is none
  io.save("plan", "a shopping list\n")
  expect last_accepted("plan") fails Damaged.not_a_plan
  io.save("plan", "Notes on a sounding\n{basis.file_text()}")
  expect last_accepted("plan") fails Damaged.not_a_plan
  io.save("plan", heading)
  expect last_accepted("plan") fails Damaged.bad_sounding(:missing(:taken))
  Fs.denied = ["plan"]
  expect last_accepted("plan") fails io.Error { reason: :denied, .. }
}
