import clock { FakeRandom }
import io
import system { Disks, FakeDisk, FakeLog }
import unix { FakeWatch }
import ./config { Channel }

with Fs, Disk, Disks, FileInfo, FileControl = FakeDisk.new(),
  Watch = FakeWatch.new(),
  Random = FakeRandom.new(),
  Log = FakeLog.new()

const net = Config { channels: [Channel { khz: 3815 }], max_rate_khz_per_minute: 100 }

// The fake reports no change for this, like a network share.
fn arrive_unreported(name: Str, clock: Str) {
  text = "time 1960-01-07T{clock}:00Z\nfoE 2.85\nfoF2 6.425\nMUF 9.8\n"
  Fs.files["drop/{name}.sounding"] = text.into_bytes()
}

fn run_beside(other: concurrent fn()) {
  io.make_folders("drop")
  tasks.cancel_when(() => run(net, DropFolder.new("drop"), "plan"), other)
}

fn is_filed(name: Str, under: Str) -> Bool {
  Fs.files.has("drop/{under}/{today()}/{name}.sounding")
}

test "a file that no event announces is found by polling" {
  run_beside(() => {
    _ = tasks.sleep(1s)
    arrive_unreported("a", "09:00")
    _ = tasks.sleep(10s)
  })

  expect is_filed("a", "accepted")
}

// The first read is of the plan, and then each look at the folder reads a and b.
fn fail_to_read_a(times: Int) {
  arrive_unreported("a", "09:00")
  arrive_unreported("b", "09:15")
  Fs.read.answer_next(:failed(:missing))
  for _ in 0..times {
    Fs.read.answer_next(:failed(:other))
    Fs.read.answer_next(:ok(Fs.files["drop/b.sounding"]))
  }
}

test "a passing disk error doesn't let a later sounding overtake an earlier one" {
  fail_to_read_a(2)
  run_beside(() => { _ = tasks.sleep(25s) })
  expect is_filed("a", "accepted") and is_filed("b", "accepted")
}

test "a lasting one holds up the others for only a minute" {
  fail_to_read_a(7)
  Fs.read.answer_next(:failed(:other))  // It's read once more when it's held.
  run_beside(() => { _ = tasks.sleep(65s) })
  expect is_filed("a", "rejected") and is_filed("b", "accepted")
}
