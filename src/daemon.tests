import clock { FakeRandom }
import file_details
import io
import system { Disks, FakeDisk, FakeLog }
import unix { FakeWatch }
import ./config { Channel }

with Fs, Disk, Disks, FileInfo, FileControl = FakeDisk.new(),
  Watch = FakeWatch.new(),
  Random = FakeRandom.new(),
  Log = FakeLog.new()

const net = Config { channels: [Channel { khz: 3815 }], max_rate_khz_per_minute: 100 }

// The fake reports no change for this, like a network share.
fn arrive_unreported(name: Str, clock: Str) {
  text = "time 1960-01-07T{clock}:00Z\nfoE 2.85\nfoF2 6.425\nMUF 9.8\n"
  Fs.files["drop/{name}.sounding"] = text.into_bytes()
}

fn lock_plan() -> PlanLock { PlanLock.acquire("plan") else panic("nobody else has it") }

fn run_beside(other: concurrent fn()) {
  io.make_folders("drop")
  tasks.cancel_when(() => run(net, DropFolder.new("drop"), lock_plan()), other)
}

fn is_filed(name: Str, under: Str) -> Bool {
  Fs.files.has("drop/{under}/{today()}/{name}.sounding")
}

test "a file that no event announces is found by polling" {
  run_beside(() => {
    _ = tasks.sleep(1s)
    arrive_unreported("a", "09:00")
    _ = tasks.sleep(10s)
  })

  expect is_filed("a", "accepted")
}

// A large folder is listed in pieces, so a file that arrives meanwhile may or may not be seen.
test "a sounding that a listing missed isn't overtaken by a later one that it saw" {
  arrive_unreported("a", "09:00")
  arrive_unreported("b", "09:15")
  Fs.list.answer_next(:ok(["b.sounding"]))
  var daemon = new_daemon()
  for _ in 0..2 { _ = daemon.handle_arrivals() }
  expect is_filed("a", "accepted") and is_filed("b", "accepted")
}

test "an open file's minute goes on while it waits for one that a listing missed" {
  arrive_unreported("b", "09:15")
  writer = io.open_to_write("drop/b.sounding")
  var daemon = new_daemon()
  _ = daemon.handle_arrivals()
  _ = tasks.sleep(1m)

  arrive_unreported("a", "09:00")
  Fs.list.answer_next(:ok(["b.sounding"]))
  for _ in 0..2 { _ = daemon.handle_arrivals() }
  expect is_filed("a", "accepted") and is_filed("b", "accepted")
  writer.close()
}

// The first read is of the plan, and then each look at the folder reads a and b.
fn fail_to_read_a(times: Int, cause: system.FsError = :other) {
  arrive_unreported("a", "09:00")
  arrive_unreported("b", "09:15")
  Fs.read.answer_next(:failed(:missing))
  for _ in 0..times {
    Fs.read.answer_next(:failed(cause))
    Fs.read.answer_next(:ok(Fs.files["drop/b.sounding"]))
  }
}

test "a passing disk error doesn't let a later sounding overtake an earlier one" {
  fail_to_read_a(2, each(:other, :busy, :too_many))
  run_beside(() => { _ = tasks.sleep(25s) })
  expect is_filed("a", "accepted") and is_filed("b", "accepted")
}

test "a disk error just as a sounding is held doesn't let a later one overtake it" {
  fail_to_read_a(0)
  for name in ["a", "b"] { Fs.read.answer_next(:ok(Fs.files["drop/{name}.sounding"])) }
  Fs.read.answer_next(:failed(:other))
  run_beside(() => { _ = tasks.sleep(15s) })
  expect is_filed("a", "accepted") and is_filed("b", "accepted")
}

test "a passing disk error doesn't cost a sounding that has been waiting for a minute" {
  arrive_unreported("a", "09:00")
  writer = io.open_to_write("drop/a.sounding")
  var daemon = new_daemon()
  _ = daemon.handle_arrivals()
  _ = tasks.sleep(1m)

  // Once it's closed, it mustn't be taken for unreadable. While it's open, its minute goes on.
  if each(false, true) { writer.close() }
  for _ in 0..2 { Fs.read.answer_next(:failed(:other)) }
  for _ in 0..3 { _ = daemon.handle_arrivals() }
  expect is_filed("a", "accepted")
}

test "a lasting disk error holds up later soundings for only a minute" {
  fail_to_read_a(7)
  Fs.read.answer_next(:failed(:other))  // It's read once more when it's held.
  run_beside(() => { _ = tasks.sleep(65s) })
  expect is_filed("a", "rejected") and is_filed("b", "accepted")
}

test "a file that's too large, or that mayn't be read, holds up no others" {
  arrive_unreported("a", "09:00")
  arrive_unreported("b", "09:15")
  if each(true, false) {
    Fs.files["drop/a.sounding"] = List.filled(2 << 20, u8('\n'))
  } else {
    file_details.chmod("drop/a.sounding", 0)
  }

  run_beside(() => { _ = tasks.sleep(1s) })
  expect Fs.files.has("drop/a.sounding") and is_filed("b", "accepted")
}

fn new_daemon() -> Daemon {
  Daemon {
    folder: DropFolder.new("drop"),
    lock: lock_plan(),
    planner: Planner.new(net, none),
    patience: Patience.new(),
  }
}

test "a file that changes as it's read holds up no others" {
  arrive_unreported("a", "09:00")
  arrive_unreported("b", "09:15")
  Fs.read.answer_next(:failed(:changed))
  var daemon = new_daemon()
  _ = daemon.handle_arrivals()
  expect Fs.files.has("drop/a.sounding") and is_filed("b", "accepted")
}

// Lists a.sounding, and handles that listing once `change` has run.
fn handle_after(change: fn()) {
  arrive_unreported("a", "09:00")
  var daemon = new_daemon()
  listed = daemon.folder.arrivals().due[0]
  change()
  expect daemon.handle(listed) == :list_again
  expect daemon.planner.current is none and not io.exists("plan")
}

test "a file that's withdrawn after the listing isn't judged" {
  handle_after(() => io.remove("drop/a.sounding"))
  expect io.list_names("drop").is_empty()
}

// Its writer may open it again by that name, to add the rest.
test "a file that's replaced after the listing isn't judged, and keeps its name" {
  handle_after(() => io.save("drop/a.sounding", "time 1960-01-07T09:15:00Z\n"))
  expect io.list_names("drop").join(" ") == "a.sounding"
}

test "an unfinished file that's taken away and put back gets a new minute" {
  Fs.files["drop/a.sounding"] = "time".bytes
  run_beside(() => {
    _ = tasks.sleep(1s)
    io.rename("drop/a.sounding", "away")
    _ = tasks.sleep(2m)
    io.rename("away", "drop/a.sounding")
    _ = tasks.sleep(55s)
  })

  expect Fs.files.has("drop/a.sounding")
}
