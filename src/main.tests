// These tests run the real main on a simulated machine.
import file_details
import server/scenarios {
  CommandResult, HostProcess, becomes_true, kill, main_host, move_clock, power_loss, set_disk_fault,
  read_file, run_command, start_command, wait, write_file,
}
import sim
import system
import time

const command = "--config net.json --drop drop --plan-folder . --plan plan.txt"
const accepted = "drop/accepted/2027-01-07"
const rejected = "drop/rejected/2027-01-07"

const net_json =
  `{"max_rate_khz_per_minute": 100, "channels": [{"khz": 3815}, {"khz": 5357}, {"khz": 7195}]}`

const example_net: [u8] = embed "../example/net.json"

// The program wrote this before it kept any lows, for a MUF of 5.0 at 22:00 on 2026-10-06.
const old_form: [u8] = embed "../test/old_plan.txt"

// The machine and the program

// Runs a scene at noon on 2027-01-07, with an empty drop folder and `net_json` as the config.
fn with_machine(scene: fn()) {
  scenarios.run(main, autostart: false, files: [("net.json", net_json), ("drop/.keep", "")], () => {
    noon = time.parse("2027-01-07T12:00:00Z") else panic("that's a time")
    move_clock(noon - main_host().run_function(() => Clock.now()))
    scene()
  })
}

// Like `with_machine`, with the config in example/.
fn with_example_net(scene: fn()) {
  with_machine(() => {
    write_file("net.json", example_net)
    scene()
  })
}

fn start_watching() -> HostProcess {
  process = start_command(command)
  expect becomes_true(1s, () => process.stderr().contains("watching"))
  process
}

fn stop(process: HostProcess) {
  process.signal(:term)
  expect process.wait_for_exit(1s) == 0
}

// Runs the test once for each file operation that the program makes in the next `span`, and calls
// `act` just before that one, with the program paused for up to `pause`. Returns what `act` did, or
// none in the runs where it wasn't called. `bound` has to be above the number of operations.
fn at_each_file_operation<T>(
  bound: Int,
  act: concurrent fn() -> T,
  span: Duration = 1s,
  pause: Duration = 1s,
) -> T? {
  operation = each(1..=bound)
  (_, acted) = sim.pause_at_file_operation(operation, pause, () => wait(span), _ => act())
  if operation == bound { expect acted is none }  // So no operation was left out.
  acted
}

// Writing the config

// Writes the example's config with one more setting.
fn set_in_config(name: Str, value: Int) {
  rest = example_net.utf8_lossy()
  write_file("net.json", "\{\"{name}\": {value},{rest.trim_prefix("\{")}")
}

// A config's entry that schedules a channel.
fn check_in(khz: Str, from_hour: Int, to_hour: Int) -> Text {
  "\{\"khz\": {khz}, \"from_hour\": {from_hour}, \"to_hour\": {to_hour}, \"scheduled\": true}"
}

// Sending soundings

// The text of a sounding. `clock` is like "09:00" or "22:59:59".
fn sounding(
  clock: Str,
  muf: Str = "9.0",
  fo_f2: Str = "3.0",
  fo_e: Str = "none",
  day: Str = "2026-10-07",
) -> Text {
  seconds = if clock.count(":") == 1 { ":00" } else { "" }
  "time {day}T{clock}{seconds}Z\nfoE {fo_e}\nfoF2 {fo_f2}\nMUF {muf}\n"
}

const good_morning = sounding("09:00", "9.0", fo_f2: "6.0", fo_e: "2.8")

// Writes a file, and waits for less time than polling would need to find it.
fn deliver(name: Str, contents: Str) {
  write_file("drop/{name}.sounding", contents)
  wait(1s)
}

// Delivers a sounding under a name like "2026-10-07T09:00".
fn send(clock: Str, muf: Str, day: Str = "2026-10-07") {
  deliver("{day}T{clock}", sounding(clock, muf, day: day))
}

// Replaces a file at one stroke, as a sounder that always uses the same name does.
fn rename_onto(name: Str, contents: Str) {
  write_file("drop/.draft", contents)
  main_host().run_function(() => io.rename("drop/.draft", "drop/{name}.sounding", durable: false))
}

// Reading the plan

fn plan_text() -> Text { read_file("plan.txt") else panic("the plan file is missing") }

// Returns each hour's row, without its first column or its padding. There are none until a sounding
// is accepted.
fn rows() -> List<Text> {
  text = plan_text()
  if text == "# No sounding has been accepted yet\n" { return [] }
  text.lines()[8..32].map(line => line.words().list()[1..].join(" "))
}

// Returns the working limit that's written above the rows, in kHz.
fn working_limit() -> Int? {
  text = plan_text()
  (_, some(rest)) = text.cut_text("working limit of ") else return none
  rest.cut_text(" kHz\n").0.to_int()
}

// Finding out what became of a file

fn has(folder: Str, name: Str) -> Bool { read_file("{folder}/{name}.sounding") is not none }
fn reason_for(name: Str) -> Text? { read_file("{rejected}/{name}.sounding.reason") }

fn names_in(folder: Str) -> List<Text> {
  main_host().run_function(() => io.list_names(system.any_path(folder)))
}

// Returns every name at the top of the drop folder.
fn left_in_drop() -> Text { names_in("drop").join(" ") }

// Returns the names in a folder, other than hidden ones.
fn archived(folder: Str) -> Text {
  names_in(folder).filter(name => not name.starts_with(".")).join(" ")
}

// Returns the contents of each file in an archive, in the order of their names.
fn filed(folder: Str) -> List<Text> {
  names_in(folder).filter_map(name => read_file("{folder}/{name}"))
}

// Returns the path of a file that hasn't been filed yet, whether or not it's held.
fn waiting_path(name: Str) -> Text? {
  found = try left_in_drop().words().first_where(word => word.ends_with("{name}.sounding"))
  "drop/{found}"
}

// Returns the first letter of each file that the log says was accepted, in order.
fn accepted_in_log(process: HostProcess) -> Text {
  log = process.stderr()
  log.lines()
    .filter_map(line => line.strip_prefix(`info: accepted file="`)?.first_bytes(1))
    .join(" ")
}

test "each sounding is accepted or rejected as it arrives, and logged" with scenarios {
  with_machine(() => {
    process = start_watching()
    expect rows().is_empty()

    deliver("a", sounding("09:00", "9.0", fo_f2: "6.0", fo_e: "2.0"))
    expect rows()[23] == "7195 5357 7650 0" and has(accepted, "a") and not has("drop", "a")

    before = read_file("plan.txt")
    deliver("b", sounding("09:15", "5.0", fo_f2: "7.501", fo_e: "2.0"))
    too_fast =
      "its foF2 moved from 6000 to 7501 kHz in 900s, which is 101 kHz/min, and the limit is 100"
    expect read_file("plan.txt") == before and has(rejected, "b")
    expect reason_for("b") == "{too_fast}\n"

    // This is exactly at the limit from a, and would be too far from b.
    deliver("c", sounding("09:30", "5.0", fo_e: "2.0"))
    expect rows()[23] == "3815 none 4250 0"

    stop(process)
    expect process.stderr() == """
      info: watching for *.sounding files folder="drop"
      info: accepted file="a.sounding" taken="2026-10-07T09:00:00Z" foE_khz=2000 foF2_khz=6000 muf_khz=9000
      info: replanned channels="00-24 7195/5357" limit_khz=7650
      warn: rejected file="b.sounding" reason="{too_fast}"
      info: accepted file="c.sounding" taken="2026-10-07T09:30:00Z" foE_khz=2000 foF2_khz=3000 muf_khz=5000
      warn: replanned channels="00-24 3815/none" limit_khz=4250

      """
  })
}

test "the net's own percentage and rate are the ones that are used" with scenarios {
  with_machine(() => {
    write_file("net.json", net_json.replace("100,", `10, "working_percent_of_muf": 70,`))
    first = start_watching()
    deliver("a", sounding("09:00", "9.0", fo_f2: "6.0"))
    deliver("b", sounding("09:15", "7.0", fo_f2: "6.151"))
    expect rows()[23] == "5357 3815 6300 0" and has(rejected, "b")
    expect working_limit() == 6300
    stop(first)

    write_file("net.json", net_json.replace("100,", `10, "working_percent_of_muf": 50,`))
    second = start_watching()
    expect rows()[23] == "3815 none 4500 0"
    stop(second)
  })
}

test "a sounding with an impossible MUF is rejected, and changes nothing" with scenarios {
  with_example_net(() => {
    process = start_watching()
    deliver("a", good_morning)
    expect working_limit() == 7650 and rows()[9] == "7195 5330.5 7650 0"

    before = read_file("plan.txt")
    deliver("b", sounding("09:15", "90", fo_f2: "7.5", fo_e: "2.8"))
    expect read_file("plan.txt") == before and has(rejected, "b")
    expect reason_for("b")
      == "its MUF of 90000 kHz is above 500% of its foF2 of 7500 kHz, which allows up to 37500 kHz\n"

    // This would be too far from b.
    deliver("c", sounding("09:30", "5.0", fo_e: "2.8"))
    expect has(accepted, "c") and working_limit() == 4250 and rows()[9] == "3815 none 4250 0"
    stop(process)
  })
}

test "even the first sounding's MUF has to be in bounds, and may equal either" with scenarios {
  with_example_net(() => {
    process = start_watching()
    deliver("a", sounding("09:00", "30.001", fo_f2: "6.0", fo_e: "2.8"))
    deliver("b", sounding("09:15", "5.999", fo_f2: "6.0", fo_e: "2.8"))
    expect has(rejected, "a") and has(rejected, "b") and rows().is_empty()
    expect reason_for("b") == "its MUF of 5999 kHz is below its foF2 of 6000 kHz\n"

    deliver("c", sounding("09:30", "30.0", fo_f2: "6.0", fo_e: "2.8"))
    expect has(accepted, "c") and working_limit() == 25_500 and rows()[9] == "10200 7195 25500 0"
    deliver("d", sounding("09:45", "6.0", fo_f2: "6.0", fo_e: "2.8"))
    expect has(accepted, "d") and working_limit() == 5100 and rows()[9] == "3815 none 5100 0"
    stop(process)
  })
}

test "the net's own bound on the MUF is used exactly, and has a range" with scenarios {
  with_example_net(() => {
    set_in_config("max_muf_percent_of_fof2", 160)
    process = start_watching()
    deliver("a", sounding("09:00", "9.602", fo_f2: "6.001", fo_e: "2.8"))
    deliver("b", sounding("09:15", "9.601", fo_f2: "6.001", fo_e: "2.8"))
    expect has(rejected, "a")
      and has(accepted, "b")
      and working_limit() == 8160
      and rows()[9] == "7195 5330.5 8160 0"
    stop(process)

    for percent in [99, 1001] {
      set_in_config("max_muf_percent_of_fof2", percent)
      refusal = run_command(command)
      expect refusal.exit_code == 2 and refusal.stderr.contains("max_muf_percent_of_fof2")
    }

    for percent in [100, 1000] {
      set_in_config("max_muf_percent_of_fof2", percent)
      stop(start_watching())
    }
  })
}

test "a saved sounding stays the last accepted one under a tighter bound" with scenarios {
  with_example_net(() => {
    first = start_watching()
    deliver("a", good_morning)
    stop(first)
    before = read_file("plan.txt")

    set_in_config("max_muf_percent_of_fof2", 120)
    second = start_watching()
    deliver("again", good_morning)
    deliver("b", sounding("09:15", "9.0", fo_f2: "6.0", fo_e: "2.8"))
    expect read_file("plan.txt") == before and has(accepted, "again")
    expect reason_for("b")
      == "its MUF of 9000 kHz is above 120% of its foF2 of 6000 kHz, which allows up to 7200 kHz\n"
    stop(second)
  })
}

test "a sounding with no foE gets a plan, which a restart reads back" with scenarios {
  with_example_net(() => {
    first = start_watching()
    deliver("a", good_morning)
    deliver("b", sounding("09:15", "8.0", fo_f2: "6.0"))
    expect has(accepted, "b") and working_limit() == 6800 and rows()[9] == "5330.5 3815 6800 0"
    before = plan_text()
    expect before.lines()[2] == "foE  none"
    expect first.stderr()
      .contains(`file="b.sounding" taken="2026-10-07T09:15:00Z" foF2_khz=6000 muf_khz=8000`)
    stop(first)

    second = start_watching()
    deliver("again", sounding("09:15", "8.0", fo_f2: "6.0", fo_e: "999.9"))
    expect has(accepted, "again") and read_file("plan.txt") == before

    // This foE would be too far from a's.
    deliver("c", sounding("09:30", "9.0", fo_f2: "6.0", fo_e: "5.9"))
    expect has(accepted, "c") and working_limit() == 7650 and rows()[9] == "7195 5330.5 7650 0"
    stop(second)
  })
}

test "a sounding with no foE has all the other checks" with scenarios {
  with_example_net(() => {
    process = start_watching()
    deliver("a", good_morning)
    deliver("b", sounding("09:15", "90", fo_f2: "7.501", fo_e: "999.9"))
    expect reason_for("b") is some(reason)
      and reason.starts_with("its foF2 moved from 6000 to 7501")

    deliver("c", sounding("09:30", "9.0", fo_f2: "6.0", fo_e: "999.9"))
    expect has(accepted, "c")
    deliver("d", sounding("09:45", "9.0", fo_f2: "none", fo_e: "2.8"))
    expect reason_for("d") == "its foF2 isn't 0.001 to 300 MHz, in at most three places\n"
    stop(process)
  })
}

test "an impossible foE is rejected, and shuts out no good sounding" with scenarios {
  with_example_net(() => {
    process = start_watching()
    deliver("a", sounding("09:00", "9.0", fo_e: "2.85"))
    deliver("b", sounding("09:15"))
    before = read_file("plan.txt")
    deliver("c", sounding("09:30", "9.0", fo_e: "28.5"))
    expect reason_for("c") == "its foE of 28500 kHz is above its foF2 of 3000 kHz\n"
    expect read_file("plan.txt") == before

    deliver("d", sounding("09:45", "5.0", fo_e: "2.85"))
    expect has(accepted, "d") and rows()[9] == "3815 none 4250 0"
    stop(process)
  })
}

test "even the first foE may be no more than its foF2, but any other reason comes first"
    with scenarios {
  with_example_net(() => {
    process = start_watching()
    deliver("a", sounding("09:00", "9.0", fo_e: "3.001"))
    expect reason_for("a") == "its foE of 3001 kHz is above its foF2 of 3000 kHz\n"
    deliver("b", sounding("09:15", "9.0", fo_e: "3.0"))
    expect has(accepted, "b")

    deliver("c", sounding("09:30", "9.0", fo_e: "28.5"))
    expect reason_for("c") is some(reason)
      and reason.starts_with("its foE moved from 3000 to 28500")
    deliver("d", sounding("09:45", "2.9", fo_e: "3.001"))
    expect reason_for("d") == "its MUF of 2900 kHz is below its foF2 of 3000 kHz\n"
    stop(process)
  })
}

test "a saved sounding with an impossible foE stays the last accepted one" with scenarios {
  with_example_net(() => {
    write_file("plan.txt", old_form.utf8_lossy().replace("foE  none", "foE  28.500"))
    process = start_watching()
    before = read_file("plan.txt")
    deliver("again", sounding("22:00", "5.0", fo_e: "28.5", day: "2026-10-06"))
    deliver("b", sounding("22:15", "5.0", fo_e: "2.85", day: "2026-10-06"))
    expect has(accepted, "again") and read_file("plan.txt") == before
    expect reason_for("b") is some(reason)
      and reason.starts_with("its foE moved from 28500 to 2850")
    stop(process)
  })
}

test "a plan is a warning if even one hour lacks a backup" with scenarios {
  (hours, logged) = each(
    (`"to_hour": 24`, `info: replanned channels="00-24 5357/3815"`),
    (`"from_hour": 1`, `warn: replanned channels="00-01 3815/none, 01-24 5357/3815"`),
    (`"to_hour": 23`, `warn: replanned channels="00-23 5357/3815, 23-24 3815/none"`),
    (
      `"from_hour": 13, "to_hour": 12`,
      `warn: replanned channels="00-12 5357/3815, 12-13 3815/none, 13-24 5357/3815"`,
    ),
  )
  with_machine(() => {
    write_file("net.json", net_json.replace("5357", "5357, {hours}"))
    process = start_watching()
    deliver("a", sounding("09:00", "7.0"))
    stop(process)
    expect process.stderr().lines().last() == "{logged} limit_khz=5950"
  })
}

fn restart_with(process: HostProcess, name: Str, value: Int) -> HostProcess {
  stop(process)
  set_in_config(name, value)
  start_watching()
}

fn send_an_evening_and_a_morning() {
  send("22:00", "5.0", day: "2026-10-06")
  send("22:59:59", "4.6", day: "2026-10-06")
  send("23:00", "7.0", day: "2026-10-06")
  send("09:00", "9.0")
}

test "an hour's limit follows its lowest MUF, and is never above the working limit" with scenarios {
  with_example_net(() => {
    process = start_watching()
    send_an_evening_and_a_morning()
    expect rows()[9] == "7195 5330.5 7650 0" and rows()[21] == "5330.5 3815 7650 0"
    expect rows()[22] == "3815 1995 3910 1" and rows()[23] == "5330.5 3815 5950 1"
    expect process.stderr().lines().last()
      == `info: replanned channels="00-06 5330.5/3815, 06-18 7195/5330.5, 18-22 5330.5/3815, 22-23 3815/1995, 23-24 5330.5/3815" limit_khz=7650`

    send("09:15", "5.0")
    expect rows()[22] == "3815 1995 3910 1" and rows()[23] == "3815 1995 4250 1"
    stop(process)
  })
}

test "a new history_days applies to the remembered MUFs, and has a range" with scenarios {
  with_example_net(() => {
    var process = start_watching()
    for day, muf in ["5.0", "8.0", "3.0", "7.0"] { send("22:00", muf, day: "2026-10-0{day + 3}") }
    send("09:00", "9.0")
    expect rows()[22] == "3815 1995 4250 4"
    at_first = read_file("plan.txt")

    process = restart_with(process, "history_days", 3)
    expect rows()[22] == "5330.5 3815 5950 3"
    process = restart_with(process, "history_days", 0)
    expect rows()[22] == "5330.5 3815 7650 0"
    process = restart_with(process, "history_days", 7)
    expect read_file("plan.txt") == at_first

    // None of these MUFs but 3.0 would be accepted now.
    process = restart_with(process, "max_muf_percent_of_fof2", 100)
    expect read_file("plan.txt") == at_first
    stop(process)

    for days in [15, -1] {
      set_in_config("history_days", days)
      refusal = run_command(command)
      expect refusal.exit_code == 2 and refusal.stderr.contains("history_days")
    }
  })
}

test "the days are counted in clock hours, and older lows are kept for a longer setting"
    with scenarios {
  with_example_net(() => {
    first = start_watching()
    send("08:59:59", "5.0", day: "2026-09-30")
    send("10:00", "6.0", day: "2026-09-30")
    send("09:00", "9.0")
    expect rows()[8] == "7195 5330.5 7650 0" and rows()[10] == "3815 none 5100 1"

    second = restart_with(first, "history_days", 8)
    expect rows()[8] == "3815 none 4250 1"
    stop(second)
  })
}

test "a storm lowers the other hours, and a good day doesn't raise them" with scenarios {
  with_example_net(() => {
    process = start_watching()
    send("09:00", "12.0", day: "2026-10-06")
    send("22:00", "7.001", day: "2026-10-06")
    send("09:00", "9.0")
    expect rows()[9] == "7195 5330.5 7650 1" and rows()[22] == "3815 1995 4462 1"

    send("09:15", "13.0")
    expect rows()[9] == "10200 7195 11050 1" and rows()[22] == "5330.5 3815 5950 1"
    stop(process)
  })
}

test "an hour where nothing fits gets a doubtful primary, if the working limit allows"
    with scenarios {
  with_example_net(() => {
    process = start_watching()
    send("07:00", "4.0", day: "2026-10-06")
    send("09:00", "9.0")
    expect rows()[7] == "3815 none 3400 1 doubtful"

    send("09:15", "4.4")
    expect rows()[7] == "none none 3400 1"
    stop(process)
  })
}

test "rejections, copies, kills and an emptied archive make no difference to the plan"
    with scenarios {
  with_example_net(() => {
    var process = start_watching()
    send_an_evening_and_a_morning()
    stop(process)
    undisturbed = read_file("plan.txt")

    main_host().run_function(() => io.remove("plan.txt"))
    process = start_watching()
    expect rows().is_empty()
    for (day, clock, muf, is_kept) in [
      ("2026-10-06", "22:00", "5.0", true),
      ("2026-10-06", "22:30", "2.9", false),
      ("2026-10-06", "22:59:59", "4.6", true),
      ("2026-10-06", "23:00", "7.0", true),
      ("2026-10-07", "09:00", "9.0", true),
      ("2026-10-06", "22:45", "3.0", false),
      ("2026-10-07", "09:00", "9.0", true),
    ] {
      send(clock, muf, day)
      expect has(rejected, "{day}T{clock}") == not is_kept
      process.signal(:kill)
      expect process.wait_for_exit(1s) is not none
      main_host().run_function(() => io.remove_tree("drop/accepted"))
      process = start_watching()
    }

    stop(process)
    expect read_file("plan.txt") == undisturbed
    expect reason_for("2026-10-06T22:30") is some(low) and low.starts_with("its MUF")
    expect reason_for("2026-10-06T22:45") is some(late) and late.starts_with("it's no newer")
  })
}

test "a kill or a power cut at any instant makes no difference to the plan" with scenarios {
  set_time_limit(120s)
  with_example_net(() => {
    first = start_watching()
    send("22:00", "5.0", day: "2026-10-06")
    stop(first)
    main_host().run_function(() => {
      io.save("drop/low.sounding", sounding("22:59:59", "4.6", day: "2026-10-06"))
      io.save("drop/a.sounding", sounding("09:00"))
    })

    _ = start_command(command)
    cuts_power = each(false, true)
    crashed = at_each_file_operation(220, () => if cuts_power { power_loss() } else { kill() })
    if crashed is none { return }

    process = start_watching()
    wait(1s)
    stop(process)
    expect rows()[22] == "3815 1995 3910 1"
    expect read_file("plan.txt") is some(text)
      and text.ends_with("in MHz\n2026-10-06T22:00:00Z 4.600\n2026-10-07T09:00:00Z 9.000\n")
  })
}

test "a plan file of the old form opens, with its sounding as the only one remembered"
    with scenarios {
  with_example_net(() => {
    write_file("plan.txt", old_form)
    process = start_watching()
    send("09:00", "9.0")
    expect rows()[22] == "3815 1995 4250 1" and rows().count(row => row.ends_with(" 7650 0")) == 23
    stop(process)
  })
}

// Writes the example's config with more entries after its own channels.
fn add_channels(entries: [Text]) {
  write_file("net.json", example_net.utf8_lossy().replace("]", ", {entries.join(", ")}]"))
}

fn restart_adding(process: HostProcess, entry: Text) -> HostProcess {
  stop(process)
  add_channels([entry])
  start_watching()
}

test "a scheduled hour keeps its channel, even if a higher one fits" with scenarios {
  with_example_net(() => {
    add_channels([check_in("3815", 19, 21)])
    process = start_watching()
    send("09:00", "9.0")
    expect rows()[19..21].all(row => row == "3815 5330.5 7650 0 scheduled")
    expect rows()[18] == "5330.5 3815 7650 0" and rows()[21] == "5330.5 3815 7650 0"
    expect process.stderr().lines().last()
      == `info: replanned channels="00-06 5330.5/3815, 06-18 7195/5330.5, 18-19 5330.5/3815, 19-21 3815/5330.5, 21-24 5330.5/3815" limit_khz=7650`
    stop(process)
  })
}

test "an estimate from earlier days doesn't move a check-in" with scenarios {
  with_example_net(() => {
    first = start_watching()
    send("22:00", "5.0", day: "2026-10-06")
    send("09:00", "9.0")

    second = restart_adding(first, check_in("5330.5", 22, 1))
    expect rows()[22] == "5330.5 3815 4250 1 scheduled doubtful"
    expect rows()[23] == "5330.5 3815 7650 0 scheduled"
    expect rows()[0] == "5330.5 3815 7650 0 scheduled"
    expect rows()[1] == "5330.5 3815 7650 0"
    stop(second)
  })
}

test "a schedule replaces a doubtful primary, and leaves no trace once it's off" with scenarios {
  with_example_net(() => {
    var process = start_watching()
    send("07:00", "4.0", day: "2026-10-06")
    send("09:00", "9.0")
    expect rows()[7] == "3815 none 3400 1 doubtful"
    at_first = read_file("plan.txt")

    process = restart_adding(process, check_in("5330.5", 7, 8))
    expect rows()[7] == "5330.5 none 3400 1 scheduled doubtful"
    process = restart_adding(process, check_in("5330.5", 7, 8).replace("true", "false"))
    expect read_file("plan.txt") == at_first
    stop(process)
  })
}

test "a scheduled entry licenses its channel for its own hours" with scenarios {
  with_example_net(() => {
    add_channels([check_in("4450", 9, 10)])
    process = start_watching()
    send("09:00", "9.0")
    expect rows()[9] == "4450 7195 7650 0 scheduled" and rows()[10] == "7195 5330.5 7650 0"
    stop(process)
  })
}

test "a check-in moves while its channel is above the working limit" with scenarios {
  with_example_net(() => {
    add_channels([check_in("5330.5", 19, 21)])
    process = start_watching()
    send("09:00", "9.0")
    expect rows()[19] == "5330.5 3815 7650 0 scheduled"
    send("09:15", "5.0")
    expect rows()[19] == "3815 1995 4250 0 moved"
    send("09:30", "9.0")
    expect rows()[19] == "5330.5 3815 7650 0 scheduled"
    stop(process)
  })
}

test "a check-in that's just out of reach says that it moved, and the log doesn't" with scenarios {
  with_example_net(() => {
    add_channels([check_in("5330.5", 19, 21)])
    process = start_watching()
    send("09:00", "6.271")
    expect rows()[19..21].all(row => row == "3815 1995 5330 0 moved")
    expect rows()[21] == "3815 1995 5330 0"
    expect process.stderr().lines().last()
      == `warn: replanned channels="00-06 3815/1995, 06-18 3815/none, 18-24 3815/1995" limit_khz=5330`

    send("09:15", "6.272")
    expect rows()[19..21].all(row => row == "5330.5 3815 5331 0 scheduled")
    stop(process)
  })
}

test "a check-in says that it moved even if it has no channel, or a doubtful one" with scenarios {
  with_example_net(() => {
    add_channels([check_in("5330.5", 7, 8)])
    process = start_watching()
    send("07:00", "4.0", day: "2026-10-06")
    expect rows()[7] == "none none 3400 0 moved"
    send("09:00", "5.0")
    expect rows()[7] == "3815 none 3400 1 moved doubtful"
    stop(process)

    before = read_file("plan.txt")
    stop(start_watching())
    expect read_file("plan.txt") == before
  })
}

test "scheduled entries may share an hour only if they have one frequency" with scenarios {
  with_example_net(() => {
    night = check_in("3815", 23, 2)
    add_channels([night, check_in("5330.5", 1, 3)])
    refusal = run_command(command)
    expect refusal.exit_code == 2 and read_file("plan.txt") is none
    expect refusal.stderr.contains("scheduled entries that share an hour on different frequencies")

    add_channels([night, check_in("5330.5", 2, 3)])
    stop(start_watching())

    add_channels([night, check_in("3815", 1, 3)])
    process = start_watching()
    send("09:00", "9.0")
    expect rows()[1] == "3815 5330.5 7650 0 scheduled"
    stop(process)
  })
}

test "the program doesn't start if `scheduled` isn't true or false" with scenarios {
  with_example_net(() => {
    add_channels([check_in("3815", 19, 21).replace("true", each(`"yes"`, "null"))])
    refusal = run_command(command)
    expect refusal.exit_code == 2 and refusal.stderr.contains("scheduled")
  })
}

test "a malformed, late or postdated file is set aside, and a repeat isn't" with scenarios {
  with_machine(() => {
    process = start_watching()
    deliver("a", sounding("09:15"))
    deliver("again", sounding("09:15"))
    deliver("bad", sounding("09:30", "999.9"))
    deliver("late", sounding("09:00", "6.0"))
    deliver("ahead", sounding("13:00", "6.0", day: "2027-01-07"))
    expect has(accepted, "again") and rows()[23] == "7195 5357 7650 0"
    expect reason_for("bad") == "its MUF isn't 0.001 to 300 MHz, in at most three places\n"
    expect reason_for("late")
      == "it's no newer than the last accepted sounding, of 2026-10-07T09:15:00Z\n"
    expect reason_for("ahead") == "it's dated in the future\n"
    stop(process)
  })
}

test "a file that's written a byte at a time is read only when it's whole" with scenarios {
  with_machine(() => {
    process = start_watching()
    whole = sounding("09:00", "19.8", fo_f2: "6.0", fo_e: "2.0")
    for size in 0..whole.size {
      deliver("a", whole[..size])
      wait(5s)
      expect has("drop", "a") and rows().is_empty()
    }

    deliver("a", whole)
    expect has(accepted, "a") and rows()[23] == "7195 5357 16830 0"
    stop(process)
  })
}

test "an abandoned file is set aside after a minute, and holds up no others" with scenarios {
  with_machine(() => {
    process = start_watching()
    deliver("a", sounding("09:00").trim())
    deliver("b", sounding("09:15"))
    expect has(accepted, "b")

    wait(55s)
    expect has("drop", "a")
    wait(15s)
    expect reason_for("a") == "it doesn't end with a line break, so it may be cut off\n"
    stop(process)
  })
}

test "a writer that keeps its file open may pause for as long as it likes" with scenarios {
  with_machine(() => {
    process = start_watching()
    main_host().run_function(() => {
      file = io.open_to_write("drop/a.sounding")
      file.add(sounding("09:00")[..30])
      wait(5m)
      file.add(sounding("09:00")[30..])
    })

    wait(1s)
    expect has(accepted, "a") and rows()[23] == "7195 5357 7650 0"
    stop(process)
  })
}

test "a writer may correct its file before it closes it" with scenarios {
  with_machine(() => {
    process = start_watching()
    main_host().run_function(() => {
      file = io.open_to_write("drop/a.sounding")
      file.add(sounding("09:00"))
      wait(1s)
      file.write_at(0, sounding("09:00", "6.0"))
    })

    wait(1s)
    expect has(accepted, "a") and rows()[23] == "3815 none 5100 0"
    stop(process)
  })
}

test "whatever an open file has so far, the verdict is on what it's closed with" with scenarios {
  with_machine(() => {
    process = start_watching()
    whole = "{sounding("09:00", "6.0", fo_e: "2.0")}foEs 4.1\n"
    draft = each(
      whole,
      sounding("09:00", "9.0", fo_e: "2.0"),
      sounding("09:00", "-", fo_e: "2.0"),
      sounding("23:00", day: "2027-01-07"),
    )
    main_host().run_function(() => {
      file = io.open_to_write("drop/a.sounding")
      for byte in draft.bytes {
        file.add([byte])
        wait(1s)
      }

      file.write_at(0, whole)
    })

    wait(1s)
    stop(process)
    expect filed(accepted) == [whole] and rows()[23] == "3815 none 5100 0"
    expect process.stderr().count("file=") == 1
  })
}

test "a sounding that's never closed is taken after a minute, and keeps its turn" with scenarios {
  with_machine(() => {
    process = start_watching()
    trailer = each("", "# all is well\n")
    main_host().run_function(() => {
      file = io.open_to_write("drop/a.sounding")
      file.add(sounding("09:00"))
      io.save("drop/b.sounding", sounding("09:15", "6.0"))
      for seconds in 5..=75 by 5 {
        wait(5s)
        if seconds < 60 {
          expect io.exists("drop/a.sounding") and io.exists("drop/b.sounding")
        }

        file.add(trailer)
      }

      expect io.list_names("drop").join(" ") == ".keep accepted"
    })

    expect has(accepted, "a") and has(accepted, "b") and rows()[23] == "3815 none 5100 0"
    stop(process)
  })
}

test "an open file's minute starts again when its sounding changes" with scenarios {
  with_example_net(() => {
    process = start_watching()
    main_host().run_function(() => {
      file = io.open_to_write("drop/a.sounding")
      file.add(sounding("09:00", "19.0", fo_f2: "6.0", fo_e: "2.8"))
      wait(50s)
      file.write_at(0, sounding("09:00", "15.0", fo_f2: "6.0", fo_e: "2.8"))
      wait(50s)
      expect io.exists("drop/a.sounding")
      wait(30s)
      expect io.exists("drop/accepted/2027-01-07/a.sounding")
    })

    expect working_limit() == 12_750 and rows()[9] == "10200 7195 12750 0"
    stop(process)
  })
}

// Waits out the minute of an open a.sounding, and runs `act` at each instant between the save of
// its plan and its move. Returns false in the runs that have chosen some other instant.
fn act_before_the_move(act: concurrent fn()) -> Bool {
  wait(59s)
  acted = at_each_file_operation(160, () => {
    is_in_time = not rows().is_empty() and not has(accepted, "a")
    if is_in_time { act() }
    is_in_time
  }, span: 2s, pause: 5s)

  if acted is none { expect has(accepted, "a") }
  acted == true
}

test "a file that has set the plan is accepted, though half a line is added to it" with scenarios {
  with_example_net(() => {
    var process = start_watching()
    is_killed = each(false, true)
    was_added_to = main_host().run_function(() => {
      file = io.open_to_write("drop/a.sounding")
      file.add(sounding("09:00", "4.0"))
      act_before_the_move(() => {
        if is_killed { kill() }
        file.add("hmF2 2")
      })
    })

    if not was_added_to { return }
    if is_killed { process = start_watching() }
    wait(1s)
    stop(process)
    expect filed(accepted) == ["{sounding("09:00", "4.0")}hmF2 2"]
    expect left_in_drop() == ".keep accepted" and rows()[9] == "none none 3400 0"
  })
}

test "a file that has set the plan keeps its turn, though a line added to it is finished late"
    with scenarios {
  with_example_net(() => {
    process = start_watching()
    was_added_to = main_host().run_function(() => {
      file = io.open_to_write("drop/a.sounding")
      file.add(sounding("09:00", "4.0"))
      io.save("drop/b.sounding", sounding("09:15", "9.0"))
      if not act_before_the_move(() => file.add("hmF2 2")) { return false }
      wait(2s)
      file.add("50\n")
      true
    })

    if not was_added_to { return }
    deliver("c", sounding("10:00", "9.0"))
    stop(process)
    expect archived(accepted) == "a.sounding b.sounding c.sounding"
    expect left_in_drop() == ".keep accepted" and rows()[9] == "3815 none 3400 1 doubtful"
  })
}

// The disk is slow and the lines are fewer than in slow/open_files.py, which does this in real
// time.
test "an open file that grows faster than it can be moved is taken after a minute" with scenarios {
  set_time_limit(120s)
  with_example_net(() => {
    process = start_watching()
    set_disk_fault(:slow(300ms))
    main_host().run_function(() => {
      file = io.open_to_write("drop/a.sounding", durable: false)
      file.add(sounding("09:00", "9.0"))
      for tick in 1..=320 {
        wait(250ms)
        file.add("h\n")
        if tick == 20 {
          io.save("drop/b.sounding", sounding("09:15", "5.0"), durable: false)
        }

        if tick == 200 { expect left_in_drop() == ".keep a.sounding b.sounding" }
      }

      expect archived(accepted) == "a.sounding b.sounding" and rows()[9] == "3815 none 4250 0"
    })

    stop(process)
  })
}

test "no verdict is put off by further lines, however they're added" with scenarios {
  set_time_limit(120s)
  with_machine(() => {
    process = start_watching()
    set_disk_fault(:slow(300ms))
    (muf, folder) = each(("9.0", accepted), ("90", rejected), ("-", rejected))

    // A file that's open and has no sounding is never taken.
    stays_open = muf != "-" and each(false, true)
    main_host().run_function(() => {
      var kept = List<io.File>()
      file = io.open_to_write("drop/a.sounding", durable: false)
      file.add(sounding("09:00", muf))
      if stays_open { kept.push(file) } else { file.close() }
      io.save("drop/b.sounding", sounding("09:15", "5.0"), durable: false)
      for _ in 0..if stays_open { 320 } else { 80 } {
        wait(250ms)
        path = waiting_path("a") else continue
        io.open_to_write(system.any_path(path), durable: false).add("h\n")
      }

      expect has(folder, "a") and has(accepted, "b")
    })

    stop(process)
  })
}

test "no further line starts an open file's minute again, at whatever instant it comes"
    with scenarios {
  set_time_limit(120s)
  with_machine(() => {
    process = start_watching()
    (muf, folder) = each(("9.0", accepted), ("90", rejected))
    (first_part, rest) = each(("h\n", ""), ("hmF2 2", "50\n"))
    main_host().run_function(() => {
      file = io.open_to_write("drop/a.sounding")
      file.add(sounding("09:00", muf))
      wait(59s)
      _ = at_each_file_operation(100, () => file.add(first_part), span: 2s)
      file.add(rest)
      wait(1s)
      expect has(folder, "a")
    })

    stop(process)
  })
}

// Linux can show part of a single write, so any writer may be seen in the middle of a line.
test "a sounding keeps its turn while a line is being added, but not once it's left cut off"
    with scenarios {
  with_machine(() => {
    (is_finished, start, pause) = (each(false, true), each(1s, 55s, 59s), each(1ms, 400ms))
    main_host().run_function(() => {
      file = io.open_to_write("drop/a.sounding")
      file.add(sounding("09:00", "9.0"))
      io.save("drop/b.sounding", sounding("09:15", "5.0"))
      process = start_watching()
      wait(start)
      for _ in 0..20 {
        file.add("hmF2 2")
        wait(pause)
        if not is_finished { break }
        file.add("50\n")
        wait(100ms)
      }

      wait(1s)
      if is_finished {
        wait(70s)
        expect accepted_in_log(process) == "a b"
      } else {
        expect accepted_in_log(process) == "b" and has("drop", "a")
      }

      stop(process)
    })
  })
}

test "a backlog of open files takes one minute, and one that's overwritten starts again"
    with scenarios {
  with_example_net(() => {
    is_overwritten = each(false, true)
    main_host().run_function(() => {
      var files = List<io.File>()
      for name, clock in Map.of_pairs([
        ("d", "09:00"),
        ("c", "09:15"),
        ("b", "09:30"),
        ("a", "09:45"),
      ]) {
        files.push(io.open_to_write("drop/{name}.sounding"))
        files[files.size - 1].add(sounding(clock, if name == "a" { "5.0" } else { "9.0" }))
      }

      process = start_watching()
      wait(50s)
      expect left_in_drop() == ".keep a.sounding b.sounding c.sounding d.sounding"
      if is_overwritten {
        files[2].write_at(0, sounding("09:30", "8.0"))
        wait(50s)
        expect archived(accepted) == "c.sounding d.sounding"
      }

      wait(30s)
      expect accepted_in_log(process) == "d c b a" and left_in_drop() == ".keep accepted"
      stop(process)
    })

    expect rows()[9] == "3815 none 4250 0"
  })
}

// What a writer does with its file, in ticks of five seconds. It begins `gap` ticks after the last
// one did, and may overwrite its MUF or close the file that long after it began.
data Writer { gap: Ticks, overwrites: Ticks?, closes: Ticks? }
type Ticks = Int where 0 <= it <= 11
type Writers = List<Writer> where it.size <= 5

test "each open file is taken when its own minute is over and the older ones have gone" (
  writers: Writers,
) with scenarios {
  set_time_limit(120s)
  with_machine(() => {
    process = start_watching()
    var begins = List<Int>(), due = List<Int>()
    for writer in writers {
      begin = (begins.last() else 0) + writer.gap
      begins.push(begin)
      due.push(max(begin + (writer.closes else (writer.overwrites else 0) + 12), due.last() else 0))
    }

    main_host().run_function(() => {
      var files = Map<Int, io.File>()
      for tick in 0..=(due.last() else 0) + 2 {
        for index, writer in writers {
          age = tick - begins[index]
          if age == 0 { files[index] = io.open_to_write("drop/{index}.sounding") }
          file = files.get(index) else continue
          if age == 0 { file.add(sounding("0{index}:00", "9.0")) }
          if writer.overwrites == age { file.write_at(0, sounding("0{index}:00", "8.0")) }
          if writer.closes == age { _ = files.swap_remove(index) }
        }

        // The folder is listed every two ticks, whatever happens.
        wait(1s)
        for index, due_tick in due {
          if tick < due_tick { expect not has(accepted, "{index}") }
          if tick >= due_tick + 2 { expect has(accepted, "{index}") }
        }

        wait(4s)
      }
    })

    stop(process)
  })
}

test "a file that can't be read holds up no others, and is set aside in the end" with scenarios {
  with_machine(() => {
    process = start_watching()
    deliver("a", sounding("09:00") + "\n".repeat(1 << 20))
    expect rows().is_empty()
    deliver("b", sounding("09:15", "6.0"))
    expect has(accepted, "b") and has("drop", "a")

    wait(70s)
    expect reason_for("a") is some(reason) and reason.starts_with("it can't be read: ")
    expect rows()[23] == "3815 none 5100 0"
    stop(process)
  })
}

test "a restart remembers the last accepted sounding, and takes up a new licence" with scenarios {
  with_machine(() => {
    first = start_watching()
    deliver("a", sounding("09:00", "9.0", fo_f2: "6.0", fo_e: "2.0"))
    deliver("b", sounding("09:15", "9.0", fo_f2: "2.0", fo_e: "2.0"))
    stop(first)

    write_file("net.json", net_json.replace("7195", "7100"))
    deliver("c", sounding("09:30", "5.0", fo_f2: "2.0", fo_e: "2.0"))
    second = start_watching()
    wait(1s)
    expect has(rejected, "c") and rows()[23] == "7100 5357 7650 0"
    stop(second)
  })
}

test "a plan file is left alone if its remembered MUFs can't be read" with scenarios {
  with_machine(() => {
    first = start_watching()
    deliver("a", sounding("09:00"))
    stop(first)

    damaged = plan_text().replace("Z 9.0", "Z ?")
    write_file("plan.txt", damaged)
    deliver("b", sounding("09:15"))
    expect run_command(command) == CommandResult {
      exit_code: 1,
      stderr: "error: the plan file's remembered MUFs are damaged at line 35\n",
    }

    expect read_file("plan.txt") == damaged and has("drop", "b")
  })
}

test "a second replanner on the same drop folder refuses to start" with scenarios {
  with_machine(() => {
    process = start_watching()
    expect run_command(command)
      == CommandResult { exit_code: 1, stderr: "error: another replanner is watching drop\n" }
    stop(process)
  })
}

// The command for another replanner, which has a good sounding of 09:15 waiting in its own folder.
fn rival_command(plan_path: Str) -> Text {
  write_file("other/b.sounding", sounding("09:15", "8.0", fo_f2: "6.0", fo_e: "2.8"))
  "--config net.json --drop other --plan-folder . --plan {plan_path}"
}

test "a second replanner can't have the same plan until the first has ended" with scenarios {
  with_example_net(() => {
    first = start_watching()
    deliver("a", good_morning)
    before = read_file("plan.txt")

    main_host().run_function(() => file_details.make_symlink("plan.txt", "link"))
    refused = start_command(rival_command("link"))
    expect refused.wait_for_exit(1s) == 1
    expect refused.stderr() == "error: another replanner has the plan link\n"
    expect read_file("plan.txt") == before and archived("other") == "b.sounding"

    first.signal(:kill)
    expect first.wait_for_exit(1s) is not none
    second = start_command(rival_command("link"))
    wait(1s)
    expect has("other/accepted/2027-01-07", "b")
      and working_limit() == 6800
      and rows()[9] == "5330.5 3815 6800 0"
    stop(second)
  })
}

test "only one replanner gets a plan, by any path and whenever the other starts" with scenarios {
  set_time_limit(120s)
  with_example_net(() => {
    rival = rival_command(each("plan.txt", "other/../plan.txt", "here/plan.txt", "links/far"))
    main_host().run_function(() => {
      io.make_folders("links")
      file_details.make_symlink(".", "here")
      file_details.make_symlink("../plan.txt", "links/near")
      file_details.make_symlink("near", "links/far")
    })

    write_file("drop/a.sounding", good_morning)
    first = start_command(command)
    started = at_each_file_operation(200, () => {
      had_plan = read_file("plan.txt") is not none
      process = start_command(rival)
      wait(1s)
      (process, had_plan)
    }, pause: 5s)

    (second, had_plan) = started else return
    wait(1s)
    if second.exit_code() is none {
      expect not had_plan and first.exit_code() == 1 and first.stderr().contains("has the plan")
      expect has("drop", "a") and working_limit() == 6800 and rows()[9] == "5330.5 3815 6800 0"
      stop(second)
    } else {
      expect second.exit_code() == 1 and second.stderr().contains("has the plan")
      expect archived("other") == "b.sounding"
        and working_limit() == 7650
        and rows()[9] == "7195 5330.5 7650 0"
      stop(first)
    }
  })
}

test "a replanner whose lock no longer covers the plan doesn't write it" with scenarios {
  with_example_net(() => {
    // Either its lock file is removed, or its link is turned to the second one's plan.
    is_link_turned = each(false, true)
    target: Path = if is_link_turned { "old.txt" } else { "plan.txt" }
    main_host().run_function(() => file_details.make_symlink(target, "link"))
    first = start_command("--config net.json --drop drop --plan-folder . --plan link")
    wait(1s)
    main_host().run_function(() => {
      if is_link_turned {
        io.remove("link")
        file_details.make_symlink("plan.txt", "link")
      } else {
        io.remove(".replanner-lock.plan.txt")
      }
    })

    second = start_command(rival_command("plan.txt"))
    wait(1s)

    deliver("a", good_morning)
    expect first.exit_code() == 1 and first.stderr().contains("lock file was removed")
    expect working_limit() == 6800
      and rows()[9] == "5330.5 3815 6800 0"
      and waiting_path("a") is not none
    stop(second)
  })
}

test "different plans may share a folder" with scenarios {
  with_example_net(() => {
    first = start_watching()
    other_plan = each("plan", "plan.txt.lock", "p".repeat(255))
    second = start_command(rival_command(other_plan))
    deliver("a", good_morning)
    expect working_limit() == 7650 and rows()[9] == "7195 5330.5 7650 0"
    expect read_file(other_plan) is some(text) and text.contains("working limit of 6800 kHz")
    stop(first)
    stop(second)
  })
}

test "the program doesn't start on a bad config, a missing folder or a file that isn't a plan"
    with scenarios {
  with_machine(() => {
    expect run_command("--config net.json --drop nowhere --plan-folder . --plan plan.txt").exit_code
      == 1
    expect run_command(
      "--config net.json --drop drop --plan-folder . --plan nowhere/plan.txt"
    ).exit_code == 1
    expect run_command(
      "--config net.json --drop drop --plan-folder . --plan drop/plan.sounding"
    ).exit_code == 2

    write_file("plan.txt", "a shopping list\n")
    expect run_command(command).exit_code == 1 and read_file("plan.txt") == "a shopping list\n"

    write_file("net.json", net_json.replace("100", "-1"))
    refusal = run_command(command)
    expect refusal.exit_code == 2 and refusal.stderr.contains("max_rate_khz_per_minute")
  })
}

test "the program doesn't start if a link leads the plan into the drop folder" with scenarios {
  with_machine(() => {
    target: Path = each("drop/plan.sounding", "onward")
    main_host().run_function(() => {
      file_details.make_symlink(target, "plan.txt")
      file_details.make_symlink("drop/plan.sounding", "onward")
    })

    process = start_command(command)
    expect process.wait_for_exit(1s) == 2 and left_in_drop() == ".keep"
  })
}

const without_plan = "--config net.json --drop drop"

// Like `with_example_net`, with a sounding waiting, and empty folders named plans and other.
fn with_plan_folder(scene: fn()) {
  with_example_net(() => {
    write_file("drop/a.sounding", good_morning)
    main_host().run_function(() => {
      io.make_folders("plans")
      io.make_folders("other")
    })

    scene()
  })
}

fn every_file() -> List<Text> {
  main_host().run_function(() => io.walk(".", _ => true).map(entry => copy entry.name))
}

test "nothing is written without a plan folder, or for a plan that's outside it" with scenarios {
  with_plan_folder(() => {
    main_host().run_function(() => {
      file_details.make_symlink("../other/plan.txt", "plans/away")
      file_details.make_symlink("../other", "plans/elsewhere")
      file_details.make_symlink("plan.txt", "other/link")
    })

    before = every_file()
    expect run_command("{without_plan} --plan plans/plan.txt").exit_code == 2

    path = each(
      "other/plan.txt",
      "plans.txt",
      "plans",
      "plans/../plan.txt",
      "plans/away",
      "plans/elsewhere/plan.txt",
      "other/link",
    )
    refusal = run_command("{without_plan} --plan-folder plans --plan {path}")
    expect refusal.exit_code == 2
    expect refusal.stderr.ends_with("error: the plan has to be inside the plan folder\n")
    expect every_file() == before
  })
}

test "a plan may be anywhere in the plan folder, and a link from outside finds it taken"
    with scenarios {
  with_plan_folder(() => {
    (folder, path) =
      (each("plans", "plans/", "alias"), each("plans/plan.txt", "plans/net/plan.txt"))
    main_host().run_function(() => {
      io.make_folders("plans/net")
      io.make_folders("drop2")
      file_details.make_symlink("plans", "alias")
      file_details.make_symlink(system.any_path("../{path}"), "other/link")
    })

    first = start_command("{without_plan} --plan-folder {folder} --plan {path}")
    wait(1s)
    expect has(accepted, "a") and read_file(path) is some(text) and text.contains("7650 kHz")
    expect run_command("--config net.json --drop drop2 --plan-folder plans --plan other/link")
      == CommandResult {
        exit_code: 1,
        stderr: "error: another replanner has the plan other/link\n",
      }

    stop(first)
  })
}

test "no link leads a sounding out of the drop folder" with scenarios {
  with_machine(() => {
    (archive, muf) = each(("accepted", "9.0"), ("rejected", "90"))
    write_file("away/.keep", "")
    process = start_watching()
    main_host().run_function(() => file_details.make_symlink("../away", "drop/{archive}"))
    deliver("a", sounding("09:00", muf))
    expect process.exit_code() == 1 and run_command(command).exit_code == 1
    expect archived("away") == "" and waiting_path("a") is not none
  })
}

test "whatever fails, a restart ends with the same verdicts and the same plan" with scenarios {
  with_machine(() => {
    first = start_watching()
    deliver("a", sounding("09:00", "9.0", fo_f2: "6.0", fo_e: "2.0"))
    stop(first)
    old_plan = read_file("plan.txt")

    // d is within the rate of b, but not of c.
    deliver("b", sounding("09:15", "7.0", fo_f2: "4.5", fo_e: "2.0"))
    deliver("c", sounding("09:16", "9.0", fo_f2: "9.0", fo_e: "2.0"))
    deliver("d", sounding("09:30", "5.0", fo_e: "2.0"))
    simulate(() => {
      process = start_command(command)
      wait(2s)
      process.signal(:term)
      _ = process.wait_for_exit(1m)
    })

    // Even before the restart, the plan is whole, and fits the sounding that it names.
    saved = plan_text()
    expect saved == old_plan
      or (saved.contains("MUF  7.000") and rows()[23] == "5357 3815 5950 0")
      or (saved.contains("MUF  5.000") and rows()[23] == "3815 none 4250 0")

    last = start_watching()
    wait(1s)
    stop(last)
    power_loss()
    expect rows()[23] == "3815 none 4250 0"
    expect archived(accepted) == "a.sounding b.sounding d.sounding"
    expect archived(rejected) == "c.sounding c.sounding.reason"
    expect left_in_drop() == ".keep accepted rejected"
    expect reason_for("c") is some(reason)
      and reason.starts_with("its foF2 moved from 4500 to 9000")
  })
}

test "a name that's reused at any instant gets no file another's verdict" with scenarios {
  with_machine(() => {
    is_like_nfs = each(false, true)
    main_host().edit_disk(disk => { disk.supports_new_renames = not is_like_nfs })
    process = start_watching()
    deliver("latest", sounding("09:00", "9.0", fo_f2: "6.0"))
    deliver("wrong", sounding("09:01", "9.0", fo_f2: "2.0"))
    var kept = filed(accepted), set_aside = filed(rejected)

    (good, bad) = (sounding("09:15", "6.0", fo_f2: "6.0"), sounding("09:16", "9.0", fo_f2: "2.0"))
    (first, second) = each((good, bad), (bad, good))
    rename_onto("latest", first)
    replaced = at_each_file_operation(80, () => rename_onto("latest", second))
    wait(1s)
    stop(process)

    // The first may be replaced before it's held, and then it has no effect at all.
    is_good_judged = process.stderr().contains("taken=\"2026-10-07T09:15:00Z\"")
    is_bad_judged = process.stderr().contains("rejected file=\"latest.sounding\"")
    last_sent = if replaced is none { first } else { second }
    expect if last_sent == good { is_good_judged } else { is_bad_judged }

    if is_good_judged { kept.push(good) }
    if is_bad_judged {
      set_aside = [bad, reason_for("latest") else "no reason"] + set_aside
    }

    expect filed(accepted) == kept and filed(rejected) == set_aside
    expect rows()[23] == if is_good_judged { "3815 none 5100 0" } else { "7195 5357 7650 0" }
    expect left_in_drop() == ".keep accepted rejected"
  })
}

test "a sounding that was planned from outlives a crash and the reuse of its name" with scenarios {
  with_machine(() => {
    _ = start_watching()
    (first, second) = (sounding("09:00"), sounding("09:15", "6.0"))
    rename_onto("latest", first)
    cuts_power = each(false, true)
    crashed = at_each_file_operation(80, () => if cuts_power { power_loss() } else { kill() })
    if crashed is none { return }

    was_planned = not rows().is_empty()
    rename_onto("latest", second)
    process = start_watching()
    wait(70s)
    stop(process)
    expect filed(accepted) == [first, second] or (filed(accepted) == [second] and not was_planned)
    expect rows()[23] == "3815 none 5100 0" and left_in_drop() == ".keep accepted"
  })
}

test "a verdict is in the log, whenever the program is killed" with scenarios {
  with_machine(() => {
    first = start_watching()
    (verdict, muf) = each(("accepted", "9.0"), ("rejected", "999.9"))
    rename_onto("a", sounding("09:00", muf))
    killed = at_each_file_operation(100, () => kill())
    if killed is none { return }

    second = start_watching()
    wait(1s)
    stop(second)
    expect (first.stderr() + second.stderr()).contains(": {verdict} file=\"a.sounding\"")
  })
}

test "a file may be withdrawn at any instant" with scenarios {
  with_machine(() => {
    process = start_watching()
    rename_onto("a", sounding("09:00"))
    withdrawn = at_each_file_operation(80, () => {
      was_there = has("drop", "a")
      main_host().run_function(() => io.remove("drop/a.sounding"))
      was_there
    })

    wait(1s)
    stop(process)
    expect has(accepted, "a") == (withdrawn != true) and rows().is_empty() == (withdrawn == true)
  })
}

test "a sounding that's added to at any instant keeps its turn" with scenarios {
  with_machine(() => {
    // A bad b would pass if it were judged first, and a good one would make a look late.
    is_b_good = each(false, true)
    deliver("a", sounding("09:00", "9.0", fo_f2: "6.0"))
    deliver("b", sounding("09:15", "6.0", fo_f2: if is_b_good { "6.0" } else { "2.0" }))
    process = start_command(command)
    _ = at_each_file_operation(200, () => {
      if waiting_path("a") is some(path) {
        main_host().run_function(() => io.append_lines(system.any_path(path), "foEs 4.1\n"))
      }
    })

    wait(1s)
    stop(process)
    if is_b_good {
      expect archived(accepted) == "a.sounding b.sounding" and rows()[23] == "3815 none 5100 0"
    } else {
      expect archived(accepted) == "a.sounding"
        and has(rejected, "b")
        and rows()[23] == "7195 5357 7650 0"
    }
  })
}

test "whatever is added to a file, and whenever, it's accepted just if its MUF is in the plan"
    with scenarios {
  set_time_limit(120s)
  with_machine(() => {
    deliver("a", sounding("09:00", "4.0"))
    deliver("b", sounding("09:15", "9.0"))
    var process = start_command(command)
    added = each("h\n", "hmF2 2", "MUF 5.0\n", sounding("09:05", "5.0"), "h".repeat(1 << 20) + "\n")
    found = at_each_file_operation(220, () => {
      path = waiting_path("a") else return none
      had_set_the_plan = read_file("plan.txt") is some(text) and text.contains("MUF  4.000")
      is_killed = each(false, true)
      if is_killed { kill() }
      main_host().run_function(() => io.open_to_write(system.any_path(path)).add(added))
      (had_set_the_plan, is_killed)
    })

    some(some((had_set_the_plan, is_killed))) = found else return
    if is_killed { process = start_watching() }
    wait(75s)
    stop(process)

    is_in_the_plan = read_file("plan.txt") is some(text) and text.ends_with("09:00:00Z 4.000\n")
    if had_set_the_plan or added == "h\n" { expect is_in_the_plan }
    expect has(accepted, "a") == is_in_the_plan and has(rejected, "a") != is_in_the_plan
    expect has(accepted, "b")
  })
}

test "a copy that's spoiled before it's judged is rejected, whenever the program is killed"
    with scenarios {
  with_machine(() => {
    _ = start_watching()
    deliver("a", sounding("09:00"))
    (added, delay) = each(("hmF2 2", 59s), ("MUF 5.0\n", 0s))
    rename_onto("copy", sounding("09:00") + added)
    if delay > 0s { wait(delay) }
    killed = at_each_file_operation(100, () => kill(), span: 2s)
    if killed is none {
      expect has(rejected, "copy")
      return
    }

    process = start_watching()
    wait(75s)
    stop(process)
    expect archived(accepted) == "a.sounding" and has(rejected, "copy")
  })
}

test "soundings that are sent in order at any instant are judged in order" with scenarios {
  with_machine(() => {
    // The last may reuse a name that's already being dealt with.
    last_name = each("z", "latest")
    deliver("latest", sounding("09:00"))
    process = start_command(command)
    sent = at_each_file_operation(200, () => {
      rename_onto("b", sounding("09:15"))
      rename_onto(last_name, sounding("09:30", "6.0"))
    })

    if sent is none { return }
    wait(1s)
    stop(process)
    expect has(accepted, "b") and rows()[23] == "3815 none 5100 0"
    expect left_in_drop() == ".keep accepted"
  })
}

test "a signal lets the program finish the sounding in hand, and no more" with scenarios {
  with_machine(() => {
    for name, clock in Map.of_pairs([("a", "09:00"), ("b", "09:15"), ("c", "09:30")]) {
      write_file("drop/{name}.sounding", sounding(clock))
    }

    process = start_command(command)
    kept_before = at_each_file_operation(300, () => {
      process.signal(each(:term, :int))
      ["a", "b", "c"].count(name => has(accepted, name))
    })

    earlier = kept_before else return
    expect process.wait_for_exit(1s) == 0
    expect ["a", "b", "c"].all(name => has(accepted, name) != has("drop", name))
    expect ["a", "b", "c"].count(name => has(accepted, name)) <= earlier + 1
  })
}

test "a file is filed under the UTC day that it's moved" with scenarios {
  with_machine(() => {
    process = start_watching()
    move_clock(12h - 1m)
    deliver("a", sounding("09:00", "9.0", fo_f2: "6.0"))
    move_clock(1m)
    deliver("b", sounding("09:15", "9.0", fo_f2: "6.0"))
    deliver("c", sounding("09:16", "9.0", fo_f2: "2.0"))
    expect has(accepted, "a")
      and has("drop/accepted/2027-01-08", "b")
      and has("drop/rejected/2027-01-08", "c")
    stop(process)
  })
}

test "a full disk stops the program, and the sounding waits for the next run" with scenarios {
  with_machine(() => {
    first = start_watching()
    deliver("a", sounding("09:00", "9.0", fo_f2: "6.0"))
    stop(first)

    deliver("b", sounding("09:15", "6.0", fo_f2: "6.0"))
    set_disk_fault(:full)
    expect run_command(command).exit_code == 1
    expect has("drop", "b") and rows()[23] == "7195 5357 7650 0"

    set_disk_fault(:ok)
    second = start_watching()
    wait(1s)
    expect has(accepted, "b") and rows()[23] == "3815 none 5100 0"
    stop(second)
  })
}

// The frequencies and rates are on a coarse grid, so that changes often equal the limit.
type Notch = Int where 1 <= it <= 6
type ELayer = scaled(Notch) | unscaled(is_marked: Bool)
type Gap = Int where 0 <= it <= 2
data Step { gap: Gap, fo_e: ELayer, fo_f2: Notch, muf: Notch, restarts_with: Choices? }
type Steps = List<Step> where it.size <= 12

// What a net may choose. Of its licences only 5357 kHz has hours, and it has `span` of them.
data Choices {
  rate: Notch,
  max_muf: Notch,
  percent: Percent,
  from_hour: time.Hour,
  span: Span,
  days: Days,
  schedule: Schedule?,
}

data Schedule { channel: Published, from_hour: time.Hour, span: Span }

table Published    | khz: Int {
  lowest           | 3815
  middle           | 5357
  highest          | 7195
  unlisted_below   | 1995
  unlisted_between | 4450
}

type Percent = Int where 1 <= it <= 100
type Days = Int where 0 <= it <= 14
type Span = Int where 1 <= it <= 23

fn Choices.khz_per_minute(self) -> Int { 50 * @rate }
fn Choices.max_muf_percent(self) -> Int { 150 * @max_muf }

fn start_with(net: Choices) -> HostProcess {
  hours = "\"from_hour\": {net.from_hour}, \"to_hour\": {(net.from_hour + net.span) % 24}"
  percents = "\"working_percent_of_muf\": {net.percent}, \"max_muf_percent_of_fof2\": {net.max_muf_percent()}"
  scheduled = match net.schedule {
    some(its) => "{check_in("{its.channel.khz}", its.from_hour, (its.from_hour + its.span) % 24)}, "
    none => ""
  }

  write_file(
    "net.json",
    net_json
      .replace("5357", "5357, {hours}")
      .replace("[", "[{scheduled}")
      .replace("100,", "{net.khz_per_minute()}, {percents}, \"history_days\": {net.days},"),
  )
  start_watching()
}

// An accepted sounding. Its minute is counted from some midnight.
data Heard { minute: Int, muf_khz: Int }

// Returns a row's lows, lowest first.
fn model_lows(heard: [Heard], row: Int, days: Int) -> List<Int> {
  now = heard[heard.size - 1].minute / 60
  var lows = List<Int>()
  for hour in now - 24 * days..now {
    if hour.floor_mod(24) != row { continue }
    if heard.filter(each => each.minute / 60 == hour).map(each => each.muf_khz).min() is some(low) {
      lows.push(low)
    }
  }

  lows.sorted()
}

fn model_usual(lows: [Int]) -> Int? {
  if lows.size % 2 == 1 { lows[lows.size / 2] } else { lows.get(lows.size / 2 - 1) }
}

// Returns what `rows` should, from every sounding that was ever accepted.
fn model_rows(net: Choices, heard: [Heard]) -> List<Text> {
  last = heard[heard.size - 1]
  own_row = last.minute / 60 % 24
  working = last.muf_khz * net.percent / 100
  List.filled_by(24, hour => {
    lows = model_lows(heard, hour, net.days)
    var limit = working
    if hour != own_row and model_usual(lows) is some(usual) {
      var expected = usual
      if model_usual(model_lows(heard, own_row, net.days)) is some(own) and last.muf_khz < own {
        expected = expected * last.muf_khz / own
      }

      limit = min(expected * net.percent / 100, working)
    }

    licensed: List<Int> = if (hour + 24 - net.from_hour) % 24 < net.span {
      [7195, 5357, 3815]
    } else {
      [7195, 3815]
    }

    usable = licensed.filter(khz => khz <= limit).map(khz => "{khz}")
    has_check_in = net.schedule is some(its) and (hour + 24 - its.from_hour) % 24 < its.span
    if has_check_in and net.schedule is some(its) and its.channel.khz <= working {
      backup = usable.first_where(khz => khz != "{its.channel.khz}") else "none"
      words = if its.channel.khz > limit { "scheduled doubtful" } else { "scheduled" }
      return "{its.channel.khz} {backup} {limit} {lows.size} {words}"
    }

    moved = if has_check_in { " moved" } else { "" }
    if usable.is_empty() and 3815 <= working {
      return "3815 none {limit} {lows.size}{moved} doubtful"
    }

    "{(usable + ["none", "none"])[..2].join(" ")} {limit} {lows.size}{moved}"
  })
}

test "verdicts and plans match a simple model, for any config and with or without restarts" (
  first_net: Choices,
  steps: Steps,
) with scenarios {
  set_time_limit(120s)
  with_machine(() => {
    var net = first_net, process = start_with(first_net)
    var minute = 0, last: (Int, Step)? = none, heard = List<Heard>()
    for index, step in steps {
      if step.restarts_with is some(next_net) {
        stop(process)
        net = next_net
        process = start_with(net)
      }

      minute += 10 * step.gap
      clock = "{(minute / 60).zero_pad(2)}:{(minute % 60).zero_pad(2)}"
      fo_e = match step.fo_e {
        :scaled(mhz) => "{mhz}"
        :unscaled(is_marked) => if is_marked { "999.9" } else { "none" }
      }

      deliver("{index}", sounding(clock, "{2 * step.muf}", "{step.fo_f2}", fo_e))

      is_muf_possible = 100 * step.fo_f2 <= 200 * step.muf <= net.max_muf_percent() * step.fo_f2
      is_possible = is_muf_possible and not (step.fo_e is :scaled(mhz) and mhz > step.fo_f2)
      is_kept = match last {
        none => is_possible
        some((then, was)) => {
          e_moved = if (was.fo_e, step.fo_e) is (:scaled(from), :scaled(to)) {
            to - from
          } else {
            0
          }

          moved = 1000 * max(e_moved.abs(), (step.fo_f2 - was.fo_f2).abs())
          is_alike = step.muf == was.muf and (step.fo_e is :scaled(_)) == (was.fo_e is :scaled(_))
          moved <= net.khz_per_minute() * (minute - then)
            and if minute > then { is_possible } else { is_alike }
        }
      }

      if is_kept {
        last = (minute, step)
        heard.push(Heard { minute, muf_khz: 2000 * step.muf })
      }

      expect has(accepted, "{index}") == is_kept and has(rejected, "{index}") == not is_kept
      if heard.is_empty() {
        expect rows().is_empty()
      } else {
        expect rows() == model_rows(net, heard)
      }
    }

    stop(process)
  })
}

// The gaps are near whole days, so that a row often has several lows, some of them too old to
// count.
table Pause     | minutes: Int {
  short         | 20
  hour          | 60
  nearly_a_day  | 23 * 60
  day           | 24 * 60
  six_days      | 6 * 24 * 60
  thirteen_days | 13 * 24 * 60
}

// With a foF2 of 3 MHz, some of these are out of any net's bounds.
type Muf = Int where 2500 <= it <= 13_000
data Visit { pause: Pause, muf_khz: Muf, is_sent_twice: Bool, killed_for: Choices? }
type Visits = List<Visit> where it.size <= 16

test "plans match a simple model over weeks, with rejections, copies, kills and new configs" (
  first_net: Choices,
  visits: Visits,
) with scenarios {
  set_time_limit(120s)
  with_machine(() => {
    midnight = time.parse("2026-01-01T00:00:00Z") else panic("that's a time")
    var net = first_net, process = start_with(first_net), minute = 0, heard = List<Heard>()
    for index, visit in visits {
      minute += visit.pause.minutes
      mhz = "{visit.muf_khz / 1000}.{(visit.muf_khz % 1000).zero_pad(3)}"
      text = "time {midnight + 1m * minute}\nfoE none\nfoF2 3.0\nMUF {mhz}\n"
      deliver("{index}", text)
      if 3000 <= visit.muf_khz <= 30 * net.max_muf_percent() {
        heard.push(Heard { minute, muf_khz: visit.muf_khz })
      }

      if visit.is_sent_twice { deliver("{index} again", text) }
      if visit.killed_for is some(next_net) {
        process.signal(:kill)
        expect process.wait_for_exit(1s) is not none
        net = next_net
        process = start_with(net)
      }

      if heard.is_empty() {
        expect rows().is_empty()
      } else {
        expect rows() == model_rows(net, heard)
      }
    }

    stop(process)
  })
}
