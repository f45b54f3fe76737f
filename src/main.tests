// What the tests in end_to_end/ share. They run the real main on a simulated machine.
import sim
import system
import time
import server/scenarios {
  HostProcess, becomes_true, main_host, move_clock, read_file, start_command, wait, write_file,
}

pub const command = "--config net.json --drop drop --plan-folder . --plan plan.txt"
pub const accepted = "drop/accepted/2027-01-07"
pub const rejected = "drop/rejected/2027-01-07"

pub const net_json =
  `{"max_rate_khz_per_minute": 100, "channels": [{"khz": 3815}, {"khz": 5357}, {"khz": 7195}]}`

pub const example_net: [u8] = embed "../example/net.json"

// The program wrote this before it kept any lows, for a MUF of 5.0 at 22:00 on 2026-10-06.
pub const old_form: [u8] = embed "../test/old_plan.txt"

// The machine and the program

// Runs a scene at noon on 2027-01-07, with an empty drop folder and `net_json` as the config.
pub fn with_machine(scene: fn()) {
  scenarios.run(main, autostart: false, files: [("net.json", net_json), ("drop/.keep", "")], () => {
    noon = time.parse("2027-01-07T12:00:00Z") else panic("that's a time")
    move_clock(noon - main_host().run_function(() => Clock.now()))
    scene()
  })
}

// Like `with_machine`, with the config in example/.
pub fn with_example_net(scene: fn()) {
  with_machine(() => {
    write_file("net.json", example_net)
    scene()
  })
}

pub fn start_watching() -> HostProcess {
  process = start_command(command)
  expect becomes_true(1s, () => process.stderr().contains("watching"))
  process
}

pub fn stop(process: HostProcess) {
  process.signal(:term)
  expect process.wait_for_exit(1s) == 0
}

// Runs the test once for each file operation that the program makes in the next `span`, and calls
// `act` just before that one, with the program paused for up to `pause`. Returns what `act` did, or
// none in the runs where it wasn't called. `bound` has to be above the number of operations.
pub fn at_each_file_operation<T>(
  bound: Int,
  act: concurrent fn() -> T,
  span: Duration = 1s,
  pause: Duration = 1s,
) -> T? {
  operation = each(1..=bound)
  (_, acted) = sim.pause_at_file_operation(operation, pause, () => wait(span), _ => act())
  if operation == bound { expect acted is none }  // So no operation was left out.
  acted
}

// Writing the config

// Writes the example's config with one more setting.
pub fn set_in_config(name: Str, value: Int) {
  rest = example_net.utf8_lossy()
  write_file("net.json", "\{\"{name}\": {value},{rest.trim_prefix("\{")}")
}

// A config's entry that schedules a channel.
pub fn check_in(khz: Str, from_hour: Int, to_hour: Int) -> Text {
  "\{\"khz\": {khz}, \"from_hour\": {from_hour}, \"to_hour\": {to_hour}, \"scheduled\": true}"
}

// Sending soundings

// The text of a sounding. `clock` is like "09:00" or "22:59:59".
pub fn sounding(
  clock: Str,
  muf: Str = "9.0",
  fo_f2: Str = "3.0",
  fo_e: Str = "none",
  day: Str = "2026-10-07",
) -> Text {
  seconds = if clock.count(":") == 1 { ":00" } else { "" }
  "time {day}T{clock}{seconds}Z\nfoE {fo_e}\nfoF2 {fo_f2}\nMUF {muf}\n"
}

pub const good_morning = sounding("09:00", "9.0", fo_f2: "6.0", fo_e: "2.8")

// Writes a file, and waits for less time than polling would need to find it.
pub fn deliver(name: Str, contents: Str) {
  write_file("drop/{name}.sounding", contents)
  wait(1s)
}

// Delivers a sounding under a name like "2026-10-07T09:00".
pub fn send(clock: Str, muf: Str, day: Str = "2026-10-07") {
  deliver("{day}T{clock}", sounding(clock, muf, day: day))
}

// Replaces a file at one stroke, as a sounder that always uses the same name does.
pub fn rename_onto(name: Str, contents: Str) {
  write_file("drop/.draft", contents)
  main_host().run_function(() => io.rename("drop/.draft", "drop/{name}.sounding", durable: false))
}

// Reading the plan

pub fn plan_text() -> Text { read_file("plan.txt") else panic("the plan file is missing") }

// Returns each hour's row, without its first column or its padding. There are none until a sounding
// is accepted.
pub fn rows() -> List<Text> {
  text = plan_text()
  if text == "# No sounding has been accepted yet\n" { return [] }
  text.lines()[8..32].map(line => line.words().list()[1..].join(" "))
}

// Returns the working limit that's written above the rows, in kHz.
pub fn working_limit() -> Int? {
  text = plan_text()
  (_, some(rest)) = text.cut_text("working limit of ") else return none
  rest.cut_text(" kHz\n").0.to_int()
}

// Finding out what became of a file

pub fn has(folder: Str, name: Str) -> Bool { read_file("{folder}/{name}.sounding") is not none }
pub fn reason_for(name: Str) -> Text? { read_file("{rejected}/{name}.sounding.reason") }

fn names_in(folder: Str) -> List<Text> {
  main_host().run_function(() => io.list_names(system.any_path(folder)))
}

// Returns every name at the top of the drop folder.
pub fn left_in_drop() -> Text { names_in("drop").join(" ") }

// Returns the names in a folder, other than hidden ones.
pub fn archived(folder: Str) -> Text {
  names_in(folder).filter(name => not name.starts_with(".")).join(" ")
}

// Returns the contents of each file in an archive, in the order of their names.
pub fn filed(folder: Str) -> List<Text> {
  names_in(folder).filter_map(name => read_file("{folder}/{name}"))
}

// Returns the path of a file that hasn't been filed yet, whether or not it's held.
pub fn waiting_path(name: Str) -> Text? {
  found = try left_in_drop().words().first_where(word => word.ends_with("{name}.sounding"))
  "drop/{found}"
}

// Returns the first letter of each file that the log says was accepted, in order.
pub fn accepted_in_log(process: HostProcess) -> Text {
  log = process.stderr()
  log.lines()
    .filter_map(line => line.strip_prefix(`info: accepted file="`)?.first_bytes(1))
    .join(" ")
}
