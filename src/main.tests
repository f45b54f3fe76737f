// These tests run the real main on a simulated machine.
import server/scenarios {
  CommandResult, HostProcess, becomes_true, main_host, move_clock, read_file, run_command,
  start_command, wait, write_file,
}
import time

const command = "--config net.json --drop drop --plan plan.txt"
const accepted = "drop/accepted/2027-01-07"
const rejected = "drop/rejected/2027-01-07"

const net_json =
  `{"max_rate_khz_per_minute": 100, "channels": [{"khz": 3815}, {"khz": 5357}, {"khz": 7195}]}`

// Runs a scene at noon on 2027-01-07, with an empty drop folder.
fn with_machine(scene: fn()) {
  scenarios.run(main, autostart: false, files: [("net.json", net_json), ("drop/.keep", "")], () => {
    noon = time.parse("2027-01-07T12:00:00Z") else panic("that's a time")
    move_clock(noon - main_host().run_function(() => Clock.now()))
    scene()
  })
}

fn start_watching() -> HostProcess {
  process = start_command(command)
  expect becomes_true(1s, () => process.stderr().contains("watching"))
  process
}

fn stop(process: HostProcess) {
  process.signal(:term)
  expect process.wait_for_exit(1s) == 0
}

fn scaled(clock: Str, fo_f2: Str = "6.0", muf: Str = "9.0") -> Text {
  "time 2027-01-07T{clock}:00Z\nfoE 3.0\nfoF2 {fo_f2}\nMUF {muf}\n"
}

// Writes a file, and waits for less time than polling would need to find it.
fn deliver(name: Str, contents: Str) {
  write_file("drop/{name}.sounding", contents)
  wait(1s)
}

fn has(folder: Str, name: Str) -> Bool { read_file("{folder}/{name}.sounding") is not none }
fn reason_for(name: Str) -> Text? { read_file("{rejected}/{name}.sounding.reason") }

// Returns the channels of the plan's last hour, as "primary backup".
fn planned() -> Text? {
  text = try read_file("plan.txt")
  (try text.lines().last()).words().list()[1..].join(" ")
}

test "each sounding is accepted or rejected as it arrives, and logged" with scenarios {
  with_machine(() => {
    process = start_watching()
    expect planned() is none

    deliver("a", scaled("09:00"))
    expect planned() == "7195 5357" and has(accepted, "a") and not has("drop", "a")

    before = read_file("plan.txt")
    deliver("b", scaled("09:15", fo_f2: "7.501", muf: "5.0"))
    too_fast =
      "its foF2 moved from 6000 to 7501 kHz in 900s, which is 101 kHz/min, and the limit is 100"
    expect read_file("plan.txt") == before and has(rejected, "b")
    expect reason_for("b") == "{too_fast}\n"

    // This is exactly at the limit from a, and would be too far from b.
    deliver("c", scaled("09:30", fo_f2: "3.0", muf: "5.0"))
    expect planned() == "3815 none"

    stop(process)
    expect process.stderr() == """
      info: watching for *.sounding files folder="drop"
      info: accepted file="a.sounding" taken="2027-01-07T09:00:00Z" foE_khz=3000 foF2_khz=6000 muf_khz=9000
      info: replanned channels="00-24 7195/5357" limit_khz=7650
      warn: rejected file="b.sounding" reason="{too_fast}"
      info: accepted file="c.sounding" taken="2027-01-07T09:30:00Z" foE_khz=3000 foF2_khz=3000 muf_khz=5000
      warn: replanned channels="00-24 3815/none" limit_khz=4250

      """
  })
}

test "a malformed, late or postdated file is set aside, and a repeat isn't" with scenarios {
  with_machine(() => {
    process = start_watching()
    deliver("a", scaled("09:15"))
    deliver("again", scaled("09:15"))
    deliver("bad", scaled("09:30", muf: "999.9"))
    deliver("late", scaled("09:00", muf: "5.0"))
    deliver("ahead", scaled("13:00", muf: "5.0"))
    expect has(accepted, "again") and planned() == "7195 5357"
    expect reason_for("bad") == "its MUF isn't 0.001 to 300 MHz, in at most three places\n"
    expect reason_for("late")
      == "it's no newer than the last accepted sounding, of 2027-01-07T09:15:00Z\n"
    expect reason_for("ahead") == "it's dated in the future\n"
    stop(process)
  })
}

test "a file that's written a byte at a time is read only when it's whole" with scenarios {
  with_machine(() => {
    process = start_watching()
    whole = scaled("09:00", muf: "19.8")
    for size in 0..whole.size {
      deliver("a", whole[..size])
      wait(5s)
      expect has("drop", "a") and planned() is none
    }

    deliver("a", whole)
    expect has(accepted, "a") and planned() == "7195 5357"
    stop(process)
  })
}

test "an abandoned file is set aside after a minute, and holds up no others" with scenarios {
  with_machine(() => {
    process = start_watching()
    deliver("a", scaled("09:00").trim())
    deliver("b", scaled("09:15"))
    expect has(accepted, "b")

    wait(55s)
    expect has("drop", "a")
    wait(15s)
    expect reason_for("a") == "it doesn't end with a line break, so it may be cut off\n"
    stop(process)
  })
}

test "a writer that keeps its file open may pause for as long as it likes" with scenarios {
  with_machine(() => {
    process = start_watching()
    main_host().run_function(() => {
      file = io.open_to_write("drop/a.sounding")
      file.add(scaled("09:00")[..30])
      wait(5m)
      file.add(scaled("09:00")[30..])
    })

    wait(1s)
    expect has(accepted, "a") and planned() == "7195 5357"
    stop(process)
  })
}

test "a file that can't be read is set aside in the end" with scenarios {
  with_machine(() => {
    process = start_watching()
    deliver("a", scaled("09:00") + "\n".repeat(1 << 20))
    wait(70s)
    expect reason_for("a") is some(reason) and reason.starts_with("it can't be read: ")
    expect planned() is none
    stop(process)
  })
}

test "a restart remembers the last accepted sounding, and takes up a new licence" with scenarios {
  with_machine(() => {
    first = start_watching()
    deliver("a", scaled("09:00"))
    deliver("b", scaled("09:15", fo_f2: "12.0"))
    stop(first)

    write_file("net.json", net_json.replace("7195", "7100"))
    deliver("c", scaled("09:30", fo_f2: "12.0", muf: "5.0"))
    second = start_watching()
    wait(1s)
    expect has(rejected, "c") and planned() == "7100 5357"
    stop(second)
  })
}

test "a second copy refuses to start" with scenarios {
  with_machine(() => {
    process = start_watching()
    expect run_command(command)
      == CommandResult { exit_code: 1, stderr: "error: another replanner is watching drop\n" }
    stop(process)
  })
}

test "it doesn't start on a bad config, a missing folder or a file that isn't a plan"
    with scenarios {
  with_machine(() => {
    expect run_command("--config net.json --drop nowhere --plan plan.txt").exit_code == 1
    expect run_command("--config net.json --drop drop --plan drop/plan.sounding").exit_code == 2

    write_file("plan.txt", "a shopping list\n")
    expect run_command(command).exit_code == 1 and read_file("plan.txt") == "a shopping list\n"

    write_file("net.json", net_json.replace("100", "-1"))
    refusal = run_command(command)
    expect refusal.exit_code == 2 and refusal.stderr.contains("max_rate_khz_per_minute")
  })
}
