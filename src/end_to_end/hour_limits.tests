// How the remembered soundings set each hour's limit.
import io
import server/scenarios { HostProcess, main_host, read_file, run_command, write_file }
import ../main {
  accepted, command, has, old_form, reason_for, rejected, rows, send, set_in_config, start_watching,
  stop, with_example_net,
}

fn restart_with(process: HostProcess, name: Str, value: Int) -> HostProcess {
  stop(process)
  set_in_config(name, value)
  start_watching()
}

fn send_an_evening_and_a_morning() {
  send("22:00", "5.0", day: "2026-10-06")
  send("22:59:59", "4.6", day: "2026-10-06")
  send("23:00", "7.0", day: "2026-10-06")
  send("09:00", "9.0")
}

test "an hour's limit follows its lowest MUF, and is never above the working limit" with scenarios {
  with_example_net(() => {
    process = start_watching()
    send_an_evening_and_a_morning()
    expect rows()[9] == "7195 5330.5 7650 0" and rows()[21] == "5330.5 3815 7650 0"
    expect rows()[22] == "3815 1995 3910 1" and rows()[23] == "5330.5 3815 5950 1"
    expect process.stderr().lines().last()
      == `info: replanned channels="00-06 5330.5/3815, 06-18 7195/5330.5, 18-22 5330.5/3815, 22-23 3815/1995, 23-24 5330.5/3815" limit_khz=7650`

    send("09:15", "5.0")
    expect rows()[22] == "3815 1995 3910 1" and rows()[23] == "3815 1995 4250 1"
    stop(process)
  })
}

test "a new history_days applies to the remembered MUFs, and has a range" with scenarios {
  with_example_net(() => {
    var process = start_watching()
    for day, muf in ["5.0", "8.0", "3.0", "7.0"] { send("22:00", muf, day: "2026-10-0{day + 3}") }
    send("09:00", "9.0")
    expect rows()[22] == "3815 1995 4250 4"
    at_first = read_file("plan.txt")

    process = restart_with(process, "history_days", 3)
    expect rows()[22] == "5330.5 3815 5950 3"
    process = restart_with(process, "history_days", 0)
    expect rows()[22] == "5330.5 3815 7650 0"
    process = restart_with(process, "history_days", 7)
    expect read_file("plan.txt") == at_first

    // None of these MUFs but 3.0 would be accepted now.
    process = restart_with(process, "max_muf_percent_of_fof2", 100)
    expect read_file("plan.txt") == at_first
    stop(process)

    for days in [15, -1] {
      set_in_config("history_days", days)
      refusal = run_command(command)
      expect refusal.exit_code == 2 and refusal.stderr.contains("history_days")
    }
  })
}

test "the days are counted in clock hours, and older lows are kept for a longer setting"
    with scenarios {
  with_example_net(() => {
    first = start_watching()
    send("08:59:59", "5.0", day: "2026-09-30")
    send("10:00", "6.0", day: "2026-09-30")
    send("09:00", "9.0")
    expect rows()[8] == "7195 5330.5 7650 0" and rows()[10] == "3815 none 5100 1"

    second = restart_with(first, "history_days", 8)
    expect rows()[8] == "3815 none 4250 1"
    stop(second)
  })
}

test "a storm lowers the other hours, and a good day doesn't raise them" with scenarios {
  with_example_net(() => {
    process = start_watching()
    send("09:00", "12.0", day: "2026-10-06")
    send("22:00", "7.001", day: "2026-10-06")
    send("09:00", "9.0")
    expect rows()[9] == "7195 5330.5 7650 1" and rows()[22] == "3815 1995 4462 1"

    send("09:15", "13.0")
    expect rows()[9] == "10200 7195 11050 1" and rows()[22] == "5330.5 3815 5950 1"
    stop(process)
  })
}

test "an hour where nothing fits gets a doubtful primary, if the working limit allows"
    with scenarios {
  with_example_net(() => {
    process = start_watching()
    send("07:00", "4.0", day: "2026-10-06")
    send("09:00", "9.0")
    expect rows()[7] == "3815 none 3400 1 doubtful"

    send("09:15", "4.4")
    expect rows()[7] == "none none 3400 1"
    stop(process)
  })
}

test "rejections, copies, kills and an emptied archive make no difference to the plan"
    with scenarios {
  with_example_net(() => {
    var process = start_watching()
    send_an_evening_and_a_morning()
    stop(process)
    undisturbed = read_file("plan.txt")

    main_host().run_function(() => io.remove("plan.txt"))
    process = start_watching()
    expect rows().is_empty()
    for (day, clock, muf, is_kept) in [
      ("2026-10-06", "22:00", "5.0", true),
      ("2026-10-06", "22:30", "2.9", false),
      ("2026-10-06", "22:59:59", "4.6", true),
      ("2026-10-06", "23:00", "7.0", true),
      ("2026-10-07", "09:00", "9.0", true),
      ("2026-10-06", "22:45", "3.0", false),
      ("2026-10-07", "09:00", "9.0", true),
    ] {
      send(clock, muf, day)
      expect has(rejected, "{day}T{clock}") == not is_kept
      process.signal(:kill)
      expect process.wait_for_exit(1s) is not none
      main_host().run_function(() => io.remove_tree("drop/accepted"))
      process = start_watching()
    }

    stop(process)
    expect read_file("plan.txt") == undisturbed
    expect reason_for("2026-10-06T22:30") is some(low) and low.starts_with("its MUF")
    expect reason_for("2026-10-06T22:45") is some(late) and late.starts_with("it's no newer")
  })
}

test "a plan file of the old form opens, with its sounding as the only one remembered"
    with scenarios {
  with_example_net(() => {
    write_file("plan.txt", old_form)
    process = start_watching()
    send("09:00", "9.0")
    expect rows()[22] == "3815 1995 4250 1" and rows().count(row => row.ends_with(" 7650 0")) == 23
    stop(process)
  })
}
