// Hours that have a scheduled channel.
import server/scenarios { HostProcess, read_file, run_command, write_file }
import ../main {
  check_in, command, example_net, rows, send, start_watching, stop, with_example_net,
}

// Writes the example's config with more entries after its own channels.
fn add_channels(entries: [Text]) {
  write_file("net.json", example_net.utf8_lossy().replace("]", ", {entries.join(", ")}]"))
}

fn restart_adding(process: HostProcess, entry: Text) -> HostProcess {
  stop(process)
  add_channels([entry])
  start_watching()
}

test "a scheduled hour keeps its channel, even if a higher one fits" with scenarios {
  with_example_net(() => {
    add_channels([check_in("3815", 19, 21)])
    process = start_watching()
    send("09:00", "9.0")
    expect rows()[19..21].all(row => row == "3815 5330.5 7650 0 scheduled")
    expect rows()[18] == "5330.5 3815 7650 0" and rows()[21] == "5330.5 3815 7650 0"
    expect process.stderr().lines().last()
      == `info: replanned channels="00-06 5330.5/3815, 06-18 7195/5330.5, 18-19 5330.5/3815, 19-21 3815/5330.5, 21-24 5330.5/3815" limit_khz=7650`
    stop(process)
  })
}

test "an estimate from earlier days doesn't move a check-in" with scenarios {
  with_example_net(() => {
    first = start_watching()
    send("22:00", "5.0", day: "2026-10-06")
    send("09:00", "9.0")

    second = restart_adding(first, check_in("5330.5", 22, 1))
    expect rows()[22] == "5330.5 3815 4250 1 scheduled doubtful"
    expect rows()[23] == "5330.5 3815 7650 0 scheduled"
    expect rows()[0] == "5330.5 3815 7650 0 scheduled"
    expect rows()[1] == "5330.5 3815 7650 0"
    stop(second)
  })
}

test "a schedule replaces a doubtful primary, and leaves no trace once it's off" with scenarios {
  with_example_net(() => {
    var process = start_watching()
    send("07:00", "4.0", day: "2026-10-06")
    send("09:00", "9.0")
    expect rows()[7] == "3815 none 3400 1 doubtful"
    at_first = read_file("plan.txt")

    process = restart_adding(process, check_in("5330.5", 7, 8))
    expect rows()[7] == "5330.5 none 3400 1 scheduled doubtful"
    process = restart_adding(process, check_in("5330.5", 7, 8).replace("true", "false"))
    expect read_file("plan.txt") == at_first
    stop(process)
  })
}

test "a scheduled entry licenses its channel for its own hours" with scenarios {
  with_example_net(() => {
    add_channels([check_in("4450", 9, 10)])
    process = start_watching()
    send("09:00", "9.0")
    expect rows()[9] == "4450 7195 7650 0 scheduled" and rows()[10] == "7195 5330.5 7650 0"
    stop(process)
  })
}

test "a check-in moves while its channel is above the working limit" with scenarios {
  with_example_net(() => {
    add_channels([check_in("5330.5", 19, 21)])
    process = start_watching()
    send("09:00", "9.0")
    expect rows()[19] == "5330.5 3815 7650 0 scheduled"
    send("09:15", "5.0")
    expect rows()[19] == "3815 1995 4250 0 moved"
    send("09:30", "9.0")
    expect rows()[19] == "5330.5 3815 7650 0 scheduled"
    stop(process)
  })
}

test "a check-in that's just out of reach says that it moved, and the log doesn't" with scenarios {
  with_example_net(() => {
    add_channels([check_in("5330.5", 19, 21)])
    process = start_watching()
    send("09:00", "6.271")
    expect rows()[19..21].all(row => row == "3815 1995 5330 0 moved")
    expect rows()[21] == "3815 1995 5330 0"
    expect process.stderr().lines().last()
      == `warn: replanned channels="00-06 3815/1995, 06-18 3815/none, 18-24 3815/1995" limit_khz=5330`

    send("09:15", "6.272")
    expect rows()[19..21].all(row => row == "5330.5 3815 5331 0 scheduled")
    stop(process)
  })
}

test "a check-in says that it moved even if it has no channel, or a doubtful one" with scenarios {
  with_example_net(() => {
    add_channels([check_in("5330.5", 7, 8)])
    process = start_watching()
    send("07:00", "4.0", day: "2026-10-06")
    expect rows()[7] == "none none 3400 0 moved"
    send("09:00", "5.0")
    expect rows()[7] == "3815 none 3400 1 moved doubtful"
    stop(process)

    before = read_file("plan.txt")
    stop(start_watching())
    expect read_file("plan.txt") == before
  })
}

test "as a storm deepens, a check-in becomes doubtful and then moves" with scenarios {
  with_example_net(() => {
    add_channels([check_in("5330.5", 22, 23)])
    process = start_watching()
    send("09:00", "12.0", day: "2026-10-06")
    send("22:00", "7.0", day: "2026-10-06")
    send("09:00", "9.0")
    expect rows()[22] == "5330.5 3815 4462 1 scheduled doubtful"
    send("09:15", "6.0")
    expect rows()[22] == "1995 none 2975 1 moved"
    send("09:30", "3.6")
    expect rows()[22] == "1995 none 1785 1 moved doubtful"
    stop(process)
  })
}

test "scheduled entries may share an hour only if they have one frequency" with scenarios {
  with_example_net(() => {
    night = check_in("3815", 23, 2)
    add_channels([night, check_in("5330.5", 1, 3)])
    refusal = run_command(command)
    expect refusal.exit_code == 2 and read_file("plan.txt") is none
    expect refusal.stderr.contains("scheduled entries that share an hour on different frequencies")

    add_channels([night, check_in("5330.5", 2, 3)])
    stop(start_watching())

    add_channels([night, check_in("3815", 1, 3)])
    process = start_watching()
    send("09:00", "9.0")
    expect rows()[1] == "3815 5330.5 7650 0 scheduled"
    stop(process)
  })
}

test "the program doesn't start if `scheduled` isn't true or false" with scenarios {
  with_example_net(() => {
    add_channels([check_in("3815", 19, 21).replace("true", each(`"yes"`, "null"))])
    refusal = run_command(command)
    expect refusal.exit_code == 2 and refusal.stderr.contains("scheduled")
  })
}
