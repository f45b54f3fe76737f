// Which soundings are accepted, the reasons for the rest, and what's logged.
import server/scenarios { move_clock, read_file, run_command, wait, write_file }
import ../main {
  accepted, command, deliver, good_morning, has, net_json, old_form, plan_text, reason_for,
  rejected, rows, set_in_config, sounding, start_watching, stop, with_example_net, with_machine,
  working_limit,
}

test "each sounding is accepted or rejected as it arrives, and logged" with scenarios {
  with_machine(() => {
    process = start_watching()
    expect rows().is_empty()

    deliver("a", sounding("09:00", "9.0", fo_f2: "6.0", fo_e: "2.0"))
    expect rows()[23] == "7195 5357 7650 0" and has(accepted, "a") and not has("drop", "a")

    before = read_file("plan.txt")
    deliver("b", sounding("09:15", "5.0", fo_f2: "7.501", fo_e: "2.0"))
    too_fast =
      "its foF2 moved from 6000 to 7501 kHz in 900s, which is 101 kHz/min, and the limit is 100"
    expect read_file("plan.txt") == before and has(rejected, "b")
    expect reason_for("b") == "{too_fast}\n"

    // This is exactly at the limit from a, and would be too far from b.
    deliver("c", sounding("09:30", "5.0", fo_e: "2.0"))
    expect rows()[23] == "3815 none 4250 0"

    stop(process)
    expect process.stderr() == """
      info: watching for *.sounding files folder="drop"
      info: accepted file="a.sounding" taken="2026-10-07T09:00:00Z" foE_khz=2000 foF2_khz=6000 muf_khz=9000
      info: replanned channels="00-24 7195/5357" limit_khz=7650
      warn: rejected file="b.sounding" reason="{too_fast}"
      info: accepted file="c.sounding" taken="2026-10-07T09:30:00Z" foE_khz=2000 foF2_khz=3000 muf_khz=5000
      warn: replanned channels="00-24 3815/none" limit_khz=4250

      """
  })
}

const example_files = embed "../../example/"

test "the soundings in example/ give the plan and the reason that README.md shows" with scenarios {
  with_example_net(() => {
    process = start_watching()
    for (name, contents) in example_files { write_file("drop/{name}", contents) }
    wait(1s)
    expect has(accepted, "0900") and has(accepted, "0930") and working_limit() == 8670
    expect rows()[0] == "5330.5 3815 8670 0" and rows()[23] == "5330.5 3815 8670 0"
    expect rows()[9] == "7195 5330.5 8670 0"
    expect plan_text().ends_with("in MHz\n2026-10-07T09:00:00Z 9.800\n")
    expect reason_for("0915")
      == "its foF2 moved from 6425 to 12900 kHz in 900s, which is 432 kHz/min, and the limit is 100\n"
    stop(process)
  })
}

test "the net's own percentage and rate are the ones that are used" with scenarios {
  with_machine(() => {
    write_file("net.json", net_json.replace("100,", `10, "working_percent_of_muf": 70,`))
    first = start_watching()
    deliver("a", sounding("09:00", "9.0", fo_f2: "6.0"))
    deliver("b", sounding("09:15", "7.0", fo_f2: "6.151"))
    expect rows()[23] == "5357 3815 6300 0" and has(rejected, "b")
    expect working_limit() == 6300
    stop(first)

    write_file("net.json", net_json.replace("100,", `10, "working_percent_of_muf": 50,`))
    second = start_watching()
    expect rows()[23] == "3815 none 4500 0"
    stop(second)
  })
}

test "a malformed, late or postdated file is set aside, and a repeat isn't" with scenarios {
  with_machine(() => {
    process = start_watching()
    deliver("a", sounding("09:15"))
    deliver("again", sounding("09:15"))
    deliver("bad", sounding("09:30", "999.9"))
    deliver("late", sounding("09:00", "6.0"))
    deliver("ahead", sounding("13:00", "6.0", day: "2027-01-07"))
    expect has(accepted, "again") and rows()[23] == "7195 5357 7650 0"
    expect reason_for("bad") == "its MUF isn't 0.001 to 300 MHz, in at most three places\n"
    expect reason_for("late")
      == "it's no newer than the last accepted sounding, of 2026-10-07T09:15:00Z\n"
    expect reason_for("ahead") == "it's dated in the future\n"
    stop(process)
  })
}

test "a further line is skipped, unless its first word is a field's name" with scenarios {
  with_example_net(() => {
    process = start_watching()
    deliver("a", sounding("09:00") + "MUF factor 3.1\n")
    expect reason_for("a") == "it has more than one MUF line\n"
    deliver("b", sounding("09:00") + "MUF(3000) 3.1\n")
    expect has(accepted, "b") and rows()[9] == "7195 5330.5 7650 0"
    stop(process)
  })
}

test "of two soundings for one time, a running program keeps the first to arrive" with scenarios {
  with_example_net(() => {
    process = start_watching()
    deliver("b", sounding("09:00", "9.0"))
    deliver("a", sounding("09:00", "5.0"))
    expect has(accepted, "b") and rows()[9] == "7195 5330.5 7650 0"
    expect reason_for("a") is some(reason) and reason.starts_with("it's no newer")
    stop(process)
  })
}

test "of two soundings for one time, a backlog keeps the one whose name sorts first"
    with scenarios {
  with_example_net(() => {
    deliver("b", sounding("09:00", "9.0"))
    deliver("a", sounding("09:00", "5.0"))
    process = start_watching()
    wait(1s)
    expect has(accepted, "a") and rows()[9] == "3815 none 4250 0"
    expect reason_for("b") is some(reason) and reason.starts_with("it's no newer")
    stop(process)
  })
}

test "a wrong foF2 after a gap gets in, and shuts out good ones until the rate allows them"
    with scenarios {
  with_example_net(() => {
    process = start_watching()
    deliver("good", sounding("07:45", "19.0", fo_f2: "6.4"))
    deliver("wrong", sounding("09:00", "19.0", fo_f2: "12.9"))
    expect has(accepted, "good") and has(accepted, "wrong")

    for clock in ["09:15", "09:30", "09:45", "10:00"] {
      deliver(clock, sounding(clock, "19.0", fo_f2: "6.4"))
      expect reason_for(clock) is some(reason)
        and reason.starts_with("its foF2 moved from 12900 to 6400")
    }

    deliver("10:15", sounding("10:15", "19.0", fo_f2: "6.4"))
    expect has(accepted, "10:15")
    stop(process)
  })
}

test "a sounding with an impossible MUF is rejected, and changes nothing" with scenarios {
  with_example_net(() => {
    process = start_watching()
    deliver("a", good_morning)
    expect working_limit() == 7650 and rows()[9] == "7195 5330.5 7650 0"

    before = read_file("plan.txt")
    deliver("b", sounding("09:15", "90", fo_f2: "7.5", fo_e: "2.8"))
    expect read_file("plan.txt") == before and has(rejected, "b")
    expect reason_for("b")
      == "its MUF of 90000 kHz is above 500% of its foF2 of 7500 kHz, which allows up to 37500 kHz\n"

    // This would be too far from b.
    deliver("c", sounding("09:30", "5.0", fo_e: "2.8"))
    expect has(accepted, "c") and working_limit() == 4250 and rows()[9] == "3815 none 4250 0"
    stop(process)
  })
}

test "even the first sounding's MUF has to be in bounds, and may equal either" with scenarios {
  with_example_net(() => {
    process = start_watching()
    deliver("a", sounding("09:00", "30.001", fo_f2: "6.0", fo_e: "2.8"))
    deliver("b", sounding("09:15", "5.999", fo_f2: "6.0", fo_e: "2.8"))
    expect has(rejected, "a") and has(rejected, "b") and rows().is_empty()
    expect reason_for("b") == "its MUF of 5999 kHz is below its foF2 of 6000 kHz\n"

    deliver("c", sounding("09:30", "30.0", fo_f2: "6.0", fo_e: "2.8"))
    expect has(accepted, "c") and working_limit() == 25_500 and rows()[9] == "10200 7195 25500 0"
    deliver("d", sounding("09:45", "6.0", fo_f2: "6.0", fo_e: "2.8"))
    expect has(accepted, "d") and working_limit() == 5100 and rows()[9] == "3815 none 5100 0"
    stop(process)
  })
}

test "the net's own bound on the MUF is used exactly, and has a range" with scenarios {
  with_example_net(() => {
    set_in_config("max_muf_percent_of_fof2", 160)
    process = start_watching()
    deliver("a", sounding("09:00", "9.602", fo_f2: "6.001", fo_e: "2.8"))
    deliver("b", sounding("09:15", "9.601", fo_f2: "6.001", fo_e: "2.8"))
    expect has(rejected, "a")
      and has(accepted, "b")
      and working_limit() == 8160
      and rows()[9] == "7195 5330.5 8160 0"
    stop(process)

    for percent in [99, 1001] {
      set_in_config("max_muf_percent_of_fof2", percent)
      refusal = run_command(command)
      expect refusal.exit_code == 2 and refusal.stderr.contains("max_muf_percent_of_fof2")
    }

    for percent in [100, 1000] {
      set_in_config("max_muf_percent_of_fof2", percent)
      stop(start_watching())
    }
  })
}

test "a saved sounding stays the last accepted one under a tighter bound" with scenarios {
  with_example_net(() => {
    first = start_watching()
    deliver("a", good_morning)
    stop(first)
    before = read_file("plan.txt")

    set_in_config("max_muf_percent_of_fof2", 120)
    second = start_watching()
    deliver("again", good_morning)
    deliver("b", sounding("09:15", "9.0", fo_f2: "6.0", fo_e: "2.8"))
    expect read_file("plan.txt") == before and has(accepted, "again")
    expect reason_for("b")
      == "its MUF of 9000 kHz is above 120% of its foF2 of 6000 kHz, which allows up to 7200 kHz\n"
    stop(second)
  })
}

test "a sounding with no foE gets a plan, which a restart reads back" with scenarios {
  with_example_net(() => {
    first = start_watching()
    deliver("a", good_morning)
    deliver("b", sounding("09:15", "8.0", fo_f2: "6.0"))
    expect has(accepted, "b") and working_limit() == 6800 and rows()[9] == "5330.5 3815 6800 0"
    before = plan_text()
    expect before.lines()[2] == "foE  none"
    expect first.stderr()
      .contains(`file="b.sounding" taken="2026-10-07T09:15:00Z" foF2_khz=6000 muf_khz=8000`)
    stop(first)

    second = start_watching()
    deliver("again", sounding("09:15", "8.0", fo_f2: "6.0", fo_e: "999.9"))
    expect has(accepted, "again") and read_file("plan.txt") == before

    // This foE would be too far from a's.
    deliver("c", sounding("09:30", "9.0", fo_f2: "6.0", fo_e: "5.9"))
    expect has(accepted, "c") and working_limit() == 7650 and rows()[9] == "7195 5330.5 7650 0"
    stop(second)
  })
}

test "a sounding with no foE has all the other checks" with scenarios {
  with_example_net(() => {
    process = start_watching()
    deliver("a", good_morning)
    deliver("b", sounding("09:15", "90", fo_f2: "7.501", fo_e: "999.9"))
    expect reason_for("b") is some(reason)
      and reason.starts_with("its foF2 moved from 6000 to 7501")

    deliver("c", sounding("09:30", "9.0", fo_f2: "6.0", fo_e: "999.9"))
    expect has(accepted, "c")
    deliver("d", sounding("09:45", "9.0", fo_f2: "none", fo_e: "2.8"))
    expect reason_for("d") == "its foF2 isn't 0.001 to 300 MHz, in at most three places\n"
    stop(process)
  })
}

test "an impossible foE is rejected, and shuts out no good sounding" with scenarios {
  with_example_net(() => {
    process = start_watching()
    deliver("a", sounding("09:00", "9.0", fo_e: "2.85"))
    deliver("b", sounding("09:15"))
    before = read_file("plan.txt")
    deliver("c", sounding("09:30", "9.0", fo_e: "28.5"))
    expect reason_for("c") == "its foE of 28500 kHz is above its foF2 of 3000 kHz\n"
    expect read_file("plan.txt") == before

    deliver("d", sounding("09:45", "5.0", fo_e: "2.85"))
    expect has(accepted, "d") and rows()[9] == "3815 none 4250 0"
    stop(process)
  })
}

test "even the first foE may be no more than its foF2, but any other reason comes first"
    with scenarios {
  with_example_net(() => {
    process = start_watching()
    deliver("a", sounding("09:00", "9.0", fo_e: "3.001"))
    expect reason_for("a") == "its foE of 3001 kHz is above its foF2 of 3000 kHz\n"
    deliver("b", sounding("09:15", "9.0", fo_e: "3.0"))
    expect has(accepted, "b")

    deliver("c", sounding("09:30", "9.0", fo_e: "28.5"))
    expect reason_for("c") is some(reason)
      and reason.starts_with("its foE moved from 3000 to 28500")
    deliver("d", sounding("09:45", "2.9", fo_e: "3.001"))
    expect reason_for("d") == "its MUF of 2900 kHz is below its foF2 of 3000 kHz\n"
    stop(process)
  })
}

test "a saved sounding with an impossible foE stays the last accepted one" with scenarios {
  with_example_net(() => {
    write_file("plan.txt", old_form.utf8_lossy().replace("foE  none", "foE  28.500"))
    process = start_watching()
    before = read_file("plan.txt")
    deliver("again", sounding("22:00", "5.0", fo_e: "28.5", day: "2026-10-06"))
    deliver("b", sounding("22:15", "5.0", fo_e: "2.85", day: "2026-10-06"))
    expect has(accepted, "again") and read_file("plan.txt") == before
    expect reason_for("b") is some(reason)
      and reason.starts_with("its foE moved from 28500 to 2850")
    stop(process)
  })
}

test "a plan is a warning if even one hour lacks a backup" with scenarios {
  (hours, logged) = each(
    (`"to_hour": 24`, `info: replanned channels="00-24 5357/3815"`),
    (`"from_hour": 1`, `warn: replanned channels="00-01 3815/none, 01-24 5357/3815"`),
    (`"to_hour": 23`, `warn: replanned channels="00-23 5357/3815, 23-24 3815/none"`),
    (
      `"from_hour": 13, "to_hour": 12`,
      `warn: replanned channels="00-12 5357/3815, 12-13 3815/none, 13-24 5357/3815"`,
    ),
  )
  with_machine(() => {
    write_file("net.json", net_json.replace("5357", "5357, {hours}"))
    process = start_watching()
    deliver("a", sounding("09:00", "7.0"))
    stop(process)
    expect process.stderr().lines().last() == "{logged} limit_khz=5950"
  })
}

test "a file is filed under the UTC day that it's moved" with scenarios {
  with_machine(() => {
    process = start_watching()
    move_clock(12h - 1m)
    deliver("a", sounding("09:00", "9.0", fo_f2: "6.0"))
    move_clock(1m)
    deliver("b", sounding("09:15", "9.0", fo_f2: "6.0"))
    deliver("c", sounding("09:16", "9.0", fo_f2: "2.0"))
    expect has(accepted, "a")
      and has("drop/accepted/2027-01-08", "b")
      and has("drop/rejected/2027-01-08", "c")
    stop(process)
  })
}
