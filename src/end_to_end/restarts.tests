// Stops, kills, power cuts and failing disks, and what the next run makes of them.
import io
import server/scenarios {
  CommandResult, kill, main_host, power_loss, read_file, run_command, set_disk_fault, start_command,
  wait, write_file,
}
import ../main {
  accepted, archived, at_each_file_operation, command, deliver, filed, has, left_in_drop, net_json,
  plan_text, reason_for, rejected, rename_onto, rows, send, sounding, start_watching, stop,
  waiting_path, with_example_net, with_machine,
}

test "a restart remembers the last accepted sounding, and takes up a new licence" with scenarios {
  with_machine(() => {
    first = start_watching()
    deliver("a", sounding("09:00", "9.0", fo_f2: "6.0", fo_e: "2.0"))
    deliver("b", sounding("09:15", "9.0", fo_f2: "2.0", fo_e: "2.0"))
    stop(first)

    write_file("net.json", net_json.replace("7195", "7100"))
    deliver("c", sounding("09:30", "5.0", fo_f2: "2.0", fo_e: "2.0"))
    second = start_watching()
    wait(1s)
    expect has(rejected, "c") and rows()[23] == "7100 5357 7650 0"
    stop(second)
  })
}

test "a plan file is left alone if its remembered MUFs can't be read" with scenarios {
  with_machine(() => {
    first = start_watching()
    deliver("a", sounding("09:00"))
    stop(first)

    damaged = plan_text().replace("Z 9.0", "Z ?")
    write_file("plan.txt", damaged)
    deliver("b", sounding("09:15"))
    expect run_command(command) == CommandResult {
      exit_code: 1,
      stderr: "error: the plan file's remembered MUFs are damaged at line 35\n",
    }

    expect read_file("plan.txt") == damaged and has("drop", "b")
  })
}

test "a signal lets the program finish the sounding in hand, and no more" with scenarios {
  with_machine(() => {
    for name, clock in Map.of_pairs([("a", "09:00"), ("b", "09:15"), ("c", "09:30")]) {
      write_file("drop/{name}.sounding", sounding(clock))
    }

    process = start_command(command)
    kept_before = at_each_file_operation(300, () => {
      process.signal(each(:term, :int))
      ["a", "b", "c"].count(name => has(accepted, name))
    })

    earlier = kept_before else return
    expect process.wait_for_exit(1s) == 0
    expect ["a", "b", "c"].all(name => has(accepted, name) != has("drop", name))
    expect ["a", "b", "c"].count(name => has(accepted, name)) <= earlier + 1
  })
}

test "a full disk stops the program, and the sounding waits for the next run" with scenarios {
  with_machine(() => {
    first = start_watching()
    deliver("a", sounding("09:00", "9.0", fo_f2: "6.0"))
    stop(first)

    deliver("b", sounding("09:15", "6.0", fo_f2: "6.0"))
    set_disk_fault(:full)
    expect run_command(command).exit_code == 1
    expect has("drop", "b") and rows()[23] == "7195 5357 7650 0"

    set_disk_fault(:ok)
    second = start_watching()
    wait(1s)
    expect has(accepted, "b") and rows()[23] == "3815 none 5100 0"
    stop(second)
  })
}

test "whatever fails, a restart ends with the same verdicts and the same plan" with scenarios {
  with_machine(() => {
    first = start_watching()
    deliver("a", sounding("09:00", "9.0", fo_f2: "6.0", fo_e: "2.0"))
    stop(first)
    old_plan = read_file("plan.txt")

    // d is within the rate of b, but not of c.
    deliver("b", sounding("09:15", "7.0", fo_f2: "4.5", fo_e: "2.0"))
    deliver("c", sounding("09:16", "9.0", fo_f2: "9.0", fo_e: "2.0"))
    deliver("d", sounding("09:30", "5.0", fo_e: "2.0"))
    simulate(() => {
      process = start_command(command)
      wait(2s)
      process.signal(:term)
      _ = process.wait_for_exit(1m)
    })

    // Even before the restart, the plan is whole, and fits the sounding that it names.
    saved = plan_text()
    expect saved == old_plan
      or (saved.contains("MUF  7.000") and rows()[23] == "5357 3815 5950 0")
      or (saved.contains("MUF  5.000") and rows()[23] == "3815 none 4250 0")

    last = start_watching()
    wait(1s)
    stop(last)
    power_loss()
    expect rows()[23] == "3815 none 4250 0"
    expect archived(accepted) == "a.sounding b.sounding d.sounding"
    expect archived(rejected) == "c.sounding c.sounding.reason"
    expect left_in_drop() == ".keep accepted rejected"
    expect reason_for("c") is some(reason)
      and reason.starts_with("its foF2 moved from 4500 to 9000")
  })
}

test "a kill or a power cut at any instant makes no difference to the plan" with scenarios {
  set_time_limit(120s)
  with_example_net(() => {
    first = start_watching()
    send("22:00", "5.0", day: "2026-10-06")
    stop(first)
    main_host().run_function(() => {
      io.save("drop/low.sounding", sounding("22:59:59", "4.6", day: "2026-10-06"))
      io.save("drop/a.sounding", sounding("09:00"))
    })

    _ = start_command(command)
    cuts_power = each(false, true)
    crashed = at_each_file_operation(220, () => if cuts_power { power_loss() } else { kill() })
    if crashed is none { return }

    process = start_watching()
    wait(1s)
    stop(process)
    expect rows()[22] == "3815 1995 3910 1"
    expect read_file("plan.txt") is some(text)
      and text.ends_with("in MHz\n2026-10-06T22:00:00Z 4.600\n2026-10-07T09:00:00Z 9.000\n")
  })
}

test "a sounding that was planned from outlives a crash and the reuse of its name" with scenarios {
  with_machine(() => {
    _ = start_watching()
    (first, second) = (sounding("09:00"), sounding("09:15", "6.0"))
    rename_onto("latest", first)
    cuts_power = each(false, true)
    crashed = at_each_file_operation(80, () => if cuts_power { power_loss() } else { kill() })
    if crashed is none { return }

    was_planned = not rows().is_empty()
    rename_onto("latest", second)
    process = start_watching()
    wait(70s)
    stop(process)
    expect filed(accepted) == [first, second] or (filed(accepted) == [second] and not was_planned)
    expect rows()[23] == "3815 none 5100 0" and left_in_drop() == ".keep accepted"
  })
}

test "a verdict is in the log, whenever the program is killed" with scenarios {
  with_machine(() => {
    first = start_watching()
    (verdict, muf) = each(("accepted", "9.0"), ("rejected", "999.9"))
    rename_onto("a", sounding("09:00", muf))
    killed = at_each_file_operation(100, () => kill())
    if killed is none { return }

    second = start_watching()
    wait(1s)
    stop(second)
    expect (first.stderr() + second.stderr()).contains(": {verdict} file=\"a.sounding\"")
  })
}

test "a copy that's spoiled before it's judged is rejected, whenever the program is killed"
    with scenarios {
  with_machine(() => {
    _ = start_watching()
    deliver("a", sounding("09:00"))
    (added, delay) = each(("hmF2 2", 59s), ("MUF 5.0\n", 0s))
    rename_onto("copy", sounding("09:00") + added)
    if delay > 0s { wait(delay) }
    killed = at_each_file_operation(100, () => kill(), span: 2s)
    if killed is none {
      expect has(rejected, "copy")
      return
    }

    process = start_watching()
    wait(75s)
    stop(process)
    expect archived(accepted) == "a.sounding" and has(rejected, "copy")
  })
}

test "a held file's name tells a restart whether it could have set the plan" with scenarios {
  with_example_net(() => {
    first = start_watching()
    send("09:00", "9.0")
    stop(first)
    before = plan_text()

    cut_off = sounding("09:00") + "hmF2 2"
    write_file("drop/.replanner-held.1.a.sounding", cut_off)
    write_file("drop/.replanner-held.01.b.sounding", cut_off)
    second = start_watching()
    wait(4s)
    expect has(accepted, "a")
    wait(46s)
    expect waiting_path("b") == "drop/.replanner-held.01.b.sounding"
    wait(29s)
    expect has(rejected, "b")
    expect reason_for("b") == "it doesn't end with a line break, so it may be cut off\n"
    expect plan_text() == before
    stop(second)
  })
}
