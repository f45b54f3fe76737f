// Files that are replaced, withdrawn or added to while the program is dealing with them.
import io
import system
import server/scenarios { kill, main_host, read_file, start_command, wait }
import ../main {
  accepted, archived, at_each_file_operation, command, deliver, filed, has, left_in_drop,
  reason_for, rejected, rename_onto, rows, sounding, start_watching, stop, waiting_path,
  with_example_net, with_machine,
}

test "a name that's reused at any instant gets no file another's verdict" with scenarios {
  with_machine(() => {
    is_like_nfs = each(false, true)
    main_host().edit_disk(disk => { disk.supports_new_renames = not is_like_nfs })
    process = start_watching()
    deliver("latest", sounding("09:00", "9.0", fo_f2: "6.0"))
    deliver("wrong", sounding("09:01", "9.0", fo_f2: "2.0"))
    var kept = filed(accepted), set_aside = filed(rejected)

    (good, bad) = (sounding("09:15", "6.0", fo_f2: "6.0"), sounding("09:16", "9.0", fo_f2: "2.0"))
    (first, second) = each((good, bad), (bad, good))
    rename_onto("latest", first)
    replaced = at_each_file_operation(80, () => rename_onto("latest", second))
    wait(1s)
    stop(process)

    // The first may be replaced before it's held, and then it has no effect at all.
    is_good_judged = process.stderr().contains("taken=\"2026-10-07T09:15:00Z\"")
    is_bad_judged = process.stderr().contains("rejected file=\"latest.sounding\"")
    last_sent = if replaced is none { first } else { second }
    expect if last_sent == good { is_good_judged } else { is_bad_judged }

    if is_good_judged { kept.push(good) }
    if is_bad_judged {
      set_aside = [bad, reason_for("latest") else "no reason"] + set_aside
    }

    expect filed(accepted) == kept and filed(rejected) == set_aside
    expect rows()[23] == if is_good_judged { "3815 none 5100 0" } else { "7195 5357 7650 0" }
    expect left_in_drop() == ".keep accepted rejected"
  })
}

test "a file may be withdrawn at any instant" with scenarios {
  with_machine(() => {
    process = start_watching()
    rename_onto("a", sounding("09:00"))
    withdrawn = at_each_file_operation(80, () => {
      was_there = has("drop", "a")
      main_host().run_function(() => io.remove("drop/a.sounding"))
      was_there
    })

    wait(1s)
    stop(process)
    expect has(accepted, "a") == (withdrawn != true) and rows().is_empty() == (withdrawn == true)
  })
}

test "soundings that are sent in order at any instant are judged in order" with scenarios {
  with_machine(() => {
    // The last may reuse a name that's already being dealt with.
    last_name = each("z", "latest")
    deliver("latest", sounding("09:00"))
    process = start_command(command)
    sent = at_each_file_operation(200, () => {
      rename_onto("b", sounding("09:15"))
      rename_onto(last_name, sounding("09:30", "6.0"))
    })

    if sent is none { return }
    wait(1s)
    stop(process)
    expect has(accepted, "b") and rows()[23] == "3815 none 5100 0"
    expect left_in_drop() == ".keep accepted"
  })
}

test "a sounding that's added to at any instant keeps its turn" with scenarios {
  with_machine(() => {
    // A bad b would pass if it were judged first, and a good one would make a look late.
    is_b_good = each(false, true)
    deliver("a", sounding("09:00", "9.0", fo_f2: "6.0"))
    deliver("b", sounding("09:15", "6.0", fo_f2: if is_b_good { "6.0" } else { "2.0" }))
    process = start_command(command)
    _ = at_each_file_operation(200, () => {
      if waiting_path("a") is some(path) {
        main_host().run_function(() => io.append_lines(system.any_path(path), "foEs 4.1\n"))
      }
    })

    wait(1s)
    stop(process)
    if is_b_good {
      expect archived(accepted) == "a.sounding b.sounding" and rows()[23] == "3815 none 5100 0"
    } else {
      expect archived(accepted) == "a.sounding"
        and has(rejected, "b")
        and rows()[23] == "7195 5357 7650 0"
    }
  })
}

// Waits out the minute of an open a.sounding, and runs `act` at each instant between the save of
// its plan and its move. Returns false in the runs that have chosen some other instant.
fn act_before_the_move(act: concurrent fn()) -> Bool {
  wait(59s)
  acted = at_each_file_operation(160, () => {
    is_in_time = not rows().is_empty() and not has(accepted, "a")
    if is_in_time { act() }
    is_in_time
  }, span: 2s, pause: 5s)

  if acted is none { expect has(accepted, "a") }
  acted == true
}

test "a file that has set the plan is accepted, though half a line is added to it" with scenarios {
  with_example_net(() => {
    var process = start_watching()
    is_killed = each(false, true)
    was_added_to = main_host().run_function(() => {
      file = io.open_to_write("drop/a.sounding")
      file.add(sounding("09:00", "4.0"))
      act_before_the_move(() => {
        if is_killed { kill() }
        file.add("hmF2 2")
      })
    })

    if not was_added_to { return }
    if is_killed { process = start_watching() }
    wait(1s)
    stop(process)
    expect filed(accepted) == ["{sounding("09:00", "4.0")}hmF2 2"]
    expect left_in_drop() == ".keep accepted" and rows()[9] == "none none 3400 0"
  })
}

test "a file that has set the plan keeps its turn, though a line added to it is finished late"
    with scenarios {
  with_example_net(() => {
    process = start_watching()
    was_added_to = main_host().run_function(() => {
      file = io.open_to_write("drop/a.sounding")
      file.add(sounding("09:00", "4.0"))
      io.save("drop/b.sounding", sounding("09:15", "9.0"))
      if not act_before_the_move(() => file.add("hmF2 2")) { return false }
      wait(2s)
      file.add("50\n")
      true
    })

    if not was_added_to { return }
    deliver("c", sounding("10:00", "9.0"))
    stop(process)
    expect archived(accepted) == "a.sounding b.sounding c.sounding"
    expect left_in_drop() == ".keep accepted" and rows()[9] == "3815 none 3400 1 doubtful"
  })
}

test "whatever is added to a file, and whenever, it's accepted just if its MUF is in the plan"
    with scenarios {
  set_time_limit(120s)
  with_machine(() => {
    deliver("a", sounding("09:00", "4.0"))
    deliver("b", sounding("09:15", "9.0"))
    var process = start_command(command)
    added = each("h\n", "hmF2 2", "MUF 5.0\n", sounding("09:05", "5.0"), "h".repeat(1 << 20) + "\n")
    found = at_each_file_operation(220, () => {
      path = waiting_path("a") else return none
      had_set_the_plan = read_file("plan.txt") is some(text) and text.contains("MUF  4.000")
      is_killed = each(false, true)
      if is_killed { kill() }
      main_host().run_function(() => io.open_to_write(system.any_path(path)).add(added))
      (had_set_the_plan, is_killed)
    })

    some(some((had_set_the_plan, is_killed))) = found else return
    if is_killed { process = start_watching() }
    wait(75s)
    stop(process)

    is_in_the_plan = read_file("plan.txt") is some(text) and text.ends_with("09:00:00Z 4.000\n")
    if had_set_the_plan or added == "h\n" { expect is_in_the_plan }
    expect has(accepted, "a") == is_in_the_plan and has(rejected, "a") != is_in_the_plan
    expect has(accepted, "b")
  })
}
