// Two replanners that want the same drop folder or the same plan.
import file_details
import io
import server/scenarios {
  CommandResult, main_host, read_file, run_command, start_command, wait, write_file,
}
import ../main {
  accepted, archived, at_each_file_operation, command, deliver, good_morning, has, rows, sounding,
  start_watching, stop, waiting_path, with_example_net, with_machine, working_limit,
}

test "a second replanner on the same drop folder refuses to start" with scenarios {
  with_machine(() => {
    process = start_watching()
    expect run_command(command)
      == CommandResult { exit_code: 1, stderr: "error: another replanner is watching drop\n" }
    stop(process)
  })
}

// The command for another replanner, which has a good sounding of 09:15 waiting in its own folder.
fn rival_command(plan_path: Str) -> Text {
  write_file("other/b.sounding", sounding("09:15", "8.0", fo_f2: "6.0", fo_e: "2.8"))
  "--config net.json --drop other --plan-folder . --plan {plan_path}"
}

test "a second replanner can't have the same plan until the first has ended" with scenarios {
  with_example_net(() => {
    first = start_watching()
    deliver("a", good_morning)
    before = read_file("plan.txt")

    main_host().run_function(() => file_details.make_symlink("plan.txt", "link"))
    refused = start_command(rival_command("link"))
    expect refused.wait_for_exit(1s) == 1
    expect refused.stderr() == "error: another replanner has the plan link\n"
    expect read_file("plan.txt") == before and archived("other") == "b.sounding"

    first.signal(:kill)
    expect first.wait_for_exit(1s) is not none
    second = start_command(rival_command("link"))
    wait(1s)
    expect has("other/accepted/2027-01-07", "b")
      and working_limit() == 6800
      and rows()[9] == "5330.5 3815 6800 0"
    stop(second)
  })
}

test "only one replanner gets a plan, by any path and whenever the other starts" with scenarios {
  set_time_limit(120s)
  with_example_net(() => {
    rival = rival_command(each("plan.txt", "other/../plan.txt", "here/plan.txt", "links/far"))
    main_host().run_function(() => {
      io.make_folders("links")
      file_details.make_symlink(".", "here")
      file_details.make_symlink("../plan.txt", "links/near")
      file_details.make_symlink("near", "links/far")
    })

    write_file("drop/a.sounding", good_morning)
    first = start_command(command)
    started = at_each_file_operation(200, () => {
      had_plan = read_file("plan.txt") is not none
      process = start_command(rival)
      wait(1s)
      (process, had_plan)
    }, pause: 5s)

    (second, had_plan) = started else return
    wait(1s)
    if second.exit_code() is none {
      expect not had_plan and first.exit_code() == 1 and first.stderr().contains("has the plan")
      expect has("drop", "a") and working_limit() == 6800 and rows()[9] == "5330.5 3815 6800 0"
      stop(second)
    } else {
      expect second.exit_code() == 1 and second.stderr().contains("has the plan")
      expect archived("other") == "b.sounding"
        and working_limit() == 7650
        and rows()[9] == "7195 5330.5 7650 0"
      stop(first)
    }
  })
}

test "a replanner whose lock no longer covers the plan doesn't write it" with scenarios {
  with_example_net(() => {
    // Either its lock file is removed, or its link is turned to the second one's plan.
    is_link_turned = each(false, true)
    target: Path = if is_link_turned { "old.txt" } else { "plan.txt" }
    main_host().run_function(() => file_details.make_symlink(target, "link"))
    first = start_command("--config net.json --drop drop --plan-folder . --plan link")
    wait(1s)
    main_host().run_function(() => {
      if is_link_turned {
        io.remove("link")
        file_details.make_symlink("plan.txt", "link")
      } else {
        io.remove(".replanner-lock.plan.txt")
      }
    })

    second = start_command(rival_command("plan.txt"))
    wait(1s)

    deliver("a", good_morning)
    expect first.exit_code() == 1 and first.stderr().contains("lock file was removed")
    expect working_limit() == 6800
      and rows()[9] == "5330.5 3815 6800 0"
      and waiting_path("a") is not none
    stop(second)
  })
}

test "different plans may share a folder" with scenarios {
  with_example_net(() => {
    first = start_watching()
    other_plan = each("plan", "plan.txt.lock", "p".repeat(255))
    second = start_command(rival_command(other_plan))
    deliver("a", good_morning)
    expect working_limit() == 7650 and rows()[9] == "7195 5330.5 7650 0"
    expect read_file(other_plan) is some(text) and text.contains("working limit of 6800 kHz")
    stop(first)
    stop(second)
  })
}
