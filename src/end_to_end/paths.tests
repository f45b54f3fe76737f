// Bad options, and links that lead out of the folders that the program may write in.
import file_details
import io
import system
import server/scenarios {
  CommandResult, main_host, read_file, run_command, start_command, wait, write_file,
}
import ../main {
  accepted, archived, command, deliver, good_morning, has, left_in_drop, net_json, rejected,
  sounding, start_watching, stop, waiting_path, with_example_net, with_machine,
}

test "the program doesn't start on a bad config, a missing folder or a file that isn't a plan"
    with scenarios {
  with_machine(() => {
    expect run_command("--config net.json --drop nowhere --plan-folder . --plan plan.txt").exit_code
      == 1
    expect run_command(
      "--config net.json --drop drop --plan-folder . --plan nowhere/plan.txt"
    ).exit_code == 1
    expect run_command(
      "--config net.json --drop drop --plan-folder . --plan drop/plan.sounding"
    ).exit_code == 2

    write_file("plan.txt", "a shopping list\n")
    expect run_command(command).exit_code == 1 and read_file("plan.txt") == "a shopping list\n"

    write_file("net.json", net_json.replace("100", "-1"))
    refusal = run_command(command)
    expect refusal.exit_code == 2 and refusal.stderr.contains("max_rate_khz_per_minute")
  })
}

test "the program doesn't start if a link leads the plan into the drop folder" with scenarios {
  with_machine(() => {
    target: Path = each("drop/plan.sounding", "onward")
    main_host().run_function(() => {
      file_details.make_symlink(target, "plan.txt")
      file_details.make_symlink("drop/plan.sounding", "onward")
    })

    process = start_command(command)
    expect process.wait_for_exit(1s) == 2 and left_in_drop() == ".keep"
  })
}

const without_plan = "--config net.json --drop drop"

// Like `with_example_net`, with a sounding waiting, and empty folders named plans and other.
fn with_plan_folder(scene: fn()) {
  with_example_net(() => {
    write_file("drop/a.sounding", good_morning)
    main_host().run_function(() => {
      io.make_folders("plans")
      io.make_folders("other")
    })

    scene()
  })
}

fn every_file() -> List<Text> {
  main_host().run_function(() => io.walk(".", _ => true).map(entry => copy entry.name))
}

test "nothing is written without a plan folder, or for a plan that's outside it" with scenarios {
  with_plan_folder(() => {
    main_host().run_function(() => {
      file_details.make_symlink("../other/plan.txt", "plans/away")
      file_details.make_symlink("../other", "plans/elsewhere")
      file_details.make_symlink("plan.txt", "other/link")
    })

    before = every_file()
    expect run_command("{without_plan} --plan plans/plan.txt").exit_code == 2

    path = each(
      "other/plan.txt",
      "plans.txt",
      "plans",
      "plans/../plan.txt",
      "plans/away",
      "plans/elsewhere/plan.txt",
      "other/link",
    )
    refusal = run_command("{without_plan} --plan-folder plans --plan {path}")
    expect refusal.exit_code == 2
    expect refusal.stderr.ends_with("error: the plan has to be inside the plan folder\n")
    expect every_file() == before
  })
}

test "a plan may be anywhere in the plan folder, and a link from outside finds it taken"
    with scenarios {
  with_plan_folder(() => {
    (folder, path) =
      (each("plans", "plans/", "alias"), each("plans/plan.txt", "plans/net/plan.txt"))
    main_host().run_function(() => {
      io.make_folders("plans/net")
      io.make_folders("drop2")
      file_details.make_symlink("plans", "alias")
      file_details.make_symlink(system.any_path("../{path}"), "other/link")
    })

    first = start_command("{without_plan} --plan-folder {folder} --plan {path}")
    wait(1s)
    expect has(accepted, "a") and read_file(path) is some(text) and text.contains("7650 kHz")
    expect run_command("--config net.json --drop drop2 --plan-folder plans --plan other/link")
      == CommandResult {
        exit_code: 1,
        stderr: "error: another replanner has the plan other/link\n",
      }

    stop(first)
  })
}

test "no link leads a sounding out of the drop folder" with scenarios {
  with_machine(() => {
    (archive, muf) = each(("accepted", "9.0"), ("rejected", "90"))
    write_file("away/.keep", "")
    process = start_watching()
    main_host().run_function(() => file_details.make_symlink("../away", "drop/{archive}"))
    deliver("a", sounding("09:00", muf))
    expect process.exit_code() == 1 and run_command(command).exit_code == 1
    expect archived("away") == "" and waiting_path("a") is not none
  })
}
