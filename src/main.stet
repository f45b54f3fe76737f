// replanner --config FILE --drop FOLDER --plan-folder FOLDER --plan FILE
//
// Exits with 0 when it's told to stop, 1 if it can't go on, and 2 for a bad option or config.
import cli
import file_details
import io
import logging
import settings
import sockets
import tasks
import ./config { Config }
import ./daemon
import ./drop_folder { DropFolder }
import ./plan
import ./plan_file
import ./plan_lock { PlanLock }
import ./planner { Planner }

// Every plan is right for the config just as it was read, and every sounding is judged by that too.
claim before plan_file.save(_, made) {
  any settings.json_file<Config>(_, _) returned net { plan.is_right(made, net) }
}

claim before Planner.consider(judge, _, _) {
  any settings.json_file<Config>(_, _) returned net { judge.net == net }
}

// No new sounding sets the plan with a MUF outside the net's bounds.
claim before plan_file.save(_, made) {
  if Planner.consider called {
    any settings.json_file<Config>(_, _) returned net {
      made.history.last.fo_f2 * 100
        <= made.history.last.muf * 100
        <= made.history.last.fo_f2 * net.max_muf_percent_of_fof2
    }
  }
}

// Nor with an E layer that's denser than its F2 layer, which later soundings would be held to.
claim before plan_file.save(_, made) {
  if Planner.consider called and made.history.last.fo_e is some(fo_e) {
    fo_e <= made.history.last.fo_f2
  }
}

// No plan is written and no sounding is taken before the plan is locked.
claim before plan_file.save(path, _) { PlanLock.acquire(path) returned some(_) }
claim before plan_file.save_placeholder(path) { PlanLock.acquire(path) returned some(_) }
claim before DropFolder.hold(_, _) { PlanLock.acquire returned some(_) }

// Nothing else writes the plan file, or moves or removes a sounding.
claim never uses files except [
  files.read,
  io.lock,
  file_details.with_parent,
  PlanLock.acquire,
  plan_file.save,
  plan_file.save_placeholder,
  DropFolder.sync_last_moves,
  DropFolder.hold,
  DropFolder.keep,
  DropFolder.set_aside,
]

// Replans a net's frequencies whenever the ionosonde writes a new sounding.
data Options {
  config: cli.File,       // the licensed channels and the limits, in JSON
  drop: cli.File,         // the folder that the ionosonde writes *.sounding files into
  plan_folder: cli.File,  // the folder that plans are kept in
  plan: cli.File,         // where in that folder to keep the current plan
}

Options is cli.Cli {
  config as "--config FILE"
  drop as "--drop FOLDER"
  plan_folder as "--plan-folder FOLDER"
  plan as "--plan FILE"
}

// How long the sounding in hand has to be finished after a signal.
const grace = 10s

fn report_failure(exit_code: u8, message: LogLine) -> u8 {
  logging.error(message)
  exit_code
}

// Whether the plan is below the folder, once links are followed.
fn is_inside(plan_path: Path, folder: Path) -> Bool {
  // The limits in package.stet deny even a look along a link that leaves the plan folder.
  {
    target = file_details.resolve_link(plan_path)
    io.is_within(target, folder) and not io.is_within(folder, target)
  } catch io.Error { reason: :denied, .. } {
    false
  }
}

fn serve(net: Config, drop_path: Path, plan_folder: Path, plan_path: Path) -> u8 {
  // Nothing is locked, and so nothing is written, for a plan that's outside the plan folder.
  claim before PlanLock.acquire(path) { is_inside(path, plan_folder) returned true }

  if not is_inside(plan_path, plan_folder) {
    return report_failure(2, "the plan has to be inside the plan folder")
  }

  // `is_within` wouldn't follow a link to a plan that hasn't been saved yet.
  if io.is_within(file_details.resolve_link(plan_path), drop_path) {
    return report_failure(2, "the plan has to be outside the drop folder")
  }

  _lock = io.lock("{drop_path}/", 0s) catch io.Error { reason: :busy, .. } {
    return report_failure(1, "another replanner is watching {drop_path.display()}")
  }

  plan_lock = PlanLock.acquire(plan_path)
    else return report_failure(1, "another replanner has the plan {plan_path.display()}")

  daemon.run(net, DropFolder.new(drop_path), plan_lock)
  0
}

fn main() -> u8 {
  options = cli.read<Options>("replanner") catch e { return cli.report(e) }
  (exit_code, _) = sockets.until_signal([:int, :term], grace, () => {
    net = settings.json_file<Config>(options.config.path()) catch e {
      return if tasks.is_canceled() { 0 } else { report_failure(2, "{e}") }
    }

    serve(net, options.drop.path(), options.plan_folder.path(), options.plan.path()) catch e {
      if e is io.Error { reason: :canceled, .. } { 0 } else { report_failure(1, "{e}") }
    }
  })

  exit_code
}
