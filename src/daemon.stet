// The loop that watches the drop folder, and acts on each verdict.
import file_watch
import io
import logging
import system
import tasks
import time
import ./arrival { Arrival }
import ./config { Config }
import ./drop_folder { DropFolder, Held }
import ./patience { Patience }
import ./plan
import ./plan_file
import ./plan_lock { PlanLock }
import ./planner { Planner }
import ./sounding { Sounding }

// A network share reports no changes that another machine makes, and nothing reports that a file
// has stopped growing. So the folder is also listed this often.
const poll_interval = 10s

pub data FolderGone {}

pub FolderGone is Shown {
  fn text(self) -> LogLine { "the drop folder was moved or removed" }
}

type Daemon { folder: DropFolder, lock: PlanLock, planner: Planner, patience: Patience }

// Nothing has touched the planner since its last verdict.
spec fn is_as_last_left(judge: Planner) -> Bool {
  last Planner.consider(left, _, _) returned _ and identical(judge, left)
}

// The plan that was saved last is for the planner's last accepted sounding.
spec fn is_saved(judge: Planner) -> Bool {
  last plan_file.save(_, made) returned _ and judge.last_accepted() == made.history.last
}

// The file was held for the very sounding that the plan file now has.
spec fn is_behind_the_plan(held: Held) -> Bool {
  last plan_file.save(_, made) returned _
    and drop_folder.held_for(held.file, made.history.last) is not none
}

// Runs until the task is canceled, or fails. It's always safe to run again.
pub fn run(net: Config, folder: DropFolder, take lock: PlanLock) {
  spec plan_path = (old lock).plan_path
  claim before plan_file.save(_, made) { plan.is_right(made, net) }
  claim before Planner.consider(judge, _, _) { judge.net == net }

  // A plan is for the sounding that has just been accepted, or at the start for the saved one.
  claim before plan_file.save(path, made) {
    path == plan_path
      and if Planner.consider called {
        last Planner.consider(_, next, _) returned :accepted and made.history.last == next
      } else {
        last plan_file.load(plan_path) returned saved and saved == made.history
      }
  }

  // It's the planner's own plan, so it has all that the planner remembers.
  claim before plan_file.save(_, made) {
    if Planner.consider called {
      last Planner.consider(left, _, _) returned _ and left.history() == made.history
    }
  }

  claim before plan_file.save_placeholder(_) {
    last plan_file.load(plan_path) returned none and Planner.consider never called
  }

  // What's judged is what was read from the file once it was held.
  claim before Planner.consider(_, next, _) {
    last DropFolder.hold returned some(held) and held.file.contents == :whole(next)
  }

  // A file is filed under its own verdict, and a new sounding only once its plan is saved.
  claim before DropFolder.keep(_, held, _) {
    is_behind_the_plan(held)
      or (last DropFolder.hold returned some(judged)
        and judged == held
        and last Planner.consider(_, next, _) returned verdict
        and held.file.contents == :whole(next)
        and (verdict is :repeat
          or (verdict is :accepted
            and last plan_file.save(_, made) returned _
            and made.history.last == next)))
  }

  // Whatever has been added to it, and whichever run took it.
  claim before DropFolder.set_aside(_, held, _, _) { not is_behind_the_plan(held) }

  claim before DropFolder.set_aside(_, held, _, _) {
    last DropFolder.hold returned some(judged)
      and judged == held
      and if held.file.contents is :whole(next) {
        last Planner.consider(_, next, _) returned :rejected(_)
      }
  }

  // The first sounding is compared with the saved one, and only a verdict changes that.
  claim before Planner.consider(judge, _, now) {
    last Clock.now returned now
      and if Planner.consider called {
        is_as_last_left(judge)
      } else {
        last plan_file.load(plan_path) returned saved and judge.history() == saved
      }
  }

  // The watch begins before the first listing, so that no file can arrive unseen between the two.
  var watch = file_watch.watch_tree_filtered(folder.top, [], is_ignored)
  watched = io.stat(folder.top) else fail FolderGone {}
  planner = Planner.new(net, plan_file.load(lock.plan_path))
  var daemon = Daemon { folder, lock, planner, patience: Patience.new() }

  // The licensed list may have changed since the last run. And if the plan can't be saved, it's
  // best found out now, while someone is looking.
  daemon.publish()
  folder.sync_last_moves()
  logging.info("watching for *.sounding files", [("folder", "{folder.top.display()}")])

  // A change only wakes the loop, which then looks at the whole folder. So lost events do no harm.
  spec first = daemon.planner
  while not tasks.is_canceled() {
    invariant if Planner.consider called {
      is_as_last_left(daemon.planner)
    } else {
      identical(daemon.planner, first)
    }

    invariant if plan_file.save called {
      is_saved(daemon.planner)
    } else {
      daemon.planner.current is none
    }

    // While the lock keeps the folder open, Linux may not report that it was removed or replaced.
    if not (io.stat(folder.top) is some(found) and found.is_same_file(watched)) {
      fail FolderGone {}
    }

    pause = if daemon.handle_arrivals() is :list_soon { patience.line_pause } else { poll_interval }
    changes = tasks.limit_waits(pause, () => watch.next_skipping(is_ignored)) else continue
    if changes.any(change => change.kind is :watch_ended) { fail FolderGone {} }
  }
}

fn is_ignored(name: [u8], is_folder: Bool) -> Bool {
  is_folder or not drop_folder.is_sounding_name(system.decode_file_name(name))
}

fn Daemon.handle_arrivals(edit self) -> NextStep {
  // Nothing goes ahead of a file that the rest of its listing has to wait for.
  claim before Daemon.handle(_, _) { Daemon.handle never returned :list_again | :list_soon }

  // Every file is noted before any is handled, so that its time behind others counts.
  listing = @folder.arrivals()
  @patience.note_all(listing.due + listing.deferred, Clock.monotonic())
  for arrival in listing.due {
    invariant if Planner.consider called {
      is_as_last_left(@planner)
    } else {
      identical(@planner, old @planner)
    }

    invariant if plan_file.save called {
      is_saved(@planner)
    } else {
      identical(@planner, old @planner)
    }

    if tasks.is_canceled() { return :list_again }
    next_step = tasks.uncanceled(forever, () => @handle(arrival))
    if next_step is not :go_on { return next_step }
  }

  :go_on
}

// What becomes of the rest of a listing, once one of its files has had its turn.
type NextStep =
  | go_on       // they have their turns, since this one was filed or needn't be waited for
  | list_again  // they wait for the next listing, since this one may be the oldest sounding
  | list_soon   // the same, but that listing comes in a moment, since this one is in mid-line

fn Daemon.handle(edit self, arrival: Arrival) -> NextStep {
  // A file that has changed since the listing keeps its name, and so does one that may yet be
  // finished.
  claim before DropFolder.hold(_, taken) {
    taken == arrival
      and last DropFolder.still_has(_, arrival, :verdict) returned true
      and if arrival.may_be_unfinished() {
        last Patience.has_waited_its_minute(_, arrival, _) returned true
      }
  }

  // However whole a file looks, it isn't taken from a writer that has it open without a wait.
  claim before DropFolder.hold(_, _) {
    last DropFolder.is_known_to_be_open(_, arrival) returned false
      or (not arrival.may_be_unfinished()
        and last Patience.has_waited_its_minute(_, arrival, _) returned true)
  }

  // A writer may finish the file and close it after it was read, so it's checked for changes last.
  claim before DropFolder.hold(_, _) {
    after DropFolder.is_known_to_be_open(_, _) returned _ { DropFolder.still_has returned true }
  }

  // A verdict is logged first, since no later run would log it once the file has moved.
  claim before DropFolder.keep(_, _, _) { log_accepted called or logging.info called }
  claim before DropFolder.set_aside(_, _, _, _) { logging.warn called }

  // No sounding is passed over once it's held, and none is accepted without a fresh plan.
  claim if succeeds {
    after DropFolder.hold(_, _) returned some(_) {
      DropFolder.keep returned _ or DropFolder.set_aside returned _
    } and after Planner.consider(_, _, _) returned :accepted { plan_file.save returned _ }
  }

  // A sounding lets later ones go on only once it has been filed.
  claim if succeeds and result is :go_on and arrival.contents is :whole(_) {
    DropFolder.move returned true
  }

  was_filed = match @patience.readiness(arrival, @folder, @planner.last_accepted()) {
    :has_set_the_plan(held) => @keep_repeat(held)
    :ready => @hold_and_file(arrival)
    :mid_line => return :list_soon
    :not_yet => return if arrival.may_be_whole() { :list_again } else { :go_on }
  }

  if was_filed { :go_on } else { :list_again }
}

// This and the next three return whether the file was filed.
fn Daemon.hold_and_file(edit self, arrival: Arrival) -> Bool {
  held = @folder.hold(arrival) else return false
  match held.file.contents {
    :whole(next) => @judge(held, next)
    :faulty(fault, _) => @reject(held, fault.reason())
  }
}

fn Daemon.judge(edit self, held: Held, next: Sounding) -> Bool {
  // The plan file is only written for a sounding that has just been accepted.
  claim before plan_file.save(_, made) {
    last Planner.consider returned :accepted and made.history.last == next
  }

  claim plan_file.save_placeholder never called

  // A new sounding leaves the top of the folder only once its plan is saved.
  claim before DropFolder.keep(_, _, _) {
    plan_file.save returned _ or Planner.consider returned :repeat
  }

  match @planner.consider(next, Clock.now()) {
    :accepted => {
      log_accepted(held.name(), next)
      @publish()
      @folder.keep(held, today())
    }
    :repeat => @keep_repeat(held)
    :rejected(reason) => @reject(held, "{reason}")
  }
}

fn Daemon.keep_repeat(self, held: Held) -> Bool {
  logging.info("already accepted", [("file", "{held.name()}")])
  @folder.keep(held, today())
}

fn Daemon.reject(self, held: Held, reason: Str) -> Bool {
  logging.warn("rejected", [("file", "{held.name()}"), ("reason", "{reason}")])
  @folder.set_aside(held, reason, today())
}

fn Daemon.publish(self) {
  @lock.confirm()
  made = @planner.current else return plan_file.save_placeholder(@lock.plan_path)
  plan_file.save(@lock.plan_path, made)

  // An hour without a primary or a backup is something that the net should hear about.
  is_complete = made.blocks.all(block => block.backup is not none)
  logging.log(
    if is_complete { :info } else { :warn },
    "replanned",
    fields: [("channels", "{plan_file.summary(made)}")],
    numbers: [("limit_khz", made.working_limit_khz)],
  )
}

fn log_accepted(name: Str, next: Sounding) {
  var numbers: List<(LogLine, Int)> = [("foF2_khz", next.fo_f2), ("muf_khz", next.muf)]
  if next.fo_e is some(khz) { numbers.insert(0, ("foE_khz", khz)) }
  logging.log(
    :info,
    "accepted",
    fields: [("file", "{name}"), ("taken", "{sounding.time_text(next.taken)}")],
    numbers: numbers,
  )
}

fn today() -> time.Date { time.date(Clock.now()) }
