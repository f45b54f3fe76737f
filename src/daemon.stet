// The loop that watches the drop folder, and acts on each verdict.
//
// Every `claim` here is a promise to the user, and daemon/promises.stet spells out the longer ones.
// An `invariant` is only a step that their proofs need, and daemon/proof_steps.stet has its terms.
part daemon/promises, daemon/proof_steps

import file_watch
import io
import logging
import system
import tasks
import time
import ./arrival { Arrival }
import ./config { Config }
import ./drop_folder { DropFolder, Held }
import ./patience { Patience }
import ./plan { Plan }
import ./plan_file
import ./plan_lock { PlanLock }
import ./planner { Planner }
import ./sounding { Sounding }

// A network share reports no changes that another machine makes, and nothing reports that a file
// has stopped growing. So the folder is also listed this often.
const poll_interval = 10s

pub data FolderGone {}

pub FolderGone is Shown {
  fn text(self) -> LogLine { "the drop folder was moved or removed" }
}

type Daemon { folder: DropFolder, lock: PlanLock, planner: Planner, patience: Patience }

// Runs until the task is canceled, or fails. It's always safe to run again.
pub fn run(net: Config, folder: DropFolder, take lock: PlanLock) {
  spec plan_path = (old lock).plan_path
  claim before Planner.consider(judge, _, now) { judge.net == net and last Clock.now returned now }
  claim before Planner.consider(judge, _, _) { is_up_to_date(judge, plan_path) }
  claim before Planner.consider(_, next, _) { was_read_once_held(next) }
  claim before plan_file.save(_, made) { plan.is_right(made, net) }
  claim before plan_file.save(path, made) {
    path == plan_path and is_the_latest_plan(made, plan_path)
  }

  claim before plan_file.save_placeholder(_) { has_nothing_to_plan(plan_path) }
  claim before DropFolder.keep(_, held, _) { belongs_in_accepted(held) }
  claim before DropFolder.set_aside(_, held, _, _) { belongs_in_rejected(held) }

  // The watch begins before the first listing, so that no file can arrive unseen between the two.
  var watch = file_watch.watch_tree_filtered(folder.top, [], is_ignored)
  watched = io.stat(folder.top) else fail FolderGone {}
  planner = Planner.new(net, plan_file.load(lock.plan_path))
  var daemon = Daemon { folder, lock, planner, patience: Patience.new() }

  // The licensed list may have changed since the last run. And if the plan can't be saved, it's
  // best found out now, while someone is looking.
  daemon.publish()
  folder.sync_last_moves()
  logging.info("watching for *.sounding files", [("folder", "{folder.top.display()}")])

  // A change only wakes the loop, which then looks at the whole folder. So lost events do no harm.
  spec first = daemon.planner
  while not tasks.is_canceled() {
    invariant is_changed_only_by_verdicts(daemon.planner, first)
    invariant if plan_file.save called {
      is_saved(daemon.planner)
    } else {
      daemon.planner.current is none
    }

    // While the lock keeps the folder open, Linux may not report that it was removed or replaced.
    if not (io.stat(folder.top) is some(found) and found.is_same_file(watched)) {
      fail FolderGone {}
    }

    pause = if daemon.handle_arrivals() is :list_soon { patience.line_pause } else { poll_interval }
    changes = tasks.limit_waits(pause, () => watch.next_skipping(is_ignored)) else continue
    if changes.any(change => change.kind is :watch_ended) { fail FolderGone {} }
  }
}

fn is_ignored(name: [u8], is_folder: Bool) -> Bool {
  is_folder or not drop_folder.is_sounding_name(system.decode_file_name(name))
}

fn Daemon.handle_arrivals(edit self) -> NextStep {
  // Nothing goes ahead of a file that the rest of its listing has to wait for.
  claim before Daemon.handle(_, _) { Daemon.handle never returned :list_again | :list_soon }

  // Every file is noted before any is handled, so that its time behind others counts.
  listing = @folder.arrivals()
  @patience.note_all(listing.due + listing.deferred, Clock.monotonic())
  for arrival in listing.due {
    invariant is_changed_only_by_verdicts(@planner, old @planner)
    invariant if plan_file.save called {
      is_saved(@planner)
    } else {
      identical(@planner, old @planner)
    }

    if tasks.is_canceled() { return :list_again }
    next_step = tasks.uncanceled(forever, () => @handle(arrival))
    if next_step is not :go_on { return next_step }
  }

  :go_on
}

// What becomes of the rest of a listing, once one of its files has had its turn.
type NextStep =
  | go_on       // they have their turns, since this one was filed or needn't be waited for
  | list_again  // they wait for the next listing, since this one may be the oldest sounding
  | list_soon   // the same, but that listing comes in a moment, since this one is in mid-line

fn Daemon.handle(edit self, arrival: Arrival) -> NextStep {
  claim before DropFolder.hold(_, taken) {
    taken == arrival and was_waited_for(arrival) and was_checked_last(arrival)
  }

  // A verdict is logged first, since no later run would log it once the file has moved.
  claim before DropFolder.keep(_, _, _) { log_accepted called or logging.info called }
  claim before DropFolder.set_aside(_, _, _, _) { logging.warn called }

  // No sounding is passed over once it's held, and none is accepted without a fresh plan.
  claim if succeeds {
    after DropFolder.hold(_, _) returned some(_) {
      DropFolder.keep returned _ or DropFolder.set_aside returned _
    } and after Planner.consider(_, _, _) returned :accepted { plan_file.save returned _ }
  }

  // A sounding lets later ones go on only once it has been filed.
  claim if succeeds and result is :go_on and arrival.contents is :whole(_) {
    DropFolder.move returned true
  }

  was_filed = match @patience.readiness(arrival, @folder, @planner.last_accepted()) {
    :has_set_the_plan(held) => @keep_repeat(held)
    :ready => @hold_and_file(arrival)
    :mid_line => return :list_soon
    :not_yet => return if arrival.may_be_whole() { :list_again } else { :go_on }
  }

  if was_filed { :go_on } else { :list_again }
}

// This and the next three return whether the file was filed.
fn Daemon.hold_and_file(edit self, arrival: Arrival) -> Bool {
  held = @folder.hold(arrival) else return false
  match held.file.contents {
    :whole(next) => @judge(held, next)
    :faulty(fault, _) => @reject(held, fault.reason())
  }
}

fn Daemon.judge(edit self, held: Held, next: Sounding) -> Bool {
  match @planner.consider(next, Clock.now()) {
    :accepted => {
      log_accepted(held.name(), next)
      @publish()
      @folder.keep(held, today())
    }
    :repeat => @keep_repeat(held)
    :rejected(reason) => @reject(held, "{reason}")
  }
}

fn Daemon.keep_repeat(self, held: Held) -> Bool {
  logging.info("already accepted", [("file", "{held.name()}")])
  @folder.keep(held, today())
}

fn Daemon.reject(self, held: Held, reason: Str) -> Bool {
  logging.warn("rejected", [("file", "{held.name()}"), ("reason", "{reason}")])
  @folder.set_aside(held, reason, today())
}

fn Daemon.publish(self) {
  @lock.confirm()
  made = @planner.current else return plan_file.save_placeholder(@lock.plan_path)
  plan_file.save(@lock.plan_path, made)

  // An hour without a primary or a backup is something that the net should hear about.
  is_complete = made.blocks.all(block => block.backup is not none)
  logging.log(
    if is_complete { :info } else { :warn },
    "replanned",
    fields: [("channels", "{plan_file.summary(made)}")],
    numbers: [("limit_khz", made.working_limit_khz)],
  )
}

fn log_accepted(name: Str, next: Sounding) {
  var numbers: List<(LogLine, Int)> = [("foF2_khz", next.fo_f2), ("muf_khz", next.muf)]
  if next.fo_e is some(khz) { numbers.insert(0, ("foE_khz", khz)) }
  logging.log(
    :info,
    "accepted",
    fields: [("file", "{name}"), ("taken", "{sounding.time_text(next.taken)}")],
    numbers: numbers,
  )
}

fn today() -> time.Date { time.date(Clock.now()) }
