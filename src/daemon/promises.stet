// What the daemon's claims promise the user. Each is asked just before the call that it's about.
part of daemon

// Before a file is held

// A file that may yet be finished has had its minute, and isn't open. However whole one looks, it
// isn't taken from a writer that has it open without that wait.
spec fn was_waited_for(file: Arrival) -> Bool {
  is_closed = last DropFolder.is_known_to_be_open(_, file) returned false
  has_waited = last Patience.has_waited_its_minute(_, file, _) returned true
  if file.may_be_unfinished() { is_closed and has_waited } else { is_closed or has_waited }
}

// A file that has changed since the listing keeps its name. Its writer may finish it and close it
// after it was read, so that's checked after whether it's open.
spec fn was_checked_last(file: Arrival) -> Bool {
  last DropFolder.still_has(_, file, :verdict) returned true
    and after DropFolder.is_known_to_be_open(_, _) returned _ { DropFolder.still_has returned true }
}

// Before a sounding is judged

// What's judged is what was read from the file once it was held.
spec fn was_read_once_held(next: Sounding) -> Bool {
  last DropFolder.hold returned some(held) and held.file.contents == :whole(next)
}

// The first sounding is compared with the saved one, and only a verdict changes that.
spec fn is_up_to_date(judge: Planner, plan_path: Path) -> Bool {
  if Planner.consider called {
    last Planner.consider(left, _, _) returned _ and identical(judge, left)
  } else {
    last plan_file.load(plan_path) returned saved and judge.history() == saved
  }
}

// Before the plan file is written

// A plan is for the sounding that has just been accepted, and has all that the planner remembers.
// At the start, it's for what was saved.
spec fn is_the_latest_plan(made: Plan, plan_path: Path) -> Bool {
  if Planner.consider called {
    last Planner.consider(left, next, _) returned :accepted
      and made.history.last == next
      and left.history() == made.history
  } else {
    last plan_file.load(plan_path) returned saved and saved == made.history
  }
}

// The placeholder never replaces a plan.
spec fn has_nothing_to_plan(plan_path: Path) -> Bool {
  last plan_file.load(plan_path) returned none and Planner.consider never called
}

// Before a file is archived

// A file is filed under its own verdict, and a new sounding only once its plan is saved.
spec fn belongs_in_accepted(held: Held) -> Bool {
  is_behind_the_plan(held)
    or (last DropFolder.hold returned some(judged)
      and judged == held
      and last Planner.consider(_, next, _) returned verdict
      and held.file.contents == :whole(next)
      and (verdict is :repeat
        or (verdict is :accepted
          and last plan_file.save(_, made) returned _
          and made.history.last == next)))
}

// The file that set the plan never does, whatever has been added to it, and whichever run took it.
spec fn belongs_in_rejected(held: Held) -> Bool {
  not is_behind_the_plan(held)
    and last DropFolder.hold returned some(judged)
    and judged == held
    and if held.file.contents is :whole(next) {
      last Planner.consider(_, next, _) returned :rejected(_)
    }
}

// The file was held for the very sounding that the plan file now has.
spec fn is_behind_the_plan(held: Held) -> Bool {
  last plan_file.save(_, made) returned _
    and drop_folder.held_for(held.file, made.history.last) is not none
}
