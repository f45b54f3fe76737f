// What stays true from one file to the next. The proofs need these, and they promise nothing.
part of daemon

// The planner is as its last verdict left it or, if there has been none, as it was at first.
spec fn is_changed_only_by_verdicts(judge: Planner, first: Planner) -> Bool {
  if Planner.consider called {
    last Planner.consider(left, _, _) returned _ and identical(judge, left)
  } else {
    identical(judge, first)
  }
}

// The plan that was saved last is for the planner's last accepted sounding.
spec fn is_saved(judge: Planner) -> Bool {
  last plan_file.save(_, made) returned _ and judge.last_accepted() == made.history.last
}
