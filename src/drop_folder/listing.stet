// Finds the files that are waiting, and puts them in turn.
part of drop_folder

// The files that are waiting. Those that are `due` are in turn, whatever their names, so that a
// backlog is judged as it would have been when it arrived. The rest have to wait for the next
// listing.
pub data Listing { due: List<Arrival>, deferred: List<Arrival> }

// Reads the files that are waiting.
pub fn DropFolder.arrivals(self) -> Listing {
  names = @sounding_names()
  var due = names.filter_map(name => @look_at(name))
  due.sort_by(arrival => turn_of(arrival))

  // A listing takes time, and can miss one new file and yet see a later one. A second listing has
  // all that came before those were read. Whatever should follow one that was missed has to wait.
  listed = Set.of(names)
  missed = @sounding_names().filter(name => not listed.has(name)).filter_map(name => @look_at(name))
  turns = missed.filter(late => late.may_be_whole()).map(late => turn_of(late))
  first = turns.min() else Int.max_value()
  later = due.split_off(due.count(arrival => turn_of(arrival) <= first))
  Listing { due, deferred: missed + later }
}

// Older soundings have earlier turns, and faulty files are ahead of them all.
fn turn_of(file: Arrival) -> Int {
  if file.contents is :whole(scaled) { scaled.taken.seconds() } else { Int.min_value() }
}

fn DropFolder.sounding_names(self) -> List<Text> {
  io.list_names(@top).filter(name => is_sounding_name(name))
}

// Any other hidden name is often a copy in progress.
pub fn is_sounding_name(name: Str) -> Bool {
  (name.ends_with(".sounding") and not name.starts_with(".")) or held_name.is_held(name)
}
