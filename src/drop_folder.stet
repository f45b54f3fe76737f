// The folder that the ionosonde writes into. A sounding stays at its top until it has been dealt
// with, and is then renamed into accepted/ or rejected/. So whatever a crash interrupts is still
// there for the next run.
//
// The sounder may reuse a name at any instant, and no check can rule that out before a rename. So a
// file is first *held*: given a hidden name that only this program uses, and read again there. A
// writer that had it open can still change it, so it's checked once more before it's moved.
import io
import time
import ./arrival { Arrival, Aspect, Contents }
import ./held_name { HeldName }
import ./sounding { Sounding }

// Linux allows 255, and this leaves room for a number and either ".reason" or a held name's prefix.
const max_name_bytes = 230

pub type DropFolder { pub readonly top: Path }

// The files that are waiting. Those that are `due` are in turn, whatever their names, so that a
// backlog is judged as it would have been when it arrived. The rest have to wait for the next
// listing.
pub data Listing { due: List<Arrival>, deferred: List<Arrival> }

// A file that was read where the sounder can't replace it. Only such a file can be filed.
pub type Held { pub readonly file: Arrival }
  claim @file.name.starts_with(held_name.prefix)

// The name that the sounder gave it.
pub fn Held.name(self) -> Str { held_name.original(@file.name) }

// Returns the file if it was held for this sounding, and has at most been added to since.
pub fn held_for(file: Arrival, accepted: Sounding) -> Held? {
  if not held_name.was_held_whole(file.name) { return none }
  if file.leading_sounding() == accepted { Held { file } } else { none }
}

// Older soundings have earlier turns, and files with no sounding are ahead of them all.
fn turn_of(file: Arrival) -> Int {
  if file.contents is :whole(scaled) { scaled.taken.seconds() } else { Int.min_value() }
}

pub fn DropFolder.new(top: Path) -> DropFolder { DropFolder { top } }

// An earlier run may have ended between a move and its sync. A power cut could then bring the file
// back long after its turn, to be judged again.
pub fn DropFolder.sync_last_moves(self) {
  for name in ["accepted", "rejected"] {
    archive = @path_of(name)
    names = io.list_names(archive) catch io.Error { reason: :missing, .. } { continue }
    if names.last_where(day => time.Date.parse(day) is not none) is some(latest) {
      io.sync("{archive}/{latest}")
    }

    io.sync(archive)
  }

  io.sync(@top)
}

// Any other hidden name is often a copy in progress.
pub fn is_sounding_name(name: Str) -> Bool {
  (name.ends_with(".sounding") and not name.starts_with(".")) or held_name.is_held(name)
}

// Reads the files that are waiting.
pub fn DropFolder.arrivals(self) -> Listing {
  names = @sounding_names()
  var due = names.filter_map(name => @look_at(name))
  due.sort_by(arrival => turn_of(arrival))

  // A listing takes time, and can miss one new file and yet see a later one. A second listing has
  // all that came before those were read. Whatever should follow one that was missed has to wait.
  listed = Set.of(names)
  missed = @sounding_names().filter(name => not listed.has(name)).filter_map(name => @look_at(name))
  turns = missed.filter(late => late.may_be_whole()).map(late => turn_of(late))
  first = turns.min() else Int.max_value()
  later = due.split_off(due.count(arrival => turn_of(arrival) <= first))
  Listing { due, deferred: missed + later }
}

fn DropFolder.sounding_names(self) -> List<Text> {
  io.list_names(@top).filter(name => is_sounding_name(name))
}

fn DropFolder.look_at(self, name: Str) -> Arrival? { Arrival.read(@path_of(name), name) }

// Whether the file that was read is still there, and unchanged in that way.
pub fn DropFolder.still_has(self, file: Arrival, aspect: Aspect) -> Bool {
  io.stat_no_follow(@path_of(file.name)) == file.stat
    or (@look_at(file.name) is some(again) and again.has_same(aspect, file))
}

// Whether a program has the file open for writing. Linux only tells that to its owner and to root.
pub fn DropFolder.is_known_to_be_open(self, arrival: Arrival) -> Bool {
  io.is_open_for_writing(@path_of(arrival.name)) == true
}

spec fn has_what_was_listed(found: Contents, listed: Contents) -> Bool {
  found == listed
    or (found is :faulty(fault, _) and listed is :faulty(listed_fault, _) and fault == listed_fault)
}

// Returns none if the file has gone, or doesn't read as it did. Whatever had its name is then held
// in its place, and is in the next listing.
pub fn DropFolder.hold(self, arrival: Arrival) -> Held? {
  // The contents that are handed on were read under the name that the file now has.
  claim if succeeds and result is some(held) {
    has_what_was_listed(held.file.contents, arrival.contents)
      and if not held_name.is_held(arrival.name) {
        io.rename(durable: true) returned _
          and last DropFolder.look_at returned some(again)
          and again == held.file
      }
  }

  // Only a file with a sounding is ever given a name that says so.
  claim if succeeds and result is some(held) and held_name.was_held_whole(held.file.name) {
    held.file == arrival or arrival.contents is :whole(_)
  }

  // One that was held as unusable needs a new name if its writer has mended it.
  is_whole = arrival.contents is :whole(_)
  if held_name.parse(arrival.name) is some(current) and (current.was_whole or not is_whole) {
    return Held { file: arrival }
  }

  // `rename_new` won't do, since on NFS it links and then removes, and could remove a replacement.
  // It has to be durable, or a power cut could put an accepted sounding back in the sounder's way.
  original = held_name.original(arrival.name).first_bytes(max_name_bytes)
  name = @first_free(HeldName { original, was_whole: is_whole })
  io.rename(@path_of(arrival.name), @path_of(name)) catch io.Error { reason: :missing, .. } {
    return none
  }

  // A replacement can have the same stat, if it came within a tick of the disk's clock.
  file = try @look_at(name)
  if file.has_same(:verdict, arrival) { Held { file } } else { none }
}

// Returns the name with the lowest number that no file has.
fn DropFolder.first_free(self, name: HeldName) -> Text {
  var number = 1
  loop {
    candidate = name.text(number)
    if io.stat_no_follow(@path_of(candidate)) is none { return candidate }
    number += 1
  }
}

// Returns false if the file has gone or its sounding was overwritten.
pub fn DropFolder.keep(self, held: Held, today: time.Date) -> Bool {
  folder: Path = "{@path_of("accepted")}/{today}"
  io.make_folders(folder)
  name = name_in(folder, held)
  @still_has(held.file, :leading_sounding) and @move(held.file, "{folder}/{name}")
}

// Returns false if the file has gone or changed, so that the reason is no longer about it.
pub fn DropFolder.set_aside(self, held: Held, reason: Str, today: time.Date) -> Bool {
  // The reason comes first, so that a crash can't leave a rejected file without one.
  claim before DropFolder.move(_, _, _) { io.save(durable: true) returned _ }

  folder: Path = "{@path_of("rejected")}/{today}"
  io.make_folders(folder)
  name = name_in(folder, held)

  reason_file: Path = "{folder}/{name}.reason"
  io.save(reason_file, "{reason}\n")
  was_moved = @still_has(held.file, :verdict) and @move(held.file, "{folder}/{name}")
  if not was_moved { io.remove(reason_file) }
  was_moved
}

fn DropFolder.move(self, arrival: Arrival, target: Path) -> Bool {
  // A sounding is removed only if that same file is safely in the archive.
  claim before io.remove(_, _) {
    io.sync_parent(target) returned _
      and last io.stat_no_follow(target) returned some(found)
      and found.is_same_file(arrival.stat)
  }

  // A power cut in the middle of a rename can leave the file under both names.
  if io.stat_no_follow(target) is some(found) and found.is_same_file(arrival.stat) {
    io.sync_parent(target)
    io.remove(@path_of(arrival.name))
    return true
  }

  io.rename_new(@path_of(arrival.name), target) catch io.Error { reason: :missing, .. } {
    return false
  }

  true
}

// The name goes in as data, so a link by that name can't lead out of the folder.
fn DropFolder.path_of(self, name: Str) -> Path { "{@top}/{name}" }

// Returns the first of NAME, NAME.2, NAME.3 and so on that no other file in the folder has.
fn name_in(folder: Path, held: Held) -> Text {
  stem = held.name().first_bytes(max_name_bytes)
  var candidate = copy stem, number = 1
  while io.stat_no_follow("{folder}/{candidate}") is some(holder)
      and not holder.is_same_file(held.file.stat) {
    number += 1
    candidate = "{stem}.{number}"
  }

  candidate
}
