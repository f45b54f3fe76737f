// Tells a file that's still being written from one that its writer has given up on. A close doesn't
// settle that, since a script may append a line at a time.
import ./arrival { Arrival }
import ./held_name
import ./sounding { Sounding }

// How long a file may make no progress.
const allowed_pause = 1m

// How long a line after a whole sounding may take to arrive. Linux can show part of even a single
// write, so a file that's seen to be cut off just once may be nothing of the kind.
pub const line_pause = 500ms

// Lines that follow a whole sounding don't count as progress, or they could put off its plan for
// good. So the sounding has a clock of its own.
data Sighting {
  file: Arrival,
  at: MonotonicTime,
  found: Sounding?,
  found_since: MonotonicTime,  // since when it has begun with that same sounding
  stuck_since: MonotonicTime,  // since when it has been of no use, and unchanged
  cut_since: MonotonicTime?,   // since when it has ended in part of a further line
}

pub type Patience { sightings: Map<Text, Sighting> = Map() }

pub fn Patience.new() -> Patience { Patience {} }

// Notes how far each file has got, and forgets any others.
pub fn Patience.note_all(edit self, files: [Arrival], now: MonotonicTime) {
  for file in files { @note(file, now) }
  names = Set.of(files.map(file => copy file.name))
  @sightings.retain((name, _) => names.has(name))
}

fn Patience.note(edit self, file: Arrival, now: MonotonicTime) {
  // A sounding's minute starts again whenever anything else was found last, and only then.
  claim if file.leading_sounding() is some(whole) {
    @sightings.get(file.name) is some(noted)
      and noted.found == whole
      and if old @last_seen(file) is some(seen) and seen.found == whole {
        noted.found_since == seen.found_since
      } else {
        noted.found_since == now
      }
  }

  // No other file's minute is touched.
  claim every other: Text {
    if other != file.name { @sightings.get(other) == (old @sightings).get(other) }
  }

  var next = Sighting {
    file,
    at: now,
    found: file.leading_sounding(),
    found_since: now,
    stuck_since: now,
    cut_since: none,
  }

  last = @last_seen(file)
  if file.leading_sounding() is not none and file.contents is :faulty(:malformed(:cut_off), _) {
    next.cut_since = last?.cut_since else now
  }

  if last is some(seen) {
    // A read that fails says nothing against what's in a file that hasn't changed.
    is_unchanged = file.stat == seen.file.stat
    if is_unchanged and file.contents is :faulty(:unreadable(_), _) {
      next.found = file.leading_sounding() else seen.found
    }

    if next.found == seen.found { next.found_since = seen.found_since }
    if is_unchanged and seen.file.contents is not :whole(_) { next.stuck_since = seen.stuck_since }
  }

  @sightings[file.name] = next
}

// A file is known by its name until it's held, and from then on by which file it is on the disk.
spec fn is_sighting_of(file: Arrival, name: Str, seen: Sighting) -> Bool {
  if held_name.is_held(file.name) {
    seen.file.stat.is_same_file(file.stat)
  } else {
    name == file.name
  }
}

// A file gets a new name when it's held, and that mustn't start its minute again.
fn Patience.last_seen(self, file: Arrival) -> Sighting? {
  // A file's minute is its own. It never gets another's sighting, and never loses one that it has.
  claim if result is some(found) {
    any name, seen in @sightings { seen == found and is_sighting_of(file, name, seen) }
  } else {
    every name, seen in @sightings { not is_sighting_of(file, name, seen) }
  }

  if not held_name.is_held(file.name) { return @sightings.get(file.name) }
  for _, seen in @sightings {
    if seen.file.stat.is_same_file(file.stat) { return seen }
  }

  none
}

// Whether a file that has just been noted has got no further for too long.
pub fn Patience.has_run_out(self, file: Arrival, now: MonotonicTime) -> Bool {
  // A sounding's wait runs out just when that same sounding has been seen for a minute.
  claim if file.contents is :whole(whole) {
    result
      == (@sightings.get(file.name) is some(seen)
        and seen.found == whole
        and now - seen.found_since >= 60s)
  }

  seen = @sightings.get(file.name) else return false
  if file.contents is :whole(whole) {
    seen.found == whole and now - seen.found_since >= allowed_pause
  } else {
    now - seen.stuck_since >= allowed_pause
  }
}

// Whether the file had only just been cut off when it was noted, and may be whole again by now.
pub fn Patience.is_mid_line(self, file: Arrival) -> Bool {
  @sightings.get(file.name) is some(seen)
    and seen.cut_since is some(since)
    and seen.at - since < line_pause
}
