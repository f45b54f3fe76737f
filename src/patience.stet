// Decides when a file may be taken, by telling one that's still being written from one that its
// writer has given up on. A close doesn't settle that, since a script may append a line at a time.
import io
import ./arrival { Arrival }
import ./drop_folder { DropFolder, Held }
import ./held_name
import ./sounding { Sounding }

// How long a file may make no progress.
const allowed_pause = 1m

// How long a line after a whole sounding may take to arrive. Linux can show part of even a single
// write, so a file that's seen to be cut off just once may be nothing of the kind.
pub const line_pause = 500ms

// How a file was when it was last listed. Each clock is none unless what it times is true.
data Sighting {
  stat: io.Stat,
  found: Found?,                // the sounding that it begins with
  stuck_since: MonotonicTime?,  // it's faulty, and hasn't changed
  cut_since: MonotonicTime?,    // it ends in part of a line that follows a sounding
}

data Found { sounding: Sounding, since: MonotonicTime }

pub type Patience { sightings: Map<Text, Sighting> = Map(), listed_at: MonotonicTime? = none }

pub fn Patience.new() -> Patience { Patience {} }

pub type Readiness =
  | has_set_the_plan(Held)  // it needs no verdict, and only has to be filed
  | ready                   // it may be held and judged now
  | mid_line                // the rest of its last line may be a moment away
  | not_yet                 // its writer may not be done, or it has changed since it was listed

// The whole rule, for a file that has just been noted.
pub fn Patience.readiness(
  self,
  file: Arrival,
  folder: DropFolder,
  last_accepted: Sounding?,
) -> Readiness {
  // A crash may come between saving a plan and moving its file, and the writer may then add more.
  if last_accepted is some(planned) and drop_folder.held_for(file, planned) is some(held) {
    return :has_set_the_plan(held)
  }

  if @is_mid_line(file) { return :mid_line }
  has_waited = @has_waited_its_minute(file, Clock.monotonic())
  is_open = folder.is_known_to_be_open(file)
  if not is_writer_done(file.may_be_unfinished(), is_open, has_waited) { return :not_yet }

  // This comes last, since a writer may finish the file and close it after it was read.
  if folder.still_has(file, :verdict) { :ready } else { :not_yet }
}

// A sounder that never closes its files mustn't cost the net its plans, and one that closes a file
// early may still come back to finish it.
table is_writer_done(may_be_unfinished: Bool, is_open: Bool, has_waited: Bool) -> Bool {
  false | false | _    => true
  false | true  | true => true
  true  | false | true => true
  _     | _     | _    => false
}

// Whether a file that has just been noted has had the same sounding for a minute or, if it's
// faulty, hasn't changed for one.
fn Patience.has_waited_its_minute(self, file: Arrival, now: MonotonicTime) -> Bool {
  // A sounding's wait runs out just when that same sounding has been seen for a minute.
  claim if file.contents is :whole(whole) {
    result
      == (@sightings.get(file.name)?.found is some(found)
        and found.sounding == whole
        and now - found.since >= 60s)
  }

  seen = @sightings.get(file.name) else return false
  if file.contents is :whole(whole) {
    seen.found is some(found) and found.sounding == whole and now - found.since >= allowed_pause
  } else {
    seen.stuck_since is some(since) and now - since >= allowed_pause
  }
}

// Whether the file had only just been cut off when it was listed, and may be whole again by now.
fn Patience.is_mid_line(self, file: Arrival) -> Bool {
  @sightings.get(file.name)?.cut_since is some(since)
    and @listed_at is some(listed)
    and listed - since < line_pause
}

// Notes how far each file has got, and forgets any others.
pub fn Patience.note_all(edit self, files: [Arrival], now: MonotonicTime) {
  for file in files { @note(file, now) }
  names = Set.of(files.map(file => copy file.name))
  @sightings.retain((name, _) => names.has(name))
  @listed_at = now
}

fn Patience.note(edit self, file: Arrival, now: MonotonicTime) {
  // A sounding's minute starts again whenever anything else was found last, and only then.
  claim if file.leading_sounding() is some(whole) {
    @sightings.get(file.name)?.found is some(noted)
      and noted.sounding == whole
      and if (old @last_seen(file))?.found is some(earlier) and earlier.sounding == whole {
        noted.since == earlier.since
      } else {
        noted.since == now
      }
  }

  // A file in which no sounding could be read has at most the minute that it had.
  claim if file.leading_sounding() is none and @sightings.get(file.name)?.found is some(noted) {
    (old @last_seen(file))?.found == noted
  }

  // No other file's minute is touched.
  claim every other: Text {
    if other != file.name { @sightings.get(other) == (old @sightings).get(other) }
  }

  last = @last_seen(file)
  @sightings[file.name] = Sighting {
    stat: file.stat,
    found: found_in(file, last, now),
    stuck_since: stuck_since(file, last, now),
    cut_since: cut_since(file, last, now),
  }
}

// Further lines don't start this clock again, or they could put off a sounding's plan for good.
fn found_in(file: Arrival, last: Sighting?, now: MonotonicTime) -> Found? {
  if file.leading_sounding() is some(leading) {
    if last?.found is some(earlier) and earlier.sounding == leading { return earlier }
    return Found { sounding: leading, since: now }
  }

  // A read that fails says nothing against what's in a file that hasn't changed.
  is_unread = file.contents is :faulty(:unreadable(_), _)
  if is_unread and last?.stat == file.stat { last?.found } else { none }
}

fn stuck_since(file: Arrival, last: Sighting?, now: MonotonicTime) -> MonotonicTime? {
  if file.contents is :whole(_) { return none }
  if last?.stat == file.stat { last?.stuck_since else now } else { now }
}

fn cut_since(file: Arrival, last: Sighting?, now: MonotonicTime) -> MonotonicTime? {
  if file.contents is :faulty(:malformed(:cut_off), some(_)) {
    last?.cut_since else now
  } else {
    none
  }
}

// A file is known by its name until it's held, and from then on by which file it is on the disk.
spec fn is_sighting_of(file: Arrival, name: Str, seen: Sighting) -> Bool {
  if held_name.is_held(file.name) { seen.stat.is_same_file(file.stat) } else { name == file.name }
}

// A file gets a new name when it's held, and that mustn't start its minute again.
fn Patience.last_seen(self, file: Arrival) -> Sighting? {
  // A file's minute is its own. It never gets another's sighting, and never loses one that it has.
  claim if result is some(found) {
    any name, seen in @sightings { seen == found and is_sighting_of(file, name, seen) }
  } else {
    every name, seen in @sightings { not is_sighting_of(file, name, seen) }
  }

  if not held_name.is_held(file.name) { return @sightings.get(file.name) }
  for _, seen in @sightings {
    if seen.stat.is_same_file(file.stat) { return seen }
  }

  none
}
