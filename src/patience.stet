// Tells a file that's still being written from one that its writer has given up on. A close doesn't
// settle that, since a script may append a line at a time.
import ./drop_folder { Arrival }

// How long a file may make no progress.
const allowed_pause = 1m

data Sighting { file: Arrival, since: MonotonicTime }

pub type Patience { sightings: Map<Text, Sighting> = Map() }

pub fn Patience.new() -> Patience { Patience {} }

// Notes how far the file has got, and returns whether it has got no further for too long.
pub fn Patience.has_run_out(edit self, file: Arrival, now: MonotonicTime) -> Bool {
  // A sounding's wait runs out just when that same sounding has been seen for a minute.
  claim if file.contents is :sounding(_) {
    result
      == ((old @sightings).get(file.name) is some(seen)
        and seen.file.contents == file.contents
        and now - seen.since >= 60s)
  }

  // Its minute starts again whenever anything else was seen last, and only then.
  claim if file.contents is :sounding(_) {
    @sightings.get(file.name) is some(noted)
      and noted.file.contents == file.contents
      and if (old @sightings).get(file.name) is some(seen) and seen.file.contents == file.contents {
        noted.since == seen.since
      } else {
        noted.since == now
      }
  }

  if @sightings.get(file.name) is some(seen) and not has_progressed(seen.file, file) {
    return now - seen.since >= allowed_pause
  }

  @sightings[file.name] = Sighting { file, since: now }
  false
}

// Lines that follow a whole sounding don't count, or they could put off its plan for good.
fn has_progressed(was: Arrival, now: Arrival) -> Bool {
  if now.contents is :sounding(_) { now.contents != was.contents } else { now.stat != was.stat }
}

pub fn Patience.forget_all_but(edit self, names: Set<Text>) {
  @sightings.retain((name, _) => names.has(name))
}
