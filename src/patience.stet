// Tells a file that's still being written from one that its writer has given up on. A close doesn't
// settle that, since a script may append a line at a time.
import ./drop_folder { Arrival }

// How long a file may make no progress.
const allowed_pause = 1m

data Sighting { file: Arrival, since: MonotonicTime }

pub type Patience { sightings: Map<Text, Sighting> = Map() }

pub fn Patience.new() -> Patience { Patience {} }

// Notes how far the file has got, and returns whether it has got no further for too long.
pub fn Patience.has_run_out(edit self, file: Arrival, now: MonotonicTime) -> Bool {
  if @sightings.get(file.name) is some(seen) and not has_progressed(seen.file, file) {
    return now - seen.since >= allowed_pause
  }

  @sightings[file.name] = Sighting { file, since: now }
  false
}

// Lines that follow a whole sounding don't count, or they could put off its plan for good.
fn has_progressed(was: Arrival, now: Arrival) -> Bool {
  if now.contents is :sounding(_) { now.contents != was.contents } else { now.stat != was.stat }
}

pub fn Patience.forget_all_but(edit self, names: Set<Text>) {
  @sightings.retain((name, _) => names.has(name))
}
