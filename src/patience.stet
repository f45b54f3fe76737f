// Tells a file that's still being written from one that its writer has given up on. A close doesn't
// settle that, since a script may append a line at a time.
import io

// How long an unfinished file may stay unchanged.
const allowed_pause = 1m

data Sighting { stat: io.Stat, since: MonotonicTime }

pub type Patience { sightings: Map<Text, Sighting> = Map() }

pub fn Patience.new() -> Patience { Patience {} }

// Notes that the file is unfinished, and returns whether it has stayed just as it is for too long.
pub fn Patience.has_run_out(edit self, name: Str, stat: io.Stat, now: MonotonicTime) -> Bool {
  if @sightings.get(name) is some(seen) and seen.stat == stat {
    return now - seen.since >= allowed_pause
  }

  @sightings[name] = Sighting { stat, since: now }
  false
}

pub fn Patience.forget_all_but(edit self, names: Set<Text>) {
  @sightings.retain((name, _) => names.has(name))
}
