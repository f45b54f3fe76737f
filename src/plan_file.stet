// The file that the net reads its plan from. It's also all the state that there is: it begins with
// the last accepted sounding, in the sounder's format, so one atomic save replaces both.
import io
import ./config { Frequency }
import ./plan { Plan }
import ./sounding { Malformed, Sounding }

const heading = "# The last accepted sounding, in MHz\n"
const placeholder = "# No sounding has been accepted yet\n"

pub type Damaged = not_a_plan | bad_sounding(Malformed)

pub Damaged is Shown {
  fn text(self) -> LogLine {
    match self {
      :not_a_plan => "--plan names a file that isn't a plan"
      :bad_sounding(reason) => "the plan file's sounding is damaged: {reason}"
    }
  }
}

pub fn save(path: Path, made: Plan) {
  // The file is replaced at one stroke, and is on the disk when this returns.
  claim if succeeds { io.save(path, contents(made).bytes, true) returned _ }
  claim never uses files except [io.save]

  io.save(path, contents(made))
}

pub fn save_placeholder(path: Path) { io.save(path, placeholder) }

// Returns none if there's no plan yet.
pub fn last_accepted(path: Path) -> Sounding? {
  saved = io.read(path) catch io.Error { reason: :missing, .. } { return none }
  if saved == placeholder.bytes { return none }

  // Someone's notes may well quote a sounding, and the next save would replace them.
  if not saved.starts_with(heading) { fail Damaged.not_a_plan }
  sounding.parse(saved) catch reason { fail Damaged.bad_sounding(reason) }
}

fn contents(made: Plan) -> Text {
  var text = "{heading}{made.sounding.file_text()}\n"
  text.add("# The channels, in kHz, for a working limit of {made.limit_khz} kHz\n")
  text.add(row("UTC", "primary", "backup"))
  for hour, block in made.blocks {
    text.add(row(hours(hour, hour + 1), channel(block.primary), channel(block.backup)))
  }

  text
}

// Returns the plan as one line for the log, with equal blocks joined, as in
// "00-06 5357/3815, 06-24 7195/5357".
pub fn summary(made: Plan) -> Text {
  var parts = List<Text>(), start = 0
  for hour, block in made.blocks {
    if made.blocks.get(hour + 1) == block { continue }
    parts.push("{hours(start, hour + 1)} {channel(block.primary)}/{channel(block.backup)}")
    start = hour + 1
  }

  parts.join(", ")
}

fn row(span: Str, primary: Str, backup: Str) -> Text {
  "{span.pad_end(5)} {primary.pad_start(8)} {backup.pad_start(8)}\n"
}

fn hours(start: Int, end: Int) -> Text { "{start.zero_pad(2)}-{end.zero_pad(2)}" }

fn channel(picked: Frequency?) -> Text {
  khz = picked else return "none"
  khz.text().without_trailing_zeros()
}
