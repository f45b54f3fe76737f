// The file that the net reads its plan from. It's also all the state that there is: it begins with
// the last accepted sounding, in the sounder's format, and ends with the hourly lows, so one atomic
// save replaces them all.
import io
import time
import ./config { Frequency }
import ./history { ClockHour, History }
import ./plan { Block, Plan }
import ./sounding { Kilohertz, Malformed, Sounding }

const heading = "# The last accepted sounding, in MHz\n"
const placeholder = "# No sounding has been accepted yet\n"
const lows_heading = "# The lowest MUF of each clock hour, in MHz"

// A plan file with just these columns is from before the lows were kept.
const old_columns = "UTC    primary   backup"

pub type Damaged =
  | not_a_plan
  | bad_sounding(Malformed)
  | no_lows
  | bad_low(line_number: Int)
  | lows_do_not_fit

pub Damaged is Shown {
  fn text(self) -> LogLine {
    match self {
      :not_a_plan => "--plan names a file that isn't a plan"
      :bad_sounding(reason) => "the plan file's sounding is damaged: {reason}"
      :no_lows => "the plan file's remembered MUFs are missing"
      :bad_low(line_number) => "the plan file's remembered MUFs are damaged at line {line_number}"
      :lows_do_not_fit => "the plan file's remembered MUFs are cut short, or don't fit its sounding"
    }
  }
}

pub fn save(path: Path, made: Plan) {
  // The file is replaced at one stroke, and is on the disk when this returns.
  claim if succeeds { io.save(path, contents(made).bytes, true) returned _ }
  claim never uses files except [io.save]

  io.save(path, contents(made))
}

pub fn save_placeholder(path: Path) { io.save(path, placeholder) }

// Returns none if there's no plan yet.
pub fn load(path: Path) -> History? {
  saved = io.read(path) catch io.Error { reason: :missing, .. } { return none }
  if saved == placeholder.bytes { return none }

  // Someone's notes may well quote a sounding, and the next save would replace them.
  if not saved.starts_with(heading) { fail Damaged.not_a_plan }
  last = sounding.parse(saved) catch reason { fail Damaged.bad_sounding(reason) }
  read_history(last, saved.utf8_lossy().lines())
}

// The last line is for the sounding's own hour, so a file that's cut short is always noticed.
fn read_history(last: Sounding, lines: [Str]) -> History {
  start = lines.find(lows_heading) else {
    if lines.has(old_columns) { return History.new(last) }
    fail Damaged.no_lows
  }

  var lows = Map<ClockHour, Kilohertz>(), previous = Int.min_value()
  for index in start + 1..lines.size {
    (hour, muf) = read_low(lines[index]) else fail Damaged.bad_low(index + 1)
    if hour <= previous { fail Damaged.bad_low(index + 1) }
    lows[hour] = muf
    previous = hour
  }

  History.restore(last, lows) else fail Damaged.lows_do_not_fit
}

fn read_low(line: Str) -> (ClockHour, Kilohertz)? {
  (time_text, some(muf_text)) = line.cut(' ') else return none
  start = try time.parse(time_text)
  hour = history.clock_hour(start)
  if start != start_of(hour) { return none }
  (hour, try sounding.read_megahertz(muf_text))
}

fn start_of(hour: ClockHour) -> Moment { Moment.epoch() + 1h * hour }

fn contents(made: Plan) -> Text {
  var text = "{heading}{made.history.last.file_text()}\n"
  text.add("# The channels, in kHz, for a working limit of {made.working_limit_khz} kHz\n")
  text.add("{row("UTC", "primary", "backup", "limit", "days")}\n")
  for hour, block in made.blocks {
    span = hours(hour, hour + 1)
    limit = "{block.hour_limit_khz}"
    text.add(row(span, channel(block.primary), channel(block.backup), limit, "{block.days}"))
    if block.check_in is some(word) { text.add(" {word.name}") }
    text.add(if block.is_doubtful { " doubtful\n" } else { "\n" })
  }

  text.add("\n{lows_heading}\n")
  for low in made.history.lows.entry_list().sorted_by(entry => entry.key) {
    text.add("{sounding.time_text(start_of(low.key))} {sounding.megahertz_text(low.value)}\n")
  }

  text
}

// Returns the plan as one line for the log, joining hours with the same channels, as in
// "00-06 5357/3815, 06-24 7195/5357".
pub fn summary(made: Plan) -> Text {
  var parts = List<Text>(), start = 0
  for hour, block in made.blocks {
    if made.blocks.get(hour + 1) is some(next) and pair(next) == pair(block) { continue }
    parts.push("{hours(start, hour + 1)} {pair(block)}")
    start = hour + 1
  }

  parts.join(", ")
}

fn pair(block: Block) -> Text { "{channel(block.primary)}/{channel(block.backup)}" }

fn row(span: Str, primary: Str, backup: Str, limit: Str, days: Str) -> Text {
  "{span.pad_end(5)} {primary.pad_start(8)} {backup.pad_start(8)} {limit.pad_start(8)} {days.pad_start(4)}"
}

fn hours(start: Int, end: Int) -> Text { "{start.zero_pad(2)}-{end.zero_pad(2)}" }

fn channel(picked: Frequency?) -> Text {
  khz = picked else return "none"
  khz.text().without_trailing_zeros()
}
