// A scaled sounding, and the text that the ionosonde writes it as:
//
//     time 2027-01-07T09:15:00Z
//     foE  2.85
//     foF2 6.425
//     MUF  9.8
import time

// No ionosonde sounds above VHF, so a larger number is in the wrong unit, or is a scaler's mark for
// "no value", such as 999.9.
pub type Kilohertz = Int where 1 <= it <= 300_000

type Megahertz = Decimal(3)

// What a scaler writes for foE when it finds no E layer, if it doesn't write "none".
const no_value: Megahertz = 999.9

// There's often no foE after dark.
pub data Sounding { taken: Moment, fo_e: Kilohertz?, fo_f2: Kilohertz, muf: Kilohertz }

pub table Field | label: Str {
  taken         | "time"
  fo_e          | "foE"
  fo_f2         | "foF2"
  muf           | "MUF"
}

pub type Malformed = cut_off | missing(Field) | repeated(Field) | bad_time | bad_frequency(Field)

pub Malformed is Shown {
  fn text(self) -> LogLine {
    match self {
      :cut_off => "it doesn't end with a line break, so it may be cut off"
      :missing(field) => "it has no {field.label} line"
      :repeated(field) => "it has more than one {field.label} line"
      :bad_time => "its time isn't written like 2027-01-07T09:15:00Z"
      :bad_frequency(field) => "its {field.label} isn't 0.001 to 300 MHz, in at most three places"
    }
  }
}

// Whether the rest of the file, if it's still to come, could mend this.
pub fn Malformed.may_be_unfinished(self) -> Bool { self is :cut_off | :missing(_) }

// Lines that begin with any other word are skipped, since a sounder scales more than we need.
pub fn parse(contents: [u8]) -> Sounding {
  // Without this, the first half of "MUF 19.8" would be read as 1 MHz.
  if not contents.ends_with("\n") { fail Malformed.cut_off }

  text = contents.utf8_lossy()
  read_lines(lines_of(text))
}

// Returns the sounding that a file had when its four lines were first there, whatever follows them.
pub fn parse_leading(contents: [u8]) -> Sounding? {
  text = contents[..try contents.find_last('\n')].utf8_lossy()
  lines = lines_of(text)
  var end = 0
  for field in Field.all {
    end = max(end, try lines.find_where(line => gives(line, field)))
  }

  read_lines(lines[..=end]) catch _ { none }
}

fn lines_of(text: Str) -> List<Str> { text.trim_prefix("\u{FEFF}").lines() }
fn gives(line: Str, field: Field) -> Bool { line.words().first() == field.label }

fn read_lines(lines: [Str]) -> Sounding {
  Sounding {
    taken: read_time(lines),
    fo_e: read_fo_e(lines),
    fo_f2: read_frequency(lines, :fo_f2),
    muf: read_frequency(lines, :muf),
  }
}

fn value_of(lines: [Str], field: Field) -> Text {
  matching = lines.filter(line => gives(line, field))
  line = matching.first() else fail Malformed.missing(field)
  if matching.size > 1 { fail Malformed.repeated(field) }
  line.trim().trim_prefix(field.label).trim()
}

// A fraction of a second is dropped.
fn read_time(lines: [Str]) -> Moment {
  exact = time.parse(value_of(lines, :taken)) else fail Malformed.bad_time
  time.UnixSeconds.of(exact).moment()
}

fn read_fo_e(lines: [Str]) -> Kilohertz? {
  value = value_of(lines, :fo_e)
  if value == "none" or Megahertz.read(value) == no_value { return none }
  read_frequency(lines, :fo_e)
}

fn read_frequency(lines: [Str], field: Field) -> Kilohertz {
  read_megahertz(value_of(lines, field)) else fail Malformed.bad_frequency(field)
}

pub fn read_megahertz(text: Str) -> Kilohertz? { Kilohertz.of((try Megahertz.read(text)).units) }
pub fn megahertz_text(khz: Kilohertz) -> Text { Megahertz.units(khz).text() }

// Returns the lines that `parse` reads back as this sounding.
pub fn Sounding.file_text(self) -> Text {
  fo_e = @fo_e.map(khz => megahertz_text(khz)) else "none"
  """
    time {time_text(@taken)}
    foE  {fo_e}
    foF2 {megahertz_text(@fo_f2)}
    MUF  {megahertz_text(@muf)}

    """
}

// A Moment's own text always has a fraction of a second, which would only be noise here.
pub fn time_text(taken: Moment) -> Text { time.Timestamp.of(taken).format_fixed(0) }
