// A file in the drop folder, as it was when it was read.
import io
import system
import ./held_name
import ./sounding { Malformed, Sounding }

// A sounding is a few lines. This keeps a stray large file from using up the memory at every start.
pub const max_file_bytes = 1 << 20

pub data Arrival { name: Text, stat: io.Stat, contents: Contents }

// A faulty file may still begin with a sounding, which something that follows has spoiled.
pub type Contents = whole(Sounding) | faulty(Fault, leading: Sounding?)

pub type Fault = malformed(Malformed) | unreadable(system.FsError)

// Why a file with this fault is set aside.
pub fn Fault.reason(self) -> Text {
  match self {
    :malformed(mistake) => "{mistake}"
    :unreadable(cause) => "it can't be read: {cause}"
  }
}

// Returns none if the file has gone, or isn't a regular one.
pub fn Arrival.read(path: Path, name: Str) -> Arrival? {
  stat = try io.stat_no_follow(path)
  if stat.kind is not :file { return none }

  contents = read_contents(path, name) catch e {
    match e.reason {
      :missing => return none
      :canceled => fail e
      else => Contents.faulty(:unreadable(e.reason), none)
    }
  }

  Arrival { name, stat, contents }
}

fn read_contents(path: Path, name: Str) -> Contents {
  bytes = io.read(path, max_file_bytes) catch e {
    if not (e.reason is :too_large and held_name.was_held_whole(name)) { fail e }

    // It has outgrown the limit since it was held, and may have set the plan by then.
    start = io.open(path).read_exact(0, max_file_bytes) else fail io.error(path, :changed)
    return :faulty(:unreadable(:too_large), sounding.parse_leading(start))
  }

  whole = sounding.parse(bytes) catch mistake {
    return :faulty(:malformed(mistake), sounding.parse_leading(bytes))
  }

  :whole(whole)
}

// The sounding that the file begins with, whatever follows it.
pub fn Arrival.leading_sounding(self) -> Sounding? {
  match @contents {
    :whole(scaled) => scaled
    :faulty(_, leading) => leading
  }
}

// Whether waiting could mend it. A writer may only make its file readable at the end.
pub fn Arrival.may_be_unfinished(self) -> Bool {
  match @contents {
    :whole(_) => false
    :faulty(:malformed(mistake), _) => mistake.may_be_unfinished()
    :faulty(:unreadable(_), _) => true
  }
}

// Whether it's a whole sounding, or may well turn out to be, since the machine was at fault and not
// the file.
pub fn Arrival.may_be_whole(self) -> Bool {
  match @contents {
    :whole(_) => true
    :faulty(:malformed(_), _) => false
    :faulty(:unreadable(cause), _) => cause is not :denied | :too_large | :changed
  }
}

// What has to be unchanged in a file for the program to go on with it.
pub type Aspect =
  | verdict           // to take it, judge it or set it aside
  | leading_sounding  // to file it as accepted, since its plan has been made whatever is added

// Whether it's the same file as one that was read earlier, and is unchanged in that way.
pub fn Arrival.has_same(self, aspect: Aspect, earlier: Arrival) -> Bool {
  @stat.is_same_file(earlier.stat) and match aspect {
    :verdict => @has_same_verdict(earlier)
    :leading_sounding => @leading_sounding() == earlier.leading_sounding()
  }
}

// Lines that are skipped don't count, or a writer could keep a file from ever being filed. But any
// change at all may be mending an unfinished one.
fn Arrival.has_same_verdict(self, earlier: Arrival) -> Bool {
  if @may_be_unfinished() and @stat != earlier.stat { return false }
  match @contents {
    :whole(_) => @contents == earlier.contents
    :faulty(fault, _) => earlier.contents is :faulty(earlier_fault, _) and fault == earlier_fault
  }
}
