// The hidden name that a file has while it's held, which is .replanner-held.NUMBER.NAME.

pub const prefix = ".replanner-held."

// NUMBER begins with this if the file wasn't a whole sounding. So the name still tells, after a
// crash, that this file can't be the one that set the plan.
const faulty_mark = "0"

// `original` is the name that the sounder gave the file.
pub data HeldName { original: Str, was_whole: Bool }

// The number only keeps apart files that had the same name.
pub fn HeldName.text(self, number: Int) -> Text {
  require number > 0

  mark = if @was_whole { "" } else { faulty_mark }
  "{prefix}{mark}{number}.{@original}"
}

// Returns none if this isn't the name of a held file.
pub fn parse(name: Str) -> HeldName? {
  rest = try name.strip_prefix(prefix)
  (_number, some(original)) = rest.cut('.') else return none
  if original.is_empty() or original.starts_with(".") { return none }
  HeldName { original, was_whole: not rest.starts_with(faulty_mark) }
}

pub fn is_held(name: Str) -> Bool { parse(name) is not none }
pub fn was_held_whole(name: Str) -> Bool { parse(name) is some(held) and held.was_whole }

// Returns the name that the sounder gave a file, whether or not it's held.
pub fn original(name: Str) -> Str { parse(name)?.original else name }
