import system { FakeDisk }

with Fs, Disk, FileInfo, FileControl = FakeDisk.new()

const whole = "time 2027-01-07T09:00:00Z\nfoE 2.85\nfoF2 6.425\nMUF 9.8\n"

fn look() -> Arrival { Arrival.read("a", "a") else panic("it's there") }

// Returns the aspects that are unchanged once a file is overwritten in place.
fn unchanged_by_rewrite(before: Str, after: Str) -> List<Aspect> {
  io.save("a", before)
  earlier = look()
  io.open_to_write("a").write_at(0, after)
  again = look()
  Aspect.all.filter(aspect => again.has_same(aspect, earlier))
}

test "a line that's skipped changes nothing about a whole file" {
  expect unchanged_by_rewrite(whole, whole + "h\n") == [:verdict, :leading_sounding]
}

test "text that spoils a whole file changes its verdict, but not its leading sounding" {
  expect unchanged_by_rewrite(whole, whole + each("h", "MUF 5.0\n")) == [:leading_sounding]
}

test "an overwritten sounding changes a whole file in both ways" {
  expect unchanged_by_rewrite(whole, whole.replace("9.8", "10.8")).is_empty()
}

test "anything that's added to an unfinished file counts against its verdict" {
  expect unchanged_by_rewrite(whole + "h", whole + "hm") == [:leading_sounding]
}

test "a file that can't be mended keeps its verdict for as long as it has the same fault" {
  spoiled = whole + "MUF 5.0\n"
  expect unchanged_by_rewrite(spoiled, spoiled.replace("9.8", "10.8")) == [:verdict]
}

test "another file with the same text is the same in neither way" {
  io.save("a", whole)
  earlier = look()
  io.save("a", whole)
  expect not look().has_same(each(Aspect.all), earlier)
}
