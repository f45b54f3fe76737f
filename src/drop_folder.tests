import file_details
import system { FakeDisk }
import ./arrival { max_file_bytes }

with Fs, Disk, FileInfo, FileControl = FakeDisk.new()

const today = time.Date { year: 2027, month: 1, day: 7 }

fn arrive(name: Str, clock: Str = "09:00") {
  io.make_folders("drop")
  io.save("drop/{name}", "time 2027-01-07T{clock}:00Z\nfoE 2.85\nfoF2 6.425\nMUF 9.8\n")
}

fn folder() -> DropFolder { DropFolder.new("drop") }

fn waiting() -> Text {
  folder().arrivals().due.map(arrival => copy arrival.name).join(" ")
}

fn hold_first() -> Held {
  folder().hold(folder().arrivals().due[0]) else panic("it hasn't changed")
}

test "soundings come in the order that they were taken" {
  arrive("a.sounding", "09:30")
  arrive("b.sounding", "09:00")
  arrive("c.sounding", "09:15")
  expect waiting() == "b.sounding c.sounding a.sounding"
}

test "other files, hidden files, folders and links are left alone" {
  for name in ["a.sounding", "a.png", ".b.sounding", "c.sounding.part"] { arrive(name) }
  for rest in ["", "1", "1.", "1..."] { arrive(held_name.prefix + rest) }
  io.make_folders("drop/d.sounding")
  file_details.make_symlink("a.sounding", "drop/latest.sounding")
  expect waiting() == "a.sounding"
}

test "a file that can't be read is listed with the cause" {
  arrive("a.sounding")
  io.save("drop/b.sounding", List.filled(max_file_bytes + 1, u8('\n')))
  Fs.read.answer_next(:failed(:denied))
  expect folder().arrivals().due.map(arrival => arrival.contents)
    == [:faulty(:unreadable(:denied), none), :faulty(:unreadable(:too_large), none)]
}

test "a file may have 1 MiB, and no more" {
  arrive("a.sounding")
  text = io.read_text("drop/a.sounding")
  io.save("drop/a.sounding", text.pad_end(1_048_576, '\n'))
  io.save("drop/b.sounding", text.pad_end(1_048_577, '\n'))
  expect folder().arrivals().due.map(arrival => arrival.contents)
    == [:faulty(:unreadable(:too_large), none), :whole(sounding.parse(text))]
}

test "a name that's used again replaces nothing" {
  for clock in ["09:00", "09:15", "09:30"] {
    arrive("a.sounding", clock)
    expect folder().keep(hold_first(), today)
  }

  expect io.list_names("drop/accepted/2027-01-07").join(" ")
    == "a.sounding a.sounding.2 a.sounding.3"
  expect waiting() == ""
}

test "a file is set aside next to its reason, however long its name" {
  name = "x".repeat(each(1, 246)) + ".sounding"
  arrive(name)
  expect folder().set_aside(hold_first(), "it's wrong", today)
  kept = name.first_bytes(max_name_bytes)
  expect io.read_text("drop/rejected/2027-01-07/{kept}").starts_with("time")
  expect io.read_text("drop/rejected/2027-01-07/{kept}.reason") == "it's wrong\n"
}

test "a file that was replaced after it was read stays for its own turn" {
  arrive("a.sounding")
  first = folder().arrivals().due[0]
  arrive("a.sounding", "09:15")
  expect folder().hold(first) is none

  second = hold_first()
  expect second.name() == "a.sounding" and second.file.contents != first.contents
}

test "a replacement is noticed even if it has the same stat" {
  arrive("a.sounding")
  first = folder().arrivals().due[0]
  arrive("a.sounding", "09:15")
  expect folder().hold(Arrival { ..first, stat: folder().arrivals().due[0].stat }) is none
}

test "a file that was withdrawn after it was read isn't held" {
  arrive("a.sounding")
  first = folder().arrivals().due[0]
  io.remove("drop/a.sounding")
  expect folder().hold(first) is none and waiting() == ""
}

test "a held file is replaced neither by the sounder nor by the next one that's held" {
  for clock in ["09:00", "09:15"] {
    arrive("a.sounding", clock)
    expect folder().hold(folder().arrivals().due.last() else panic("it's there")) is not none
  }

  arrive("a.sounding", "09:30")
  expect waiting() == ".replanner-held.1.a.sounding .replanner-held.2.a.sounding a.sounding"
}

test "a held file that its writer adds to can be kept, but not set aside for the old reason" {
  arrive("a.sounding")
  writer = io.open_to_write("drop/a.sounding")
  held = hold_first()
  writer.add("MUF 5.0\n")
  expect not folder().set_aside(held, "it's wrong", today)
  expect waiting() == held.file.name and io.list_names("drop/rejected/2027-01-07").is_empty()
  expect folder().keep(held, today) and waiting() == ""
}

test "a held file whose sounding is overwritten stays for another turn" {
  arrive("a.sounding")
  writer = io.open_to_write("drop/a.sounding")
  held = hold_first()
  writer.write_at(0, "time 2027-01-07T09:15:00Z\nfoE 2.85\nfoF2 6.425\nMUF 10.8\n")
  expect not folder().keep(held, today) and waiting() == held.file.name
}

test "a file that a crash left under both names is kept once, though it's added to" {
  arrive("a.sounding")
  writer = io.open_to_write("drop/a.sounding")
  held = hold_first()
  io.make_folders("drop/accepted/2027-01-07")
  file_details.make_hard_link("drop/{held.file.name}", "drop/accepted/2027-01-07/a.sounding")
  writer.add("h\n")
  expect folder().keep(held, today) and waiting() == ""
  expect io.list_names("drop/accepted/2027-01-07").join(" ") == "a.sounding"
}

test "a file counts as held for its sounding only if it was whole then" {
  arrive("a.sounding")
  text = io.read_text("drop/a.sounding")
  writer = io.open_to_write("drop/a.sounding")
  expect held_for(folder().arrivals().due[0], sounding.parse(text)) is none

  writer.add("hmF2 2")
  expect held_for(hold_first().file, sounding.parse(text)) is none

  writer.add("50\n")
  mended = hold_first()
  expect held_for(mended.file, sounding.parse(text)) == mended and mended.name() == "a.sounding"
}
