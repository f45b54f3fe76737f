const sample = "time 2027-01-07T09:15:00Z\nfoE 2.85\nfoF2 6.425\nMUF 19.8\n"

fn sample_sounding() -> Sounding {
  taken = time.parse("2027-01-07T09:15:00Z") else panic("that's a time")
  Sounding { taken, fo_e: 2850, fo_f2: 6425, muf: 19_800 }
}

test "megahertz are read as exact kilohertz" { expect parse(sample) == sample_sounding() }

test "order, spacing, line endings, time zones and other lines don't matter" {
  text = "\u{FEFF}MUF\t19.800 \r\n# Chilton\r\n\r\nfoEs 4.1\r\n  foF2   6.425\r\nfoE 2.85\r\n"
  expect parse("{text}time 2027-01-07T10:15:00.75+01:00\r\n") == sample_sounding()
}

test "a frequency has to be whole kilohertz in range" {
  value = each("", "-", "0", "-6.4", "6.4251", "6,4", "6.4 MHz", "NaN", "300.001", "999.9", "6425")
  expect parse(sample.replace("6.425", value)) fails Malformed.bad_frequency(:fo_f2)
}

test "foE may have no value, but nothing else may" {
  mark = each("none", "999.9", "999.900")
  expect parse(sample.replace("2.85", mark)) == Sounding { ..sample_sounding(), fo_e: none }
  expect parse(sample.replace("6.425", mark)) fails Malformed.bad_frequency(:fo_f2)
  expect parse(sample.replace("19.8", mark)) fails Malformed.bad_frequency(:muf)
}

test "a foE that's out of range is a mistake, unless it's 999.9" {
  value = each("", "-", "0", "None", "none 2.85", "300.001", "999", "999.91", "-999.9")
  expect parse(sample.replace("2.85", value)) fails Malformed.bad_frequency(:fo_e)
}

test "the lowest and highest frequencies are read" {
  expect parse(sample.replace("2.85", "0.001")).fo_e == 1
  expect parse(sample.replace("19.8", "300")).muf == 300_000
}

test "each mistake has its own reason" {
  expect parse("") fails Malformed.cut_off
  expect parse(sample.replace("foE 2.85\n", "")) fails Malformed.missing(:fo_e)
  expect parse("{sample}MUF 19.8\n") fails Malformed.repeated(:muf)
  expect parse(sample.replace("Z", "")) fails Malformed.bad_time
  expect parse(sample.replace("01-07", "02-30")) fails Malformed.bad_time
}

test "a file that's cut off anywhere is seen to be unfinished" {
  _ = parse(sample.bytes[..each(0..sample.size)]) catch malformed {
    expect malformed.may_be_unfinished()
    return
  }

  panic("part of a file was read as a sounding")
}

test "a file's leading sounding stays the same once it's whole, whatever is added" (
  added: List<u8>,
) {
  whole = each(sample, "\u{FEFF}{sample.replace("\n", "\r\n\r\n")}")
  more = each("", "MUF 5.0\n", sample)
  expect parse_leading(concat([whole, more, added])) == sample_sounding()
}

test "a file has no leading sounding if its four lines were never a sounding" {
  expect parse_leading(sample.bytes[..each(0..sample.size)]) is none
  expect parse_leading("MUF 5.0\n{sample.replace("foE 2.85\n", "")}foE 2.85\n") is none
  expect parse_leading(sample.replace("19.8", "-")) is none
}

test "a sounding reads back as it was written" (
  seconds: time.UnixSeconds,
  fo_e: Kilohertz?,
  fo_f2: Kilohertz,
  muf: Kilohertz,
) {
  written = Sounding { taken: seconds.moment(), fo_e, fo_f2, muf }
  expect parse(written.file_text()) == written
}

test "a damaged file is refused, or read as a sounding that can be saved" (at: u8, byte: u8) {
  var contents = copy sample.bytes
  contents[Int(at) % sample.size] = byte
  found = parse(contents) catch _ { return }
  expect parse(found.file_text()) == found
}
