test "a held name has its number, with a 0 in front if the file wasn't whole" {
  expect HeldName { original: "a.sounding", was_whole: true }.text(10)
    == ".replanner-held.10.a.sounding"
  expect HeldName { original: "a.sounding", was_whole: false }.text(1)
    == ".replanner-held.01.a.sounding"
}

test "a held name reads back as it was written" {
  held = HeldName { original: each("a.sounding", "0.1.sounding"), was_whole: each(false, true) }
  text = held.text(each(1, 10, 101))
  expect parse(text) == held
}
