test "tubes are listed, or given as runs" {
  expect parse("1041-1043, a7;2207") == ["1041", "1042", "1043", "A7", "2207"]
  expect parse("9 – 11") == ["9", "10", "11"]
  expect parse("A098-A100") == ["A098", "A099", "A100"]
  expect parse("5 4-6") == ["5", "4", "6"]
  expect parse(" , ").is_empty()
}

test "a run that could mean two things is refused" {
  expect parse(
    each("1041-44", "7-3", "A1-B3", "01-003", "1-", "-4", "1-2-3", "S-104")
  ) fails Mistake.bad_run(_)
  expect parse("1-500").size == 500
  expect parse("1-501") fails Mistake.long_run("1-501")
  expect parse(each("1 and 2", "#4", "é1")) fails Mistake.not_a_number(_)
}

test "neighbors are written as a run" {
  expect summarize(["9", "10", "11", "13", "A14", "A15"]) == "9–11, 13, A14–A15"
  expect summarize([]) == ""
}

type Small = Int where 0 <= it <= 12

test "a summary reads back as the same tubes" (labels: List<(Bool, Bool, Small)>) {
  var tubes = List<Name>()
  for (has_letter, is_padded, number) in labels {
    tube = "{if has_letter { "A" } else { "" }}{number.zero_pad(if is_padded { 2 } else { 1 })}"
    if not tubes.has(tube) { tubes.push(tube) }
  }

  expect parse(summarize(tubes)) == tubes
}

test "nothing that's typed makes it panic" (typed: Text) {
  _ = parse(typed) catch _ { return }
}
