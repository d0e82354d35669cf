import ./paperwork { book_of, chilled, reading }

fn condition_at(minute: Int, readings: [Entry]) -> Condition {
  condition_in(book_of(readings), "C", chilled, minute)
}

test "two good readings vouch for the time between them, and for no more" {
  readings = [reading(70, "C", 8), reading(10, "C", 2)]
  expect [9, 10, 69, 70].map(minute => condition_at(minute, readings))
    == [:unknown, :in_range, :in_range, :unknown]
}

test "readings that are a minute too far apart vouch for nothing" {
  expect condition_at(each(9..=72), [reading(10, "C", 4), reading(71, "C", 4)]) == :unknown
}

test "a warm reading counts back to the one before, and on to the one after" {
  readings = [
    reading(0, "C", 4), reading(10, "C", 4), reading(20, "C", 8.1), reading(30, "C", 4),
    reading(40, "C", 4),
  ]
  expect [9, 10, 29, 30].map(minute => condition_at(minute, readings))
    == [:in_range, :warm, :warm, :in_range]
}

test "too cold isn't in range, and warm outranks it" {
  expect condition_at(5, [reading(0, "C", 4), reading(10, "C", 1.9)]) == :too_cold
  expect condition_at(5, [reading(0, "C", 9), reading(10, "C", 1.9)]) == :warm
}

test "a lone reading that's out of range counts for its own minute" {
  expect [9, 10, 11].map(minute => condition_at(minute, [reading(10, "C", 12)]))
    == [:unknown, :warm, :unknown]
  expect condition_at(10, [reading(10, "C", -3)]) == :too_cold
}

test "another cooler's readings are no evidence" {
  expect condition_at(5, [reading(0, "C", 4), reading(10, "D", 4)]) == :unknown
}
