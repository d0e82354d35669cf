import ../rules/paperwork { reading }

test "an axis holds every entry, in a few round steps" (times: List<Minute>) {
  found = axis_for(times.map(at => reading(at, "C", 4)))
  expect found.columns <= max_columns and found.from % found.step == 0
  expect times.all(at => 0.0 <= found.offset(at) <= 100.0 and found.clamp(at) == at)
}

test "a morning is shown in half hours" {
  found = axis_for([reading(465, "C", 4), reading(740, "C", 4)])
  expect found.ticks() == List.filled_by(11, i => 450 + 30 * i)
  expect found.offset(600) == 50.0
}
