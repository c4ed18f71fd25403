test "a clock starts again at midnight" {
  (time, text) = each((0, "00:00:00"), (27735, "07:42:15"), (86461, "00:01:01"))
  expect format_hh_mm_ss(on_clock(time)) == text
}

test "every time that a log can hold reads back as it was written" {
  for time in 0..48 * hour { expect parse_hh_mm_ss(format_hh_mm_ss(time)) == time }
}
