test length {
  15   => "15s"
  60   => "1m 00s"
  3599 => "59m 59s"
  3725 => "1h 02m 05s"
}

test exact_clock {
  0     => "00:00:00"
  27735 => "07:42:15"
  86461 => "00:01:01"
}

test "a shorter board leaves a gap" {
  expect side_by_side(["a"], ["b", "c"]) == "  {"a".pad_end(36)}b\n  {" ".repeat(36)}c\n"
  expect side_by_side(["a", "b"], []) == "  a\n  b\n"
}
