fn after(verdicts: [(Second, Bool)]) -> Text {
  var found = Spans.new()
  for (second, is_so) in verdicts { found.set(second, is_so) }
  "{found}"
}

test "a span ends at the first second that's clear again, if there is one" {
  expect after([(0, false), (4, false)]) == "never"
  expect after([(0, false), (3, true), (9, true), (31, false), (40, false)]) == "3 s to 31 s"
  expect after([(0, true), (1, false), (2, true)]) == "0 s to 1 s, 2 s onward"
}

test "only the last word on a second counts" {
  expect after([(0, true), (0, false)]) == "never"
  expect after([(0, true), (5, false), (5, true), (8, false)]) == "0 s to 8 s"
  expect after([(0, true), (5, false), (7, true), (7, false)]) == "0 s to 5 s"
}
