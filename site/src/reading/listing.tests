// The numbers of each entry's lines.
fn lines_of(text: Str) -> List<List<Int>> {
  listings_of(text).map(one => [Int(one.name.line)] + one.settings.map(row => Int(row.line)))
}

test "an entry runs on to the next name, with or without indents and gaps" {
  expect lines_of("Acme\n  hours 24/7\n\n  fix 4h\nBolt\nhours 24/7") == [[1, 2, 4], [5, 6]]
  expect lines_of("Acme\nhours 24/7\n\nFix It Ltd\nfix 4h") == [[1, 2], [4, 5]]
  expect lines_of("\n - \n").is_empty()
}
