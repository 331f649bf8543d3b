test "a reading may leave out its sign, or the digits on one side of its point" {
  expect read(each("+2.0", "2.0", "2", "2.", "02.000"))?.units == 20
  expect read(each("-0.4", "-.4"))?.units == -4
}

// std's reader was written by someone else, so it's a second opinion on `tenths_in`.
test "every short text is read as std reads a decimal number" {
  var texts: List<Text> = [""]
  for _ in 1..=5 {
    texts = texts.flat_map(start => "+-.019 ".char_list().map(symbol => "{start}{symbol}"))
    for written in texts { expect read(written) == Wind.read(written) }
  }
}
