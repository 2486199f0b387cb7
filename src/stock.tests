test "zero is allowed, and repeats add up in any case" {
  text = "# Counted in January\n\ng-10\n  G-20 : 0\n  # and behind the door\nG-10:4\n"
  expect parse(each("{text}", "\u{feff}" + text.replace("\n", "\r\n")))
    == Map.of_pairs([("G-10", 5), ("G-20", 0)])
}

test "a mistake is refused with its line" {
  written = each("A:-1", "A:", ":2", "A B", "A, B", "A:1.5", "A # two", "A:9223372036854775808")
  expect parse("B\n\n{written}") fails Mistake { line: 3, .. }
}

test "repeats that are too large to count are refused" {
  expect parse("A:{Int.max_value()}\nA:0\nA") fails Mistake { line: 3, .. }
}
