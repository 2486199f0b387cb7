fn is_within(serial: Str, range: Str) -> Bool {
  parsed = SerialRange.parse(range) else panic("a bad range")
  parsed.has(Serial.parse(serial) else panic("a bad serial"))
}

test "a range includes both of its ends" {
  expect is_within(each("100", "150", "199"), "100..199")
  expect not is_within(each("99", "200", "1000", "15"), "100..199")
}

test "either end may be open" {
  expect is_within("100", "100..") and not is_within("99", "100..")
  expect is_within("0", "..100") and not is_within("101", "..100")
}

test "digits compare by value" (serial: u32, a: u32, b: u32) {
  (low, high) = (min(a, b), max(a, b))
  expect is_within("c-00{serial}", "C{low}..C{high}") == (low <= serial <= high)
}

test "a serial may be longer than any integer" {
  expect is_within("100000000000000000000000000001", "99999999999999999999999999999..")
}

test "letters compare in alphabetical order" {
  expect is_within("CU1", "CT900..CW100")
  expect not is_within("CS950", "CT900..CW100")
}

test "a serial of another form is in no range" {
  expect not is_within(each("500", "CT500", "C500X", "C"), each("C100..", "..C900"))
}

test "a malformed, backward or mixed range is refused" {
  expect SerialRange.parse(each("", "..", "5", "1-9", "9..1", "1..C9", "1...9", "1..2..3")) is none
}
