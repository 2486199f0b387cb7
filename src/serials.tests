import random

fn is_within(serial: Str, range: Str) -> Bool {
  parsed = SerialRange.parse(range) else panic("a bad range")
  parsed.has(Serial.parse(serial) else panic("a bad serial"))
}

test "a range includes both of its ends" {
  expect is_within(each("100", "150", "199"), "100..199")
  expect not is_within(each("99", "200", "1000", "15"), "100..199")
}

test "either end of a range may be open" {
  expect is_within("100", "100..") and not is_within("99", "100..")
  expect is_within("0", "..100") and not is_within("101", "..100")
}

test "digits compare by value" (serial: u32, a: u32, b: u32) {
  (low, high) = (min(a, b), max(a, b))
  expect is_within("c-00{serial}", "C{low}..C{high}") == (low <= serial <= high)
}

test "a serial may be longer than any integer" {
  expect is_within("100000000000000000000000000001", "99999999999999999999999999999..")
}

test "letters compare in alphabetical order" {
  expect is_within("CU1", "CT900..CW100")
  expect not is_within("CS950", "CT900..CW100")
}

test "a serial of another form is in no range" {
  expect not is_within(each("500", "CT500", "C500X", "C"), each("C100..", "..C900"))
}

test "only a dash that has a digit on each side ends a number" {
  expect is_within(each("2021-7", "-2021-07-", "2020-500"), "2020-500..2022-1")
  expect not is_within(each("20217", "2021--7", "2021-7-1", "2022-2"), "2020-500..2022-1")
  expect is_within(each("C20217", "C-2021-7"), "C-20000..C-29999")
  expect is_within("C2021-7", "C-2020-1..")
}

test "a malformed, backward or mixed range is refused" {
  expect SerialRange.parse(each("", "..", "5", "1-9", "9..1", "1..C9", "1...9", "1..2..3")) is none
}

// Draws a serial in which each A of the pattern is a letter, and each 9 a number. Returns it as a
// clerk might type it, and then padded, so that those of one pattern sort as text.
fn draw_serial(edit rng: random.Rng, pattern: Str) -> (Text, Text) {
  var typed = "", padded = ""
  for kind in pattern.chars {
    if kind == '-' {
      typed = "{typed.trim_suffix("-")}-"
      continue
    }

    if kind == 'A' {
      letter = ["A", "B", "Z"][rng.below(3)]
      typed += if rng.chance(0.5) { letter.lower_ascii() } else { letter }
      padded += letter
    } else {
      value = [0, 1, 9, 10, 11, 100][rng.below(6)]
      typed += ["", "0", "00"][rng.below(3)] + "{value}"
      padded += value.zero_pad(3)
    }

    if rng.chance(0.2) { typed += "-" }
  }

  (typed, padded)
}

const patterns: List<Text> = [
  "9", "A", "AA", "A9", "9A", "AA9", "A9A", "9A9", "9AA9", "AA9A", "A9AA", "9-9", "A9-9", "9-9A",
  "9-9-9", "9-9A9", "9A9-9",
]

test "serials of one pattern compare as they do when they're padded" (seed: u64) {
  var rng = random.new(seed)
  for pattern in patterns {
    (serial, value) = draw_serial(edit rng, pattern)
    (first, low) = draw_serial(edit rng, pattern)
    (last, high) = draw_serial(edit rng, pattern)
    expect is_within(serial, "{first}..") == (low <= value)
    expect is_within(serial, "..{last}") == (value <= high)
    if low <= high {
      expect is_within(serial, "{first}..{last}") == (low <= value <= high)
    } else {
      expect SerialRange.parse("{first}..{last}") is none
    }
  }
}

test "serials of different patterns aren't compared" (seed: u64) {
  var rng = random.new(seed)
  for pattern in patterns {
    others = patterns.filter(other => other != pattern)
    (serial, _) = draw_serial(edit rng, pattern)
    other = others[rng.below(others.size)]
    (end, _) = draw_serial(edit rng, other)
    expect SerialRange.parse("{serial}..{end}") is none

    // A range with no dash between digits reads the serial without its own.
    is_compared = other == pattern.replace("-9", "")
    expect (is_within(serial, "{end}..") or is_within(serial, "..{end}")) == is_compared
  }
}

test "a range with no dash between digits ignores the serial's dashes" (seed: u64) {
  var rng = random.new(seed)
  for pattern in patterns.filter(each => not each.has('-')) {
    (serial, value) = draw_serial(edit rng, pattern)
    (end, limit) = draw_serial(edit rng, pattern)
    dashed = serial.char_list().map(c => if rng.chance(0.5) { "{c}-" } else { "{c}" }).join("")
    expect is_within(dashed, "{end}..") == (limit <= value)
    expect is_within(dashed, "..{end}") == (value <= limit)
  }
}
