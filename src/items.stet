// Part numbers and quantities, as they're written on the command line and in the catalog.

// A part's or a kit's number, in capitals.
pub type Number = Text

pub type Count = Int where it >= 0
pub type Quantity = Int where it >= 1

// Written as `G-20`, or as `G-20:3` for three of them.
pub data Item { number: Number, quantity: Quantity = 1 }

// Reads a part number or a model. Case doesn't matter in either.
pub fn parse_code(text: Str) -> Text? {
  code = text.trim()
  first = try code.get(0)
  if not (first.is_letter() or first.is_digit()) { return none }
  if not code.bytes.all(c => c.is_letter() or c.is_digit() or "-./_".has(c)) { return none }
  code.upper_ascii()
}

pub fn Item.parse(text: Str) -> Item? {
  (number, count) = try parse_counted(text)
  Item { number, quantity: try Quantity.of(count) }
}

// Reads what's written like an item, but may have a quantity of zero.
pub fn parse_counted(text: Str) -> (Number, Count)? {
  (code, count) = text.cut(':')
  number = try parse_code(code)
  digits = count else return (number, 1)
  (number, try Count.of(try digits.trim().parse_digits(10)))
}

// Quantities multiply along a chain, so a catalog can make them too large for an Int.
pub data TooMany { number: Number }

pub fn plus(a: Count, b: Count, number: Number) -> Count {
  claim if succeeds { result == a + b }

  a.checked_add(b) else fail TooMany { number }
}

pub fn times(a: Count, b: Count, number: Number) -> Count {
  claim if succeeds { result == a * b }

  a.checked_mul(b) else fail TooMany { number }
}

expect Item.parse(" wp-10/a ") == Item { number: "WP-10/A" }
expect Item.parse("007:12") == Item { number: "007", quantity: 12 }

test "an item needs a number, and a quantity of at least one" {
  text = each("", ":2", "-", "A B", "É", "A:", "A:0", "A:-1", "A:1.5", "A:9223372036854775808")
  expect Item.parse(text) is none
}
