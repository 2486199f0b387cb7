const sample = """
  # A comment, and then a blank line.

  part a | Screw #8
  part B | Discontinued
  kit K | Screw kit | holds A:4, b | discontinued
  notice SN 1 | old -> A:2, K | issued 2020-02-29 | models w1, W2 | serials ..5, C1..C9
  """

test "reads each kind of line" {
  catalog = Catalog.parse(each("{sample}", "\u{feff}" + sample.replace("\n", "\r\n")))
  expect catalog.parts["A"] == Part { description: "Screw #8" }
  expect catalog.sells("A") and not catalog.sells(each("B", "K", "OLD"))
  expect catalog.contents("K") == [Item { number: "A", quantity: 4 }, Item { number: "B" }]

  [notice] = catalog.notices_for("OLD") else panic("one notice")
  expect notice.id == "SN 1" and notice.models == ["W1", "W2"] and notice.serials.size == 2
  expect notice.replacements == [Item { number: "A", quantity: 2 }, Item { number: "K" }]
  expect notice.issued == time.Date.of(2020, 2, 29)
}

fn mistake(text: Str) -> Text {
  _ = Catalog.parse(text) catch e { return "{e.line}: {e.message}" }
  "none"
}

test "a mistake in a part or a kit is reported with its line" {
  expect mistake("\nprat A") == `2: expected part, kit or notice, but found "prat"`
  expect mistake("part A Pump") == `1: expected a part number, but found "A Pump"`
  expect mistake("part A | Pump | gone") == `1: expected discontinued, but found "gone"`
  expect mistake("part A\nkit a | holds B") == "2: A is already listed on line 1"
  expect mistake("part A | holds B") == "1: only a kit holds other parts"
  expect mistake("kit K | Empty") == "1: a kit needs a holds field"
  expect mistake("kit K | holds A | holds B") == "1: holds is given twice"
  expect mistake("kit K | holds A, a") == "1: A is given twice"
  expect mistake("kit K | holds L\nkit L | holds K") == "1: a kit holds itself: K holds L holds K"
}

test "nothing is sold if its description begins with the word discontinued" {
  (record, list) = each(("part A", ""), ("kit A", " | holds B"))
  word = each("discontinued", "Discontinued", "DISCONTINUED", "(discontinued)", "*Discontinued")
  rest = each(" 2019", "\tin May", ", use B", ": see B", ".", "-2019", "/obsolete", "\u{a0}2019")
  line = "{record} | {word}{rest}{list}"
  expect mistake("part B\n{line}").starts_with("2: ")

  catalog = Catalog.parse("{line} | discontinued")
  expect not catalog.sells("A") and catalog.parts["A"].description == "{word}{rest}"
}

test "a description may mention being discontinued, if that isn't its first word" {
  description = each("Fits discontinued models", "Discontinuedly", "Discontinued-model knob", "")
  expect Catalog.parse("part A | {description}").sells("A")
}

test "a mistake in a notice is reported with its line" {
  expect mistake("notice | A -> B") == "1: a notice needs a name"
  expect mistake("notice N") == `1: expected OLD -> NEW, but found ""`
  expect mistake("notice N | A -> B:0") == `1: expected NUMBER or NUMBER:QUANTITY, but found "B:0"`
  expect mistake("notice N | A -> B | models") == `1: expected a model, but found ""`
  expect mistake("notice N | A -> B | models X | models Y") == "1: models is given twice"
  expect mistake("notice N | A -> B | issued May") == `1: expected YYYY-MM-DD, but found "May"`
  expect mistake("notice N | A -> B | model X")
    == `1: expected models, serials, issued or use up, but found "model X"`
  expect mistake("notice N | A -> B | use up | use up") == "1: use up is given twice"
  expect mistake("notice N | A -> B | {each("use", "use up first")}").starts_with("1: expected")
  expect mistake("notice N | A -> B | serials 9..1")
    == `1: expected LOW..HIGH in one form of serial, but found "9..1"`
}

test "a damaged catalog is read or refused, without a panic" (position: u16, new_byte: u8?) {
  var bytes = copy sample.bytes
  index = Int(position) % bytes.size
  if new_byte is some(byte) { bytes[index] = byte } else { bytes.truncate(index) }
  _ = mistake(bytes.utf8_lossy())
}
