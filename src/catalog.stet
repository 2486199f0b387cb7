// The catalog of parts, kits and notices, and the reader of its file. README.md has the layout.
import graph
import time
import ./items { Item, Number }
import ./notices { Notice }
import ./records { Mistake }
import ./serials { SerialRange }

// A kit is a part that has contents.
pub data Part { description: Text = "", contents: List<Item> = [], is_discontinued: Bool = false }

pub type Catalog {
  pub readonly parts: Map<Number, Part> = Map(),
  pub readonly notices: Map<Number, List<Notice>> = Map(),  // by the number that they replace
  named_inside: Set<Number> = Set(),  // every number that a kit holds or a notice leads to
}

// A number that isn't listed can't be ordered.
pub fn Catalog.sells(self, number: Number) -> Bool {
  claim result == (@parts.has(number) and not @parts[number].is_discontinued)

  @parts.get(number) is some(part) and not part.is_discontinued
}

pub fn Catalog.contents(self, number: Number) -> [Item] {
  if @parts.get(number) is some(part) { part.contents } else { [] }
}

pub fn Catalog.is_kit(self, number: Number) -> Bool { not @contents(number).is_empty() }

pub fn Catalog.notices_for(self, number: Number) -> [Notice] {
  if @notices.get(number) is some(found) { found } else { [] }
}

pub fn Catalog.mentions(self, number: Number) -> Bool {
  @parts.has(number) or @notices.has(number) or @named_inside.has(number)
}

pub fn Catalog.names_model(self, model: Text) -> Bool {
  @notices.any((_, listed) => listed.any(notice => notice.models.has(model)))
}

pub fn Catalog.parse(text: Str) -> Catalog {
  var catalog = Catalog {}, listed_on = Map<Number, Int>()
  records.for_each(text, (line, written) => {
    record = parse_record(written) catch e { fail Mistake { line, message: e.message } }
    match take record {
      :notice(notice) => {
        for item in notice.replacements { catalog.named_inside.add(item.number) }
        catalog.notices.get_or_insert(notice.replaced, []).push(notice)
      }
      :part(number, part) => {
        if listed_on.put(number, line) is some(earlier) {
          fail Mistake { line, message: "{number} is already listed on line {earlier}" }
        }

        for item in part.contents { catalog.named_inside.add(item.number) }
        catalog.parts[number] = part
      }
    }
  })

  if catalog.kits_that_hold_themselves() is some(kits) {
    circle = kits.join(" holds ")
    fail Mistake {
      line: listed_on[kits[0]],
      message: "a kit holds itself: {circle} holds {kits[0]}",
    }
  }

  catalog
}

fn Catalog.kits_that_hold_themselves(self) -> List<Number>? {
  var holds = List<(Number, Number)>()
  for kit, part in @parts {
    for item in part.contents { holds.push((kit, item.number)) }
  }

  if graph.dependency_order(holds.map(pair => pair.0), holds) is :cycle(kits) { kits } else { none }
}

type Record = part(Number, Part) | notice(Notice)
type BadLine { message: Text }

fn expected(what: Str, found: Str) -> BadLine {
  BadLine { message: "expected {what}, but found \"{found.trim()}\"" }
}

// Splits a field into its first word and the rest.
fn cut_keyword(field: Str) -> (Str, Str) {
  keyword = field.words().first() else ""
  (keyword, field.trim_prefix(keyword).trim())
}

fn parse_record(line: Str) -> Record {
  fields = line.split('|').map(field => field.trim())
  (keyword, name) = cut_keyword(fields[0])
  match keyword {
    "part" | "kit" => :part(parse_number(name), parse_part(fields[1..], is_kit: keyword == "kit"))
    "notice" => :notice(parse_notice(name, fields[1..]))
    else => fail expected("part, kit or notice", keyword)
  }
}

fn parse_part(fields: [Str], is_kit: Bool) -> Part {
  var part = Part {}
  for index, field in fields {
    (keyword, rest) = cut_keyword(field)
    if field.equals_no_case_ascii("discontinued") {
      part.is_discontinued = true
    } else if keyword == "holds" {
      if not is_kit { fail BadLine { message: "only a kit holds other parts" } }
      if not part.contents.is_empty() { fail BadLine { message: "holds is given twice" } }
      part.contents = parse_items(rest)
    } else if index == 0 {
      part.description = field
    } else {
      fail expected(if is_kit { "holds or discontinued" } else { "discontinued" }, field)
    }
  }

  if is_kit and part.contents.is_empty() { fail BadLine { message: "a kit needs a holds field" } }
  if not part.is_discontinued and begins_with_word(part.description, "discontinued") {
    fail BadLine {
      message: "\"{part.description}\" is read as a description, so add \"| discontinued\"",
    }
  }

  part
}

// Case and punctuation don't matter, but a hyphen before a letter makes a longer word.
fn begins_with_word(text: Str, word: Str) -> Bool {
  start = text.bytes.find_where(c => c.is_letter() or c.is_digit()) else return false
  lowered = text.bytes[start..].lower_ascii()
  rest = lowered.strip_prefix(word) else return false
  next = (rest.strip_prefix("-") else rest).first() else return true
  not next.is_letter()
}

fn parse_notice(id: Str, fields: [Str]) -> Notice {
  if id.is_empty() { fail BadLine { message: "a notice needs a name" } }
  change = fields.first() else ""
  (before, some(after)) = change.cut_text("->") else fail expected("OLD -> NEW", change)
  var notice = Notice { id, replaced: parse_number(before), replacements: parse_items(after) }

  // A misspelled or repeated field is refused, since ignoring it would change whom the notice fits.
  var seen = Set<Text>()
  for field in fields[1..] {
    (first_word, rest) = cut_keyword(field)
    keyword = if first_word == "use" and rest == "up" { "use up" } else { first_word }
    if not seen.add(keyword) { fail BadLine { message: "{keyword} is given twice" } }
    match keyword {
      "models" => notice.models = rest.split(',').map(parse_model)
      "serials" => notice.serials = rest.split(',').map(parse_range)
      "issued" => notice.issued = time.Date.parse(rest) else fail expected("YYYY-MM-DD", rest)
      "use up" => notice.says_use_up = true
      else => fail expected("models, serials, issued or use up", field)
    }
  }

  notice
}

fn parse_number(text: Str) -> Number {
  items.parse_code(text) else fail expected("a part number", text)
}

fn parse_model(text: Str) -> Text { items.parse_code(text) else fail expected("a model", text) }

fn parse_range(text: Str) -> SerialRange {
  SerialRange.parse(text) else fail expected("LOW..HIGH in one form of serial", text)
}

fn parse_items(text: Str) -> List<Item> {
  var seen = Set<Number>(), parsed = List<Item>()
  for written in text.split(',') {
    item = Item.parse(written) else fail expected("NUMBER or NUMBER:QUANTITY", written)
    if not seen.add(item.number) { fail BadLine { message: "{item.number} is given twice" } }
    parsed.push(item)
  }

  parsed
}
