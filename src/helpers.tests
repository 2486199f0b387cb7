import random
import ./items { Item }
import ./notices { Machine }
import ./serials { Serial }
import ./stock { Stock }

// The machine that most tests order for.
pub fn washer() -> Machine {
  Machine { model: "W1", serial: Serial.parse("150") else panic("serial") }
}

pub type Lists = Map<Text, List<Item>>

// A number and all that its list leads to.
pub fn closure(start: Text, lists: Lists) -> Set<Text> {
  var reached = Set.of([start]), size = 0
  while size < reached.size {
    size = reached.size
    for number in reached.keys() {
      reached.extend((lists.get(number) else []).map(item => item.number))
    }
  }

  reached
}

pub fn written(list: [Item]) -> Text {
  list.map(item => "{item.number}:{item.quantity}").join(", ")
}

// Reads items that have spaces between them, such as "A B:2".
pub fn parse_items(text: Str) -> List<Item> {
  text.words().map(word => Item.parse(word) else panic("a bad item"))
}

// The counts that are above zero, in order of number.
pub fn as_items(counts: Map<Text, Int>) -> List<Item> {
  numbers = counts.keys().sorted().filter(number => counts[number] > 0)
  numbers.map(number => Item { number, quantity: counts[number] })
}

pub fn draw(edit rng: random.Rng, names: [Text], most: Int, most_of_each: Int) -> List<Item> {
  var numbers = Set<Text>()
  for _ in 0..=rng.below(most) { numbers.add(names[rng.below(names.size)]) }
  numbers.map(number => Item { number, quantity: 1 + rng.below(most_of_each) })
}

// About half of the names are in stock.
pub fn draw_stock(edit rng: random.Rng, names: [Text], most_of_each: Int) -> Stock {
  var counts: Stock = Map()
  for name in names {
    if rng.chance(0.6) { counts[name] = rng.below(most_of_each + 1) }
  }

  counts
}

// A notice's fields that limit it to some machines, of which the washer is one.
pub fn for_washer(edit rng: random.Rng) -> Text {
  ["models W2, W1", "serials ..9, 150..", "models W1 | serials ..150"][rng.below(3)]
}

// The same, but they leave the washer out.
pub fn for_others(edit rng: random.Rng) -> Text {
  ["models W2", "serials C100..", "models W1 | serials 151.."][rng.below(3)]
}

// A catalog and a job in which some kits also have old numbers, each with the same list.
pub data Renumbered { catalog: Text, request: List<Item> }

// Any mention of such a kit may go by an old number, or be divided among its numbers.
pub fn renumber(edit rng: random.Rng, lines: [Text], request: [Item]) -> Renumbered {
  var numbers = Map<Text, List<Text>>(), all_lines = copy lines, steps = ""
  for line in lines {
    ["kit", kit, ..] = line.words().list() else continue
    list = line.split('|').list()[1]
    var known: List<Text> = [kit]
    for age in 0..rng.below(3) {
      was = "WAS{age}-{kit}"
      (sold, limit) = if rng.chance(0.3) { ("", "| models W1") } else { ("| discontinued", "") }
      all_lines.push("kit {was} |{list} {sold}")
      steps.add("notice R | {was} -> {known[rng.below(known.size)]} {limit} | use up\n")
      known.push(was)
    }

    numbers[kit] = known
  }

  var catalog = ""
  for line in all_lines {
    (start, rest) = line.cut_text(if line.starts_with("kit") { "holds " } else { "-> " })
    if rest is some(fields) {
      (list, _) = fields.cut('|')
      items = list.split(',').map(item => Item.parse(item) else panic("a bad item"))
      keyword = line[start.size..line.size - fields.size]
      respelled = written(respell(edit rng, items, numbers))
      catalog.add("{start}{keyword}{respelled} {fields[list.size..]}\n")
    } else {
      catalog.add("{line}\n")
    }
  }

  Renumbered { catalog: catalog + steps, request: respell(edit rng, request, numbers) }
}

fn respell(edit rng: random.Rng, items: [Item], numbers: Map<Text, List<Text>>) -> List<Item> {
  var counts = Map<Text, Int>()
  for item in items {
    known = numbers.get(item.number) else [item.number]
    for _ in 0..item.quantity { counts.increment(known[rng.below(known.size)]) }
  }

  var respelled = counts.map((number, quantity) => Item { number, quantity })
  rng.shuffle(edit respelled)
  respelled
}
