import random
import ./items { Item }
import ./notices { Machine }
import ./serials { Serial }

// The machine that most tests order for.
pub fn washer() -> Machine {
  Machine { model: "W1", serial: Serial.parse("150") else panic("serial") }
}

pub type Lists = Map<Text, List<Item>>

// A number and all that its list leads to.
pub fn closure(start: Text, lists: Lists) -> Set<Text> {
  var reached = Set.of([start]), size = 0
  while size < reached.size {
    size = reached.size
    for number in reached.keys() {
      reached.extend((lists.get(number) else []).map(item => item.number))
    }
  }

  reached
}

pub fn written(list: [Item]) -> Text {
  list.map(item => "{item.number}:{item.quantity}").join(", ")
}

pub fn draw(edit rng: random.Rng, names: [Text], most: Int, most_of_each: Int) -> List<Item> {
  var numbers = Set<Text>()
  for _ in 0..=rng.below(most) { numbers.add(names[rng.below(names.size)]) }
  numbers.map(number => Item { number, quantity: 1 + rng.below(most_of_each) })
}

// A notice's fields that limit it to some machines, of which the washer is one.
pub fn for_washer(edit rng: random.Rng) -> Text {
  ["models W2, W1", "serials ..9, 150..", "models W1 | serials ..150"][rng.below(3)]
}

// The same, but they leave the washer out.
pub fn for_others(edit rng: random.Rng) -> Text {
  ["models W2", "serials C100..", "models W1 | serials 151.."][rng.below(3)]
}
