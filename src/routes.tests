import random
import ./helpers { Lists, closure, draw, for_others, for_washer, washer, written }

test "a chain is followed past parts that are still sold, by the notices that fit" {
  catalog = Catalog.parse("""
    part B
    part C
    notice 1 | A -> B | models W1
    notice 2 | B -> C | serials 100..
    notice 3 | C -> D | serials 200..
    """)
  routes = Routes.find(catalog, washer(), ["C", "A"])
  expect routes.oldest_first == ["A", "B", "C"]
  expect routes.by_number["B"].replacements() == [Item { number: "C" }]
  expect routes.by_number["C"] == :sold
}

test "a number that's discontinued or unlisted, with no notice that fits, is a dead end" {
  catalog = Catalog.parse("part A | discontinued\nnotice 1 | B -> C | models W2")
  routes = Routes.find(catalog, washer(), ["A", "B", "Z"])
  expect routes.by_number[each("A", "B", "Z")] == :blocked(:dead_end)
}

test "a loop has only the numbers that lead back to themselves" {
  catalog = Catalog.parse("""
    part X
    notice 1 | A -> B, S
    notice 2 | B -> C, X
    notice 3 | C -> B
    notice 4 | S -> S
    """)
  routes = Routes.find(catalog, washer(), ["A"])
  expect routes.by_number["A"] is :replaced(_, _)
  expect routes.loop_from("C").map(notice => notice.id) == ["3", "2"]
  expect routes.loop_from("S").map(notice => notice.id) == ["4"]
}

test "chains that meet, a kit that holds what it replaces, and another model's loop aren't loops" {
  catalog = Catalog.parse("""
    kit K | holds A
    notice 1 | A -> B, C
    notice 2 | B -> K
    notice 3 | C -> K
    notice 4 | K -> A | models W2
    """)
  routes = Routes.find(catalog, washer(), ["A"])
  expect routes.by_number.all((_, route) => route is not :blocked(_))
}

test "every loop is found, and is shown whole, with those that it runs straight into" (seed: u64) {
  var rng = random.new(seed), lines = List<Text>(), fitting: Lists = Map()
  numbers = List.filled_by(7, i => "P{i}")
  for number in numbers {
    elsewhere = written(draw(edit rng, numbers, 2, 2))
    lines.push("notice X | {number} -> {elsewhere} | {for_others(edit rng)}")
    if rng.chance(0.2) { continue }
    fitting[number] = draw(edit rng, numbers, 2, 2)
    lines.push("notice {number} | {number} -> {written(fitting[number])} | {for_washer(edit rng)}")
  }

  catalog = Catalog.parse(lines.join("\n"))
  routes = Routes.find(catalog, washer(), numbers)
  looping =
    fitting.filter((number, next) => next.any(item => closure(item.number, fitting).has(number)))
  for number in numbers {
    expect (routes.by_number[number] is :blocked(:loops(_))) == looping.has(number)
    expect routes.loop_from(number).map(notice => notice.id).sorted()
      == closure(number, looping).keys().filter(other => looping.has(other)).sorted()
  }
}

test "the check of the sort refuses a number that's misplaced, missing, repeated or unknown" {
  catalog = Catalog.parse("notice 1 | A -> B")
  by_number = Routes.find(catalog, washer(), ["A"]).by_number
  expect check_oldest_first(["A", "B"], by_number)

  wrong = each("B A", "A", "B", "A A B", "A B C")
  expect not check_oldest_first(wrong.words().map(word => "{word}"), by_number)
}
