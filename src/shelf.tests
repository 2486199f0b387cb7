import ./helpers { washer }

fn is_usable(number: Str, catalog_text: Str) -> Bool {
  catalog = Catalog.parse(catalog_text)
  Shelf.survey(catalog, washer(), stock.parse(number)).usable.has(number)
}

test "a number with no notice that fits is usable, even if it isn't sold" {
  expect is_usable(
    "A",
    each("", "part A", "part A | discontinued", "notice 1 | A -> B | models W2"),
  )
}

test "a replaced number is usable only if every notice after it says use up" {
  expect is_usable("A", "notice 1 | A -> B, C:2 | use up\nnotice 2 | C -> D | use up")
  expect not is_usable("A", "part A\nnotice 1 | A -> B")
  expect not is_usable("A", "notice 1 | A -> B, C:2 | use up\nnotice 2 | C -> D")
}

test "all the winning notices must say use up, and no others count" {
  says = "notice 1 | A -> B | use up"
  silent = "notice 2 | A -> B"
  expect not is_usable("A", each("{says}\n{silent}", "{silent}\n{says}"))
  expect not is_usable("A", "{says}\n{silent} | models W1")
  expect is_usable("A", each("{says} | models W1\n{silent}", "{says}\n{silent} | models W2"))
}

test "a number in a loop or a conflict is never usable, and nor is one that leads there" {
  catalog = """
    notice 1 | A -> B | use up
    notice 2 | B -> C | use up
    notice 3 | {each("C -> B", "B -> D")} {each("| use up", "")}
    """
  expect not is_usable(each("A", "B"), catalog)
}
