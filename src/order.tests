import ./helpers { washer }

// Returns the order as "A:1 B:2", followed by "?C" for each number that's unresolved.
fn ordered(catalog_text: Str, request: Str) -> Text {
  catalog = Catalog.parse(catalog_text)
  asked = request.words().map(word => Item.parse(word) else panic("a bad item"))
  order = Order.plan(catalog, washer(), asked)
  lines = order.lines().map(number => "{number}:{order.quantity(number)}")
  (lines + order.unresolved().map(number => "?{number}")).join(" ")
}

test "quantities multiply along a chain, and add up where chains meet" {
  catalog = """
    part D
    notice 1 | A -> B:2, C
    notice 2 | B -> D:3
    notice 3 | C -> D
    """
  expect ordered(catalog, "A:2") == "D:14"
  expect ordered(catalog, "D C d") == "D:3"
}

test "what can be ordered still is, beside a dead end, a loop and a conflict" {
  catalog = """
    part P
    part Q
    notice 1 | A -> P, GONE
    notice 2 | L -> L, Q
    notice 3 | C -> P
    notice 4 | C -> Q
    """
  expect ordered(catalog, "A L C") == "P:1 ?C ?GONE ?L"
}

test "a quantity that's too large to count is refused" {
  catalog = "part B\nnotice 1 | A -> B:{Int.max_value()}"
  expect ordered(catalog, "A") == "B:{Int.max_value()}"
  expect ordered(catalog, each("A:2", "A B")) fails items.TooMany { number: "B" }
}
