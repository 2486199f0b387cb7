import ./helpers { washer }

// Returns the order as "A:1 B:2", followed by "?C" for each number that's unresolved.
fn ordered(catalog_text: Str, request: Str) -> Text {
  catalog = Catalog.parse(catalog_text)
  asked = request.words().map(word => Item.parse(word) else panic("a bad item"))
  order = Order.plan(catalog, washer(), asked)
  lines = order.lines().map(number => "{number}:{order.quantity(number)}")
  (lines + order.unresolved().map(number => "?{number}")).join(" ")
}

test "quantities multiply along a chain, and add up where chains meet" {
  catalog = """
    part D
    notice 1 | A -> B:2, C
    notice 2 | B -> D:3
    notice 3 | C -> D
    """
  expect ordered(catalog, "A:2") == "D:14"
  expect ordered(catalog, "D C d") == "D:3"
}

test "what can be ordered still is, beside a dead end, a loop and a conflict" {
  catalog = """
    part P
    part Q
    notice 1 | A -> P, GONE
    notice 2 | L -> L, Q
    notice 3 | C -> P
    notice 4 | C -> Q
    """
  expect ordered(catalog, "A L C") == "P:1 ?C ?GONE ?L"
}

test "a quantity that's too large to count is refused" {
  catalog = "part B\nnotice 1 | A -> B:{Int.max_value()}"
  expect ordered(catalog, "A") == "B:{Int.max_value()}"
  expect ordered(catalog, each("A:2", "A B")) fails items.TooMany { number: "B" }
}

test "parts that the same kit replaces share it, whether or not it lists them" {
  catalog = """
    kit K | holds {each("PUMP, SEAL", "NEW-PUMP, NEW-SEAL")}
    notice 1 | PUMP -> K
    notice 2 | SEAL -> K
    """
  expect ordered(catalog, each("PUMP SEAL", "PUMP K")) == "K:1"
  expect ordered(catalog, "PUMP:2 SEAL:3") == "K:3"
}

test "a kit that holds several of a part replaces that many, under any of the part's numbers" {
  catalog = """
    kit K | holds {each("OLD:2", "ROLLER:2", "BAG:2")}
    kit BAG | holds ROLLER
    notice 1 | OLD -> ROLLER
    notice 2 | ROLLER -> K
    """
  expect ordered(catalog, each("OLD", "OLD:2", "OLD ROLLER")) == "K:1"
  expect ordered(catalog, "OLD:2 ROLLER") == "K:2"
}

test "a kit that only goes along with a replacement isn't shared" {
  catalog = """
    part P
    part Q
    kit MOUNT | holds SCREW:4
    notice 1 | A -> P, MOUNT
    notice 2 | B -> Q, MOUNT
    """
  expect ordered(catalog, "A B") == "MOUNT:2 P:1 Q:1"
  expect ordered(catalog.replace("SCREW:4", "A, B"), "A B") == "MOUNT:1 P:1 Q:1"
}

test "a shared kit may itself be replaced" {
  catalog = """
    part P
    kit OLD-KIT | holds A, B | discontinued
    kit TWIN | holds A:2, B
    kit CASE | holds OLD-KIT:2
    notice 1 | A -> OLD-KIT
    notice 2 | B -> OLD-KIT
    notice 3 | OLD-KIT ->
    """
  expect ordered("{catalog} P:2", "A B") == "P:2"
  expect ordered("{catalog} TWIN", "A:2 B") == "TWIN:1"
  expect ordered("{catalog} CASE", "A:4 B") == "CASE:2"
}
