// What comes in an ordered kit isn't bought again.
import server/scenarios { run_command }
import ../main { printed, washer_options, with_catalog }
import ../outcomes { ordered }

test "the order shows what the kits save" with scenarios {
  catalog = """
    part G | Gasket
    kit K | Pump kit | holds G:2
    notice 1 | PUMP -> K
    notice 2 | SEAL -> K
    """
  expected = """
    Order for model W1, serial 150

    To order:
      1 x G  Gasket
          asked for 3 x G
          less 2 x G in K
      1 x K  Pump kit
          asked for 1 x PUMP
          1 x PUMP -> 1 x K (notice 1)
          asked for 1 x SEAL
          1 x SEAL -> 1 x K (notice 2)
          these needs share 1 x K

    Included in those kits:
      2 x G  Gasket
          asked for 3 x G
          comes in K
    """
  with_catalog(catalog, () => {
    expect run_command("{washer_options} PUMP SEAL G:3") == printed(0, expected)
  })
}

test "a part in an ordered kit is bought only for what the kits lack" {
  catalog = """
    part GASKET
    kit BAG | holds GASKET
    kit K | holds {each("GASKET:2", "OLD-GASKET:2", "BAG:2", "BAG, GASKET")}
    notice 1 | PUMP -> K
    notice 2 | OLD-GASKET -> GASKET
    """
  gasket = each("GASKET", "OLD-GASKET")
  expect ordered(catalog, gasket) == "GASKET:1"
  expect ordered(catalog, "{gasket}:2 PUMP") == "K:1"
  expect ordered(catalog, "{gasket}:5 PUMP:2") == "GASKET:1 K:2"
}

test "a kit inside a kit isn't bought again, and its parts aren't counted twice" {
  catalog = """
    kit PAIR | holds ROLLER:2
    kit BIG | holds PAIR, BELT
    notice 1 | ROLLER -> PAIR
    """
  expect ordered(catalog, each("BIG PAIR", "BIG ROLLER:2")) == "BIG:1"
  expect ordered(catalog, "BIG ROLLER:4") == "BIG:1 PAIR:1"
}

test "a kit that's dropped no longer supplies anything" {
  catalog = """
    kit KA | holds B
    kit KB | holds C
    kit KC | holds X
    notice 1 | A -> KA
    notice 2 | B -> KB
    notice 3 | C -> KC
    """
  expect ordered(catalog, "A B C") == "KA:1 KC:1"
}

test "of two kits that hold each other's parts, only the more useful is bought" {
  (plain, useful) = each(("K1", "K2"), ("K2", "K1"))
  catalog = """
    part G
    kit {plain} | holds A, B
    kit {useful} | holds A, B, G
    notice 1 | A -> K1
    notice 2 | B -> K2
    """
  expect ordered(catalog, "A B G") == "{useful}:1"
}

test "a part that's only to be had in a kit is a dead end only if the kits lack it" {
  catalog = """
    kit K1 | holds B
    kit K2 | holds B, SPRING
    notice 1 | B -> K2
    """
  expect ordered(catalog, "B SPRING") == "K2:1"
  expect ordered(catalog, "B SPRING:2") == "K2:1 ?SPRING"
  expect ordered(catalog, "K1 B") == "K1:1"
  expect ordered(catalog, "K1 B SPRING") == "K1:1 K2:1"
}

test "a kit that's kept for its extras still shows its chain" with scenarios {
  catalog = "kit K1 | holds B\nkit K2 | holds B, SPRING\nnotice 1 | B -> K2"
  expected = """
    1 x K2
          asked for 1 x B
          1 x B -> 1 x K2 (notice 1)
          the job needs 1 for the parts inside, which are listed below
    """
  with_catalog(catalog, () => {
    expect run_command("{washer_options} K1 B SPRING").stdout.contains(expected)
  })
}

test "a kit is kept for a part that can't be ordered, though another has the one it replaces"
    with scenarios {
  catalog = """
    kit SEALS | holds SEAL:2
    kit PUMP-KIT | holds SEAL, SPRING
    notice N1 | SEAL -> PUMP-KIT
    """
  expected = """
    Order for model W1, serial 150

    To order:
      1 x PUMP-KIT
          asked for 1 x SEAL
          1 x SEAL -> 1 x PUMP-KIT (notice N1)
          the job needs 1 for the parts inside, which are listed below
      1 x SEALS
          asked for 1 x SEALS

    Included in those kits:
      1 x SEAL
          asked for 1 x SEAL
          comes in SEALS
      1 x SPRING
          asked for 1 x SPRING
          comes in PUMP-KIT
    """
  with_catalog(catalog, () => {
    expect run_command("{washer_options} SEALS SEAL SPRING") == printed(0, expected)
  })
}
