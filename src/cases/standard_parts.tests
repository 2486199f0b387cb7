// A standard part is still sold, and is replaced only on some machines. A kit has it as listed.
import server/scenarios { run_command }
import ../main { printed, washer_options, with_catalog }
import ../outcomes { ordered }

test "a kit's standard part doesn't stand in for the special one that this machine takes" {
  catalog = """
    part HOT
    kit K | holds G
    notice 1 | G -> HOT | {each("models W1", "serials 100..")}
    part G
    """
  expect ordered(catalog, each("K G", "K HOT")) == "HOT:1 K:1"
  expect ordered("{catalog} | discontinued", each("K G", "K HOT")) == "K:1"
}

test "a part is replaced only on some machines unless the notices with no limits say the same" {
  catalog = "part A\npart B\npart C\nkit K | holds A\nnotice 1 | A -> B | models W1\n"
  same = each(
    "notice 2 | A -> B",
    "notice 2 | A -> B\nnotice 3 | A -> C | models W2",
    "notice 2 | A -> B | issued 2021-01-01\nnotice 3 | A -> C | issued 2020-01-01",
  )
  expect ordered(catalog + same, "K B") == "K:1"

  other = each(
    "notice 2 | A -> B:2",
    "notice 2 | A -> C\nnotice 3 | C -> B",
    "notice 2 | A -> B\nnotice 3 | A -> C",
    "notice 2 | A -> B | issued 2020-01-01\nnotice 3 | A -> C | issued 2021-01-01",
    "notice 2 | A -> B | serials ..99\nnotice 3 | A -> B | serials 100..",
  )
  expect ordered(catalog + other, "K B") == "B:1 K:1"
}

test "repeating a notice for one model doesn't buy a part that's in the kit" with scenarios {
  catalog = """
    part A
    part B
    kit K | holds PUMP, A
    notice N1 | A -> B
    notice N2 | A -> B | models W1
    """
  expected = """
    Order for model W1, serial 150

    To order:
      1 x K
          asked for 1 x K

    Included in those kits:
      1 x B
          asked for 1 x B
          comes in K
    """
  with_catalog(catalog, () => {
    expect run_command("{washer_options} K B") == printed(0, expected)
  })
}

test "a part that's replaced by a kit still counts in other kits, if that kit holds it too" {
  catalog = """
    part V
    kit K | holds V
    notice 1 | V -> UPGRADE | models W1
    kit UPGRADE | holds
    """
  expect ordered("{catalog} V", "K V") == "K:1"
  expect ordered("{catalog} BETTER-V", "K V") == "K:1 UPGRADE:1"
}

test "a part that's still sold counts if its replacement holds it in a bag, or a later kit does" {
  catalog = """
    part G
    kit BAG | holds G
    kit K | holds BAG:2
    kit OLD | holds SCREW | discontinued
    kit SERVICE | holds G
    notice 1 | G -> {each("K", "OLD")} | models W1
    notice 2 | OLD -> K
    """
  expect ordered(catalog, "G:2") == "K:1"
  expect ordered(catalog, "SERVICE G") == "SERVICE:1"
}

test "a kit with both the standard part and the special one has only one that this machine takes" {
  catalog = """
    part G
    notice 1 | G -> HOT | models W1
    notice 2 | HOT -> K
    kit K | holds
    """
  expect ordered("{catalog} G, HOT", each("G:2", "HOT:2")) == "K:2"

  // A kit that replaces HOT and has only G shows that G is of use.
  expect ordered("{catalog} G:2", "G:2") == "K:1"
}

test "a standard kit inside another still brings the parts that this machine's kit has too" {
  catalog = """
    kit STANDARD | holds {each("PUMP", "OLD")}, SEAL
    kit OLD | holds PUMP | discontinued
    kit HOT | holds PUMP, HOT-SEAL
    kit SERVICE | holds STANDARD
    notice 1 | PUMP -> {each("STANDARD", "OLD")}
    notice 2 | SEAL -> STANDARD
    notice 3 | OLD -> STANDARD
    notice 4 | STANDARD -> HOT | models W1
    """
  expect ordered(catalog, "SERVICE PUMP") == "SERVICE:1"
  expect ordered(catalog, "SERVICE {each("PUMP:2", "SEAL", "STANDARD")}") == "HOT:1 SERVICE:1"
}

test "a kit's standard part isn't shown as included, if this machine takes another" with scenarios {
  catalog = """
    part G
    part HOT
    kit K | holds PUMP, G
    notice N1 | G -> HOT | models W1
    """
  expected = """
    Order for model W1, serial 150

    To order:
      1 x HOT
          asked for 1 x G
          1 x G -> 1 x HOT (notice N1)
      1 x K
          asked for 1 x K
    """
  with_catalog(catalog, () => {
    expect run_command("{washer_options} K G") == printed(0, expected)
  })
}
