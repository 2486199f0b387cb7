// Which numbers with no line in the catalog are a kit's earlier numbers.
import server/scenarios
import ../main { expect_order }
import ../outcomes { ordered }
import ./catalogs { pump_notices }

test "a kit's earlier number is counted as a kit, though it has no line" with scenarios {
  catalog = """
    kit K-2 | Pump kit | holds PUMP, SEAL:4
    notice N1 | PUMP -> K-1
    notice N2 | SEAL -> K-1
    notice N3 | K-1 -> K-2
    kit SERVICE | Service kit | holds PUMP, BELT
    """
  expect_order(
    catalog,
    "PUMP:2",
    """
      2 x K-2  Pump kit
          asked for 2 x PUMP
          2 x PUMP -> 2 x K-1 (notice N1)
          2 x K-1 -> 2 x K-2 (notice N3)
      """,
  )
  expect_order(
    catalog,
    "K-1:2",
    """
      2 x K-2  Pump kit
          asked for 2 x K-1
          2 x K-1 -> 2 x K-2 (notice N3)
      """,
  )
  expect_order(
    catalog,
    "PUMP SEAL:4",
    """
      1 x K-2  Pump kit
          asked for 1 x PUMP
          1 x PUMP -> 1 x K-1 (notice N1)
          asked for 4 x SEAL
          4 x SEAL -> 1 x K-1 (notice N2)
          these needs share 1 x K-1
          1 x K-1 -> 1 x K-2 (notice N3)
      """,
  )
  expect_order(
    catalog,
    "PUMP:3 SEAL:5",
    """
      3 x K-2  Pump kit
          asked for 3 x PUMP
          3 x PUMP -> 3 x K-1 (notice N1)
          asked for 5 x SEAL
          5 x SEAL -> 2 x K-1 (notice N2)
          these needs share 3 x K-1
          3 x K-1 -> 3 x K-2 (notice N3)
      """,
  )
  expect_order(
    catalog,
    "SERVICE SEAL",
    """
      1 x K-2  Pump kit
          asked for 1 x SEAL
          1 x SEAL -> 1 x K-1 (notice N2)
          1 x K-1 -> 1 x K-2 (notice N3)
      1 x SERVICE  Service kit
          asked for 1 x SERVICE
      """,
  )
}

test "a kit may have had several earlier numbers" with scenarios {
  catalog = """
    kit K-2 | Pump kit | holds PUMP, SEAL:4
    notice N1 | PUMP -> K-0
    notice N2 | SEAL -> K-0
    notice N3 | K-0 -> K-1
    notice N4 | K-1 -> K-2 | models W1
    """
  expect_order(
    catalog,
    "PUMP:2 SEAL",
    """
      2 x K-2  Pump kit
          asked for 2 x PUMP
          2 x PUMP -> 2 x K-0 (notice N1)
          asked for 1 x SEAL
          1 x SEAL -> 1 x K-0 (notice N2)
          these needs share 2 x K-0
          2 x K-0 -> 2 x K-1 (notice N3)
          2 x K-1 -> 2 x K-2 (notice N4)
      """,
  )
}

test "a number with a part line is a loose part, even where a kit's parts meet" with scenarios {
  catalog = """
    kit K-5 | Hinge pair | holds LEFT, RIGHT
    part HINGE | discontinued
    notice N1 | LEFT -> HINGE
    notice N2 | RIGHT -> HINGE
    notice N3 | HINGE -> K-5
    """
  expect_order(
    catalog,
    "LEFT:2",
    """
      1 x K-5  Hinge pair
          asked for 2 x LEFT
          2 x LEFT -> 2 x HINGE (notice N1)
          2 x HINGE -> 1 x K-5 (notice N3)
      """,
  )
}

test "a number that only one of a kit's parts leads to is a loose part" with scenarios {
  catalog = """
    kit K-6 | Roller pair | holds OLD:2
    notice N1 | OLD -> ROLLER
    notice N2 | ROLLER -> K-6
    """
  expect_order(
    catalog,
    "OLD:2 ROLLER",
    """
      2 x K-6  Roller pair
          asked for 2 x OLD
          2 x OLD -> 2 x ROLLER (notice N1)
          asked for 1 x ROLLER
          3 x ROLLER -> 2 x K-6 (notice N2)
      """,
  )
}

test "an earlier number is known by the kit's parts, even in a bag or under old numbers" {
  catalog = """
    kit K-2 | holds {each("PUMP, SEAL:4", "BAG, SEAL:4", "OLD-PUMP, SEAL:4")}
    kit BAG | holds PUMP
    notice 0 | OLD-PUMP -> PUMP
    {pump_notices}
    """
  expect ordered(catalog, each("PUMP:2", "K-1:2", "SEAL:5", "PUMP:2 SEAL:8")) == "K-2:2"
}

test "a number with no line is a loose part if the kit lists it, or the chains met before it" {
  listed = "kit K-2 | holds PUMP, SEAL, {each("K-1", "BAG")}\nkit BAG | holds K-1\n{pump_notices}"
  expect ordered(listed, "PUMP:3") == "K-2:1"

  met_before = """
    kit K-2 | holds A, B
    part PUMP | discontinued
    notice A | A -> PUMP
    notice B | B -> PUMP
    {pump_notices}
    """
  expect ordered(met_before, "A SEAL") == "K-2:1"
  expect ordered(met_before, "K-1:2") == "K-2:1"
}

test "a number is a kit's earlier one only if chains meet there on this machine, one for one" {
  catalog = "kit K-2 | holds PUMP:2, SEAL:2\n{pump_notices}"
  expect ordered(catalog, "K-1:4") == "K-2:4"
  expect ordered(catalog.replace("SEAL -> K-1", "SEAL -> K-1 | models W2"), "K-1:4") == "K-2:2"
  expect ordered(catalog.replace("K-1 -> K-2", "K-1 -> K-2:2"), "K-1:4") == "K-2:2"
}

test "an earlier number has the contents of the first kit on its chain" {
  catalog = """
    part G
    kit K-2 | holds PUMP, SEAL, G
    kit K-3 | holds PUMP, SEAL, G:5
    kit SERVICE | holds K-1
    notice 4 | K-2 -> K-3
    {pump_notices}
    """
  expect ordered(catalog, "SERVICE PUMP SEAL G:5") == "G:4 SERVICE:1"
}

test "an earlier number inside a kit has its own count of a part, even midway along a chain" {
  catalog = """
    kit K-3 | holds PUMP:2, SEAL | discontinued
    kit K-4 | holds PUMP:4, SEAL
    kit SERVICE | holds {each("K-1", "K-2", "K-3")}
    notice 4 | K-2 -> K-3
    notice 5 | K-3 -> K-4
    {pump_notices}
    """
  expect ordered(catalog, "SERVICE PUMP:2") == "SERVICE:1"
  expect ordered(catalog, "SERVICE PUMP:3") == "K-4:1 SERVICE:1"
}

test "the parts of an earlier number inside a kit can show that kit's earlier number" {
  catalog = """
    kit K-2 | holds PUMP, SEAL, HOSE, CLIP
    kit BIG | holds K-1
    notice 4 | HOSE -> OLD-BIG
    notice 5 | CLIP -> OLD-BIG
    notice 6 | OLD-BIG -> BIG
    {pump_notices}
    """
  expect ordered(catalog, each("HOSE:2", "HOSE:2 CLIP:2")) == "BIG:2"
}

test "an earlier number that would hold itself is a kit, but brings no extras" {
  catalog = """
    part G
    kit K-3 | holds PUMP, SEAL, G, {each("K-2", "BAG")}
    kit BAG | holds K-2
    notice 4 | K-2 -> K-3
    {pump_notices}
    """
  expect ordered(catalog, "PUMP:2 SEAL K-2") == "K-3:2"
  expect ordered(catalog, "PUMP G:2") == "G:1 K-3:1"
}

test "two kits may each list the other's earlier number" {
  catalog = """
    kit K-2 | holds PUMP, SEAL, J-1
    kit J-2 | holds HOSE, CLIP, K-1
    notice 4 | HOSE -> J-1
    notice 5 | CLIP -> J-1
    notice 6 | J-1 -> J-2
    {pump_notices}
    """
  expect ordered(catalog, each("PUMP:2", "K-2:2 HOSE:2")) == "K-2:2"
}
