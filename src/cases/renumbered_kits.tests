// A kit that gets a new number, and keeps its list, is one kit under both.
import server/scenarios
import ../main { expect_order }
import ../outcomes { ordered }
import ./catalogs { pump_notices }

test "a kit and its earlier number add up, and the parts that lead to it share it" with scenarios {
  catalog = """
    kit K-2 | Pump kit | holds PUMP, SEAL:4
    notice N1 | PUMP -> K-1
    notice N2 | SEAL -> K-1
    notice N3 | K-1 -> K-2
    """
  expect_order(
    catalog,
    "K-1:2 K-2:2",
    """
      4 x K-2  Pump kit
          asked for 2 x K-1
          2 x K-1 -> 2 x K-2 (notice N3)
          asked for 2 x K-2
      """,
  )
  expect_order(
    catalog,
    "K-1:2 K-2:2 PUMP:3",
    """
      4 x K-2  Pump kit
          asked for 3 x PUMP
          3 x PUMP -> 3 x K-1 (notice N1)
          asked for 2 x K-1
          these needs share 3 x K-1
          3 x K-1 -> 3 x K-2 (notice N3)
          asked for 2 x K-2
          these needs share 4 x K-2
      """,
  )
}

test "mounting kits add up under an old number and a new one" with scenarios {
  catalog = """
    part P
    part Q
    kit MOUNT-1 | holds SCREW:4, BRACKET | discontinued
    kit MOUNT-2 | holds BRACKET, SCREW:4
    notice N1 | A -> P, MOUNT-1
    notice N2 | B -> Q, MOUNT-2
    notice N3 | MOUNT-1 -> MOUNT-2
    """
  expect_order(
    catalog,
    "A B",
    """
      2 x MOUNT-2
          asked for 1 x B
          1 x B -> 1 x MOUNT-2 (notice N2)
          asked for 1 x A
          1 x A -> 1 x MOUNT-1 (notice N1)
          1 x MOUNT-1 -> 1 x MOUNT-2 (notice N3)
      1 x P
          asked for 1 x A
          1 x A -> 1 x P (notice N1)
      1 x Q
          asked for 1 x B
          1 x B -> 1 x Q (notice N2)
      """,
  )
}

test "a kit that lists a kit's old number holds the new one" {
  catalog = """
    kit K-2 | holds PUMP, SEAL:4
    kit SERVICE | holds K-1
    {each("", "kit K-1 | holds SEAL:4, PUMP | discontinued")}
    {pump_notices}
    """
  expect ordered(catalog, each("SERVICE K-2", "SERVICE K-1", "SERVICE K-2 PUMP")) == "SERVICE:1"
  expect ordered(catalog, "SERVICE K-1 K-2") == "K-2:1 SERVICE:1"
}

test "kits are one if their lists differ only in the numbers of the kits inside" {
  catalog = """
    kit K-2 | holds PUMP, SEAL:4
    kit CASE-1 | holds K-1, K-2 | discontinued
    notice 4 | CASE-1 -> CASE-2
    {pump_notices}
    kit CASE-2 | holds
    """
  expect ordered("{catalog} K-2:2", "CASE-1 CASE-2") == "CASE-2:2"
  expect ordered("{catalog} K-2:3", "CASE-1 CASE-2") == "CASE-2:1"
}

test "a notice that names a kit under two of its numbers calls for two" {
  catalog = "kit K-2 | holds PUMP, SEAL:4\nnotice 4 | A -> K-1, K-2\n{pump_notices}"
  expect ordered(catalog, each("A", "A PUMP:2")) == "K-2:2"
}

test "a notice that names a kit under two numbers shows their total for each" with scenarios {
  catalog = """
    kit K-1 | holds PUMP | discontinued
    kit K-2 | holds PUMP
    notice N1 | PUMP -> K-1, K-2
    notice N2 | K-1 -> K-2
    """
  expect_order(
    catalog,
    "PUMP",
    """
      2 x K-2
          asked for 1 x PUMP
          1 x PUMP -> 2 x K-2 + 2 x K-1 (notice N1)
          2 x K-1 -> 2 x K-2 (notice N2)
          these needs share 2 x K-2
      """,
  )
}
