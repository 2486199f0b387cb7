// Taking loose parts from the shelf, and which later numbers they stand in for.
import server/scenarios
import ../main { expect_with_stock, printed }
import ../outcomes { ordered }

test "the shelf supplies what the kits lack, and the rest is ordered" with scenarios {
  catalog = """
    part G-20 | Pump gasket
    kit K-900 | Drain pump kit | holds P-120, G-20:2
    notice N1 | G-10 -> G-20 | use up
    notice N2 | P-110 -> K-900
    """
  expected = """
    Order for model W1, serial 150

    To order:
      1 x G-20  Pump gasket
          asked for 5 x G-10
          5 x G-10 -> 5 x G-20 (notice N1)
          less 2 x G-20 in K-900
          less 1 x G-10 from the shelf
          less 1 x G-20 from the shelf
      1 x K-900  Drain pump kit
          asked for 1 x P-110
          1 x P-110 -> 1 x K-900 (notice N2)

    From the shelf:
      1 x G-10
          asked for 5 x G-10
          5 x G-10 -> 5 x G-20 (notice N1)
          used up in place of G-20
      1 x G-20  Pump gasket
          asked for 5 x G-10
          5 x G-10 -> 5 x G-20 (notice N1)

    Included in those kits:
      2 x G-20  Pump gasket
          asked for 5 x G-10
          5 x G-10 -> 5 x G-20 (notice N1)
          comes in K-900

    On the shelf, but not to be used:
      2 x P-110
    """
  expect_with_stock(catalog, "G-10\nG-20:1\nP-110:2\n", "P-110 G-10:5", printed(0, expected))
}

test "the oldest usable stock stands in first, and may fill the whole job" with scenarios {
  catalog = """
    part G-20 | Pump gasket
    notice N1 | G-01 -> G-05 | use up
    notice N2 | G-05 -> Z-8
    notice N3 | Z-8 -> G-10 | use up | issued 2019-01-01
    notice N4 | G-10 -> G-20 | use up
    """
  expected = """
    Order for model W1, serial 150

    From the shelf:
      1 x G-10
          asked for 3 x G-20
          used up in place of G-20
      2 x Z-8
          asked for 3 x G-20
          used up in place of G-20
    """
  expect_with_stock(
    catalog,
    "# Counted in January\nG-01:4\nz-8\n\nG-10:5\nG-20:5\nZ-8\nBELT:7\n",
    "G-20:3",
    printed(0, expected),
  )
}

test "stock that's equally old is taken in order of number, however much there is" {
  catalog = """
    kit A | holds PUMP | discontinued
    kit B | holds PUMP | discontinued
    kit C | holds PUMP
    notice 1 | B -> C | use up
    notice 2 | A -> C | use up
    """
  expect ordered(catalog, "B:3", shelf: "C B:{Int.max_value()} A:2") == "take A:2 take B:1"
}

test "stock stands in only along notices that swap one loose part for one other" {
  catalog = """
    part C
    notice 1 | A -> C | use up
    notice 2 | B -> A
    notice 3 | PAIR -> C:2 | use up
    """
  expect ordered(catalog, each("B:3", "C:3"), shelf: "A B PAIR") == "C:2 take A:1"
  expect ordered(catalog, "PAIR:2", shelf: "A:9 PAIR") == "take A:2 take PAIR:1"
}

test "only what the shelf lacks goes on along a chain" with scenarios {
  catalog = """
    part V-31
    part V-32
    part H-7
    notice N1 | V-30 -> V-32, H-7:2 | models W1 | use up
    notice N2 | V-30 -> V-31 | models W2
    """
  expected = """
    Order for model W1, serial 150

    To order:
      3 x H-7
          asked for 3 x V-30
          less 1 x V-30 from the shelf
          2 x V-30 -> 4 x H-7 (notice N1)
          less 1 x H-7 from the shelf
      2 x V-32
          asked for 3 x V-30
          less 1 x V-30 from the shelf
          2 x V-30 -> 2 x V-32 (notice N1)

    From the shelf:
      1 x H-7
          asked for 3 x V-30
          less 1 x V-30 from the shelf
          2 x V-30 -> 4 x H-7 (notice N1)
      1 x V-30
          asked for 3 x V-30
    """
  expect_with_stock(catalog, "V-30\nH-7\nV-31:4\n", "V-30:3", printed(0, expected))
}

test "the shelf can fill a dead end, but not a loop" with scenarios {
  catalog = """
    part T-61 | Timer | discontinued
    notice N1 | T-60 -> T-61
    notice N2 | L-70 -> L-71 | use up
    notice N3 | L-71 -> L-70 | use up
    """
  expected = """
    INCOMPLETE order for model W1, serial 150

    From the shelf:
      1 x T-61  Timer
          asked for 2 x T-60
          2 x T-60 -> 2 x T-61 (notice N1)

    Cannot be ordered:
      1 x L-70
          asked for 1 x L-70
          loop: these replacements go round in a circle
            L-70 -> 1 x L-71 (notice N2)
            L-71 -> 1 x L-70 (notice N3)
      1 x T-61  Timer
          asked for 2 x T-60
          2 x T-60 -> 2 x T-61 (notice N1)
          less 1 x T-61 from the shelf
          dead end: T-61 isn't sold, and no notice for this machine replaces it

    On the shelf, but not to be used:
      3 x L-70
    """
  expect_with_stock(catalog, "T-61\nL-70:3\n", "T-60:2 L-70", printed(1, expected))
}

test "stock that the job needs and mustn't use is listed last" with scenarios {
  catalog = """
    part B | Old belt
    part D
    notice 1 | A -> B
    notice 2 | B -> C
    notice 3 | C -> D
    """
  expected = """
    Order for model W1, serial 150

    To order:
      1 x D
          asked for 1 x B
          1 x B -> 1 x C (notice 2)
          1 x C -> 1 x D (notice 3)

    On the shelf, but not to be used:
      7 x B  Old belt
    """
  expect_with_stock(catalog, "A\nB:7\nC:0", "B", printed(0, expected))
}
