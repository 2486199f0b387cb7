// Rule 10 in NOTES.md. Loose stock stands in only as far as the place where chains meet.
import server/scenarios
import ../main { expect_with_stock, printed }
import ../outcomes { ordered }

const hinges = """
  part UNIVERSAL | Door hinge
  notice N0 | OLD-LEFT -> LEFT | use up
  notice N1 | LEFT -> UNIVERSAL | use up
  notice N2 | RIGHT -> UNIVERSAL | use up
  """

test "a left-hand part isn't taken for a right-hand one" with scenarios {
  expected = """
    Order for model W1, serial 150

    To order:
      1 x UNIVERSAL  Door hinge
          asked for 1 x RIGHT
          1 x RIGHT -> 1 x UNIVERSAL (notice N2)
    """
  expect_with_stock(hinges, "LEFT\n", "RIGHT", printed(0, expected))
}

test "stock is counted at the number before its chain meets another" with scenarios {
  expected = """
    Order for model W1, serial 150

    To order:
      2 x UNIVERSAL  Door hinge
          asked for 2 x RIGHT
          less 1 x RIGHT from the shelf
          1 x RIGHT -> 1 x UNIVERSAL (notice N2)
          asked for 1 x UNIVERSAL

    From the shelf:
      1 x OLD-LEFT
          asked for 1 x LEFT
          used up in place of LEFT
      1 x RIGHT
          asked for 2 x RIGHT
    """
  shelf = "OLD-LEFT:3\nLEFT:2\nRIGHT\n"
  expect_with_stock(hinges, shelf, "LEFT RIGHT:2 UNIVERSAL", printed(0, expected))
}

test "stock stops where chains meet, with or without use up, and later stock still stands in" {
  catalog = """
    part NEWEST
    notice 1 | LEFT -> BOTH | use up
    notice 2 | RIGHT -> BOTH {each("", "| use up", "| models W1")}
    notice 3 | BOTH -> NEWEST | use up
    """
  expect ordered(catalog, each("RIGHT", "BOTH", "NEWEST"), shelf: "LEFT:9") == "NEWEST:1"
  expect ordered(catalog, "LEFT RIGHT NEWEST", shelf: "LEFT:9 BOTH")
    == "NEWEST:1 take BOTH:1 take LEFT:1"
  expect ordered("{catalog}\nkit K | holds BOTH", "LEFT K", shelf: "LEFT") == "K:1"
}

test "only a notice that swaps one loose part for one other counts as meeting a chain" {
  other = each(
    "notice 2 | B -> C:2",
    "notice 2 | B -> C, D",
    "notice 2 | B -> C | models W2",
    "notice 2 | B -> C\nnotice 3 | B -> D",
    "notice 2 | B -> C\nnotice 3 | B -> D | models W1",
    "notice 2 | A -> C | models W1 | use up",
    "notice 2 | B -> C\nkit B | holds D",
  )
  expect ordered("part C\nnotice 1 | A -> C | use up\n{other}", "C", shelf: "A") == "take A:1"
}

test "a kit's earlier number that has no line doesn't count as meeting a chain" {
  catalog = """
    kit K-2 | holds PUMP, SEAL
    part C | discontinued
    notice 1 | A -> C | use up
    notice 2 | PUMP -> K-1
    notice 3 | SEAL -> K-1
    notice 4 | K-1 -> C
    notice 5 | C -> K-2 | use up
    """
  expect ordered(catalog, "C", shelf: "A") == "take A:1"
}

test "a kit that lists a left-hand part fills a need for the right-hand one, even from the shelf"
    with scenarios {
  catalog = """
    part UNIVERSAL | Door hinge
    kit K | Door kit | holds LEFT, SEAL
    notice N1 | LEFT -> UNIVERSAL | use up
    notice N2 | RIGHT -> UNIVERSAL | use up
    """
  expected = """
    Order for model W1, serial 150

    From the shelf:
      1 x K  Door kit
          asked for 1 x K

    Included in those kits:
      1 x UNIVERSAL  Door hinge
          asked for 1 x RIGHT
          1 x RIGHT -> 1 x UNIVERSAL (notice N2)
          comes in K
    """
  expect_with_stock(catalog, "K\n", "K RIGHT", printed(0, expected))
}
