// Following chains of loose parts, to the end or to a dead end, a loop or a conflict.
import server/scenarios { run_command }
import ../items { TooMany }
import ../main { printed, washer_options, with_catalog }
import ../outcomes { ordered }

test "each line has its quantity, and every chain behind it" with scenarios {
  catalog = """
    part VALVE | Inlet valve
    part CLIP
    notice 1 | A -> B
    notice 2 | B -> VALVE, CLIP:2 | models W1
    notice 3 | B -> VALVE
    notice 4 | C -> CLIP
    """
  expected = """
    Order for model W1, serial 150

    To order:
      5 x CLIP
          asked for 2 x A
          2 x A -> 2 x B (notice 1)
          2 x B -> 4 x CLIP (notice 2, which overrules 3)
          asked for 1 x C
          1 x C -> 1 x CLIP (notice 4)
      2 x VALVE  Inlet valve
          asked for 2 x A
          2 x A -> 2 x B (notice 1)
          2 x B -> 2 x VALVE (notice 2, which overrules 3)
    """
  with_catalog(catalog, () => {
    expect run_command("{washer_options} a:2 c") == printed(0, expected)
  })
}

test "quantities multiply along a chain, and add up where chains meet" {
  catalog = """
    part D
    notice 1 | A -> B:2, C
    notice 2 | B -> D:3
    notice 3 | C -> D
    """
  expect ordered(catalog, "A:2") == "D:14"
  expect ordered(catalog, "D C d") == "D:3"
}

test "a quantity that's too large to count is refused" {
  catalog = "part B\nnotice 1 | A -> B:{Int.max_value()}"
  expect ordered(catalog, "A") == "B:{Int.max_value()}"
  expect ordered(catalog, each("A:2", "A B")) fails TooMany { number: "B" }
}

test "what can be ordered still is, beside a dead end, a loop and a conflict" {
  catalog = """
    part P
    part Q
    notice 1 | A -> P, GONE
    notice 2 | L -> L, Q
    notice 3 | C -> P
    notice 4 | C -> Q
    """
  expect ordered(catalog, "A L C") == "P:1 ?C ?GONE ?L"
}

test "a conflict, a dead end and a loop show the numbers involved" with scenarios {
  catalog = """
    part P
    notice 1 | A -> P, GONE, L1
    notice 2 | L1 -> L2
    notice 3 | L2 -> L1
    notice 4 | C -> P
    notice 5 | C -> P:2
    """
  expected = """
    INCOMPLETE order for model W1, serial 150

    To order:
      1 x P
          asked for 1 x A
          1 x A -> 1 x P (notice 1)

    Cannot be ordered:
      1 x C
          asked for 1 x C
          conflict: these notices fit equally well, and disagree
            C -> 1 x P (notice 4)
            C -> 2 x P (notice 5)
      1 x GONE
          asked for 1 x A
          1 x A -> 1 x GONE (notice 1)
          dead end: GONE isn't sold, and no notice for this machine replaces it
      1 x L1
          asked for 1 x A
          1 x A -> 1 x L1 (notice 1)
          loop: these replacements go round in a circle
            L1 -> 1 x L2 (notice 2)
            L2 -> 1 x L1 (notice 3)
    """
  with_catalog(catalog, () => {
    expect run_command("{washer_options} A C") == printed(1, expected)
  })
}

test "a dead end says if the number is unknown, or is replaced on other machines" with scenarios {
  catalog = "notice 1 | A -> B | models W1, W2 | serials ..99, 200.."
  expected = """
    INCOMPLETE order for model W1, serial 150

    Cannot be ordered:
      1 x A
          asked for 1 x A
          dead end: A isn't sold, and no notice for this machine replaces it
          these notices are for other machines
            A -> 1 x B (notice 1; models W1, W2; serials ..99, 200..)
      1 x TYPO
          asked for 1 x TYPO
          dead end: TYPO isn't in the catalog
    """
  with_catalog(catalog, () => {
    expect run_command("{washer_options} A TYPO") == printed(1, expected)
  })
}

test "a loop is shown even if a kit fills the need" with scenarios {
  with_catalog("kit K | holds L\nnotice 1 | L -> L", () => {
    outcome = run_command("{washer_options} K L")
    expect outcome.exit_code == 0 and outcome.stdout.contains("L -> 1 x L (notice 1)")
  })
}

test "a newer notice is said to overrule, and notices in a problem are shown with their limits"
    with scenarios {
  catalog = """
    part B
    part C
    part D
    notice N1 | A -> B | issued 2019-01-01
    notice N2 | A -> C:2 | issued 2021-06-01
    notice N3 | X -> B | models W1
    notice N4 | X -> D | serials 100..
    notice N5 | Y -> D | models W1 | serials ..99
    """
  expected = """
    INCOMPLETE order for model W1, serial 150

    To order:
      2 x C
          asked for 1 x A
          1 x A -> 2 x C (notice N2, which overrules N1)

    Cannot be ordered:
      1 x TYPO
          asked for 1 x TYPO
          dead end: TYPO isn't in the catalog
      1 x X
          asked for 1 x X
          conflict: these notices fit equally well, and disagree
            X -> 1 x B (notice N3; models W1)
            X -> 1 x D (notice N4; serials 100..)
      1 x Y
          asked for 1 x Y
          dead end: Y isn't sold, and no notice for this machine replaces it
          these notices are for other machines
            Y -> 1 x D (notice N5; models W1; serials ..99)
    """
  with_catalog(catalog, () => {
    expect run_command("{washer_options} A X Y TYPO") == printed(1, expected)
  })
}
