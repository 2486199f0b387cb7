// Serials and models that miss a notice, and the warnings about them.
import server/scenarios { run_command }
import ../main { printed, washer_options, with_catalog }

test "a model or a serial that looks mistyped gets a warning" with scenarios {
  with_catalog("part A\npart B\nnotice 1 | A -> B | models W1 | serials C100..", () => {
    expect run_command("-c parts -m WI -s C150 A").stdout.lines()[1]
      == "Check the model: no notice names WI, and some for these parts name others."
    expect run_command("-c parts -m W1 -s 150 A").stdout.lines()[1]
      == "Check the serial: it isn't written like C100.., so notice 1 wasn't followed."
    expect not run_command("-c parts -m W1 -s C5 A").stdout.contains("Check")
    expect not run_command("-c parts -m WI -s 150 B").stdout.contains("Check")
  })
}

test "a serial's year isn't joined to the number after it" with scenarios {
  catalog = """
    part A
    part B
    part C
    part D
    part E
    part F
    part G
    part H
    notice N1 | A -> B | serials 2019-1..2019-500
    notice N2 | C -> D | serials 2020-100..
    notice N3 | E -> F | serials 2020-500..2022-1
    notice N4 | G -> H | serials 20000..29999
    """
  expected = """
    Order for model W1, serial 2021-7

    To order:
      1 x A
          asked for 1 x A
      1 x D
          asked for 1 x C
          1 x C -> 1 x D (notice N2)
      1 x F
          asked for 1 x E
          1 x E -> 1 x F (notice N3)
      1 x H
          asked for 1 x G
          1 x G -> 1 x H (notice N4)
    """
  with_catalog(catalog, () => {
    expect run_command("-c parts -m W1 -s 2021-7 A C E G") == printed(0, expected)
  })
}

test "a serial that lacks a range's dash is outside it, with a warning" with scenarios {
  expected = """
    Order for model W1, serial 20217
    Check the serial: it isn't written like 2019-1..2019-500, so notice N1 wasn't followed.

    To order:
      1 x A
          asked for 1 x A
    """
  with_catalog("part A\npart B\nnotice N1 | A -> B | serials 2019-1..2019-500", () => {
    expect run_command("-c parts -m W1 -s 20217 A") == printed(0, expected)
  })
}

test "the serial warning covers a notice that's missed for a part inside a kit" with scenarios {
  with_catalog("part G\nkit K | holds OLD-G\nnotice 1 | OLD-G -> G | serials C100..", () => {
    expect run_command("-c parts -m W1 -s 150 K G").stdout.lines()[1]
      == "Check the serial: it isn't written like C100.., so notice 1 wasn't followed."
    expect not run_command("-c parts -m W1 -s C150 K G").stdout.contains("Check")
  })
}

test "the model warning covers a notice that's missed for a part inside a kit" with scenarios {
  expected = """
    Order for model W10, serial 150
    Check the model: no notice names W10, and some for these parts name others.

    To order:
      1 x G
          asked for 1 x G
      1 x K
          asked for 1 x K
    """
  with_catalog("part G\nkit K | holds OLD-G\nnotice N1 | OLD-G -> G | models W100", () => {
    expect run_command("-c parts -m W10 -s 150 K G") == printed(0, expected)
    expect not run_command("-c parts -m W100 -s 150 K G").stdout.contains("Check")
  })
}

test "the warnings cover stock that's taken, and no other" with scenarios {
  catalog = "part G\npart B\nnotice 1 | OLD -> G | use up\nnotice 2 | OLD -> G | serials C100.."
  with_catalog(catalog, () => {
    scenarios.write_file("shelf", "OLD")
    expect run_command("{washer_options} --stock shelf G").stdout.lines()[1]
      == "Check the serial: it isn't written like C100.., so notice 2 wasn't followed."
    expect run_command("{washer_options} --stock shelf B") == run_command("{washer_options} B")
  })
}
