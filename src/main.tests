// Runs the real main on a simulated machine. The tests here are about input that's refused and
// output that's lost. Those of the orders themselves are in cases/ and drawn/, by subject.
import random
import server/scenarios { CommandResult, run_command, start_command }

pub const washer_options = "-c parts -m w1 -s 150"

pub fn with_catalog(text: Str, scene: fn()) {
  scenarios.run(main, autostart: false, files: [("parts", text)], scene)
}

pub fn printed(exit_code: u8, text: Str) -> CommandResult {
  CommandResult { exit_code, stdout: "{text}\n" }
}

pub fn refused(message: Str) -> CommandResult {
  CommandResult { exit_code: 2, stderr: "supersede: {message}\n" }
}

// Expects a complete order that has just these lines under "To order".
pub fn expect_order(catalog: Str, request: Str, lines: Str) {
  indented = lines.lines().map(line => "  {line}").join("\n")
  expected = "Order for model W1, serial 150\n\nTo order:\n{indented}"
  with_catalog(catalog, () => {
    expect run_command("{washer_options} {request}") == printed(0, expected)
  })
}

pub fn expect_with_stock(catalog: Str, shelf: Str, request: Str, expected: CommandResult) {
  with_catalog(catalog, () => {
    scenarios.write_file("shelf", shelf)
    expect run_command("{washer_options} --stock shelf {request}") == expected
    expect scenarios.read_file("shelf") == shelf
  })
}

test "a stock file that's missing or has a mistake is refused" with scenarios {
  with_catalog("part G-20", () => {
    command = "{washer_options} --stock shelf G-20"
    expect run_command(command) == refused(`"shelf": no such file or folder`)

    scenarios.write_file("shelf", "G-20:2\nG-10:-1\n")
    expect run_command(command)
      == refused(`shelf:2: expected NUMBER or NUMBER:QUANTITY, but found "G-10:-1"`)

    scenarios.write_file("shelf", concat(["G-20\n# 90", [0xb0]]))
    expect run_command(command) == refused("shelf:2: this line isn't UTF-8")
  })
}

test "a catalog can't send escape codes to the terminal" with scenarios {
  with_catalog("part P | \u{1b}[2J", () => {
    expect run_command("{washer_options} P").stdout.contains("1 x P  \u{fffd}[2J")
  })
}

test "bad input is refused, and no order is printed" with scenarios {
  with_catalog("part P", () => {
    expect run_command("{washer_options} P:0")
      == refused(`"P:0" isn't a part number or NUMBER:QUANTITY`)
    expect run_command("-c parts -m W* -s 1 P") == refused(`"W*" isn't a model`)
    expect run_command("-c parts -m W1 -s 1.5 P") == refused(`"1.5" isn't a serial number`)
    expect run_command("-c x -m W1 -s 1 P") == refused(`"x": no such file or folder`)
    expect run_command("{washer_options} P P:{Int.max_value()}")
      == refused("the quantity of P is too large to count")
    expect run_command(washer_options).exit_code == 2
    expect run_command("{washer_options} -m W2 P").exit_code == 2

    scenarios.write_file("parts", "part P\npart P")
    expect run_command("{washer_options} P") == refused("parts:2: P is already listed on line 1")
  })
}

test "a part that's only described as discontinued is refused" with scenarios {
  with_catalog("part B | Belt\npart A | Discontinued 2019", () => {
    expect run_command("{washer_options} A")
      == refused(`parts:2: "Discontinued 2019" is read as a description, so add "| discontinued"`)
  })
}

test "a catalog that's saved as Windows-1252 is refused with the line's number" with scenarios {
  with_catalog("", () => {
    scenarios.write_file("parts", concat(["part A\npart B | 90", [0xb0], " elbow\n"]))
    expect run_command("{washer_options} A") == refused("parts:2: this line isn't UTF-8")
  })
}

test "the first line that isn't UTF-8 is named, whatever is wrong with it" (seed: u64)
    with scenarios {
  var rng = random.new(seed), file = List<u8>(), first_bad: Int? = none

  // A stray byte, a character that's cut off, one that's too long, and a surrogate.
  damage: List<List<u8>> = [[0xb0], [0xff], [0xe2, 0x82], [0xc0, 0x8a], [0xed, 0xa0, 0x80]]
  for line in 1..=6 {
    if line > 1 { file.extend(["\n", "\r\n"][rng.below(2)]) }
    file.extend(["", "# é ", "part P{line} | 90° "][rng.below(3)])
    if rng.chance(0.7) { continue }
    file.extend(damage[rng.below(damage.size)])
    if first_bad is none { first_bad = line }
  }

  with_catalog("", () => {
    scenarios.write_file("parts", file)
    outcome = run_command("{washer_options} A")
    if first_bad is some(line) {
      expect outcome == refused("parts:{line}: this line isn't UTF-8")
    } else {
      expect outcome.exit_code == 1
    }
  })
}

test "a reader that goes away ends the tool with 141" with scenarios {
  with_catalog("part P", () => {
    process = start_command("{washer_options} P")
    process.close_output()
    expect process.wait_for_exit(1m) == 141
  })
}
