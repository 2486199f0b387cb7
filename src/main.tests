// Runs the real main on a simulated machine. The tests here are about input that's refused and
// output that's lost. Those of the orders themselves are in cases/ and drawn/, by subject.
import random
import server/scenarios { CommandResult, run_command, start_command }
import ./helpers
import ./makers { Maker, draw_maker }
import ./outcomes
import ./printouts { Printout }

pub const washer_options = "-c parts -m w1 -s 150"

pub fn with_catalog(text: Str, scene: fn()) {
  scenarios.run(main, autostart: false, files: [("parts", text)], scene)
}

pub fn printed(exit_code: u8, text: Str) -> CommandResult {
  CommandResult { exit_code, stdout: "{text}\n" }
}

pub fn refused(message: Str) -> CommandResult {
  CommandResult { exit_code: 2, stderr: "supersede: {message}\n" }
}

// Expects a complete order that has just these lines under "To order".
pub fn expect_order(catalog: Str, request: Str, lines: Str) {
  indented = lines.lines().map(line => "  {line}").join("\n")
  expected = "Order for model W1, serial 150\n\nTo order:\n{indented}"
  with_catalog(catalog, () => {
    expect run_command("{washer_options} {request}") == printed(0, expected)
  })
}

pub fn expect_with_stock(catalog: Str, shelf: Str, request: Str, expected: CommandResult) {
  with_catalog(catalog, () => {
    scenarios.write_file("shelf", shelf)
    expect run_command("{washer_options} --stock shelf {request}") == expected
    expect scenarios.read_file("shelf") == shelf
  })
}

test "a stock file that's missing or has a mistake is refused" with scenarios {
  with_catalog("part G-20", () => {
    command = "{washer_options} --stock shelf G-20"
    expect run_command(command) == refused(`"shelf": no such file or folder`)

    scenarios.write_file("shelf", "G-20:2\nG-10:-1\n")
    expect run_command(command)
      == refused(`shelf:2: expected NUMBER or NUMBER:QUANTITY, but found "G-10:-1"`)

    scenarios.write_file("shelf", concat(["G-20\n# 90", [0xb0]]))
    expect run_command(command) == refused("shelf:2: this line isn't UTF-8")
  })
}

test "a catalog can't send escape codes to the terminal" with scenarios {
  with_catalog("part P | \u{1b}[2J", () => {
    expect run_command("{washer_options} P").stdout.contains("1 x P  \u{fffd}[2J")
  })
}

test "bad input is refused, and no order is printed" with scenarios {
  with_catalog("part P", () => {
    expect run_command("{washer_options} P:0")
      == refused(`"P:0" isn't a part number or NUMBER:QUANTITY`)
    expect run_command("-c parts -m W* -s 1 P") == refused(`"W*" isn't a model`)
    expect run_command("-c parts -m W1 -s 1.5 P") == refused(`"1.5" isn't a serial number`)
    expect run_command("-c x -m W1 -s 1 P") == refused(`"x": no such file or folder`)
    expect run_command("{washer_options} P P:{Int.max_value()}")
      == refused("the quantity of P is too large to count")
    expect run_command(washer_options).exit_code == 2
    expect run_command("{washer_options} -m W2 P").exit_code == 2

    scenarios.write_file("parts", "part P\npart P")
    expect run_command("{washer_options} P") == refused("parts:2: P is already listed on line 1")
  })
}

test "a part that's only described as discontinued is refused" with scenarios {
  with_catalog("part B | Belt\npart A | Discontinued 2019", () => {
    expect run_command("{washer_options} A")
      == refused(`parts:2: "Discontinued 2019" is read as a description, so add "| discontinued"`)
  })
}

test "a catalog that's saved as Windows-1252 is refused with the line's number" with scenarios {
  with_catalog("", () => {
    scenarios.write_file("parts", concat(["part A\npart B | 90", [0xb0], " elbow\n"]))
    expect run_command("{washer_options} A") == refused("parts:2: this line isn't UTF-8")
  })
}

test "the first line that isn't UTF-8 is named, whatever is wrong with it" (seed: u64)
    with scenarios {
  var rng = random.new(seed), file = List<u8>(), first_bad: Int? = none

  // A stray byte, a character that's cut off, one that's too long, and a surrogate.
  damage: List<List<u8>> = [[0xb0], [0xff], [0xe2, 0x82], [0xc0, 0x8a], [0xed, 0xa0, 0x80]]
  for line in 1..=6 {
    if line > 1 { file.extend(["\n", "\r\n"][rng.below(2)]) }
    file.extend(["", "# é ", "part P{line} | 90° "][rng.below(3)])
    if rng.chance(0.7) { continue }
    file.extend(damage[rng.below(damage.size)])
    if first_bad is none { first_bad = line }
  }

  with_catalog("", () => {
    scenarios.write_file("parts", file)
    outcome = run_command("{washer_options} A")
    if first_bad is some(line) {
      expect outcome == refused("parts:{line}: this line isn't UTF-8")
    } else {
      expect outcome.exit_code == 1
    }
  })
}

test "a reader that goes away ends the tool with 141" with scenarios {
  with_catalog("part P", () => {
    process = start_command("{washer_options} P")
    process.close_output()
    expect process.wait_for_exit(1m) == 141
  })
}

fn check_printout(maker: Maker, request: [Item]) {
  catalog = Catalog.parse(maker.lines.join("\n"))
  order = Order.plan(catalog, helpers.washer(), request)
  bought = outcomes.bought(order)
  var missing = maker.lacking(request, bought)

  // The model may lack too few of just these. Their chains are still checked, step by step.
  tied = maker.tied_pieces(request).keys().filter(piece => order.ledger.has(piece))
  credits = Map.of(tied, piece => (piece, Int(order.ledger[piece].in_kits)))
  for piece in tied {
    if order.unresolved().has(piece) {
      expect order.shortfall(piece) >= (missing.get(piece) else 0)
      missing[piece] = order.shortfall(piece)
    } else if order.shortages.get(piece) is some(shortage) {
      missing[piece] = shortage.needed - shortage.in_boxes
    }
  }

  with_catalog(maker.lines.join("\n"), () => {
    typed = request.map(item => "{item.number}:{item.quantity}")
    outcome = run_command("{washer_options} {typed.join(" ")}")
    expect outcome.exit_code == if missing.is_empty() { 0 } else { 1 }
    expect run_command("{washer_options} {typed.reversed().join(" ")}") == outcome

    printout = Printout.read(outcome.stdout)
    title = if missing.is_empty() { "Order" } else { "INCOMPLETE order" }
    expect printout.heading == "{title} for model W1, serial 150"
    expect printout.items(:to_order) == bought
    expect printout.items(:unresolved) == helpers.as_items(missing)
    printout.check_chains(maker, request, credits)
  })
}

test "what's printed is the order, with the catalog's chains and the right exit code" (seed: u64)
    with scenarios {
  var rng = random.new(seed)
  maker = draw_maker(edit rng)
  check_printout(maker, maker.draw_job(edit rng))
}

// Few jobs are of this kind, so the test above seldom meets one.
test "the printout is as right if a job uses one old kit whole and replaces another" (seed: u64)
    with scenarios {
  var rng = random.new(seed)
  loop {
    maker = draw_maker(edit rng)
    request = maker.draw_job(edit rng)
    if maker.tied_pieces(request).is_empty() { continue }
    check_printout(maker, request)
    break
  }
}

// The test above once drew this job. Each K5 brings a K3 that's used whole, and so ties up the K1
// in it. The four K1 that are asked for share the sixteen that replace K4, so none of those count.
test "a tied-up kit isn't credited if those asked for are shared with an old kit's" with scenarios {
  var maker = Maker {}
  for part in ["GLUE", "P0", "SPECIAL"] { maker.sell_part(part) }
  maker.list_kit("K0", holds: "P0:2 SPECIAL OLD-P1:3")
  maker.list_kit("K1", holds: "OLD-P1 P1:3", is_sold: false)
  maker.list_kit("K2", holds: "P2:2")
  maker.list_kit("K3", holds: "P0:2 P3:3 K1:2", is_sold: false)
  maker.list_kit("K4", holds: "P2:3", is_sold: false)
  maker.list_kit("K5", holds: "K3 P0:2 K2")
  maker.replace_by_kit("K1", by: "K0")
  maker.replace_by_kit("K3", by: "K0")
  maker.replace_by_kit("K4", by: "K1")
  maker.replace_by_kit("P1", by: "K1 GLUE:2")
  maker.replace_by_kit("P2", by: "K5")
  maker.replace_by_kit("P3", by: "K3 GLUE:2")
  maker.replace_by_pieces("A0", by: "P2 P1 K3:2 K4:2")
  maker.replace_by_pieces("OLD-P1", by: "P1")
  maker.replace_by_pieces("STANDARD", by: "SPECIAL")

  request = "STANDARD:7 P0:2 K1:4 K3:7 K2:6 A0:8"
  expect maker.tied_pieces(helpers.parse_items(request)) == Set.of(["K1"])
  expect outcomes.ordered(maker.lines.join("\n"), request) == "GLUE:16 K0:19 K2:2 K5:4"
  check_printout(maker, helpers.parse_items(request))
}
