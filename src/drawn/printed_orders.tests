// Runs the command on drawn catalogs, and checks all that it prints.
import random
import server/scenarios { run_command }
import ../catalog { Catalog }
import ../helpers { as_items, parse_items, washer }
import ../items { Item }
import ../main { washer_options, with_catalog }
import ../order { Order }
import ../outcomes
import ./makers { Maker, draw_maker }
import ./printouts { Printout }

fn check_printout(maker: Maker, request: [Item]) {
  catalog = Catalog.parse(maker.lines.join("\n"))
  order = Order.plan(catalog, washer(), request)
  bought = outcomes.bought(order)
  var missing = maker.lacking(request, bought)

  // The model may lack too few of just these. Their chains are still checked, step by step.
  tied = maker.tied_pieces(request).keys().filter(piece => order.ledger.has(piece))
  credits = Map.of(tied, piece => (piece, Int(order.ledger[piece].in_kits)))
  for piece in tied {
    if order.unresolved().has(piece) {
      expect order.shortfall(piece) >= (missing.get(piece) else 0)
      missing[piece] = order.shortfall(piece)
    } else if order.shortages.get(piece) is some(shortage) {
      missing[piece] = shortage.needed - shortage.in_boxes
    }
  }

  with_catalog(maker.lines.join("\n"), () => {
    typed = request.map(item => "{item.number}:{item.quantity}")
    outcome = run_command("{washer_options} {typed.join(" ")}")
    expect outcome.exit_code == if missing.is_empty() { 0 } else { 1 }
    expect run_command("{washer_options} {typed.reversed().join(" ")}") == outcome

    printout = Printout.read(outcome.stdout)
    title = if missing.is_empty() { "Order" } else { "INCOMPLETE order" }
    expect printout.heading == "{title} for model W1, serial 150"
    expect printout.items(:to_order) == bought
    expect printout.items(:unresolved) == as_items(missing)
    printout.check_chains(maker, request, credits)
  })
}

test "what's printed is the order, with the catalog's chains and the right exit code" (seed: u64)
    with scenarios {
  var rng = random.new(seed)
  maker = draw_maker(edit rng)
  check_printout(maker, maker.draw_job(edit rng))
}

// Few jobs are of this kind, so the test above seldom meets one.
test "the printout is right if a job uses one old kit whole and replaces another" (seed: u64)
    with scenarios {
  var rng = random.new(seed)
  loop {
    maker = draw_maker(edit rng)
    request = maker.draw_job(edit rng)
    if maker.tied_pieces(request).is_empty() { continue }
    check_printout(maker, request)
    break
  }
}

// The test above once drew this job. Each K5 brings a K3 that's used whole, and so ties up the K1
// in it. The four K1 that are asked for share the sixteen that replace K4, so none of those count.
test "a tied-up kit isn't credited if those asked for are shared with an old kit's" with scenarios {
  var maker = Maker {}
  for part in ["GLUE", "P0", "SPECIAL"] { maker.sell_part(part) }
  maker.list_kit("K0", holds: "P0:2 SPECIAL OLD-P1:3")
  maker.list_kit("K1", holds: "OLD-P1 P1:3", is_sold: false)
  maker.list_kit("K2", holds: "P2:2")
  maker.list_kit("K3", holds: "P0:2 P3:3 K1:2", is_sold: false)
  maker.list_kit("K4", holds: "P2:3", is_sold: false)
  maker.list_kit("K5", holds: "K3 P0:2 K2")
  maker.replace_by_kit("K1", by: "K0")
  maker.replace_by_kit("K3", by: "K0")
  maker.replace_by_kit("K4", by: "K1")
  maker.replace_by_kit("P1", by: "K1 GLUE:2")
  maker.replace_by_kit("P2", by: "K5")
  maker.replace_by_kit("P3", by: "K3 GLUE:2")
  maker.replace_by_pieces("A0", by: "P2 P1 K3:2 K4:2")
  maker.replace_by_pieces("OLD-P1", by: "P1")
  maker.replace_by_pieces("STANDARD", by: "SPECIAL")

  request = "STANDARD:7 P0:2 K1:4 K3:7 K2:6 A0:8"
  expect maker.tied_pieces(parse_items(request)) == Set.of(["K1"])
  expect outcomes.ordered(maker.lines.join("\n"), request) == "GLUE:16 K0:19 K2:2 K5:4"
  check_printout(maker, parse_items(request))
}
