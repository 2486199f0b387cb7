// Opens the boxes of generated orders, to check the rules in NOTES.md.
import random
import ../catalog { Catalog }
import ../helpers { draw_stock, renumber, washer }
import ../items { Item, Quantity }
import ../order { Order }
import ../outcomes
import ../report
import ../stock { Stock }
import ./makers { Maker, draw_maker }
import ./printouts { Printout }

fn check_order(maker: Maker, request: [Item], order: Order) {
  bought = outcomes.bought(order)

  // Rule 5. All that's lacking is reported, and is something that nobody could order.
  missing = maker.lacking(request, bought)
  if not maker.tied_pieces(request).is_empty() {
    expect missing.all((number, count) => {
      order.unresolved().has(number) and order.shortfall(number) >= count
    })

    return
  }

  expect missing == Map.of(order.unresolved(), number => (number, Int(order.shortfall(number))))
  expect order.shortages.is_empty()
  expect not missing.any((number, _) => {
    maker.sold_loose.has(number) or maker.kit_for.has(number) or maker.boxes.has(number)
  })

  // Rule 3.
  kits = bought.filter(item => maker.boxes.has(item.number))
  loose = bought.filter(item => not kits.has(item) and item.number != "GLUE")
  expect Map.of(loose, item => (item.number, Int(item.quantity)))
    == maker.lacking(request, kits).filter((number, _) => maker.sold_loose.has(number))

  // Rule 4. Without any one kit, the job lacks more of something that isn't sold loose.
  for kit in kits {
    fewer = kits.filter(other => other != kit)
      + List.filled(kit.quantity - 1, Item { number: kit.number })
    expect maker.lacking(request, fewer).any((number, count) => {
      not maker.sold_loose.has(number) and count > (missing.get(number) else 0)
    })
  }
}

test "the boxes have all that the job needs, and no kit to spare" (seed: u64) {
  var rng = random.new(seed)
  for _ in 0..10 {
    maker = draw_maker(edit rng)
    catalog = Catalog.parse(maker.lines.join("\n"))
    for _ in 0..4 {
      request = maker.draw_job(edit rng)
      check_order(maker, request, Order.plan(catalog, washer(), request))
    }
  }
}

// The model knows only the newest numbers.
test "giving kits new numbers never leaves the boxes short, or buys anything twice" (seed: u64) {
  var rng = random.new(seed)
  for _ in 0..5 {
    maker = draw_maker(edit rng)
    request = maker.draw_job(edit rng)
    renumbered = renumber(edit rng, maker.lines, request)
    catalog = Catalog.parse(renumbered.catalog)
    check_order(maker, request, Order.plan(catalog, washer(), renumbered.request))
  }
}

fn with_one_fewer(pile: [Item], at: Int) -> List<Item> {
  pile[..at] + List.filled(pile[at].quantity - 1, Item { number: pile[at].number }) + pile[at + 1..]
}

fn check_with_stock(maker: Maker, request: [Item], in_stock: Stock, order: Order) {
  bought = outcomes.bought(order)
  taken = outcomes.taken(order)
  pile = bought + taken

  // Rule 8.
  expect taken.all(item => item.quantity <= in_stock[item.number] and maker.is_usable(item.number))

  // Rule 5.
  missing = maker.lacking(request, pile)
  reported = Map.of(order.unresolved(), number => (number, Int(order.shortfall(number))))
  expect missing.all((number, count) => count <= (reported.get(number) else 0))
  if not maker.tied_pieces(request, in_stock.keys()).is_empty() { return }
  expect missing == reported and order.shortages.is_empty()

  // Nothing is spare. The model doesn't count glue, so it lets off whatever may save some.
  for at, item in pile {
    if (at >= bought.size and maker.may_save_glue(item.number)) or item.number == "GLUE" {
      continue
    }

    fewer = with_one_fewer(pile, at)
    expect maker.lacking(request, fewer) != missing

    // Nor could the loose parts that are left on the shelf, or the same kit, save buying it.
    if at >= bought.size { continue }
    left = in_stock.filter_map((number, count) => {
      if not maker.is_usable(number) or (maker.boxes.has(number) and number != item.number) {
        return none
      }

      Item { number, quantity: try Quantity.of(count - (order.taken.get(number)?.count else 0)) }
    })

    expect maker.lacking(request, fewer + left) != missing
  }
}

test "what's taken and what's bought cover the job, with nothing to spare" (seed: u64) {
  var rng = random.new(seed)
  for _ in 0..3 {
    var maker = draw_maker(edit rng)
    maker.allow_old_stock(edit rng)
    catalog = Catalog.parse(maker.lines.join("\n"))
    for _ in 0..3 {
      request = maker.draw_job(edit rng)
      in_stock = draw_stock(edit rng, maker.numbers(), 1 + rng.below(6))
      order = Order.plan_with_stock(catalog, washer(), request, in_stock)
      check_with_stock(maker, request, in_stock, order)
    }
  }
}

fn check_with_back_orders(maker: Maker, request: [Item], in_stock: Stock, order: Order) {
  bought = outcomes.bought(order)
  reported = outcomes.reported(order)
  pile = bought + outcomes.taken(order)

  // Rule 2.
  expect not bought.any(item => maker.back_orders.has(item.number))

  // Rule 5. What's reported would fill the job, and is something that nobody could order today.
  expect maker.lacking(request, pile + reported).is_empty()
  expect reported.all(item => maker.back_orders.has(item.number) or maker.faults.has(item.number))

  // Rule 5 again. Nothing comes in a kit that isn't there.
  missing = maker.lacking(request, pile)
  expect missing.is_empty() or not order.is_complete()
  expect missing.all((number, count) => {
    maker.kit_for.has(number)
      or reported.any(item => item.number == number and item.quantity >= count)
  })

  if not maker.tied_pieces(request, in_stock.keys()).is_empty() { return }
  expect order.is_complete() == missing.is_empty()

  // Rules 3 and 4.
  for at, item in bought {
    expect item.number == "GLUE" or maker.lacking(request, with_one_fewer(pile, at)) != missing
  }

  // The reader of printouts doesn't know the shelf's sections.
  if not in_stock.is_empty() { return }
  printout = Printout.read(report.render(order))
  expect printout.items(:to_order) == bought and printout.items(:unresolved) == reported
  printout.check_chains(maker, request, Map())
}

test "with back orders, what the boxes lack is reported, and nothing spare is bought" (seed: u64) {
  var rng = random.new(seed), maker = draw_maker(edit rng)
  maker.allow_old_stock(edit rng)
  catalog = Catalog.parse(maker.lines.join("\n"))
  for _ in 0..3 {
    listed = maker.run_out(edit rng)
    request = maker.draw_job(edit rng)
    bare = Order.plan_today(catalog, washer(), request, Map(), listed)
    check_with_back_orders(maker, request, Map(), bare)

    in_stock = draw_stock(edit rng, maker.numbers(), 1 + rng.below(6))
    order = Order.plan_today(catalog, washer(), request, in_stock, listed)
    check_with_back_orders(maker, request, in_stock, order)
    expect order.is_complete() or not bare.is_complete()
  }
}
