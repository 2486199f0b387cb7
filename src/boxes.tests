// Opens the boxes of generated orders, to check the rules in NOTES.md.
import random
import ./catalog { Catalog }
import ./helpers { renumber, washer }
import ./items { Item }
import ./makers { Maker, draw_maker }
import ./order { Order }

fn check_order(maker: Maker, request: [Item], order: Order) {
  bought = order.lines().map(number => Item { number, quantity: order.quantity(number) })

  // Rules 5 and 7. All that's lacking is reported, and is something that nobody could order.
  missing = maker.lacking(request, bought)
  if not maker.tied_pieces(request).is_empty() {
    expect missing.all((number, count) => {
      order.unresolved().has(number) and order.shortfall(number) >= count
    })

    return
  }

  expect missing == Map.of(order.unresolved(), number => (number, Int(order.shortfall(number))))
  expect order.shortages.is_empty()
  expect not missing.any((number, _) => {
    maker.sold_loose.has(number) or maker.kit_for.has(number) or maker.boxes.has(number)
  })

  // Rule 3.
  kits = bought.filter(item => maker.boxes.has(item.number))
  loose = bought.filter(item => not kits.has(item) and item.number != "GLUE")
  expect Map.of(loose, item => (item.number, Int(item.quantity)))
    == maker.lacking(request, kits).filter((number, _) => maker.sold_loose.has(number))

  // Rule 4. Without any one kit, the job lacks more of something that isn't sold loose.
  for kit in kits {
    fewer = kits.filter(other => other != kit)
      + List.filled(kit.quantity - 1, Item { number: kit.number })
    expect maker.lacking(request, fewer).any((number, count) => {
      not maker.sold_loose.has(number) and count > (missing.get(number) else 0)
    })
  }
}

test "the boxes have all that the job needs, and no kit to spare" (seed: u64) {
  var rng = random.new(seed)
  for _ in 0..10 {
    maker = draw_maker(edit rng)
    catalog = Catalog.parse(maker.lines.join("\n"))
    for _ in 0..4 {
      request = maker.draw_job(edit rng)
      check_order(maker, request, Order.plan(catalog, washer(), request))
    }
  }
}

// The model knows only the newest numbers.
test "giving kits new numbers never leaves the boxes short, or buys anything twice" (seed: u64) {
  var rng = random.new(seed)
  for _ in 0..5 {
    maker = draw_maker(edit rng)
    request = maker.draw_job(edit rng)
    renumbered = renumber(edit rng, maker.lines, request)
    catalog = Catalog.parse(renumbered.catalog)
    check_order(maker, request, Order.plan(catalog, washer(), renumbered.request))
  }
}
