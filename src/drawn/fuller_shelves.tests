// Checks that stock never keeps a job from the kits that have its gaskets.
import random
import ../catalog { Catalog }
import ../helpers { draw_stock, washer }
import ../items { Item }
import ../order { Order }
import ../outcomes { bought, taken }

// PUMP is replaced by K0, and each kit by the next. They have one pump each, and some have gaskets,
// which can't be ordered. So the most gaskets come from the best boxes, one for each pump.
test "a job is complete if any of the shelf would make it so" (seed: u64) {
  var rng = random.new(seed)
  chain = ["PUMP"] + List.filled_by(4, i => "K{i}")
  for _ in 0..5 {
    var lines = List<Text>(), gaskets = Map.of(chain, number => (number, 0))
    for at in 1..chain.size {
      kit = chain[at]
      gaskets[kit] = rng.below(4)
      extra = if gaskets[kit] > 0 { ", GASKET:{gaskets[kit]}" } else { "" }
      lines.push("kit {kit} | holds PUMP, CLIP-{kit}{extra}")
      lines.push("notice N | {chain[at - 1]} -> {kit} | use up")
    }

    if rng.chance(0.5) { lines.push("part GASKET") }
    stock = draw_stock(edit rng, chain, 3)
    pumps = 1 + rng.below(4)
    at_hand = stock.keys().flat_map(number => List.filled(stock[number], gaskets[number]))
    most = (at_hand + List.filled(pumps, gaskets["K3"])).sorted().last_items(pumps).sum()
    wanted = max(most - rng.below(2), 1)

    catalog = Catalog.parse(lines.join("\n"))
    request = [
      Item { number: "PUMP", quantity: pumps },
      Item { number: "GASKET", quantity: wanted },
    ]
    order = Order.plan_today(catalog, washer(), request, stock, Set.of(["GASKET"]))
    expect order.is_complete() == (most > 0)

    pile = bought(order) + taken(order)
    expect pile.sum(item => item.quantity) >= pumps
    expect pile.sum(item => item.quantity * gaskets[item.number]) >= min(wanted, most)
  }
}
