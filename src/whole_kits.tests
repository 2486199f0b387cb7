// Checks jobs that use some old kits whole and replace others, against a count by hand.
import random
import ./catalog { Catalog }
import ./helpers { Lists, as_items, draw, draw_stock, renumber, washer, written }
import ./items { Item }
import ./order { Order }
import ./outcomes

fn count_of(number: Text, list: [Item]) -> Int {
  list.sum(item => if item.number == number { item.quantity } else { 0 })
}

fn check_old_kits(seed: u64, most_in_stock: Int) {
  var rng = random.new(seed), lines = List<Text>(), boxes: Lists = Map(), along: Lists = Map()
  parts: List<Text> = ["G0", "G1", "G2"]
  old_kits: List<Text> = ["K0", "K1", "K2"]
  for part in parts {
    lines += ["part {part}", "notice N | OLD-{part} -> {part} | use up"]
  }

  for kit in old_kits {
    boxes[kit] = draw(edit rng, parts, 3, 3)
    along[kit] = draw(edit rng, parts, 2, 3)
    named = along[kit].map(item => {
      Item { ..item, number: if rng.chance(0.3) { "OLD-{item.number}" } else { item.number } }
    })

    lines.push("kit {kit} | holds PUMP-{kit}, {written(boxes[kit])} | discontinued")
    lines.push("kit NEW-{kit} | holds PUMP-{kit}")
    lines.push("notice N | {kit} -> NEW-{kit}, {written(named)} | use up")
  }

  service = draw(edit rng, old_kits + parts, 5, 2)
  services = 1 + rng.below(2)
  lines.push("kit SERVICE | holds {written(service)}")
  asked = draw(edit rng, old_kits + old_kits + parts, 6, 5)
  stock = draw_stock(edit rng, old_kits + parts, most_in_stock)

  var expected = Map<Text, Int>(), taken = Map<Text, Int>()
  expected["SERVICE"] = services
  for part in parts {
    var in_boxes = services * count_of(part, service), tied_up = 0, for_replacing = 0
    for kit in old_kits {
      packed = services * count_of(kit, service)
      whole = min(packed + (stock.get(kit) else 0), count_of(kit, asked))
      taken[kit] = max(whole - packed, 0)
      replaced = count_of(kit, asked) - whole
      expected["NEW-{kit}"] = replaced
      in_boxes += (packed + taken[kit]) * count_of(part, boxes[kit])
      tied_up += whole * count_of(part, boxes[kit])
      for_replacing += replaced * count_of(part, along[kit])
    }

    // A part that's asked for may be one in a kit that's asked for, as ever.
    lacking = for_replacing + max(tied_up, count_of(part, asked)) - in_boxes
    taken[part] = min(lacking, stock.get(part) else 0)
    expected[part] = lacking - taken[part]
  }

  job = renumber(edit rng, lines, asked + [Item { number: "SERVICE", quantity: services }])
  catalog = Catalog.parse(job.catalog)
  order = Order.plan_with_stock(catalog, washer(), job.request, stock)
  expect order.is_complete()
  expect outcomes.bought(order) == as_items(expected)
  expect outcomes.taken(order) == as_items(taken)
}

test "each old kit that's replaced gets its own parts, and none is bought needlessly" (seed: u64) {
  check_old_kits(seed, most_in_stock: 0)
}

test "no piece counts twice if old kits and their parts are on the shelf" (seed: u64) {
  check_old_kits(seed, most_in_stock: 3)
}
