// Opens the boxes of orders in which kits are split and replaced again, and counts one part.
import random
import ../catalog { Catalog }
import ../helpers { Lists, closure, draw, draw_stock, renumber, washer, written }
import ../items { Item }
import ../order { Order }
import ../outcomes { bought, taken }
import ../report
import ./printouts { Printout }

data Family { boxes: Lists = Map(), notices: Lists = Map() }

// A is replaced by K0, and each kit may be replaced by later ones. Every kit holds A, so that no
// notice has to be taken at its word.
fn draw_family(edit rng: random.Rng) -> Family {
  kits = List.filled_by(6, i => "K{i}")
  var family = Family { notices: Map.of_pairs([("A", [Item { number: "K0" }])]) }
  for at, kit in kits {
    family.boxes[kit] = [Item { number: "A", quantity: 1 + rng.below(6) }]
    if at == kits.size - 1 or rng.chance(0.2) { continue }
    family.notices[kit] = draw(edit rng, kits[at + 1..].first_items(3), 3, 1 + rng.below(2))
    if rng.chance(0.3) { family.notices[kit].push(Item { number: "GLUE" }) }
  }

  family
}

// Some kits get a few of those that they replace.
fn Family.pack_older_kits(edit self, edit rng: random.Rng) {
  kits = @boxes.keys()
  for kit in kits {
    older = kits.filter(other => other != kit and closure(other, @notices).has(kit))
    if not older.is_empty() and rng.chance(0.4) { @boxes[kit] += draw(edit rng, older, 1, 3) }
  }
}

// Any kit may get any others, in an order that has nothing to do with their ages. It may then
// have A only inside those.
fn Family.pack_any_kits(edit self, edit rng: random.Rng) {
  by_size = rng.sample(@boxes.keys(), @boxes.size)
  for at, kit in by_size {
    if at == 0 or rng.chance(0.7) { continue }
    if rng.chance(0.3) { @boxes[kit].clear() }
    @boxes[kit] += draw(edit rng, by_size[..at], 2, 3)
  }

  @boxes["SERVICE"] = draw(edit rng, by_size, 2, 4)
}

fn Family.drop_lines(edit self, edit rng: random.Rng) {
  for kit in @notices.keys() {
    if kit != "K0" and rng.chance(0.4) { _ = @boxes.swap_remove(kit) }
  }
}

fn Family.lines(self) -> List<Text> {
  ["part GLUE"]
    + @boxes.map((kit, list) => "kit {kit} | holds {written(list)}")
    + @notices.map((number, list) => "notice N | {number} -> {written(list)} | use up")
}

fn Family.catalog(self) -> Catalog { Catalog.parse(@lines().join("\n")) }

fn Family.count(self, pile: [Item]) -> Int {
  pile.sum(item => {
    item.quantity * if item.number == "A" { 1 } else { @count(@boxes.get(item.number) else []) }
  })
}

test "the boxes have enough of a part, however its kit is split and replaced" (seed: u64) {
  var rng = random.new(seed)
  for _ in 0..5 {
    var family = draw_family(edit rng)
    family.pack_older_kits(edit rng)
    catalog = family.catalog()
    quantity = 1 + rng.below(60)
    order = Order.plan(catalog, washer(), [Item { number: "A", quantity }])
    expect order.is_complete() and family.count(bought(order)) >= quantity
  }
}

test "a part gets what the fewest old kits would that bring enough of it" (seed: u64) {
  var rng = random.new(seed)
  family = draw_family(edit rng)
  catalog = family.catalog()
  quantity = 1 + rng.below(30)

  var pile = List<Item>(), old_kits = 0
  while family.count(pile) < quantity {
    old_kits += 1
    pile = bought(Order.plan(catalog, washer(), [Item { number: "K0", quantity: old_kits }]))
  }

  expect bought(Order.plan(catalog, washer(), [Item { number: "A", quantity }])) == pile
}

test "an order is complete just if its boxes have enough, however the kits are packed" (seed: u64) {
  var rng = random.new(seed)
  for _ in 0..5 {
    var family = draw_family(edit rng)
    family.pack_any_kits(edit rng)
    catalog = family.catalog()
    quantity = 1 + rng.below(60)
    request =
      [Item { number: "A", quantity }] + draw(edit rng, ["SERVICE", "K{rng.below(6)}"], 2, 3)
    order = Order.plan(catalog, washer(), request)
    in_boxes = family.count(bought(order))
    expect order.is_complete() == (in_boxes >= quantity)
    expect order.is_complete()
      or report.render(order).contains("the boxes hold {in_boxes} of the {quantity} that")
  }
}

test "no step shows more than its notice gives, however kits are packed or numbered" (seed: u64) {
  var rng = random.new(seed)
  for _ in 0..5 {
    var family = draw_family(edit rng)
    family.pack_any_kits(edit rng)
    request = [Item { number: "A", quantity: 1 + rng.below(60) }, Item { number: "SERVICE" }]
    job = renumber(edit rng, family.lines(), request)
    catalog = Catalog.parse(job.catalog)
    order = Order.plan(catalog, washer(), job.request)
    Printout.read(report.render(order))
      .check_quantities(
        gives: (from, to) => catalog.notices_for(from)[0].replacements.sum(item => {
          if order.routes.newest(item.number) == order.routes.newest(to) {
            item.quantity
          } else {
            0
          }
        }),
        passed_on: (from, to) => order.ledger[to].demands.sum(demand => {
          if demand.from == from { demand.need.quantity } else { 0 }
        }),
      )
  }
}

test "a complete order has enough even if an old kit on the way has no line" (seed: u64) {
  var rng = random.new(seed), family = draw_family(edit rng)
  family.drop_lines(edit rng)
  catalog = family.catalog()
  quantity = 1 + rng.below(60)
  order = Order.plan(catalog, washer(), [Item { number: "A", quantity }])
  expect order.is_complete() == (family.count(bought(order)) >= quantity)
}

test "with stock, a complete order stays so, and its boxes have enough" (seed: u64) {
  var rng = random.new(seed)
  for layout in 0..3 {
    var family = draw_family(edit rng)
    match layout {
      0 => family.pack_older_kits(edit rng)
      1 => family.pack_any_kits(edit rng)
      else => family.drop_lines(edit rng)
    }

    catalog = family.catalog()
    quantity = 1 + rng.below(40)
    var request: List<Item> = [Item { number: "A", quantity }]
    if rng.chance(0.5) { request += draw(edit rng, family.boxes.keys(), 2, 3) }
    stock = draw_stock(edit rng, family.boxes.keys() + family.notices.keys() + ["GLUE"], 4)
    order = Order.plan_with_stock(catalog, washer(), request, stock)
    if order.is_complete() {
      expect family.count(bought(order) + taken(order)) >= quantity
    } else {
      expect not Order.plan(catalog, washer(), request).is_complete()
    }
  }
}

// Kits that don't have A go along with those that do, and are replaced by those in turn. Whatever
// has A is replaced by at least one kit that has it, so no notice has to be taken at its word.
fn draw_with_clips(edit rng: random.Rng) -> Family {
  var family = Family {}
  family.boxes["CLIPS"] = [Item { number: "CLIP" }]
  kits = List.filled_by(3, i => "K{i}")
  by_size = rng.sample(kits, kits.size)
  for at, kit in by_size {
    family.boxes[kit] = if at > 0 and rng.chance(0.7) {
      draw(edit rng, by_size[..at], 1, 1)
    } else {
      [Item { number: "A", quantity: 1 + rng.below(3) }]
    }

    if rng.chance(0.5) { family.boxes[kit].push(Item { number: "CLIPS" }) }
  }

  family.notices["A"] = [Item { number: "K0" }]
  family.notices["K0"] = draw(edit rng, kits[1..], 1, 1)
  if rng.chance(0.5) { family.notices["K1"] = [Item { number: "K2" }] }
  family.notices["CLIPS"] = draw(edit rng, kits[1..], 3, 1)
  family.notices[["A", "K0"][rng.below(2)]].push(Item { number: "CLIPS" })
  family
}

// Orders some of A, with a drawn shelf half of the time, and returns all the boxes if it's
// complete.
fn Family.complete_pile(self, edit rng: random.Rng, quantity: Int) -> List<Item>? {
  catalog = @catalog()
  stock = draw_stock(edit rng, @boxes.keys(), 4 * rng.below(2))
  order = Order.plan_with_stock(catalog, washer(), [Item { number: "A", quantity }], stock)
  if not order.is_complete() { return none }
  bought(order) + taken(order)
}

test "a complete order has enough of a part, whatever kits go along with it" (seed: u64) {
  var rng = random.new(seed)
  for _ in 0..20 {
    family = draw_with_clips(edit rng)
    quantity = 1 + rng.below(9)
    pile = family.complete_pile(edit rng, quantity) else continue
    expect family.count(pile) >= quantity
  }
}

test "if no kit has the part, each one takes a box, even if the boxes hold each other" (seed: u64) {
  var rng = random.new(seed), family = Family {}
  chain = ["A"] + List.filled_by(4, i => "K{i}")
  for at in 1..chain.size {
    family.notices[chain[at - 1]] = [Item { number: chain[at] }]
    family.boxes[chain[at]] = [Item { number: "CLIP-{at}" }]
    if rng.chance(0.5) and rng.choice(chain[at + 1..]) is some(later) {
      family.boxes[chain[at]].push(Item { number: later })
    }
  }

  quantity = 1 + rng.below(9)
  expect family.complete_pile(edit rng, quantity)?.sum(item => item.quantity) == quantity
}
