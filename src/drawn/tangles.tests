// Checks what must hold in any catalog, however its kits hold and replace each other.
import random
import ../catalog { Catalog }
import ../drafts { is_sold_kit }
import ../helpers { draw, draw_stock, for_washer, renumber, washer, written }
import ../items { Count, Item, Number }
import ../kits { Kits }
import ../ledger { KitCounts, Picks, tally }
import ../notices { Machine }
import ../order { Order }
import ../report { render }
import ../routes { Routes }
import ../serials { Serial }
import ../stock { Stock }

// Any number may be a kit, and may be replaced by any of the later ones.
fn draw_tangle(edit rng: random.Rng, numbers: [Text]) -> Text {
  by_size = rng.sample(numbers, numbers.size)
  var lines = List<Text>()
  for at, number in by_size {
    if at > 1 and rng.chance(0.8) {
      lines.push("kit {number} | holds {written(draw(edit rng, by_size[..at], 4, 4))}")
    } else if rng.chance(0.5) {
      lines.push("part {number}")
    }
  }

  for at, number in numbers[..numbers.size - 1] {
    if rng.chance(0.3) { continue }
    most = if rng.chance(0.3) { 2 } else { 1 }
    lines.push("notice N | {number} -> {written(draw(edit rng, numbers[at + 1..], most, most))}")
  }

  lines.join("\n")
}

// The search for the fewest kits relies on this.
test "one more kit never leaves the job shorter of anything at the end of a chain" (seed: u64) {
  var rng = random.new(seed)
  numbers = List.filled_by(8, i => "N{i}")
  for _ in 0..5 {
    catalog = Catalog.parse(draw_tangle(edit rng, numbers))
    request = draw(edit rng, numbers, 5, 9)
    routes = Routes.find(catalog, washer(), numbers)
    kits = Kits.unpack(routes)
    sold = numbers.filter(number => is_sold_kit(number, routes))
    var counts: KitCounts = Map()
    for _ in 0..5 {
      before = tally(request, routes, kits, Picks { ordered: counts })
      counts.get_or_insert(rng.choice(sold) else break, 0) += 1
      for number, entry in tally(request, routes, kits, Picks { ordered: counts }) {
        if routes.by_number[number] is :replaced(_, _) { continue }
        expect entry.shortfall() <= (before.get(number)?.shortfall() else 0)
      }
    }
  }
}

fn with_use_up(edit rng: random.Rng, catalog_text: Str) -> Catalog {
  var text = ""
  for line in catalog_text.lines() {
    text.add(
      if line.starts_with("notice") and rng.chance(0.9) { "{line} | use up\n" } else { "{line}\n" }
    )
  }

  Catalog.parse(text)
}

test "in any tangle, stock leaves nothing shorter, and no loose part is taken in vain" (seed: u64) {
  var rng = random.new(seed)
  numbers = List.filled_by(8, i => "N{i}")
  for _ in 0..5 {
    catalog = with_use_up(edit rng, draw_tangle(edit rng, numbers))
    request = draw(edit rng, numbers, 5, 9)
    bare = Order.plan(catalog, washer(), request)
    order = Order.plan_with_stock(catalog, washer(), request, draw_stock(edit rng, numbers, 6))
    expect order.is_complete() or not bare.is_complete()
    expect order.unresolved().all(number => order.shortfall(number) <= bare.shortfall(number))

    printed = render(order)
    for number, lot in order.taken {
      expect printed.contains("\n  {lot.count} x {number}\n")
      expect order.routes.is_kit(lot.counted_at)
        or order.ledger.get(lot.counted_at)?.from_shelf == order.picks.count_taken(lot.counted_at)
    }
  }
}

test "if a job's order is already on the shelf, nothing is bought" (seed: u64) {
  var rng = random.new(seed)
  numbers = List.filled_by(8, i => "N{i}")
  for _ in 0..5 {
    catalog = with_use_up(edit rng, draw_tangle(edit rng, numbers))
    request = draw(edit rng, numbers, 5, 9)
    bare = Order.plan(catalog, washer(), request)
    delivered: Stock = Map.of(bare.lines(), number => (number, bare.quantity(number)))
    expect Order.plan_with_stock(catalog, washer(), request, delivered).lines().is_empty()
  }
}

test "a back order changes nothing if its number wouldn't have been ordered" (seed: u64) {
  var rng = random.new(seed)
  numbers = List.filled_by(8, i => "N{i}")
  for most_in_stock in [0, 0, 3, 9] {
    catalog = with_use_up(edit rng, draw_tangle(edit rng, numbers))
    request = draw(edit rng, numbers, 5, 9)
    stock = draw_stock(edit rng, numbers, most_in_stock)
    listed = rng.sample(numbers, rng.below(3))
    var unneeded = numbers.filter(_ => rng.chance(0.7))
    for subset in [listed[..0], listed.first_items(1), listed.last_items(1), listed[..]] {
      order = Order.plan_today(catalog, washer(), request, stock, Set.of(subset))
      unneeded.retain(number => order.quantity(number) == 0)
    }

    expect render(Order.plan_today(catalog, washer(), request, stock, Set.of(listed + unneeded)))
      == render(Order.plan_today(catalog, washer(), request, stock, Set.of(listed)))
  }
}

test "repeating notices for some machines changes nothing that's printed" (seed: u64) {
  var rng = random.new(seed)
  numbers = List.filled_by(8, i => "N{i}")
  for _ in 0..5 {
    plain = draw_tangle(edit rng, numbers)
    var repeated = copy plain
    for line in plain.lines() {
      if not line.starts_with("notice") or rng.chance(0.3) { continue }
      repeated.add("\n{line} | {for_washer(edit rng)}")
    }

    request = draw(edit rng, numbers, 5, 9)
    expect render(Order.plan(Catalog.parse(repeated), washer(), request))
      == render(Order.plan(Catalog.parse(plain), washer(), request))
  }
}

// What's lacking at the ends of the chains, if those kits are ordered.
fn lacking(catalog_text: Str, request: [Item], counts: KitCounts) -> Map<Number, Count> {
  catalog = Catalog.parse(catalog_text)
  routes = Routes.find(catalog, washer(), request.map(item => item.number))
  ends = tally(request, routes, Kits.unpack(routes), Picks { ordered: counts })
    .filter((number, _) => routes.by_number[number] is not :replaced(_, _))
  Map.of(ends.keys(), number => (number, ends[number].shortfall()))
}

// Whole orders aren't compared, since a tie between two kits may fall either way.
test "quantities are as if each kit's newest number had been written throughout" (seed: u64) {
  var rng = random.new(seed)
  numbers = List.filled_by(8, i => "N{i}")
  for _ in 0..3 {
    plain = draw_tangle(edit rng, numbers)
    request = draw(edit rng, numbers, 5, 9)
    renumbered = renumber(edit rng, plain.lines().map(line => "{line}"), request)
    catalog = Catalog.parse(renumbered.catalog)
    counts = Order.plan(catalog, washer(), renumbered.request).picks.ordered
    for tried in [counts, Map()] {
      expect lacking(renumbered.catalog, renumbered.request, tried)
        == lacking(plain, request, tried)
    }
  }
}

// Limits some notices to the `real` machine, and orders for it and for the washer in its place.
fn check_warning(seed: u64, real: Machine, limit: Str, warning: Str) {
  var rng = random.new(seed)
  numbers = List.filled_by(8, i => "N{i}")
  for _ in 0..5 {
    var lines = List<Text>()
    for line in draw_tangle(edit rng, numbers).lines() {
      is_limited = line.starts_with("notice") and rng.chance(0.3)
      lines.push(if is_limited { "{line} | {limit}" } else { "{line}" })
    }

    catalog = Catalog.parse(lines.join("\n"))
    request = draw(edit rng, numbers, 3, 9)
    right = render(Order.plan(catalog, real, request))
    mistyped = render(Order.plan(catalog, washer(), request))
    expect not right.contains(warning)
    expect mistyped.contains(warning)
      or mistyped == right.replace("{real.model}, serial {real.serial.text}", "W1, serial 150")
  }
}

test "if leaving the letter off a serial changes the order, there's a warning" (seed: u64) {
  lettered = Machine { ..washer(), serial: Serial.parse("C150") else panic("serial") }
  check_warning(seed, lettered, "serials C100..", "Check the serial")
}

test "if a model that no notice names changes the order, there's a warning" (seed: u64) {
  check_warning(seed, Machine { ..washer(), model: "W10" }, "models W10", "Check the model")
}
