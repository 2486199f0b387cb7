// Checks orders from generated catalogs against slow models, which share no code with the program.
import random
import ../catalog { Catalog }
import ../helpers { draw_stock, washer, written }
import ../items { Item }
import ../order { Order }
import ../outcomes
import ../report

// What was ordered and what was left unresolved, each with a number once for every piece.
data Outcome { bought: List<Text> = [], missing: List<Text> = [] }

fn resolve(lines: [Text], asked: [Text]) -> Outcome {
  catalog = Catalog.parse(lines.join("\n"))
  outcome_of(Order.plan(catalog, washer(), asked.map(number => Item { number })))
}

fn outcome_of(order: Order) -> Outcome {
  printed = report.render(order)
  for number in order.lines() {
    expect printed.contains("\n  {order.quantity(number)} x {number}\n")
  }

  Outcome {
    bought: as_pieces(outcomes.bought(order)),
    missing: as_pieces(outcomes.reported(order)),
  }
}

fn as_pieces(list: [Item]) -> List<Text> {
  list.flat_map(item => List.filled(item.quantity, item.number))
}

// The models handle one piece at a time, so a number is there once for each.
fn draw_pieces(edit rng: random.Rng, names: [Text], most: Int) -> List<Text> {
  var pieces = List<Text>()
  for _ in 0..=rng.below(most) { pieces.push(names[rng.below(names.size)]) }
  pieces
}

fn counted(pieces: [Text]) -> List<Item> {
  Set.of(pieces).map(number => Item { number, quantity: count_of(number, pieces) })
}

fn count_of(number: Text, pieces: [Text]) -> Int { pieces.count(piece => piece == number) }

fn is_in_loop(start: Text, fitting: Map<Text, List<Text>>) -> Bool {
  var reached = Set.of(fitting.get(start) else [])
  for _ in 0..fitting.size {
    for number in reached.keys() { reached.extend(fitting.get(number) else []) }
  }

  reached.has(start)
}

test "without kits, the order is what following one piece at a time gives" (seed: u64) {
  var rng = random.new(seed), lines = List<Text>()
  var sold = Set<Text>(), fitting = Map<Text, List<Text>>()
  names = List.filled_by(8, i => "P{i}")
  for name in names {
    if rng.below(3) > 0 {
      sold.add(name)
      lines.push("part {name}")
    }

    other = ["models W2", "serials ..149", "models W1 | serials 151.."][rng.below(3)]
    elsewhere = draw_pieces(edit rng, names, 2)
    lines.push("notice X | {name} -> {written(counted(elsewhere))} | {other}")
    if rng.below(2) == 0 {
      fitting[name] = draw_pieces(edit rng, names, 3)
      scope = ["", "| models W2, W1", "| serials 150..150"][rng.below(3)]
      lines.push("notice N | {name} -> {written(counted(fitting[name]))} {scope}")
    }
  }

  asked = draw_pieces(edit rng, names, 4)
  var expected = Outcome {}, waiting = copy asked
  while waiting.pop() is some(piece) {
    if is_in_loop(piece, fitting) {
      expected.missing.push(piece)
    } else if fitting.has(piece) {
      waiting.extend(fitting[piece])
    } else if sold.has(piece) {
      expected.bought.push(piece)
    } else {
      expected.missing.push(piece)
    }
  }

  expected.bought.sort()
  expected.missing.sort()
  expect resolve(lines, asked) == expected
}

fn is_usable(number: Text, fitting: Map<Text, List<Text>>, use_up: Set<Text>) -> Bool {
  next = fitting.get(number) else return true
  use_up.has(number)
    and not is_in_loop(number, fitting)
    and next.all(later => is_usable(later, fitting, use_up))
}

// A number, and those that it's swapped for in turn, up to one that another is swapped for too.
fn swaps(number: Text, fitting: Map<Text, List<Text>>) -> List<Text> {
  some([next]) = fitting.get(number) else return [number]
  if fitting.any((other, pieces) => other != number and pieces == [next]) { return [number] }
  [number] + swaps(next, fitting)
}

fn check_each_piece(seed: u64, back_orders: Int) {
  var rng = random.new(seed), lines = List<Text>()
  var sold = Set<Text>(), use_up = Set<Text>(), fitting = Map<Text, List<Text>>()
  names = rng.sample(List.filled_by(9, i => "P{i}"), 9)
  for at, name in names {
    if rng.chance(0.7) {
      sold.add(name)
      lines.push("part {name}")
    }

    if at == 0 or rng.chance(0.2) { continue }
    fitting[name] = draw_pieces(edit rng, if rng.chance(0.1) { names[..] } else { names[..at] }, 2)
    if rng.chance(0.8) { use_up.add(name) }
    (winner, loser) = if use_up.has(name) { ("| use up", "") } else { ("", "| use up") }
    lines.push("notice N | {name} -> {written(counted(fitting[name]))} | models W1 {winner}")
    lines.push("notice X | {name} -> {written(counted(fitting[name]))} {loser}")
  }

  stock = draw_stock(edit rng, names, 3)
  usable = names.filter(name => is_usable(name, fitting, use_up)).sorted()
  asked = draw_pieces(edit rng, names, 8)
  listed = Set.of(rng.sample(names, back_orders))
  var expected = Outcome {}, taken = List<Text>(), refused = Set<Text>(), waiting = copy asked
  while waiting.pop() is some(piece) {
    if (stock.get(piece) else 0) > 0 and not usable.has(piece) { refused.add(piece) }
    at_hand = usable.filter(name => {
      swaps(name, fitting).last() == piece and count_of(name, taken) < (stock.get(name) else 0)
    })

    if at_hand.min_by(name => -swaps(name, fitting).size) is some(oldest) {
      taken.push(oldest)
    } else if fitting.has(piece) and not is_in_loop(piece, fitting) {
      waiting.extend(fitting[piece])
    } else if sold.has(piece) and not fitting.has(piece) and not listed.has(piece) {
      expected.bought.push(piece)
    } else {
      expected.missing.push(piece)
    }
  }

  catalog = Catalog.parse(lines.join("\n"))
  order = Order.plan_today(catalog, washer(), asked.map(number => Item { number }), stock, listed)
  expect outcome_of(order)
    == Outcome { bought: expected.bought.sorted(), missing: expected.missing.sorted() }
  expect as_pieces(outcomes.taken(order)) == taken.sorted()
  expect order.unusable() == refused.keys().sorted()
}

test "without kits, what's taken is what going to the shelf for each piece gives" (seed: u64) {
  check_each_piece(seed, back_orders: 0)
}

test "without kits, a piece on back order is missing just if it would be bought" (seed: u64) {
  check_each_piece(seed, back_orders: 5)
}

// Opens every box, and the boxes inside those.
fn unboxed(pieces: [Text], boxes: Map<Text, List<Text>>) -> List<Text> {
  var loose = List<Text>(), waiting = copy pieces
  while waiting.pop() is some(piece) {
    if boxes.has(piece) { waiting.extend(boxes[piece]) } else { loose.push(piece) }
  }

  loose
}

fn lacking(needed: [Text], delivered: [Text]) -> List<Text> {
  var left = needed.sorted()
  for piece in delivered {
    if left.find(piece) is some(at) { _ = left.remove(at) }
  }

  left
}

// The number that a kit had `age` renumberings ago.
fn aged(kit: Text, age: Int) -> Text { "WAS-".repeat(age) + kit }

// Each kit has had `renumberings` earlier numbers, which have notices but no lines of their own.
fn check_boxes(seed: u64, renumberings: Int) {
  var rng = random.new(seed), lines = List<Text>(), boxes = Map<Text, List<Text>>()
  parts = List.filled_by(6, i => "P{i}")
  for i in 0..4 {
    inside = draw_pieces(edit rng, parts + boxes.keys(), 5)
    listed = inside.map(piece => if parts.has(piece) and rng.below(3) == 0 {
      "OLD-{piece}"
    } else {
      piece
    })

    lines.push("kit K{i} | holds {written(counted(listed))}")
    boxes["K{i}"] = inside
    for age in 0..renumberings {
      lines.push("notice K | {aged("K{i}", age + 1)} -> {aged("K{i}", age)}")
    }
  }

  // Each part is replaced by a kit that holds it, or is sold loose, or can't be ordered.
  var sold_loose = Set<Text>()
  for part in parts {
    lines.push("notice R | OLD-{part} -> {part}")
    holders = boxes.keys().filter(kit => unboxed([kit], boxes).has(part))
    if rng.below(3) > 0 and rng.choice(holders) is some(kit) {
      lines.push("notice N | {part} -> {aged(kit, rng.below(renumberings + 1))}")
    } else if rng.below(3) > 0 {
      sold_loose.add(part)
      lines.push("part {part}")
    }
  }

  needed = draw_pieces(edit rng, parts, 12)
  var asked = needed.map(part => if rng.below(2) == 0 { "OLD-{part}" } else { part })
  outcome = resolve(lines, asked)
  expect lacking(needed, unboxed(outcome.bought, boxes)) == outcome.missing
  expect not outcome.missing.any(
    part => sold_loose.has(part) or lines.any(line => line.contains("| {part} ->"))
  )

  for at in 0..outcome.bought.size {
    fewer = outcome.bought[..at] + outcome.bought[at + 1..]
    expect lacking(needed, unboxed(fewer, boxes)).size > outcome.missing.size
  }

  rng.shuffle(edit asked)
  rng.shuffle(edit lines)
  expect resolve(lines, asked) == outcome
}

test "when the boxes are opened, the job has its parts, and nothing was bought twice" (seed: u64) {
  check_boxes(seed, renumberings: 0)
}

test "the boxes have the job's parts, once each, if the kits had other numbers" (seed: u64) {
  check_boxes(seed, renumberings: each(1, 3))
}
