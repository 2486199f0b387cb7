// Checks the rule for a kit's earlier numbers against a slow model of README.md's words.
import random
import ./catalog { Catalog }
import ./helpers { Lists, closure, draw, parse_items, washer, written }
import ./items { Item }
import ./order { Order }
import ./report

// A catalog in which every notice fits, and none loops.
data World { kits: Lists = Map(), notices: Lists = Map(), parts: Set<Text> = Set() }

fn World.has_line(self, number: Text) -> Bool { @kits.has(number) or @parts.has(number) }

// The numbers from `start` up to `kit`, if the chain goes there one for one.
fn World.chain_to(self, start: Text, kit: Text) -> List<Text>? {
  var chain = List<Text>(), number = start
  while number != kit {
    chain.push(number)
    [item] = try @notices.get(number) else return none
    if item.quantity != 1 { return none }
    number = item.number
  }

  chain
}

fn World.first_meet_at(self, number: Text, held: Set<Text>) -> Bool {
  chains = held.map(part => closure(part, @notices)).filter(chain => chain.has(number))
  chains.size >= 2 and not chains[0].any(other => {
    other != number
      and chains.all(chain => chain.has(other))
      and closure(other, @notices).has(number)
  })
}

// The same world with a line for each earlier number.
fn World.with_lines(self) -> World {
  var world = copy self
  loop {
    var nearest = Map<Text, (Int, Text)>()
    for kit in @kits.keys() {
      held = closure(kit, world.kits)
      for start in @notices.keys() {
        chain = @chain_to(start, kit) else continue
        if world.has_line(start) or held.has(start) or not @first_meet_at(start, held) { continue }
        for at, number in chain {
          if world.has_line(number) { continue }
          offer = (chain.size - at, kit)
          if offer <= (nearest.get(number) else offer) { nearest[number] = offer }
        }
      }
    }

    if nearest.is_empty() { return world }
    for number, offer in nearest { world.kits[number] = @kits[offer.1] }
  }
}

fn World.printed(self, request: [Item]) -> Text {
  lines = @parts.map(number => "part {number}")
    + @kits.map((kit, list) => {
      "kit {kit} | holds {written(list)}"
        + if kit.starts_with("K") { "" } else { " | discontinued" }
    })
    + @notices.map((number, list) => "notice N | {number} -> {written(list)}")
  render(lines.join("\n"), request)
}

fn render(catalog_text: Str, request: [Item]) -> Text {
  catalog = Catalog.parse(catalog_text)
  report.render(Order.plan(catalog, washer(), request))
}

// The parts P lead on to the kits K and the numbers M, which come in any order.
fn draw_world(edit rng: random.Rng) -> World {
  parts = List.filled_by(5, i => "P{i}")
  var later: List<Text> = ["M0", "M1", "M2", "M3", "K0", "K1", "K2"], world = World {}
  rng.shuffle(edit later)
  for number in parts + later {
    if number.starts_with("K") {
      inside = parts + world.kits.keys() + ["M{rng.below(4)}"]
      world.kits[number] = draw(edit rng, inside, 6, 3)
    } else if rng.below(6) == 0 {
      world.parts.add(number)
    }

    next = later[(later.find(number) else -1) + 1..].first_items(3)
    if next.is_empty() or rng.below(5) == 0 { continue }
    most = if rng.below(5) == 0 { 2 } else { 1 }
    world.notices[number] = draw(edit rng, next, most, most)
  }

  world
}

test "an order is printed as if the kits' earlier numbers had lines" (seed: u64) {
  var rng = random.new(seed)
  for _ in 0..5 {
    world = draw_world(edit rng)
    request = draw(edit rng, world.notices.keys() + world.kits.keys(), 6, 4)
    printed = world.printed(request)

    // No catalog can give a line to a number that would hold itself. cases/earlier_numbers.tests
    // has those.
    listed = world.with_lines()
    if listed.kits.any(
      (kit, list) => list.any(item => closure(item.number, listed.kits).has(kit))
    ) {
      continue
    }

    expect printed == listed.printed(request)
  }
}

fn expect_as_if(catalog: Str, lines: [Text], request: Str) {
  asked = parse_items(request)
  listed = lines.map(line => "\n{line} | discontinued").join("")
  expect render(catalog, asked) == render("{catalog}{listed}", asked)
}

test "a tie between two kits that each have the last part falls as if they had lines" {
  catalog = """
    kit E0 | holds T, Y0, Z0
    kit E1 | holds Z1, T, C1
    kit K2 | holds E1, A2, D2, S | discontinued
    kit BIG | holds Z0, Y0, Z1, C1, A2, D2
    notice N | Z0 -> E0
    notice N | Y0 -> E0
    notice N | Z1 -> M1
    notice N | C1 -> M1
    notice N | M1 -> E1
    notice N | A2 -> M2
    notice N | D2 -> M2
    notice N | M2 -> K2
    """
  lines: List<Text> = ["kit M1 | holds Z1, T, C1", "kit M2 | holds E1, A2, D2, S"]
  expect_as_if(catalog, lines, "BIG S T Y0 Z1 C1 A2 D2")
}

test "a notice's replacements are printed in the same order as if they had lines" {
  catalog = """
    kit K0 | holds P2, P1, P3
    kit K1 | holds M0, P3, P0
    notice N | P0 -> M3
    notice N | P1 -> M2
    notice N | P2 -> K0
    notice N | P3 -> M3, M0
    notice N | M3 -> M4
    notice N | M0 -> M4
    notice N | K0 -> K1
    notice N | M2 -> M4
    notice N | M4 -> K1
    """
  expect_as_if(catalog, ["kit M3 | holds M0, P3, P0", "kit M4 | holds M0, P3, P0"], "P3 M4 P2")
}
