// Carries the quantities that the clerk asked for along the chains of replacements.
import ./items { Count, Item, Number, TooMany, plus, times }
import ./kits { Kits, Supply }
import ./routes { Routes }

// How many of a number it takes to replace an older one. A kit that replaces several different
// numbers does so all at once, so their demands for it are shared.
pub data Demand { from: Number, quantity: Count, is_shared: Bool }

pub data Entry {
  asked: Count,
  demands: List<Demand>,
  needed: Count,   // for what was asked and for the demands together
  in_kits: Count,  // how many come in the kits that are ordered, which may be more than are needed
}

pub fn Entry.shortfall(self) -> Count { max(@needed - @in_kits, 0) }

// How many of each kit are ordered.
pub type KitCounts = Map<Number, Count>

// Has an entry for each number that the job needs, including those along the chains.
pub type Ledger = Map<Number, Entry>

fn total_need(number: Number, asked: Count, demands: [Demand]) -> Count {
  var separate = asked, shared: Count = 0
  for demand in demands {
    if demand.is_shared {
      shared = max(shared, demand.quantity)
    } else {
      separate = plus(separate, demand.quantity, number)
    }
  }

  max(separate, shared)
}

// What it takes of one replacement to replace `count` of `from`.
fn demand_for(
  replacement: Item,
  from: Number,
  count: Count,
  routes: Routes,
  kits: Kits,
  ordered: KitCounts,
) -> Demand {
  supplies = kits.supplies(from, replacement.number, routes)
  sets = if supplies.is_empty() { count } else { kits_for(count, supplies, kits, ordered) }
  quantity = times(sets, replacement.quantity, replacement.number)
  Demand { from, quantity, is_shared: not supplies.is_empty() }
}

// How many of the kit that a notice names it takes to supply some parts. The older kits that come
// inside ordered kits are used up first, as they will be along the chain, and the newest does the
// rest.
fn kits_for(parts: Count, supplies: [Supply], kits: Kits, ordered: KitCounts) -> Count {
  var left = parts, total: Count = 0
  for at, supply in supplies {
    var taken = left
    if at < supplies.size - 1 {
      boxes = count_in_kits(supply.kit, kits, ordered)
      if boxes <= left / supply.parts { taken = boxes * supply.parts }
    }

    named = taken.mul_div(supply.named_kits, supply.parts, :ceiling)
      else fail TooMany { number: supply.kit }
    total = plus(total, named, supply.kit)
    left -= taken
  }

  total
}

pub spec fn brought_by_kits(number: Number, kits: Kits, ordered: KitCounts) -> Int {
  kits.holding(number).sum(holder => (ordered.get(holder.kit) else 0) * holder.holds)
}

pub spec fn credits_kits(ledger: Ledger, routes: Routes, kits: Kits, ordered: KitCounts) -> Bool {
  every number, entry in ledger {
    routes.by_number.has(number) and entry.in_kits == brought_by_kits(number, kits, ordered)
  }
}

fn count_in_kits(number: Number, kits: Kits, ordered: KitCounts) -> Count {
  claim if succeeds { result == brought_by_kits(number, kits, ordered) }

  var total: Count = 0
  for holder in kits.holding(number) {
    total = plus(total, times(ordered.get(holder.kit) else 0, holder.holds, number), number)
  }

  total
}

// Only what the ordered kits lack is passed on along a chain.
pub fn tally(request: [Item], routes: Routes, kits: Kits, ordered: KitCounts) -> Ledger {
  claim if succeeds { credits_kits(result, routes, kits, ordered) }

  var requested = Map<Number, Count>(), waiting = Map<Number, List<Demand>>()
  for item in request {
    requested[item.number] = plus(requested.get(item.number) else 0, item.quantity, item.number)
  }

  var ledger: Ledger = Map()
  for number in routes.oldest_first {
    route = routes.by_number[number]
    asked = requested.get(number) else 0
    demands = waiting.swap_remove(number) else []
    needed = total_need(number, asked, demands)
    if needed == 0 { continue }

    entry = Entry { asked, demands, needed, in_kits: count_in_kits(number, kits, ordered) }
    shortfall = entry.shortfall()
    ledger[number] = entry
    if shortfall == 0 { continue }

    for item in route.replacements() {
      demand = demand_for(item, number, shortfall, routes, kits, ordered)
      waiting.get_or_insert(item.number, []).push(demand)
    }
  }

  ledger
}
