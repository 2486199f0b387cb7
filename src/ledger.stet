// Carries the quantities that the clerk asked for along the chains of replacements.
import ./items { Count, Item, Number, plus, times }
import ./kits { Kits }
import ./routes { Routes }

// How many of a number it takes to replace an older one. A kit that replaces several different
// numbers does so all at once, so their demands for it are shared.
pub data Demand { from: Number, quantity: Count, is_shared: Bool }

pub data Entry { asked: Count = 0, demands: List<Demand> = [], needed: Count = 0 }

// Has an entry for each number that the job needs, including those along the chains.
pub type Ledger = Map<Number, Entry>

fn total_need(number: Number, asked: Count, demands: [Demand]) -> Count {
  var separate = asked, shared: Count = 0
  for demand in demands {
    if demand.is_shared {
      shared = max(shared, demand.quantity)
    } else {
      separate = plus(separate, demand.quantity, number)
    }
  }

  max(separate, shared)
}

fn demand_for(replacement: Item, from: Number, count: Count, routes: Routes, kits: Kits) -> Demand {
  per_kit = kits.parts_per_kit(from, replacement.number, routes)
  quantity = times(count.ceil_div(per_kit else 1), replacement.quantity, replacement.number)
  Demand { from, quantity, is_shared: per_kit is not none }
}

pub fn tally(request: [Item], routes: Routes, kits: Kits) -> Ledger {
  var asked = Map<Number, Count>(), waiting = Map<Number, List<Demand>>()
  for item in request {
    asked[item.number] = plus(asked.get(item.number) else 0, item.quantity, item.number)
  }

  var ledger: Ledger = Map()
  for number in routes.oldest_first {
    var entry = Entry {
      asked: asked.get(number) else 0,
      demands: waiting.swap_remove(number) else [],
    }

    entry.needed = total_need(number, entry.asked, entry.demands)
    if entry.needed == 0 { continue }

    for item in routes.by_number[number].replacements() {
      demand = demand_for(item, number, entry.needed, routes, kits)
      waiting.get_or_insert(item.number, []).push(demand)
    }

    ledger[number] = entry
  }

  ledger
}
