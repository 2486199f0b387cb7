// Carries the quantities that the clerk asked for along the chains of replacements.
import ./items { Count, Item, Number, plus, times }
import ./routes { Routes }

// How many of a number it takes to replace an older one.
pub data Demand { from: Number, quantity: Count }

pub data Entry { asked: Count = 0, demands: List<Demand> = [], needed: Count = 0 }

// Has an entry for each number that the job needs, including those along the chains.
pub type Ledger = Map<Number, Entry>

fn total_need(number: Number, asked: Count, demands: [Demand]) -> Count {
  var total = asked
  for demand in demands { total = plus(total, demand.quantity, number) }
  total
}

pub fn tally(request: [Item], routes: Routes) -> Ledger {
  var asked = Map<Number, Count>(), waiting = Map<Number, List<Demand>>()
  for item in request {
    asked[item.number] = plus(asked.get(item.number) else 0, item.quantity, item.number)
  }

  var ledger: Ledger = Map()
  for number in routes.oldest_first {
    var entry = Entry {
      asked: asked.get(number) else 0,
      demands: waiting.swap_remove(number) else [],
    }

    entry.needed = total_need(number, entry.asked, entry.demands)
    if entry.needed == 0 { continue }

    for item in routes.by_number[number].replacements() {
      demand = Demand { from: number, quantity: times(entry.needed, item.quantity, item.number) }
      waiting.get_or_insert(item.number, []).push(demand)
    }

    ledger[number] = entry
  }

  ledger
}
