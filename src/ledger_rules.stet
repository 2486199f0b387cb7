// What it means for a ledger to be right. Only claims use these.
part of ledger

// The ledger accounts for the whole job, with those kits and that stock.
pub spec fn is_tally(
  ledger: Ledger,
  request: [Item],
  routes: Routes,
  kits: Kits,
  picks: Picks,
) -> Bool {
  opaque
  credits_kits(ledger, routes, kits, picks)
    and (replaces_an_old_kit(ledger, routes) or has_none_for_old_kits(ledger))
    and (every item in request { ledger.has(item.number) })
    and every number, entry in ledger {
      adds_up(entry, number, request)
        and are_called_for(entry.demands, number, ledger, routes, kits)
        and every item in owed(entry, number, routes) {
          ledger.get(item.number) is some(next)
            and has_due(next.demands, item, number, entry.lacking(), routes, kits)
        }
    }
}

pub spec fn credits_kits(ledger: Ledger, routes: Routes, kits: Kits, picks: Picks) -> Bool {
  every number, entry in ledger {
    routes.by_number.has(number)
      and is_credited(entry, brought_by_kits(number, kits, picks))
      and entry.from_shelf
        == min(picks.count_taken(number), max(entry.need.quantity - entry.in_kits, 0))
  }
}

// All that the kits bring counts, except that some may be kept from replacing old kits.
pub spec fn is_credited(entry: Entry, brought: Int) -> Bool {
  entry.in_kits <= brought
    and entry.in_kits >= min(brought, entry.need.quantity - entry.for_old_kits.quantity)
    and (entry.for_old_kits.quantity > 0 or entry.in_kits == brought)
}

// The job lacks a kit, and follows a notice that does more than give it a new number.
pub spec fn replaces_an_old_kit(ledger: Ledger, routes: Routes) -> Bool {
  any number, entry in ledger { is_replaced_kit(number, entry, routes) }
}

spec fn is_replaced_kit(number: Number, entry: Entry, routes: Routes) -> Bool {
  routes.is_kit(number)
    and not routes.is_renumbered(number)
    and owed(entry, number, routes).size > 0
}

pub spec fn has_none_for_old_kits(ledger: Ledger) -> Bool {
  every _, entry in ledger { entry.for_old_kits.quantity == 0 }
}

spec fn awaits_none_for_old_kits(waiting: Waiting) -> Bool {
  every _, demands in waiting {
    every demand in demands { demand.for_old_kits == Need {} }
  }
}

pub spec fn brought_by_kits(number: Number, kits: Kits, picks: Picks) -> Int {
  kits.holding(number)
    .sum(holder => (picks.count_ordered(holder.kit) + picks.count_taken(holder.kit)) * holder.holds)
}

spec fn adds_up(entry: Entry, number: Number, request: [Item]) -> Bool {
  opaque
  entry.asked == asked_for(number, request)
    and is_total(entry.need, entry.asked, entry.demands.map(demand => demand.need))
    and is_total(entry.for_old_kits, 0, entry.demands.map(demand => demand.for_old_kits))
}

spec fn asked_for(number: Number, request: [Item]) -> Int {
  request.sum(item => if item.number == number { item.quantity } else { 0 })
}

// The least that covers what was asked and the separate demands together, and each shared demand.
spec fn is_total(total: Need, asked: Int, needs: [Need]) -> Bool {
  total.separate == asked + needs.sum(need => need.separate)
    and total.quantity >= total.separate
    and (every need in needs { need.quantity <= total.quantity })
    and (total.quantity == total.separate or any need in needs { need.quantity == total.quantity })
}

// The replacements that an entry's shortfall has to reach.
spec fn owed(entry: Entry, number: Number, routes: Routes) -> [Item] {
  if entry.shortfall() > 0 and routes.by_number.get(number) is some(route) {
    route.replacements()
  } else {
    []
  }
}

spec fn has_due(
  demands: [Demand],
  replacement: Item,
  from: Number,
  lacking: Need,
  routes: Routes,
  kits: Kits,
) -> Bool {
  any demand in demands {
    demand.from == from
      and demand.need.quantity > 0
      and is_due(demand.need, replacement, from, lacking, routes, kits)
  }
}

// A shortfall is multiplied by the notice's quantity, unless it shares a kit. Then it's first
// divided among the kits. Of a kit that isn't current, this only says that some are called for. A
// kit that only gets a new number keeps its needs as they were, separate or shared.
spec fn is_due(
  need: Need,
  replacement: Item,
  from: Number,
  lacking: Need,
  routes: Routes,
  kits: Kits,
) -> Bool {
  opaque
  in_full = lacking.quantity * replacement.quantity
  if routes.is_renumbered(from) {
    return need.quantity == in_full and need.separate == lacking.separate * replacement.quantity
  }

  if need.separate > 0 { return need.quantity == in_full and need.separate == in_full }
  kit = routes.newest(replacement.number)
  if not routes.is_kit(kit) { return false }
  if not (routes.by_number.get(kit) is some(route) and route.is_current()) {
    return need.quantity >= replacement.quantity
  }

  need.quantity
    == lacking.quantity.ceil_div(kits.takes_care_of(from, kit))
      * (replacement.quantity + under_other_numbers(replacement, from, routes))
}

// How many more of the same kit the notice for `from` names.
spec fn under_other_numbers(replacement: Item, from: Number, routes: Routes) -> Int {
  route = routes.by_number.get(from) else return 0
  route.replacements().sum(other => {
    is_same_kit = routes.newest(other.number) == routes.newest(replacement.number)
    if is_same_kit and other.number != replacement.number { other.quantity } else { 0 }
  })
}

// No demand is made up. Each comes from the shortfall of a number that this one replaces.
spec fn are_called_for(
  demands: [Demand],
  number: Number,
  ledger: Ledger,
  routes: Routes,
  kits: Kits,
) -> Bool {
  every demand in demands {
    ledger.get(demand.from) is some(source) and is_called_for(demand, number, source, routes, kits)
  }
}

spec fn is_called_for(
  demand: Demand,
  number: Number,
  source: Entry,
  routes: Routes,
  kits: Kits,
) -> Bool {
  opaque
  any item in owed(source, demand.from, routes) {
    item.number == number and is_due(demand.need, item, demand.from, source.lacking(), routes, kits)
  }
}

// No demand is lost, and those that are new come from this entry.
spec fn only_adds(
  before: Waiting,
  after: Waiting,
  from: Number,
  entry: Entry,
  routes: Routes,
  kits: Kits,
) -> Bool {
  (every number, demands in before {
    after.has(number) and every demand in demands { after[number].has(demand) }
  })
    and every number, demands in after {
      every demand in demands {
        (before.has(number) and before[number].has(demand))
          or (demand.from == from and is_called_for(demand, number, entry, routes, kits))
      }
    }
}
