// Carries the quantities that the clerk asked for along the chains of replacements.
import ./items { Count, Item, Number, Quantity, TooMany, plus, times }
import ./kits { Kits, Supply }
import ./lots { Totals }
import ./routes { Routes }
import ./whole_kits { Boxes }

part ledger_rules

// A kit that replaces several different numbers does so all at once, so their needs for it are
// shared. Only the `separate` part of a quantity adds up with others.
pub data Need { quantity: Count = 0, separate: Count = 0 }

fn Need.less(self, count: Count) -> Need {
  Need { quantity: max(@quantity - count, 0), separate: max(@separate - count, 0) }
}

// How many of a number it takes to replace an older one, and how many of those are because an old
// kit is replaced, here or further back along the chain.
pub data Demand { from: Number, need: Need, for_old_kits: Need = Need {} }

pub data Entry {
  asked: Count,
  demands: List<Demand>,
  need: Need,          // for what was asked and for the demands together
  for_old_kits: Need,  // how many of those go to replace old kits
  free: Count,         // how many come in the job's kits, outside the old kits used whole
  in_kits: Count,      // how many that come in them count, which may be more than are needed
  from_shelf: Count,   // how many of the rest come from the shelf
}

pub fn Entry.shortfall(self) -> Count { max(max(@need.quantity - @in_kits, 0) - @from_shelf, 0) }

pub fn Entry.lacking(self) -> Need { @need.less(@in_kits).less(@from_shelf) }

// How many of each kit are ordered.
pub type KitCounts = Map<Number, Count>

// The kits that a job orders, and the parts and kits that it may take from the shelf.
pub data Picks { ordered: KitCounts = Map(), taken: Totals = Map() }

pub fn Picks.count_ordered(self, kit: Number) -> Count { @ordered.get(kit) else 0 }

pub fn Picks.count_taken(self, number: Number) -> Count { @taken.get(number) else 0 }

// Has an entry for each number that the job needs, including those along the chains.
pub type Ledger = Map<Number, Entry>

// Both of these are zero for a number that the job doesn't need.
pub fn shortfall_of(number: Number, ledger: Ledger) -> Count {
  ledger.get(number)?.shortfall() else 0
}

pub fn from_shelf_of(number: Number, ledger: Ledger) -> Count {
  ledger.get(number)?.from_shelf else 0
}

fn total_need(number: Number, asked: Count, needs: [Need]) -> Need {
  claim if succeeds { is_total(result, asked, needs) and result.quantity >= asked }
  claim if succeeds and (every need in needs { need == Need {} }) { result.quantity == asked }

  var separate = asked, largest: Count = 0
  for need in needs {
    separate = plus(separate, need.separate, number)
    largest = max(largest, need.quantity)
  }

  Need { quantity: max(separate, largest), separate }
}

fn demand_for(
  replacement: Item,
  from: Number,
  entry: Entry,
  routes: Routes,
  kits: Kits,
  picks: Picks,
) -> Demand {
  claim if succeeds and entry.shortfall() > 0 {
    result.from == from
      and result.need.quantity > 0
      and is_due(result.need, replacement, from, entry.lacking(), routes, kits)
  }

  claim if succeeds and entry.for_old_kits.quantity == 0 {
    result.for_old_kits == Need {} or (routes.is_kit(from) and not routes.is_renumbered(from))
  }

  need = need_for(replacement, from, entry.lacking(), routes, kits, picks)
  var traced = entry.for_old_kits.less(entry.free).less(entry.from_shelf)
  if routes.is_distinct_kit(from) {
    if need.separate > 0 or kits.is_used_whole(from, routes) {
      return Demand { from, need, for_old_kits: need }
    }

    // For a kit that takes over the old one's parts, the needs of those parts stay their own.
    traced.quantity = max(traced.quantity, entry.lacking().separate)
  }

  if traced.quantity == 0 { return Demand { from, need } }

  // The older kits that come packed are left out here, since they may turn out to be tied up.
  var for_old_kits = need_for(replacement, from, traced, routes, kits, Picks {})
  for_old_kits.quantity = min(for_old_kits.quantity, need.quantity)
  Demand { from, need, for_old_kits }
}

// What it takes of one replacement to replace what's `lacking` of `from`.
fn need_for(
  replacement: Item,
  from: Number,
  lacking: Need,
  routes: Routes,
  kits: Kits,
  picks: Picks,
) -> Need {
  claim if succeeds and lacking.quantity > 0 {
    result.quantity > 0 and is_due(result, replacement, from, lacking, routes, kits)
  }

  number = replacement.number
  if routes.is_renumbered(from) {
    return Need {
      quantity: times(lacking.quantity, replacement.quantity, number),
      separate: times(lacking.separate, replacement.quantity, number),
    }
  }

  supplies = kits.supplies(from, routes.newest(number), routes)
  if supplies.is_empty() {
    quantity = times(lacking.quantity, replacement.quantity, number)
    Need { quantity, separate: quantity }
  } else {
    named = Item { number, quantity: under_all_numbers(replacement, from, routes) }
    Need { quantity: kits_for(lacking.quantity, named, supplies, kits, picks) }
  }
}

// A notice may name one kit under two numbers. Shared needs don't add up, so each has the total.
fn under_all_numbers(replacement: Item, from: Number, routes: Routes) -> Quantity {
  claim if succeeds {
    result == replacement.quantity + under_other_numbers(replacement, from, routes)
  }

  var total = replacement.quantity
  for other in routes.by_number[from].replacements() {
    if other.number != replacement.number
        and routes.newest(other.number) == routes.newest(replacement.number) {
      total = plus(total, other.quantity, replacement.number)
    }
  }

  total
}

// How many of the kit that a notice names it takes to supply some parts. The older kits that come
// inside other kits or from the shelf are used up first, as they will be along the chain.
fn kits_for(parts: Count, named: Item, supplies: [Supply], kits: Kits, picks: Picks) -> Count {
  require not supplies.is_empty()
  claim if succeeds and parts > 0 { result >= named.quantity }
  claim if succeeds and supplies is [only] and only.named_kits == 1 {
    result == parts.ceil_div(only.parts) * named.quantity
  }

  number = named.number
  var left = parts, used_up: Count = 0, at = 0
  while at < supplies.size - 1 {
    invariant if parts > 0 { left > 0 }
    invariant if supplies.size == 1 { left == parts and used_up == 0 and at == 0 }

    kit = supplies[at].kit
    boxes = plus(count_in_kits(kit, kits, picks), picks.count_taken(kit), kit)

    // If they cover too many to count, that's all that's left.
    covered = boxes.mul_div(supplies[at].parts, named.quantity, :floor) else break
    if covered >= left { break }
    left -= covered
    used_up = plus(used_up, times(boxes, supplies[at].named_kits, number), number)
    at += 1
  }

  last = supplies[at]
  sets = left.mul_div(last.named_kits, last.parts, :ceiling) else fail TooMany { number }
  plus(used_up, times(sets, named.quantity, number), number)
}

pub fn count_in_kits(number: Number, kits: Kits, picks: Picks) -> Count {
  claim if succeeds { result == brought_by_kits(number, kits, picks) }

  var total: Count = 0
  for holder in kits.holding(number) {
    boxes = plus(picks.count_ordered(holder.kit), picks.count_taken(holder.kit), holder.kit)
    total = plus(total, times(boxes, holder.holds, number), number)
  }

  total
}

// How many of each number a job asks for, which may name one several times.
pub fn count_asked(request: [Item]) -> Map<Number, Count> {
  claim if succeeds {
    every number: Number { (result.get(number) else 0) == asked_for(number, request) }
  }

  claim if succeeds {
    every item in request { (result.get(item.number) else 0) > 0 }
  }

  var requested = Map<Number, Count>()
  for at, item in request {
    invariant every number: Number {
      (requested.get(number) else 0) == asked_for(number, request[..at])
    }

    requested[item.number] = plus(requested.get(item.number) else 0, item.quantity, item.number)
  }

  requested
}

// The demands for the numbers that the ledger hasn't come to yet.
type Waiting = Map<Number, List<Demand>>

fn pass_on(
  edit waiting: Waiting,
  from: Number,
  entry: Entry,
  routes: Routes,
  kits: Kits,
  picks: Picks,
) {
  claim if succeeds {
    every item in owed(entry, from, routes) {
      waiting.get(item.number) is some(demands)
        and has_due(demands, item, from, entry.lacking(), routes, kits)
    }
  }

  claim if succeeds { only_adds(old waiting, waiting, from, entry, routes, kits) }
  claim if succeeds and awaits_none_for_old_kits(old waiting) and entry.for_old_kits.quantity == 0 {
    awaits_none_for_old_kits(waiting) or is_replaced_kit(from, entry, routes)
  }

  if entry.shortfall() == 0 { return }
  replacements = routes.by_number[from].replacements()
  for at, item in replacements {
    invariant every done in replacements[..at] {
      waiting.get(done.number) is some(demands)
        and has_due(demands, done, from, entry.lacking(), routes, kits)
    }

    invariant only_adds(old waiting, waiting, from, entry, routes, kits)
    invariant if awaits_none_for_old_kits(old waiting) and entry.for_old_kits.quantity == 0 {
      awaits_none_for_old_kits(waiting) or is_replaced_kit(from, entry, routes)
    }

    demand = demand_for(item, from, entry, routes, kits, picks)
    prove is_called_for(demand, item.number, entry, routes, kits)
    waiting.get_or_insert(item.number, []).push(demand)
  }
}

// Only what the kits and the shelf lack is passed on along a chain.
pub fn tally(request: [Item], routes: Routes, kits: Kits, picks: Picks) -> Ledger {
  proved require every item in request { routes.by_number.has(item.number) }
  claim if succeeds { credits_kits(result, routes, kits, picks) }
  claim if succeeds { is_tally(result, request, routes, kits, picks) }

  requested = count_asked(request)
  by_newest = count_asked(routes.with_newest(request))
  numbers = routes.oldest_first
  var ledger: Ledger = Map(), waiting: Waiting = Map()
  for at, number in numbers {
    invariant credits_kits(ledger, routes, kits, picks)
    invariant replaces_an_old_kit(ledger, routes)
      or (has_none_for_old_kits(ledger) and awaits_none_for_old_kits(waiting))
    invariant every done, _ in ledger { not numbers[at..].has(done) }
    invariant every item in request { ledger.has(item.number) or numbers[at..].has(item.number) }
    invariant every done, entry in ledger { adds_up(entry, done, request) }
    invariant every done, entry in ledger {
      are_called_for(entry.demands, done, ledger, routes, kits)
    }

    invariant every next, demands in waiting { are_called_for(demands, next, ledger, routes, kits) }
    invariant every done, entry in ledger {
      every item in owed(entry, done, routes) {
        if ledger.get(item.number) is some(next) {
          has_due(next.demands, item, done, entry.lacking(), routes, kits)
        } else {
          numbers[at..].has(item.number)
            and waiting.get(item.number) is some(demands)
            and has_due(demands, item, done, entry.lacking(), routes, kits)
        }
      }
    }

    prove not numbers[at + 1..].has(number)
    prove every item in routes.by_number[number].replacements() {
      numbers[at + 1..].has(item.number)
    }

    asked = requested.get(number) else 0
    demands = waiting.swap_remove(number) else []
    need = total_need(number, asked, demands.map(demand => demand.need))
    if need.quantity == 0 { continue }

    for_old_kits = total_need(number, 0, demands.map(demand => demand.for_old_kits))
    brought = count_in_kits(number, kits, picks)
    free = if for_old_kits.quantity == 0 {
      brought
    } else {
      Boxes { asked: by_newest, ledger, routes, kits, picks }.count_free(number, brought)
    }

    // What's tied up still serves the rest of the need.
    in_kits = free + min(brought - free, max(need.quantity - for_old_kits.quantity, 0))
    from_shelf = min(picks.count_taken(number), max(need.quantity - in_kits, 0))
    entry = Entry { asked, demands, need, for_old_kits, free, in_kits, from_shelf }
    prove adds_up(entry, number, request)
    pass_on(edit waiting, number, entry, routes, kits, picks)
    ledger[number] = entry
  }

  ledger
}
