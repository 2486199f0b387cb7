// Settles how many of each kit to buy. Kits can hold each other's parts, so no single pass can.
// This starts with every kit that the chains call for, and then cuts each back as far as it can.
import graph
import ./items { Count, Item, Number }
import ./kits { Kits }
import ./ledger { KitCounts, Ledger, is_tally, tally }
import ./routes { Routes }

pub data Job { request: [Item], routes: read Routes, kits: read Kits }

// Some kits to order, and what the job then needs.
pub data Draft { kit_counts: KitCounts, ledger: Ledger }

pub fn is_sold_kit(number: Number, routes: Routes) -> Bool {
  routes.by_number.get(number) is some(:sold) and routes.catalog.is_kit(number)
}

// Each kit that's sold is ordered for all of its shortfall.
pub spec fn has_enough_kits(kit_counts: KitCounts, ledger: Ledger, routes: Routes) -> Bool {
  every number, entry in ledger {
    if is_sold_kit(number, routes) { entry.shortfall() <= (kit_counts.get(number) else 0) }
  }
}

pub spec fn Job.has_routes(self) -> Bool {
  every item in @request { @routes.by_number.has(item.number) }
}

pub spec fn Job.is_met_by(self, draft: Draft) -> Bool {
  is_tally(draft.ledger, @request, @routes, @kits, draft.kit_counts)
    and has_enough_kits(draft.kit_counts, draft.ledger, @routes)
    and every kit, _ in draft.kit_counts { is_sold_kit(kit, @routes) }
}

// `gross` is what the job would need if no kit brought any extras.
pub fn Job.settle(self, gross: Ledger) -> Draft {
  proved require @has_routes()
  claim if succeeds { @is_met_by(result) }

  generous = @first_draft(gross)
  var draft = copy generous
  for kit in trimming_order(gross, @kits, generous.kit_counts) {
    invariant @is_met_by(draft)

    draft = @cut_back(draft, kit, generous.ledger)
  }

  draft
}

// One round should do, since more kits never add to a shortfall. But that's only tested.
fn Job.first_draft(self, gross: Ledger) -> Draft {
  proved require @has_routes()
  claim if succeeds { @is_met_by(result) }

  var draft = Draft { kit_counts: Map(), ledger: gross }
  loop {
    invariant every kit, _ in draft.kit_counts { is_sold_kit(kit, @routes) }

    for number, entry in draft.ledger {
      if is_sold_kit(number, @routes)
          and entry.shortfall() > (draft.kit_counts.get(number) else 0) {
        draft.kit_counts[number] = entry.shortfall()
      }
    }

    draft.ledger = tally(@request, @routes, @kits, draft.kit_counts)
    if is_enough(draft, draft.ledger, @routes) { return draft }
  }
}

// A binary search for the fewest of one kit that are enough.
fn Job.cut_back(self, take draft: Draft, kit: Number, generous: Ledger) -> Draft {
  proved require @has_routes(), @is_met_by(draft)
  claim if succeeds { @is_met_by(result) }

  var low: Count = 0
  while low < draft.kit_counts[kit] {
    invariant @is_met_by(draft)

    middle = low + (draft.kit_counts[kit] - low) / 2
    var kit_counts = copy draft.kit_counts
    kit_counts[kit] = middle
    ledger = tally(@request, @routes, @kits, kit_counts)
    trial = Draft { kit_counts, ledger }
    if is_enough(trial, generous, @routes) { draft = trial } else { low = middle + 1 }
  }

  draft
}

// Loose parts can be topped up. But no kit may run short, and a part that can't be ordered mustn't
// lose the kits that it came in under the `generous` first draft.
fn is_enough(draft: Draft, generous: Ledger, routes: Routes) -> Bool {
  claim if result { has_enough_kits(draft.kit_counts, draft.ledger, routes) }

  draft.ledger.all((number, entry) => {
    if routes.by_number[number] is :blocked(_) {
      entry.shortfall() <= (generous.get(number)?.shortfall() else 0)
    } else {
      not is_sold_kit(number, routes) or entry.shortfall() <= (draft.kit_counts.get(number) else 0)
    }
  })
}

// Each kit is settled before those that its extras could make unnecessary. Of kits that could each
// make the other unnecessary, the one with fewer extras that the job needs is cut back first.
fn trimming_order(gross: Ledger, kits: Kits, kit_counts: KitCounts) -> List<Number> {
  var depends_on = List<(Number, Number)>(), useful_extras = Map<Number, Int>()
  for number, entry in gross {
    for demand in entry.demands { depends_on.push((number, demand.from)) }
    for holder in kits.holding(number) {
      if not kit_counts.has(holder.kit) { continue }
      depends_on.push((number, holder.kit))
      useful_extras.increment(holder.kit)
    }
  }

  graph.strongly_connected_components(gross.keys(), depends_on)
    .flat_map(group => group.sorted().sorted_by(number => useful_extras.get(number) else 0))
    .filter(number => kit_counts.has(number))
}
