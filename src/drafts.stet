// Settles how many of each kit to buy. Kits can hold each other's parts, so no single pass can.
// This starts with every kit that the chains call for, and then cuts each back as far as it can.
import graph
import ./items { Count, Item, Number }
import ./kits { Kits }
import ./ledger { KitCounts, Ledger, is_tally, tally }
import ./routes { Routes }

pub data Job { request: [Item], routes: read Routes, kits: read Kits }

// Some kits to order, and what the job then needs.
pub data Draft { kit_counts: KitCounts, ledger: Ledger }

pub fn is_sold_kit(number: Number, routes: Routes) -> Bool {
  routes.by_number.get(number) is some(:sold) and routes.catalog.is_kit(number)
}

// Each kit that's sold is ordered for all of its shortfall.
pub spec fn has_enough_kits(kit_counts: KitCounts, ledger: Ledger, routes: Routes) -> Bool {
  every number, entry in ledger {
    if is_sold_kit(number, routes) { entry.shortfall() <= (kit_counts.get(number) else 0) }
  }
}

pub spec fn Job.has_routes(self) -> Bool {
  every item in @request { @routes.by_number.has(item.number) }
}

pub spec fn Job.is_met_by(self, draft: Draft) -> Bool {
  is_tally(draft.ledger, @request, @routes, @kits, draft.kit_counts)
    and has_enough_kits(draft.kit_counts, draft.ledger, @routes)
    and every kit, _ in draft.kit_counts { is_sold_kit(kit, @routes) }
}

// It's short of a kit, or lacks more of a part that can't be ordered than `baseline` does.
pub spec fn runs_short(draft: Draft, baseline: Ledger, routes: Routes) -> Bool {
  not has_enough_kits(draft.kit_counts, draft.ledger, routes) or any number, entry in draft.ledger {
    routes.by_number.get(number) is some(:blocked(_))
      and entry.shortfall() > (baseline.get(number)?.shortfall() else 0)
  }
}

// Rule 4 in NOTES.md. With one fewer of this kit, the job runs short, in a draft that has at least
// as many of each of the others.
pub spec fn Job.has_no_spare(self, kit: Number, kit_counts: KitCounts, baseline: Ledger) -> Bool {
  (kit_counts.get(kit) else 0) == 0 or any trial: Draft {
    has_one_fewer(trial.kit_counts, kit, kit_counts) and @is_short_with(trial, baseline)
  }
}

pub spec fn Job.is_short_with(self, trial: Draft, baseline: Ledger) -> Bool {
  opaque
  @has_routes()
    and tally(@request, @routes, @kits, trial.kit_counts) returns ledger
    and identical(ledger, trial.ledger)
    and runs_short(trial, baseline, @routes)
}

pub spec fn has_one_fewer(trial: KitCounts, kit: Number, kit_counts: KitCounts) -> Bool {
  every other, count in kit_counts {
    trial.get(other) is some(tried)
      and if other == kit { tried == count - 1 } else { tried >= count }
  }
}

// `gross` is what the job would need if no kit brought any extras.
pub fn Job.settle(self, gross: Ledger) -> Draft {
  proved require @has_routes()
  claim if succeeds { @is_met_by(result) }
  claim if succeeds {
    every kit, _ in result.kit_counts { @has_no_spare(kit, result.kit_counts, result.ledger) }
  }

  generous = @first_draft(gross)
  var draft = copy generous
  in_turn = trimming_order(gross, @kits, generous.kit_counts)
  for at, kit in in_turn {
    invariant every counted, _ in draft.kit_counts { in_turn.has(counted) }
    invariant every done in in_turn[..at] { @has_no_spare(done, draft.kit_counts, generous.ledger) }

    draft = @cut_back(draft, kit, generous.ledger)
  }

  prove every trial: Draft {
    if @is_short_with(trial, generous.ledger) { @is_short_with(trial, draft.ledger) }
  }

  draft
}

// One round should do, since more kits never add to a shortfall. But that's only tested.
fn Job.first_draft(self, gross: Ledger) -> Draft {
  proved require @has_routes()
  claim if succeeds { @is_met_by(result) }

  var draft = Draft { kit_counts: Map(), ledger: gross }
  loop {
    for number, entry in draft.ledger {
      if is_sold_kit(number, @routes)
          and entry.shortfall() > (draft.kit_counts.get(number) else 0) {
        draft.kit_counts[number] = entry.shortfall()
      }
    }

    draft.ledger = tally(@request, @routes, @kits, draft.kit_counts)
    if is_enough(draft, draft.ledger, @routes) { return draft }
  }
}

// A binary search for the fewest of one kit that are enough.
fn Job.cut_back(self, take draft: Draft, kit: Number, generous: Ledger) -> Draft {
  proved require @has_routes(), @is_met_by(draft), not runs_short(draft, generous, @routes)
  claim if succeeds {
    @is_met_by(result) and not runs_short(result, generous, @routes)
  }

  claim if succeeds { is_cut_from(result.kit_counts, kit, (old draft).kit_counts) }
  claim if succeeds { @has_no_spare(kit, result.kit_counts, generous) }

  var low: Count = 0
  spec var failed = draft
  while low < draft.kit_counts[kit] {
    // The draft is always enough, and `failed` is the last trial that wasn't.
    invariant @is_met_by(draft) and not runs_short(draft, generous, @routes)
    invariant if low > 0 {
      @is_short_with(failed, generous)
        and failed.kit_counts.get(kit) == low - 1
        and every other, count in draft.kit_counts {
          other == kit or failed.kit_counts.get(other) == count
        }
    }

    invariant low <= (draft.kit_counts.get(kit) else 0)

    middle = low + (draft.kit_counts[kit] - low) / 2
    var kit_counts = copy draft.kit_counts
    kit_counts[kit] = middle
    ledger = tally(@request, @routes, @kits, kit_counts)
    trial = Draft { kit_counts, ledger }
    if is_enough(trial, generous, @routes) {
      draft = trial
    } else {
      spec failed = trial
      low = middle + 1
    }
  }

  prove if low > 0 { has_one_fewer(failed.kit_counts, kit, draft.kit_counts) }
  draft
}

spec fn is_cut_from(after: KitCounts, kit: Number, before: KitCounts) -> Bool {
  every other, count in after {
    before.get(other) is some(earlier) and count <= earlier and (other == kit or count == earlier)
  }
}

// Loose parts can be topped up. But no kit may run short, and a part that can't be ordered mustn't
// lose the kits that it came in under the `generous` first draft.
fn is_enough(draft: Draft, generous: Ledger, routes: Routes) -> Bool {
  claim result == not runs_short(draft, generous, routes)

  draft.ledger.all((number, entry) => {
    if routes.by_number[number] is :blocked(_) {
      entry.shortfall() <= (generous.get(number)?.shortfall() else 0)
    } else {
      not is_sold_kit(number, routes) or entry.shortfall() <= (draft.kit_counts.get(number) else 0)
    }
  })
}

// Each kit is settled before those that its extras could make unnecessary. Of kits that could each
// make the other unnecessary, the one with fewer extras that the job needs is cut back first.
fn trimming_order(gross: Ledger, kits: Kits, kit_counts: KitCounts) -> List<Number> {
  claim every kit, _ in kit_counts { result.has(kit) }

  var depends_on = List<(Number, Number)>(), useful_extras = Map<Number, Int>()
  for number, entry in gross {
    for demand in entry.demands { depends_on.push((number, demand.from)) }
    for holder in kits.holding(number) {
      if not kit_counts.has(holder.kit) { continue }
      depends_on.push((number, holder.kit))
      useful_extras.increment(holder.kit)
    }
  }

  var turn = Map<Number, Int>()
  for at, group in graph.strongly_connected_components(gross.keys(), depends_on) {
    for number in group { turn[number] = at }
  }

  kit_counts.keys().sorted().sorted_by(kit => (turn[kit], useful_extras.get(kit) else 0))
}
