// Settles how many of each kit to buy. Kits can hold each other's parts, so no single pass can.
// This starts with every kit that the chains call for, and then cuts each back as far as it can.
import graph
import ./items { Count, Item, Number, TooMany }
import ./kits { Kits }
import ./ledger {
  KitCounts, Ledger, Picks, count_asked, from_shelf_of, is_tally, shortfall_of, tally,
}
import ./lots { Lots, Totals }
import ./routes { Routes }
import ./shortages { Shortage }
import ./whole_kits { Boxes }

part making_way, taking

pub data Job { request: [Item], routes: read Routes, kits: read Kits }

// Some kits to order and some stock to take, and what the job then needs.
pub data Draft { picks: Picks, ledger: Ledger }

pub fn is_sold_kit(number: Number, routes: Routes) -> Bool {
  routes.by_number.get(number) is some(:sold) and routes.catalog.is_kit(number)
}

// Each kit that's sold is ordered for all of its shortfall.
pub spec fn has_enough_kits(kit_counts: KitCounts, ledger: Ledger, routes: Routes) -> Bool {
  every number, entry in ledger {
    if is_sold_kit(number, routes) { entry.shortfall() <= (kit_counts.get(number) else 0) }
  }
}

pub spec fn Job.has_routes(self) -> Bool {
  every item in @request { @routes.by_number.has(item.number) }
}

pub spec fn Job.is_met_by(self, draft: Draft) -> Bool {
  is_tally(draft.ledger, @request, @routes, @kits, draft.picks)
    and has_enough_kits(draft.picks.ordered, draft.ledger, @routes)
    and every kit, _ in draft.picks.ordered { is_sold_kit(kit, @routes) }
}

// It's short of a kit, or lacks more of a part that can't be ordered than `baseline` does.
pub spec fn runs_short(draft: Draft, baseline: Ledger, routes: Routes) -> Bool {
  not has_enough_kits(draft.picks.ordered, draft.ledger, routes)
    or any number, entry in draft.ledger {
      routes.by_number.get(number) is some(:blocked(_))
        and entry.shortfall() > (baseline.get(number)?.shortfall() else 0)
    }
}

// Rule 4 in NOTES.md. With one fewer of this kit, the job runs short, in a draft that has at least
// as many of each of the others, and as much from the shelf.
pub spec fn Job.has_no_spare(self, kit: Number, picks: Picks, baseline: Ledger) -> Bool {
  picks.count_ordered(kit) == 0 or any trial: Draft {
    has_one_fewer(trial.picks, kit, picks) and @is_short_with(trial, baseline)
  }
}

pub spec fn Job.is_short_with(self, trial: Draft, baseline: Ledger) -> Bool {
  opaque
  @has_routes()
    and tally(@request, @routes, @kits, trial.picks) returns ledger
    and identical(ledger, trial.ledger)
    and runs_short(trial, baseline, @routes)
}

pub spec fn has_one_fewer(trial: Picks, kit: Number, picks: Picks) -> Bool {
  opaque
  takes_no_more(picks, trial) and every other, count in picks.ordered {
    trial.ordered.get(other) is some(tried)
      and if other == kit { tried == count - 1 } else { tried >= count }
  }
}

pub spec fn takes_no_more(picks: Picks, other: Picks) -> Bool {
  every number, count in picks.taken { count <= other.count_taken(number) }
}

// `gross` is what the job would need if no kit brought any extras. Of the stock that's `offered`,
// what's `relied_on` rules out the kits that it leads to, before any choice among kits is made.
pub fn Job.settle(self, gross: Ledger, offered: Lots, relied_on: Totals) -> Draft {
  proved require @has_routes()
  claim if succeeds { @is_met_by(result) }
  claim if succeeds {
    every kit, _ in result.picks.ordered { @has_no_spare(kit, result.picks, result.ledger) }
  }

  // No cut may leave the job shorter of a part that can't be ordered than this first draft does.
  var draft = @offer_stock(gross, offered, relied_on)
  baseline = copy draft.ledger
  in_turn = @trimming_order(gross, draft.picks)
  for at, cut in in_turn {
    invariant every counted, _ in draft.picks.ordered { in_turn.has(:ordered(counted)) }
    invariant every done in in_turn[..at] {
      if done is :ordered(kit) { @has_no_spare(kit, draft.picks, baseline) }
    }

    spec before = draft.picks
    draft = match cut {
      :ordered(kit) => @cut_back(draft, kit, 0, baseline)
      :stocked(kits) => @put_back_kits(draft, kits, offered, baseline)
    }

    proof still_no_spares(self, before, draft.picks, baseline)
  }

  spec trimmed = draft.picks
  prove every kit, _ in trimmed.ordered { @has_no_spare(kit, trimmed, baseline) }
  draft = @put_back_spares(draft, offered, baseline)
  proof still_no_spares(self, trimmed, draft.picks, baseline)
  prove every kit, _ in draft.picks.ordered { @has_no_spare(kit, draft.picks, baseline) }
  prove every trial: Draft {
    if @is_short_with(trial, baseline) { @is_short_with(trial, draft.ledger) }
  }

  draft
}

// A kit that wasn't spare still isn't, once the job has less of everything else.
proof fn still_no_spares(job: Job, before: Picks, after: Picks, baseline: Ledger) {
  require takes_no_more(after, before)
  require every kit, count in after.ordered {
    before.ordered.get(kit) is some(earlier) and count <= earlier
  }

  claim every kit, count in after.ordered {
    if count == before.count_ordered(kit) and job.has_no_spare(kit, before, baseline) {
      job.has_no_spare(kit, after, baseline)
    }
  }
}

pub fn Job.shortages_with(self, draft: Draft) -> Map<Number, Shortage> {
  asked = count_asked(@routes.with_newest(@request))
  shortages.find(Boxes {
    asked,
    ledger: draft.ledger,
    routes: @routes,
    kits: @kits,
    picks: draft.picks,
  })
}

fn Job.draft_with(self, take picks: Picks) -> Draft {
  proved require @has_routes()

  ledger = tally(@request, @routes, @kits, picks)
  Draft { picks, ledger }
}

// One round should do, since more kits never add to a shortfall. But that's only tested.
fn Job.first_draft(self, gross: Ledger, taken: Totals) -> Draft {
  proved require @has_routes()
  claim if succeeds { @is_met_by(result) }

  var draft = Draft { picks: Picks { taken }, ledger: gross }
  loop {
    for number, entry in draft.ledger {
      if is_sold_kit(number, @routes)
          and entry.shortfall() > (draft.picks.ordered.get(number) else 0) {
        draft.picks.ordered[number] = entry.shortfall()
      }
    }

    draft.ledger = tally(@request, @routes, @kits, draft.picks)
    if is_enough(draft, draft.ledger, @routes) { return draft }
  }
}

// A binary search for the fewest of one kit that are enough, down to `least`.
fn Job.cut_back(self, take draft: Draft, kit: Number, least: Count, baseline: Ledger) -> Draft {
  proved require @has_routes(), @is_met_by(draft), not runs_short(draft, baseline, @routes)
  claim if succeeds {
    @is_met_by(result) and not runs_short(result, baseline, @routes)
  }

  claim if succeeds {
    is_cut_from(result.picks.ordered, kit, (old draft).picks.ordered)
  }

  claim if succeeds { identical(result.picks.taken, (old draft).picks.taken) }
  claim if succeeds and least == 0 { @has_no_spare(kit, result.picks, baseline) }

  var low = least
  spec var failed = draft
  while low < draft.picks.ordered[kit] {
    // The draft is always enough, and `failed` is the last trial that wasn't.
    invariant @is_met_by(draft) and not runs_short(draft, baseline, @routes)
    invariant if low > least {
      @is_short_with(failed, baseline)
        and failed.picks.ordered.get(kit) == low - 1
        and every other, count in draft.picks.ordered {
          other == kit or failed.picks.ordered.get(other) == count
        }
    }

    invariant identical(draft.picks.taken, (old draft).picks.taken)
    invariant low == least or low <= (draft.picks.ordered.get(kit) else 0)

    middle = low + (draft.picks.ordered[kit] - low) / 2
    var picks = copy draft.picks
    picks.ordered[kit] = middle
    trial = @draft_with(picks)
    if is_enough(trial, baseline, @routes) {
      draft = trial
    } else {
      spec failed = trial
      low = middle + 1
    }
  }

  prove if low > least { has_one_fewer(failed.picks, kit, draft.picks) }
  draft
}

spec fn is_cut_from(after: KitCounts, kit: Number, before: KitCounts) -> Bool {
  every other, count in after {
    before.get(other) is some(earlier) and count <= earlier and (other == kit or count == earlier)
  }
}

// Loose parts can be topped up. But no kit may run short, and a part that can't be ordered mustn't
// lose the kits that it came in in the `baseline`.
fn is_enough(draft: Draft, baseline: Ledger, routes: Routes) -> Bool {
  claim result == not runs_short(draft, baseline, routes)

  draft.ledger.all((number, entry) => {
    if routes.by_number[number] is :blocked(_) {
      entry.shortfall() <= shortfall_of(number, baseline)
    } else {
      not is_sold_kit(number, routes)
        or entry.shortfall() <= (draft.picks.ordered.get(number) else 0)
    }
  })
}

// A kit to order fewer of, or some kits to take fewer of from the shelf.
type Cut = ordered(Number) | stocked(Set<Number>)

// Each kit is settled before those that its extras could make unnecessary. Of kits that could each
// make the other unnecessary, those on the shelf are cut back last, and the one with fewer extras
// that the job needs is cut back first.
fn Job.trimming_order(self, gross: Ledger, picks: Picks) -> List<Cut> {
  claim every kit, _ in picks.ordered { result.has(:ordered(kit)) }

  var depends_on = List<(Number, Number)>(), useful_extras = Map<Number, Int>()
  for number, entry in gross {
    for demand in entry.demands { depends_on.push((number, demand.from)) }
    for holder in @kits.holding(number) {
      if picks.count_ordered(holder.kit) == 0 and picks.count_taken(holder.kit) == 0 { continue }
      depends_on.push((number, holder.kit))
      useful_extras.increment(holder.kit)
    }
  }

  var turn = Map<Number, Int>(), stocked = List<Cut>()
  for at, group in graph.strongly_connected_components(gross.keys(), depends_on) {
    for number in group { turn[number] = at }
    kits = group.filter(number => picks.count_taken(number) > 0 and @routes.is_kit(number))
    if not kits.is_empty() { stocked.push(:stocked(Set.of(kits))) }
  }

  ordered = picks.ordered.keys().sorted().map(kit => Cut.ordered(kit))
  (ordered + stocked).sorted_by(cut => match cut {
    :ordered(kit) => (turn[kit], 0, useful_extras.get(kit) else 0)
    :stocked(kits) => (turn[kits.keys()[0]], 1, 0)
  })
}
