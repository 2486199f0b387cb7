// Settles how much to take from the shelf. A draft starts with all the stock that it could use, and
// then puts back what it can do without.
part of drafts

// The stock that's offered, by how it's taken. A last kit is one that no notice replaces.
data OnHand { parts: Totals, last_kits: Totals, old_kits: Totals }

// A first draft with just the kits that the chains call for once the shelf has had its turn. Any
// other kit stays only if it has a part that can't be ordered, which the job would lose with it.
fn Job.offer_stock(self, gross: Ledger, offered: Lots, relied_on: Totals) -> Draft {
  proved require @has_routes()
  claim if succeeds { @is_met_by(result) }

  if offered.is_empty() { return @first_draft(gross, Map()) }

  // These are the kits that the job would get with no stock, though some now come from the shelf.
  on_hand = @sort_stock(lots.add_up(offered))
  needs = @gross_with(on_hand.last_kits)
  taken = joined(on_hand.parts, as_far_as_led_to(on_hand.last_kits, needs))
  baseline = @first_draft(needs, taken).ledger

  // An old kit mustn't cost the job such a part, and the caller will try again without it.
  draft = @first_draft(needs, joined(taken, @old_kits_led_to(on_hand)))
  if not is_enough(draft, baseline, @routes) { return draft }

  @drop_ruled_out_kits(draft, gross, on_hand, relied_on, baseline)
}

fn Job.sort_stock(self, totals: Totals) -> OnHand {
  kits = totals.filter((number, _) => @routes.is_kit(number))
  OnHand {
    parts: totals.filter((number, _) => not kits.has(number)),
    last_kits: kits.filter((kit, _) => not @routes.is_replaced(kit)),
    old_kits: kits.filter((kit, _) => @routes.is_replaced(kit)),
  }
}

// How many of each old kit the chains lead to, if no loose part is taken.
fn Job.old_kits_led_to(self, on_hand: OnHand) -> Totals {
  proved require @has_routes()

  as_far_as_led_to(on_hand.old_kits, @gross_with(joined(on_hand.last_kits, on_hand.old_kits)))
}

// As much of that stock as a ledger takes from the shelf.
fn as_far_as_led_to(totals: Totals, ledger: Ledger) -> Totals {
  Map.of(totals.keys(), number => (number, from_shelf_of(number, ledger)))
}

// They have no number in common.
fn joined(take totals: Totals, others: Totals) -> Totals {
  for number, count in others { totals[number] = count }
  totals
}

// Once the stock that's `relied_on` is taken, the chains lead to fewer kits. This gives up the
// rest, ordered or from the shelf, as far as that's still enough.
fn Job.drop_ruled_out_kits(
  self,
  take draft: Draft,
  gross: Ledger,
  on_hand: OnHand,
  relied_on: Totals,
  baseline: Ledger,
) -> Draft {
  proved require @has_routes(), @is_met_by(draft), not runs_short(draft, baseline, @routes)
  claim if succeeds { @is_met_by(result) }

  still_led_to = @gross_with(relied_on)
  for cut in @trimming_order(gross, draft.picks) {
    :ordered(kit) = cut else continue
    draft = @cut_back(draft, kit, shortfall_of(kit, still_led_to), baseline)
  }

  for kit in reverse on_hand.last_kits.keys() {
    draft = @put_back(draft, kit, from_shelf_of(kit, still_led_to), baseline, _ => true)
  }

  // An old kit may bring a part that can't be ordered and isn't in its replacement. The baseline
  // has no old kits, so from here a trial has to match the draft itself.
  stricter_baseline = copy draft.ledger
  for kit in reverse on_hand.old_kits.keys() {
    draft = @put_back(draft, kit, from_shelf_of(kit, still_led_to), stricter_baseline, _ => true)
  }

  draft
}

// What the job would need with that stock, if no kit brought any extras.
fn Job.gross_with(self, taken: Totals) -> Ledger {
  proved require @has_routes()

  tally(@request, @routes, @kits.without_extras(), Picks { taken })
}

// The same kits are ordered, no more is taken, and that's still enough.
spec fn Job.has_put_back(self, before: Draft, after: Draft, baseline: Ledger) -> Bool {
  identical(after.picks.ordered, before.picks.ordered)
    and takes_no_more(after.picks, before.picks)
    and @is_met_by(after)
    and not runs_short(after, baseline, @routes)
}

// Of kits that could each make another unnecessary, those that save nothing go back first. Then so
// do any that are only there for parts that can be bought.
fn Job.put_back_kits(
  self,
  take draft: Draft,
  kits: Set<Number>,
  offered: Lots,
  baseline: Ledger,
) -> Draft {
  proved require @has_routes(), @is_met_by(draft), not runs_short(draft, baseline, @routes)
  claim if succeeds { @has_put_back(old draft, result, baseline) }

  rivals = offered.filter((_, lot) => kits.has(lot.counted_at))
  before = copy draft.ledger
  draft = @put_back_newest_first(draft, rivals, baseline, trial => {
    still_fills_chains(trial, before, kits)
      and lacks_no_more(trial.ledger, before, number => @routes.by_number[number] is :sold)
  })

  @put_back_newest_first(draft, rivals, baseline, trial => still_fills_chains(trial, before, kits))
}

// Each of those kits is still taken as far as the chains lead to it.
fn still_fills_chains(trial: Draft, before: Ledger, kits: Set<Number>) -> Bool {
  kits.all(kit => trial.picks.count_taken(kit) >= from_shelf_of(kit, before))
    and lacks_no_more(trial.ledger, before, number => kits.has(number))
}

// The order is settled, so this puts back only what leaves no more to buy and nothing shorter.
fn Job.put_back_spares(self, take draft: Draft, offered: Lots, baseline: Ledger) -> Draft {
  proved require @has_routes(), @is_met_by(draft), not runs_short(draft, baseline, @routes)
  claim if succeeds { @has_put_back(old draft, result, baseline) }

  if offered.is_empty() { return draft }

  settled = @without_unused_parts(draft, baseline)
  short = @shortages_with(settled)

  // A loose part at the end of its chain is already taken for just what's lacking.
  may_be_spare = offered.filter((_, lot) => {
    @routes.is_kit(lot.counted_at) or @routes.is_replaced(lot.counted_at)
  })

  @put_back_newest_first(settled, may_be_spare, baseline, trial => {
    lacks_no_more(trial.ledger, settled.ledger, number => {
      not @routes.is_replaced(number) and not is_sold_kit(number, @routes)
    }) and shortages.are_no_worse(@shortages_with(trial), short)
  })
}

fn Job.without_unused_parts(self, draft: Draft, baseline: Ledger) -> Draft {
  proved require @has_routes(), @is_met_by(draft), not runs_short(draft, baseline, @routes)
  claim if succeeds { @has_put_back(draft, result, baseline) }

  var picks = copy draft.picks
  for number, count in draft.picks.taken {
    if @routes.is_kit(number) { continue }
    picks.taken[number] = min(count, from_shelf_of(number, draft.ledger))
  }

  trimmed = @draft_with(picks)
  if not is_enough(trimmed, baseline, @routes) { panic("stock that's unused changes nothing") }
  trimmed
}

fn Job.put_back_newest_first(
  self,
  take draft: Draft,
  offered: Lots,
  baseline: Ledger,
  is_allowed: fn(Draft) -> Bool fails TooMany,
) -> Draft {
  proved require @has_routes(), @is_met_by(draft), not runs_short(draft, baseline, @routes)
  claim if succeeds { @has_put_back(old draft, result, baseline) }

  var needed = Set<Number>()  // If a lot has to be taken, so have the older ones beside it.
  for lot in reverse lots.pick(offered, draft.picks.taken).values() {
    invariant @has_put_back(old draft, draft, baseline)

    number = lot.counted_at
    if needed.has(number) { continue }
    older = draft.picks.taken[number] - lot.count
    draft = @put_back(draft, number, older, baseline, is_allowed)
    if draft.picks.taken[number] > older { needed.add(number) }
  }

  draft
}

// A binary search for the fewest of one number to take, down to `least`.
fn Job.put_back(
  self,
  take draft: Draft,
  number: Number,
  least: Count,
  baseline: Ledger,
  is_allowed: fn(Draft) -> Bool fails TooMany,
) -> Draft {
  proved require @has_routes(), @is_met_by(draft), not runs_short(draft, baseline, @routes)
  claim if succeeds { @has_put_back(old draft, result, baseline) }

  most = draft.picks.taken[number]
  var low = least
  while low < draft.picks.taken[number] {
    invariant @has_put_back(old draft, draft, baseline)

    // Most stock can't be spared at all, which the first trial shows.
    high = draft.picks.taken[number]
    count = if high == most { high - 1 } else { low + (high - low) / 2 }
    var picks = copy draft.picks
    picks.taken[number] = count
    trial = @draft_with(picks)
    if is_enough(trial, baseline, @routes) and is_allowed(trial) {
      draft = trial
    } else {
      low = count + 1
    }
  }

  draft
}

fn lacks_no_more(after: Ledger, before: Ledger, matters: fn(Number) -> Bool) -> Bool {
  after.all((number, entry) => {
    entry.shortfall() <= shortfall_of(number, before) or not matters(number)
  })
}
