// Old stock cuts its chain short, and so can keep the job from a later kit that has a part that
// can't be ordered. This finds how much of it to leave on the shelf. Settling the job for each
// trial would be slow, so they're only first drafts, and the caller has to compare the real orders.
part of drafts

// Returns how much of the stock to offer, for the job to lack less of the `missing` numbers than it
// does once it's `settled` with all of it.
pub fn Job.hold_back_old_stock(
  self,
  gross: Ledger,
  settled: Draft,
  missing: Set<Number>,
  take totals: Totals,
) -> Totals {
  proved require @has_routes()

  could_gain = @kits_to_try(missing, settled.ledger).any(kit => {
    called_for = gross.get(kit)?.need.quantity else 0
    settled.picks.count_ordered(kit) < called_for - settled.picks.count_taken(kit)
      and @has_more(kit, totals, settled)
  })

  if not could_gain { return totals }

  var draft = @draft_led_to(totals)
  var wanted = @kits_to_try(missing, draft.ledger)
  for kit, _ in gross {
    if not wanted.has(kit) { continue }

    older = leading_to([kit], gross).filter(number => number != kit and totals.has(number))
    taken = older.filter(number => draft.picks.count_taken(number) > 0)
    for group in singly_then_together(taken.sorted_by(number => @count_held(missing, number))) {
      if not (wanted.has(kit) and @has_more(kit, totals, draft)) { break }

      // No other old stock may take the place of what's given up.
      var fewer = copy totals
      for number in older { fewer[number] = draft.picks.count_taken(number) }
      for number in group {
        fewer[number] = @fewest_without_loss(number, kit, fewer, draft.ledger)
      }

      best = @draft_led_to(fewer)
      if lacks_no_more(draft.ledger, best.ledger, number => missing.has(number)) { continue }
      for number in reverse older {
        fewer[number] = @most_without_loss(number, totals[number], fewer, best.ledger)
      }

      totals = fewer
      draft = @draft_led_to(totals)
      wanted = @kits_to_try(missing, draft.ledger)
    }
  }

  totals
}

// The kits that bring one of the `missing` numbers that's still short, or one that leads to it.
fn Job.kits_to_try(self, missing: Set<Number>, ledger: Ledger) -> Set<Number> {
  short = missing.keys().filter(number => shortfall_of(number, ledger) > 0)
  holders = leading_to(short, ledger).flat_map(number => copy @kits.holding(number))
  Set.of(holders.map(holder => holder.kit))
}

// Those numbers, and all that the job passes on its way to them, nearest first.
fn leading_to(numbers: [Number], ledger: Ledger) -> List<Number> {
  graph.reachable(numbers, number => ledger[number].demands.map(demand => demand.from)).into_list()
}

// How many pieces of those numbers one kit brings. The stock with fewest is given up first.
fn Job.count_held(self, numbers: Set<Number>, kit: Number) -> i128 {
  holders = numbers.keys().flat_map(number => @kits.holding(number).filter(each => each.kit == kit))
  holders.sum(holder => i128(holder.holds))
}

fn singly_then_together(numbers: [Number]) -> List<List<Number>> {
  var groups = numbers.map(number => List.filled(1, number))
  if numbers.size > 1 { groups.push(copy numbers) }
  groups
}

// Whether the job could get more of a kit, if its chains led there.
fn Job.has_more(self, kit: Number, totals: Totals, draft: Draft) -> Bool {
  is_sold_kit(kit, @routes) or draft.picks.count_taken(kit) < (totals.get(kit) else 0)
}

// Gives up one number for as long as there's more of the kit to be had.
fn Job.fewest_without_loss(
  self,
  number: Number,
  kit: Number,
  totals: Totals,
  baseline: Ledger,
) -> Count {
  proved require @has_routes()

  first_count(totals[number], count => {
    is_enough(@draft_keeping(count, number, totals), baseline, @routes)
      and (is_sold_kit(kit, @routes)
        or @has_more(kit, totals, @draft_keeping(count + 1, number, totals)))
  })
}

// Takes back as much of one number as was given up for nothing.
fn Job.most_without_loss(
  self,
  number: Number,
  most: Count,
  totals: Totals,
  baseline: Ledger,
) -> Count {
  proved require @has_routes()

  most - first_count(most - totals[number], left => {
    is_enough(@draft_keeping(most - left, number, totals), baseline, @routes)
  })
}

fn Job.draft_keeping(self, count: Count, number: Number, take totals: Totals) -> Draft {
  proved require @has_routes()

  totals[number] = count
  @draft_led_to(totals)
}

// Has just the kits and the stock that the chains lead to.
fn Job.draft_led_to(self, totals: Totals) -> Draft {
  proved require @has_routes()

  needs = @gross_with(totals)
  @first_draft(needs, as_far_as_led_to(totals, needs))
}

// A binary search for the first count that passes, or else `most`. Zero usually does.
fn first_count(most: Count, passes: fn(Count) -> Bool fails TooMany) -> Count {
  var low: Count = 0, high = most
  while low < high {
    middle = if low == 0 { 0 } else { low + (high - low) / 2 }
    if passes(middle) { high = middle } else { low = middle + 1 }
  }

  low
}
