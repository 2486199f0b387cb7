// An order, and the questions that the report asks of it. planning.stet works one out.
import ./catalog { Catalog }
import ./drafts { Draft, Job, has_enough_kits, is_sold_kit }
import ./items { Count, Item, Number }
import ./kits { Kits }
import ./ledger {
  Ledger, Picks, brought_by_kits, credits_kits, is_credited, is_tally, replaces_an_old_kit,
  shortfall_of, tally,
}
import ./lots { Lots, Totals }
import ./notices { Machine }
import ./routes { BackOrders, Routes }
import ./shelf { Shelf }
import ./shortages { Shortage }
import ./stock { Stock }

part choosing_stock, planning

pub type Order {
  pub readonly request: List<Item>,
  pub readonly routes: Routes,
  pub readonly kits: Kits,
  pub readonly shelf: Shelf,
  pub readonly picks: Picks,
  pub readonly taken: Lots,  // what to take from the shelf
  pub readonly ledger: Ledger,
  pub readonly gross: Ledger,  // what the job would need if no kit brought any extras
  pub readonly shortages: Map<Number, Shortage>,
}
  claim credits_kits(@ledger, @routes, @kits, @picks)
  claim is_tally(@ledger, @request, @routes, @kits, @picks)
  claim every kit, _ in @picks.ordered { is_sold_kit(kit, @routes) }
  claim has_enough_kits(@picks.ordered, @ledger, @routes)
  claim @shelf.can_supply(@taken)

// How many of a number the job needs beyond those that come in kits or from the shelf.
pub fn Order.shortfall(self, number: Number) -> Count { shortfall_of(number, @ledger) }

// How many of a number to buy.
pub fn Order.quantity(self, number: Number) -> Count {
  // Nothing that's obsolete or on back order is ever ordered.
  claim if result > 0 { @routes.can_order(number) }

  // A loose part is bought for exactly what the kits and the shelf lack, and the job gets those.
  claim if @routes.can_order(number) and not @routes.catalog.is_kit(number) {
    if @ledger.get(number) is some(entry) {
      result == max(entry.need.quantity - entry.in_kits - @picks.count_taken(number), 0)
        and is_credited(entry, brought_by_kits(number, @kits, @picks))
    } else {
      result == 0
    }
  }

  // If the job replaces no old kit, nothing is tied up, and so all that the kits bring counts.
  claim if @routes.can_order(number)
      and not @routes.catalog.is_kit(number)
      and not replaces_an_old_kit(@ledger, @routes)
      and @ledger.get(number) is some(entry) {
    result == max(
      entry.need.quantity - brought_by_kits(number, @kits, @picks) - @picks.count_taken(number),
      0,
    )
  }

  claim if @picks.ordered.get(number) is some(count) { result == count }

  // Whatever can be ordered, loose or as a kit, is ordered for all of its shortfall.
  claim if @routes.can_order(number) { result >= @shortfall(number) }

  if @routes.by_number.get(number) is not some(:sold) { return 0 }
  if @routes.catalog.is_kit(number) {
    @picks.ordered.get(number) else 0
  } else {
    @shortfall(number)
  }
}

// The numbers to buy.
pub fn Order.lines(self) -> List<Number> {
  claim every number: Number { result.has(number) == (@quantity(number) > 0) }

  @routes.by_number.keys().filter(number => @quantity(number) > 0).sorted()
}

// The numbers that the job needs and gets, wholly or partly, inside its kits.
pub fn Order.included(self) -> List<Number> {
  @ledger.keys().filter(number => @ledger[number].in_kits > 0).sorted()
}

// The numbers that the job needs and can't get.
pub fn Order.unresolved(self) -> List<Number> {
  // A shortfall that's neither passed on to a replacement nor orderable is always reported.
  claim every number, entry in @ledger {
    if entry.shortfall() > 0 and @routes.by_number[number] is not :replaced(_, _) {
      result.has(number) != @routes.can_order(number)
    }
  }

  // And nothing else is.
  claim every number in result {
    @shortfall(number) > 0 and @routes.by_number.get(number) is some(:blocked(_))
  }

  proof routes.only_sold_can_be_ordered(@routes)
  @ledger.keys()
    .filter(number => @routes.by_number[number] is :blocked(_) and @shortfall(number) > 0)
    .sorted()
}

// The numbers to take from the shelf that are counted at this one.
pub fn Order.taken_for(self, number: Number) -> List<Number> {
  if @picks.count_taken(number) == 0 { return [] }
  @taken.filter((_, lot) => lot.counted_at == number).keys().sorted()
}

// The stocked numbers that the job needs along its chains, and mustn't use.
pub fn Order.unusable(self) -> List<Number> {
  @ledger.keys()
    .filter(number => @shelf.count(number) > 0 and not @shelf.usable.has(number))
    .sorted()
}

// This decides both the heading and the exit code.
pub fn Order.is_complete(self) -> Bool {
  claim result
    == (@shortages.is_empty() and every number, entry in @ledger {
      @routes.by_number[number] is :replaced(_, _)
        or entry.in_kits + entry.from_shelf + @quantity(number) >= entry.need.quantity
    })

  @unresolved().is_empty() and @shortages.is_empty()
}

// Rule 5 in NOTES.md. Each number that's asked for is needed in full. What the kits lack of a
// needed number is taken from the shelf, or is ordered, or is reported, or makes each of its
// replacements needed in turn.
pub proof fn nothing_goes_missing(order: Order) {
  claim every item in order.request {
    order.ledger.get(item.number) is some(entry) and entry.need.quantity >= item.quantity
  }

  claim every number, entry in order.ledger {
    entry.in_kits + entry.from_shelf + order.quantity(number) >= entry.need.quantity
      or order.unresolved().has(number)
      or (order.routes.by_number[number] is :replaced(notice, _)
        and every item in notice.replacements {
          order.ledger.get(item.number) is some(next) and next.need.quantity >= item.quantity
        })
  }
}
