// Decides what to order.
import ./catalog { Catalog }
import ./drafts { Draft, Job, has_enough_kits, is_sold_kit }
import ./items { Count, Item, Number }
import ./kits { Kits }
import ./ledger {
  KitCounts, Ledger, add_up, brought_by_kits, credits_kits, is_credited, is_tally,
  replaces_an_old_kit, tally,
}
import ./notices { Machine }
import ./routes { Routes, is_current }
import ./shelf { Shelf }
import ./shortages { Shortage }
import ./stock { Stock }
import ./whole_kits { Boxes }

pub type Order {
  pub readonly request: List<Item>,
  pub readonly routes: Routes,
  pub readonly kits: Kits,
  pub readonly shelf: Shelf,
  pub readonly kit_counts: KitCounts,
  pub readonly ledger: Ledger,
  pub readonly gross: Ledger,  // what the job would need if no kit brought any extras
  pub readonly shortages: Map<Number, Shortage>,
}
  claim credits_kits(@ledger, @routes, @kits, @kit_counts)
  claim is_tally(@ledger, @request, @routes, @kits, @kit_counts)
  claim every kit, _ in @kit_counts { is_sold_kit(kit, @routes) }
  claim has_enough_kits(@kit_counts, @ledger, @routes)

pub fn Order.plan(catalog: Catalog, machine: Machine, request: [Item]) -> Order {
  claim if succeeds {
    identical(result.routes.catalog, catalog) and result.routes.machine == machine
  }

  claim if succeeds { result.request == request }
  claim if succeeds {
    every kit, _ in result.kit_counts {
      Job { request, routes: result.routes, kits: result.kits }.has_no_spare(
        kit, result.kit_counts, result.ledger,
      )
    }
  }

  // Sorting makes the answer the same in whatever order the clerk types the numbers.
  routes = Routes.find(catalog, machine, request.map(item => item.number).sorted())
  kits = Kits.unpack(routes)
  gross = tally(request, routes, kits, Map())
  Draft { kit_counts, ledger } = Job { request, routes, kits }.settle(gross)
  asked = add_up(routes.with_newest(request))
  short = shortages.find(Boxes { asked, ledger, routes, kits, ordered: kit_counts })
  shelf = Shelf.survey(catalog, machine, Map())
  Order { request, routes, kits, shelf, kit_counts, ledger, gross, shortages: short }
}

pub fn Order.plan_with_stock(
  catalog: Catalog,
  machine: Machine,
  request: [Item],
  stock: Stock,
) -> Order {
  Order { ..Order.plan(catalog, machine, request), shelf: Shelf.survey(catalog, machine, stock) }
}

// How many of a number the job needs beyond those that come in kits.
pub fn Order.shortfall(self, number: Number) -> Count { @ledger.get(number)?.shortfall() else 0 }

// How many of a number to buy.
pub fn Order.quantity(self, number: Number) -> Count {
  // Nothing obsolete is ever ordered.
  claim if result > 0 { is_current(number, @routes.catalog, @routes.machine) }

  // A loose part is bought for exactly what the kits lack, and those kits really are ordered.
  claim if is_current(number, @routes.catalog, @routes.machine)
      and not @routes.catalog.is_kit(number) {
    if @ledger.get(number) is some(entry) {
      result == max(entry.need.quantity - entry.in_kits, 0)
        and is_credited(entry, brought_by_kits(number, @kits, @kit_counts))
    } else {
      result == 0
    }
  }

  // If the job replaces no old kit, nothing is tied up, and so all that the kits bring counts.
  claim if is_current(number, @routes.catalog, @routes.machine)
      and not @routes.catalog.is_kit(number)
      and not replaces_an_old_kit(@ledger, @routes)
      and @ledger.get(number) is some(entry) {
    result == max(entry.need.quantity - brought_by_kits(number, @kits, @kit_counts), 0)
  }

  claim if @kit_counts.get(number) is some(count) { result == count }

  // Whatever is sold, loose or as a kit, is ordered for all of its shortfall.
  claim if is_current(number, @routes.catalog, @routes.machine) { result >= @shortfall(number) }

  if @routes.by_number.get(number) is not some(:sold) { return 0 }
  if @routes.catalog.is_kit(number) { @kit_counts.get(number) else 0 } else { @shortfall(number) }
}

// The numbers to buy.
pub fn Order.lines(self) -> List<Number> {
  claim every number: Number { result.has(number) == (@quantity(number) > 0) }

  @routes.by_number.keys().filter(number => @quantity(number) > 0).sorted()
}

// The numbers that the job needs and gets, wholly or partly, inside the kits on the order.
pub fn Order.included(self) -> List<Number> {
  @ledger.keys().filter(number => @ledger[number].in_kits > 0).sorted()
}

// The numbers that the job needs and can't get.
pub fn Order.unresolved(self) -> List<Number> {
  // A shortfall that's neither passed on to a replacement nor orderable is always reported.
  claim every number, entry in @ledger {
    if entry.shortfall() > 0 and @routes.by_number[number] is not :replaced(_, _) {
      result.has(number) != is_current(number, @routes.catalog, @routes.machine)
    }
  }

  // And nothing else is.
  claim every number in result {
    @shortfall(number) > 0 and @routes.by_number.get(number) is some(:blocked(_))
  }

  @ledger.keys()
    .filter(number => @routes.by_number[number] is :blocked(_) and @shortfall(number) > 0)
    .sorted()
}

// The stocked numbers that the job needs along its chains, and mustn't use.
pub fn Order.unusable(self) -> List<Number> {
  @ledger.keys()
    .filter(number => @shelf.count(number) > 0 and not @shelf.usable.has(number))
    .sorted()
}

// This decides both the heading and the exit code.
pub fn Order.is_complete(self) -> Bool {
  claim result
    == (@shortages.is_empty() and every number, entry in @ledger {
      @routes.by_number[number] is :replaced(_, _)
        or entry.in_kits + @quantity(number) >= entry.need.quantity
    })

  @unresolved().is_empty() and @shortages.is_empty()
}

// Rule 5 in NOTES.md. Each number that's asked for is needed in full. What the kits lack of a
// needed number is ordered, or is reported, or makes each of its replacements needed in turn.
pub proof fn nothing_goes_missing(order: Order) {
  claim every item in order.request {
    order.ledger.get(item.number) is some(entry) and entry.need.quantity >= item.quantity
  }

  claim every number, entry in order.ledger {
    entry.in_kits + order.quantity(number) >= entry.need.quantity
      or order.unresolved().has(number)
      or (order.routes.by_number[number] is :replaced(notice, _)
        and every item in notice.replacements {
          order.ledger.get(item.number) is some(next) and next.need.quantity >= item.quantity
        })
  }
}
