// Decides what to order.
import graph
import ./catalog { Catalog }
import ./items { Count, Item, Number }
import ./kits { Kits }
import ./ledger { KitCounts, Ledger, brought_by_kits, credits_kits, is_tally, tally }
import ./notices { Machine }
import ./routes { Routes, is_current }

pub type Order {
  pub readonly request: List<Item>,
  pub readonly routes: Routes,
  pub readonly kits: Kits,
  pub readonly kit_counts: KitCounts,
  pub readonly ledger: Ledger,
  pub readonly gross: Ledger,  // what the job would need if no kit brought any extras
}
  claim credits_kits(@ledger, @routes, @kits, @kit_counts)
  claim is_tally(@ledger, @request, @routes, @kits, @kit_counts)
  claim every kit, _ in @kit_counts { is_sold_kit(kit, @routes) }

// Kits can hold each other's parts, so no single pass can settle how many of each to buy. This
// starts with every kit that the chains call for, and then cuts each back as far as it can.
pub fn Order.plan(catalog: Catalog, machine: Machine, request: [Item]) -> Order {
  claim if succeeds {
    identical(result.routes.catalog, catalog) and result.routes.machine == machine
  }

  claim if succeeds { result.request == request }

  // Sorting makes the answer the same in whatever order the clerk types the numbers.
  routes = Routes.find(catalog, machine, request.map(item => item.number).sorted())
  kits = Kits.unpack(routes)
  gross = tally(request, routes, kits, Map())

  var kit_counts: KitCounts = Map()
  for number, entry in gross {
    if is_sold_kit(number, routes) { kit_counts[number] = entry.needed }
  }

  generous = tally(request, routes, kits, kit_counts)
  for kit in trimming_order(gross, kits, kit_counts) {
    invariant every counted, _ in kit_counts { is_sold_kit(counted, routes) }

    fewest = least_that(kit_counts[kit], count => {
      invariant every counted, _ in kit_counts { is_sold_kit(counted, routes) }

      kit_counts[kit] = count
      is_enough(kit_counts, tally(request, routes, kits, kit_counts), generous, routes)
    })

    kit_counts[kit] = fewest
  }

  ledger = tally(request, routes, kits, kit_counts)
  Order { request, routes, kits, kit_counts, ledger, gross }
}

fn is_sold_kit(number: Number, routes: Routes) -> Bool {
  routes.by_number[number] is :sold and routes.catalog.is_kit(number)
}

// Loose parts can be topped up. But no kit may run short, and a part that can't be ordered mustn't
// lose the kits that it came in under the `generous` first draft.
fn is_enough(kit_counts: KitCounts, ledger: Ledger, generous: Ledger, routes: Routes) -> Bool {
  ledger.all((number, entry) => {
    if routes.by_number[number] is :blocked(_) {
      entry.shortfall() <= (generous.get(number)?.shortfall() else 0)
    } else {
      not is_sold_kit(number, routes) or entry.shortfall() <= (kit_counts.get(number) else 0)
    }
  })
}

// A binary search. `most` has to pass, and so does every count above one that passes.
fn least_that<E>(most: Count, passes: fn(Count) -> Bool fails E) -> Count {
  var low: Count = 0, high = most
  while low < high {
    middle = low + (high - low) / 2
    if passes(middle) { high = middle } else { low = middle + 1 }
  }

  high
}

// Each kit is settled before those that its extras could make unnecessary. Of kits that could each
// make the other unnecessary, the one with fewer extras that the job needs is cut back first.
fn trimming_order(gross: Ledger, kits: Kits, kit_counts: KitCounts) -> List<Number> {
  var depends_on = List<(Number, Number)>(), useful_extras = Map<Number, Int>()
  for number, entry in gross {
    for demand in entry.demands { depends_on.push((number, demand.from)) }
    for holder in kits.holding(number) {
      if not kit_counts.has(holder.kit) { continue }
      depends_on.push((number, holder.kit))
      useful_extras.increment(holder.kit)
    }
  }

  graph.strongly_connected_components(gross.keys(), depends_on)
    .flat_map(group => group.sorted().sorted_by(number => useful_extras.get(number) else 0))
    .filter(number => kit_counts.has(number))
}

// How many of a number the job needs beyond those that come in kits.
pub fn Order.shortfall(self, number: Number) -> Count { @ledger.get(number)?.shortfall() else 0 }

// How many of a number to buy.
pub fn Order.quantity(self, number: Number) -> Count {
  // Nothing obsolete is ever ordered.
  claim if result > 0 { is_current(number, @routes.catalog, @routes.machine) }

  // A loose part is bought for exactly what the kits lack, and those kits really are ordered.
  claim if is_current(number, @routes.catalog, @routes.machine)
      and not @routes.catalog.is_kit(number) {
    if @ledger.get(number) is some(entry) {
      result == max(entry.needed - brought_by_kits(number, @kits, @kit_counts), 0)
    } else {
      result == 0
    }
  }

  claim if @kit_counts.get(number) is some(count) { result == count }

  if @routes.by_number.get(number) is not some(:sold) { return 0 }
  if @routes.catalog.is_kit(number) { @kit_counts.get(number) else 0 } else { @shortfall(number) }
}

// The numbers to buy.
pub fn Order.lines(self) -> List<Number> {
  claim every number: Number { result.has(number) == (@quantity(number) > 0) }

  @routes.by_number.keys().filter(number => @quantity(number) > 0).sorted()
}

// The numbers that the job needs and gets, wholly or partly, inside the kits on the order.
pub fn Order.included(self) -> List<Number> {
  @ledger.keys().filter(number => @ledger[number].in_kits > 0).sorted()
}

// The numbers that the job needs and can't get.
pub fn Order.unresolved(self) -> List<Number> {
  // A shortfall that's neither passed on to a replacement nor orderable is always reported.
  claim every number, entry in @ledger {
    if entry.shortfall() > 0 and @routes.by_number[number] is not :replaced(_, _) {
      result.has(number) != is_current(number, @routes.catalog, @routes.machine)
    }
  }

  @ledger.keys()
    .filter(number => @routes.by_number[number] is :blocked(_) and @shortfall(number) > 0)
    .sorted()
}
