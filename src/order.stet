// Decides what to order.
import ./catalog { Catalog }
import ./drafts { Draft, Job, has_enough_kits, is_sold_kit }
import ./items { Count, Item, Number }
import ./kits { Kits }
import ./ledger {
  Ledger, Picks, brought_by_kits, credits_kits, is_credited, is_tally, replaces_an_old_kit,
  shortfall_of, tally,
}
import ./lots { Lots, Totals }
import ./notices { Machine }
import ./routes { BackOrders, Routes }
import ./shelf { Shelf }
import ./shortages { Shortage }
import ./stock { Stock }

part back_orders

pub type Order {
  pub readonly request: List<Item>,
  pub readonly routes: Routes,
  pub readonly kits: Kits,
  pub readonly shelf: Shelf,
  pub readonly picks: Picks,
  pub readonly taken: Lots,  // what to take from the shelf
  pub readonly ledger: Ledger,
  pub readonly gross: Ledger,  // what the job would need if no kit brought any extras
  pub readonly shortages: Map<Number, Shortage>,
}
  claim credits_kits(@ledger, @routes, @kits, @picks)
  claim is_tally(@ledger, @request, @routes, @kits, @picks)
  claim every kit, _ in @picks.ordered { is_sold_kit(kit, @routes) }
  claim has_enough_kits(@picks.ordered, @ledger, @routes)
  claim @shelf.can_supply(@taken)

spec fn Order.is_for(
  self,
  catalog: Catalog,
  machine: Machine,
  request: [Item],
  back_orders: BackOrders,
) -> Bool {
  identical(@routes.catalog, catalog)
    and @routes.machine == machine
    and @request == request
    and identical(@routes.back_orders, back_orders)
}

spec fn Order.has_shelf(self, catalog: Catalog, machine: Machine, stock: Stock) -> Bool {
  identical(@shelf.stock, stock)
    and identical(@shelf.routes.catalog, catalog)
    and @shelf.routes.machine == machine
}

spec fn Order.has_no_spare_kit(self) -> Bool {
  every kit, _ in @picks.ordered {
    Job { request: @request, routes: @routes, kits: @kits }.has_no_spare(kit, @picks, @ledger)
  }
}

spec fn Order.is_same_job(self, other: Order) -> Bool {
  identical(@request, other.request)
    and identical(@routes, other.routes)
    and identical(@shelf, other.shelf)
}

pub fn Order.plan(
  catalog: Catalog,
  machine: Machine,
  request: [Item],
  back_orders: BackOrders = Set(),
) -> Order {
  from catalog, machine
  claim if succeeds {
    result.is_for(catalog, machine, request, back_orders) and result.has_no_spare_kit()
  }

  claim if succeeds { result.taken.is_empty() }

  // Sorting makes the answer the same in whatever order the clerk types the numbers.
  routes = Routes.find(catalog, machine, request.map(item => item.number).sorted(), back_orders)
  kits = Kits.unpack(routes)
  gross = tally(request, routes, kits, Picks {})
  job = Job { request, routes, kits }
  draft = job.settle(gross, Map(), Map())
  short = job.shortages_with(draft)
  Draft { picks, ledger } = take draft
  shelf = Shelf.survey(catalog, machine, Map())
  Order { request, routes, kits, shelf, picks, taken: Map(), ledger, gross, shortages: short }
}

pub fn Order.plan_with_stock(
  catalog: Catalog,
  machine: Machine,
  request: [Item],
  stock: Stock,
  back_orders: BackOrders = Set(),
) -> Order {
  from catalog, machine
  claim if succeeds {
    result.is_for(catalog, machine, request, back_orders) and result.has_no_spare_kit()
  }

  claim if succeeds { result.has_shelf(catalog, machine, stock) }

  // Rule 9 in NOTES.md.
  claim if succeeds
      and Order.plan(catalog, machine, request, back_orders) returns plain
      and plain.is_complete() {
    result.is_complete()
  }

  var bare = Order.plan(catalog, machine, request, back_orders)
  bare.shelf = Shelf.survey(catalog, machine, stock)
  uncountable = bare.kits.uncountable(bare.routes)
  offered = bare.shelf.lots().filter((_, lot) => {
    bare.gross.has(lot.counted_at) and not uncountable.has(lot.counted_at)
  })

  if offered.is_empty() { bare } else { bare.using_what_helps(offered) }
}

// If the job still lacks something with all that stock, it may lack less with only some of it.
fn Order.using_what_helps(take self, offered: Lots) -> Order {
  from self
  proved require @has_no_spare_kit(), @shelf.can_supply(offered)
  claim if succeeds { result.is_same_job(old self) and result.has_no_spare_kit() }
  claim if succeeds and (old self).has_no_problem() { result.has_no_problem() }

  order = @using_what_is_safe(offered)
  fewer = order.making_way(offered)
  if fewer == offered { return order }
  trial = @using_what_is_safe(fewer)
  if trial.is_no_worse_than(order) and not order.is_no_worse_than(trial) { trial } else { order }
}

// The stock that's `offered`, less any that keeps the job from a kit with what it lacks.
fn Order.making_way(self, offered: Lots) -> Lots {
  proved require @shelf.can_supply(offered)
  claim if succeeds { @shelf.can_supply(result) }

  missing = @unresolved()
  if missing.is_empty() { return offered }

  totals = lots.add_up(offered)
  job = Job { request: @request, routes: @routes, kits: @kits.with_stock(totals.keys(), @routes) }
  settled = Draft { picks: @picks, ledger: @ledger }
  lots.pick(offered, job.making_way(@gross, settled, Set.of(missing), totals))
}

// Where the ledger goes by an old kit's list, stock can lead it to kits whose boxes are short. So
// if some stock makes the order worse, its halves are tried, until just the cause is left out.
fn Order.using_what_is_safe(take self, offered: Lots) -> Order {
  from self
  proved require @has_no_spare_kit(), @shelf.can_supply(offered)
  claim if succeeds { result.is_same_job(old self) and result.has_no_spare_kit() }
  claim if succeeds and (old self).has_no_problem() { result.has_no_problem() }

  var best = copy self, safe = Set<Number>()
  var batches: List<List<Number>> = [lots.add_up(offered).keys()]
  while batches.pop() is some(batch) {
    invariant best.is_same_job(self) and best.has_no_spare_kit()
    invariant if @has_no_problem() { best.has_no_problem() }

    tried = safe.union(Set.of(batch))
    some_lots = offered.filter((_, lot) => tried.has(lot.counted_at))
    trial = @using(some_lots, lots.add_up(some_lots))
    if trial.is_no_worse_than(best) {
      best = trial
      safe = tried
    } else if batch.size > 1 {
      batches.push(copy batch[batch.size / 2..])
      batches.push(copy batch[..batch.size / 2])
    }
  }

  best.reconsidered(offered.filter((_, lot) => safe.has(lot.counted_at)))
}

// An old part can rule out the kit that it leads to, and then stay on the shelf after all, since
// another kit brings it. So this gives the first kit its turn, and keeps whichever buys less.
fn Order.reconsidered(take self, offered: Lots) -> Order {
  from self
  proved require @has_no_spare_kit(), @shelf.can_supply(offered)
  claim if succeeds { result.is_same_job(old self) and result.has_no_spare_kit() }
  claim if succeeds and (old self).has_no_problem() { result.has_no_problem() }

  var totals = lots.add_up(offered)
  for number in totals.keys() {
    if @routes.is_replaced(number) and not @routes.is_kit(number) {
      totals[number] = @picks.count_taken(number)
    }
  }

  if totals == lots.add_up(offered) { return self }
  trial = @using(offered, relied_on: totals)
  if trial.is_no_worse_than(self) and trial.count_bought() <= @count_bought() {
    trial
  } else {
    self
  }
}

fn Order.count_bought(self) -> i128 { @lines().sum(number => i128(@quantity(number))) }

spec fn Order.has_no_problem(self) -> Bool {
  @shortages.is_empty() and every number, entry in @ledger {
    entry.shortfall() == 0 or @routes.by_number.get(number) is not some(:blocked(_))
  }
}

fn Order.is_no_worse_than(self, other: Order) -> Bool {
  proved require identical(@routes, other.routes)
  claim if result and other.has_no_problem() { @has_no_problem() }

  shortages.are_no_worse(@shortages, other.shortages) and @ledger.all((number, entry) => {
    @routes.by_number[number] is not :blocked(_) or entry.shortfall() <= other.shortfall(number)
  })
}

// The same job, settled again with that stock.
fn Order.using(take self, offered: Lots, relied_on: Totals) -> Order {
  from self
  proved require @shelf.can_supply(offered)
  claim if succeeds { result.is_same_job(old self) and result.has_no_spare_kit() }

  kits = @kits.with_stock(lots.add_up(offered).keys(), @routes)
  job = Job { request: @request, routes: @routes, kits }
  draft = job.settle(@gross, offered, relied_on)
  short = job.shortages_with(draft)
  Draft { picks, ledger } = take draft
  taken = lots.pick(offered, picks.taken)
  Order { ..self, kits, picks, taken, ledger, shortages: short }
}

// How many of a number the job needs beyond those that come in kits or from the shelf.
pub fn Order.shortfall(self, number: Number) -> Count { shortfall_of(number, @ledger) }

// How many of a number to buy.
pub fn Order.quantity(self, number: Number) -> Count {
  // Nothing that's obsolete or on back order is ever ordered.
  claim if result > 0 { @routes.can_order(number) }

  // A loose part is bought for exactly what the kits and the shelf lack, and the job gets those.
  claim if @routes.can_order(number) and not @routes.catalog.is_kit(number) {
    if @ledger.get(number) is some(entry) {
      result == max(entry.need.quantity - entry.in_kits - @picks.count_taken(number), 0)
        and is_credited(entry, brought_by_kits(number, @kits, @picks))
    } else {
      result == 0
    }
  }

  // If the job replaces no old kit, nothing is tied up, and so all that the kits bring counts.
  claim if @routes.can_order(number)
      and not @routes.catalog.is_kit(number)
      and not replaces_an_old_kit(@ledger, @routes)
      and @ledger.get(number) is some(entry) {
    result == max(
      entry.need.quantity - brought_by_kits(number, @kits, @picks) - @picks.count_taken(number),
      0,
    )
  }

  claim if @picks.ordered.get(number) is some(count) { result == count }

  // Whatever can be ordered, loose or as a kit, is ordered for all of its shortfall.
  claim if @routes.can_order(number) { result >= @shortfall(number) }

  if @routes.by_number.get(number) is not some(:sold) { return 0 }
  if @routes.catalog.is_kit(number) {
    @picks.ordered.get(number) else 0
  } else {
    @shortfall(number)
  }
}

// The numbers to buy.
pub fn Order.lines(self) -> List<Number> {
  claim every number: Number { result.has(number) == (@quantity(number) > 0) }

  @routes.by_number.keys().filter(number => @quantity(number) > 0).sorted()
}

// The numbers that the job needs and gets, wholly or partly, inside its kits.
pub fn Order.included(self) -> List<Number> {
  @ledger.keys().filter(number => @ledger[number].in_kits > 0).sorted()
}

// The numbers that the job needs and can't get.
pub fn Order.unresolved(self) -> List<Number> {
  // A shortfall that's neither passed on to a replacement nor orderable is always reported.
  claim every number, entry in @ledger {
    if entry.shortfall() > 0 and @routes.by_number[number] is not :replaced(_, _) {
      result.has(number) != @routes.can_order(number)
    }
  }

  // And nothing else is.
  claim every number in result {
    @shortfall(number) > 0 and @routes.by_number.get(number) is some(:blocked(_))
  }

  @ledger.keys()
    .filter(number => @routes.by_number[number] is :blocked(_) and @shortfall(number) > 0)
    .sorted()
}

// The numbers to take from the shelf that are counted at this one.
pub fn Order.taken_for(self, number: Number) -> List<Number> {
  if @picks.count_taken(number) == 0 { return [] }
  @taken.filter((_, lot) => lot.counted_at == number).keys().sorted()
}

// The stocked numbers that the job needs along its chains, and mustn't use.
pub fn Order.unusable(self) -> List<Number> {
  @ledger.keys()
    .filter(number => @shelf.count(number) > 0 and not @shelf.usable.has(number))
    .sorted()
}

// This decides both the heading and the exit code.
pub fn Order.is_complete(self) -> Bool {
  claim result
    == (@shortages.is_empty() and every number, entry in @ledger {
      @routes.by_number[number] is :replaced(_, _)
        or entry.in_kits + entry.from_shelf + @quantity(number) >= entry.need.quantity
    })

  @unresolved().is_empty() and @shortages.is_empty()
}

// Rule 5 in NOTES.md. Each number that's asked for is needed in full. What the kits lack of a
// needed number is taken from the shelf, or is ordered, or is reported, or makes each of its
// replacements needed in turn.
pub proof fn nothing_goes_missing(order: Order) {
  claim every item in order.request {
    order.ledger.get(item.number) is some(entry) and entry.need.quantity >= item.quantity
  }

  claim every number, entry in order.ledger {
    entry.in_kits + entry.from_shelf + order.quantity(number) >= entry.need.quantity
      or order.unresolved().has(number)
      or (order.routes.by_number[number] is :replaced(notice, _)
        and every item in notice.replacements {
          order.ledger.get(item.number) is some(next) and next.need.quantity >= item.quantity
        })
  }
}
