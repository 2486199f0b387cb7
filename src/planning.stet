// Works out an order. Each of these steps calls the next, and adds one thing to it:
//   plan_today       sees that stock and back orders together don't spoil a complete order
//   avoiding         keeps what the supplier is out of off the order
//   plan_with_stock  offers the job the usable stock, and choosing_stock.stet picks from that
//   plan             orders for an empty shelf, and drafts.stet settles how many kits that takes
part of order

// `listed` is the supplier's whole list, for all of its customers.
pub fn Order.plan_today(
  catalog: Catalog,
  machine: Machine,
  request: [Item],
  stock: Stock,
  listed: BackOrders,
) -> Order {
  from catalog, machine
  claim if succeeds { result.avoids(listed, catalog, machine, request, stock) }

  // Rule 2 in NOTES.md.
  claim if succeeds {
    every number in result.lines() { not listed.has(number) }
  }

  // Rule 9, without a list and with one.
  claim if succeeds
      and listed.is_empty()
      and Order.plan(catalog, machine, request) returns plain
      and plain.is_complete() {
    result.is_complete()
  }

  claim if succeeds
      and not (listed.is_empty() or stock.is_empty())
      and Order.avoiding(listed, catalog, machine, request, Map()) returns plain
      and plain.is_complete() {
    result.is_complete()
  }

  order = Order.avoiding(listed, catalog, machine, request, stock)
  if listed.is_empty() or stock.is_empty() or order.is_complete() { return order }

  // With no stock, a kit may be kept for a listed part, and make up for boxes that are short.
  bare = Order.avoiding(listed, catalog, machine, request, Map())
  if not bare.is_complete() { return order }
  strict = Order.plan_with_stock(catalog, machine, request, stock, listed)
  if strict.is_complete() { strict } else { Order { ..bare, shelf: order.shelf } }
}

// Ruling out a kit can tip the choice among its rivals, even if it would have lost to them. So a
// listed number is ruled out only once an order would buy it.
fn Order.avoiding(
  listed: BackOrders,
  catalog: Catalog,
  machine: Machine,
  request: [Item],
  stock: Stock,
) -> Order {
  from catalog, machine
  claim if succeeds { result.avoids(listed, catalog, machine, request, stock) }

  var ruled_out: BackOrders = Set()
  loop {
    order = Order.plan_with_stock(catalog, machine, request, stock, ruled_out)
    wanted = listed.filter(number => order.quantity(number) > 0)
    if wanted.is_empty() { return order }
    ruled_out.add_all(wanted)
  }
}

// Starts from the order for an empty shelf, so that stock can be judged against it. Only stock that
// the job's chains come to, and that can be counted exactly, is offered.
pub fn Order.plan_with_stock(
  catalog: Catalog,
  machine: Machine,
  request: [Item],
  stock: Stock,
  back_orders: BackOrders = Set(),
) -> Order {
  from catalog, machine
  claim if succeeds {
    result.is_for(catalog, machine, request, back_orders) and result.has_no_spare_kit()
  }

  claim if succeeds { result.has_shelf(catalog, machine, stock) }

  // Rule 9 in NOTES.md.
  claim if succeeds
      and Order.plan(catalog, machine, request, back_orders) returns plain
      and plain.is_complete() {
    result.is_complete()
  }

  var bare = Order.plan(catalog, machine, request, back_orders)
  proof complete_means_no_problem(bare)
  bare.shelf = Shelf.survey(catalog, machine, stock)
  uncountable = bare.kits.uncountable(bare.routes)
  offered = bare.shelf.lots().filter((_, lot) => {
    bare.gross.has(lot.counted_at) and not uncountable.has(lot.counted_at)
  })

  order = if offered.is_empty() { bare } else { bare.choose_stock(offered) }

  // `choose_stock` brings no problem to an order that had none.
  proof complete_means_no_problem(order)
  order
}

// The order for an empty shelf.
pub fn Order.plan(
  catalog: Catalog,
  machine: Machine,
  request: [Item],
  back_orders: BackOrders = Set(),
) -> Order {
  from catalog, machine
  claim if succeeds {
    result.is_for(catalog, machine, request, back_orders) and result.has_no_spare_kit()
  }

  claim if succeeds { result.taken.is_empty() }

  // Sorting makes the answer the same in whatever order the clerk types the numbers.
  routes = Routes.find(catalog, machine, request.map(item => item.number).sorted(), back_orders)
  kits = Kits.unpack(routes)
  gross = tally(request, routes, kits, Picks {})
  job = Job { request, routes, kits }
  draft = job.settle(gross, Map(), Map())
  short = job.shortages_with(draft)
  Draft { picks, ledger } = take draft
  shelf = Shelf.survey(catalog, machine, Map())
  Order { request, routes, kits, shelf, picks, taken: Map(), ledger, gross, shortages: short }
}

spec fn Order.is_for(
  self,
  catalog: Catalog,
  machine: Machine,
  request: [Item],
  back_orders: BackOrders,
) -> Bool {
  identical(@routes.catalog, catalog)
    and @routes.machine == machine
    and @request == request
    and identical(@routes.back_orders, back_orders)
}

spec fn Order.has_shelf(self, catalog: Catalog, machine: Machine, stock: Stock) -> Bool {
  identical(@shelf.stock, stock)
    and identical(@shelf.routes.catalog, catalog)
    and @shelf.routes.machine == machine
}

spec fn Order.has_no_spare_kit(self) -> Bool {
  every kit, _ in @picks.ordered {
    Job { request: @request, routes: @routes, kits: @kits }.has_no_spare(kit, @picks, @ledger)
  }
}

spec fn Order.avoids(
  self,
  listed: BackOrders,
  catalog: Catalog,
  machine: Machine,
  request: [Item],
  stock: Stock,
) -> Bool {
  @is_for(catalog, machine, request, @routes.back_orders)
    and @has_shelf(catalog, machine, stock)
    and @has_no_spare_kit()
    and (every number in listed { @quantity(number) == 0 })
    and every number in @routes.back_orders { listed.has(number) }
}
