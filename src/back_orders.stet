// Keeps what the supplier is out of off the order, and lets the rest of its list change nothing.
part of order

// `listed` is the supplier's whole list, for all of its customers.
pub fn Order.plan_today(
  catalog: Catalog,
  machine: Machine,
  request: [Item],
  stock: Stock,
  listed: BackOrders,
) -> Order {
  from catalog, machine
  claim if succeeds { result.avoids(listed, catalog, machine, request, stock) }

  // Rule 2 in NOTES.md.
  claim if succeeds {
    every number in result.lines() { not listed.has(number) }
  }

  // Rule 9, without a list and with one.
  claim if succeeds
      and listed.is_empty()
      and Order.plan(catalog, machine, request) returns plain
      and plain.is_complete() {
    result.is_complete()
  }

  claim if succeeds
      and not (listed.is_empty() or stock.is_empty())
      and Order.avoiding(listed, catalog, machine, request, Map()) returns plain
      and plain.is_complete() {
    result.is_complete()
  }

  order = Order.avoiding(listed, catalog, machine, request, stock)
  if listed.is_empty() or stock.is_empty() or order.is_complete() { return order }

  // With no stock, a kit may be kept for a listed part, and make up for boxes that are short.
  bare = Order.avoiding(listed, catalog, machine, request, Map())
  if not bare.is_complete() { return order }
  strict = Order.plan_with_stock(catalog, machine, request, stock, listed)
  if strict.is_complete() { strict } else { Order { ..bare, shelf: order.shelf } }
}

spec fn Order.avoids(
  self,
  listed: BackOrders,
  catalog: Catalog,
  machine: Machine,
  request: [Item],
  stock: Stock,
) -> Bool {
  @is_for(catalog, machine, request, @routes.back_orders)
    and @has_shelf(catalog, machine, stock)
    and @has_no_spare_kit()
    and (every number in listed { @quantity(number) == 0 })
    and every number in @routes.back_orders { listed.has(number) }
}

// Ruling out a kit can tip the choice among its rivals, even if it would have lost to them. So a
// listed number is ruled out only once an order would buy it.
fn Order.avoiding(
  listed: BackOrders,
  catalog: Catalog,
  machine: Machine,
  request: [Item],
  stock: Stock,
) -> Order {
  from catalog, machine
  claim if succeeds { result.avoids(listed, catalog, machine, request, stock) }

  var ruled_out: BackOrders = Set()
  loop {
    order = Order.plan_with_stock(catalog, machine, request, stock, ruled_out)
    wanted = listed.filter(number => order.quantity(number) > 0)
    if wanted.is_empty() { return order }
    ruled_out.add_all(wanted)
  }
}
