// Decides what to order.
import ./catalog { Catalog }
import ./items { Count, Item, Number }
import ./kits { Kits }
import ./ledger { Ledger, tally }
import ./notices { Machine }
import ./routes { Routes }

pub type Order { pub readonly routes: Routes, pub readonly ledger: Ledger }

pub fn Order.plan(catalog: Catalog, machine: Machine, request: [Item]) -> Order {
  // Sorting makes the answer the same in whatever order the clerk types the numbers.
  routes = Routes.find(catalog, machine, request.map(item => item.number).sorted())
  ledger = tally(request, routes, Kits.unpack(routes))
  Order { routes, ledger }
}

// How many of a number to buy.
pub fn Order.quantity(self, number: Number) -> Count {
  entry = @ledger.get(number) else return 0
  if @routes.by_number[number] is :sold { entry.needed } else { 0 }
}

// The numbers to buy.
pub fn Order.lines(self) -> List<Number> {
  @routes.by_number.keys().filter(number => @quantity(number) > 0).sorted()
}

// The numbers that the job needs and can't get.
pub fn Order.unresolved(self) -> List<Number> {
  @ledger.keys().filter(number => @routes.by_number[number] is :blocked(_)).sorted()
}
