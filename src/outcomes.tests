// Reads what an order comes to, for tests to compare.
import ./catalog { Catalog }
import ./helpers { parse_items, washer }
import ./items { Item }
import ./order { Order }
import ./stock

pub fn bought(order: Order) -> List<Item> {
  order.lines().map(number => Item { number, quantity: order.quantity(number) })
}

pub fn taken(order: Order) -> List<Item> {
  order.taken.keys().sorted().map(number => Item { number, quantity: order.taken[number].count })
}

// What the job lacks of the numbers that can't be ordered.
pub fn reported(order: Order) -> List<Item> {
  order.unresolved().map(number => Item { number, quantity: order.shortfall(number) })
}

// Orders for the washer. Returns what's bought as "A:1", then "take B:2" for the stock, and "?C"
// for each number that can't be ordered or is short. The lists have spaces between their entries.
pub fn ordered(catalog_text: Str, request: Str, shelf: Str = "", out_of: Str = "") -> Text {
  catalog = Catalog.parse(catalog_text)
  in_stock = stock.parse(shelf.replace(" ", "\n"))
  back_orders = Set.of(out_of.words().map(word => "{word}"))
  order = Order.plan_today(catalog, washer(), parse_items(request), in_stock, back_orders)
  to_buy = bought(order).map(item => "{item.number}:{item.quantity}")
  to_take = taken(order).map(item => "take {item.number}:{item.quantity}")
  problems = (order.unresolved() + order.shortages.keys()).map(number => "?{number}")
  (to_buy + to_take + problems).join(" ")
}
