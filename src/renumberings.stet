// Works out which kits are one kit under several numbers, on one machine. README.md has the rule.
import ./items { Number }
import ./routes { Routes }

// Returns each of a kit's old numbers, with its newest.
pub fn find(routes: Routes) -> Map<Number, Number> {
  var newest = Map<Number, Number>()

  // Lists may differ only in the numbers of the kits inside, and so one find can lead to another.
  loop {
    known = newest.size
    for kit in reverse routes.oldest_first {
      next = routes.sole_successor(kit) else continue
      if routes.is_kit(kit) and have_same_list(kit, next, newest, routes) {
        newest[kit] = newest.get(next) else next
      }
    }

    if newest.size == known { return newest }
  }
}

fn have_same_list(a: Number, b: Number, newest: Map<Number, Number>, routes: Routes) -> Bool {
  routes.listed_as(a) == routes.listed_as(b)
    or counts_in(a, newest, routes) == counts_in(b, newest, routes)
}

fn counts_in(kit: Number, newest: Map<Number, Number>, routes: Routes) -> Map<Number, i128> {
  var counts = Map<Number, i128>()
  for item in routes.contents(kit) {
    counts.get_or_insert(newest.get(item.number) else item.number, 0) += i128(item.quantity)
  }

  counts
}
