// Where each number leads on one machine, whatever the quantities.
import graph
import ./catalog { Catalog }
import ./items { Item, Number, Quantity, plus }
import ./loops { leads_to }
import ./notices { Machine, Notice, is_conflict, is_undisputed }
import ./old_kits
import ./renumberings

pub type Route = sold | replaced(Notice, overruled: List<Notice>) | blocked(Obstacle)

pub type Obstacle =
  | dead_end
  | back_order  // It's current, but the supplier has none today.
  | conflict(List<Notice>)
  | loops(Notice)  // Following this notice would lead back to the same number.

// The numbers that the supplier is out of today.
pub type BackOrders = Set<Number>

// Has a route for every number that a job can reach, by notices or through the contents of kits.
pub type Routes {
  pub readonly catalog: read Catalog,
  pub readonly machine: Machine,
  pub readonly back_orders: BackOrders,
  pub readonly by_number: Map<Number, Route>,
  pub readonly oldest_first: List<Number>,  // Each number comes before those that replace it.
  pub readonly on_chains: Set<Number>,  // those that the job reaches by notices alone
  old_kits: Map<Number, Number>,  // each earlier number that has no line, with its kit's number
  renumbered: Map<Number, Number> = Map(),  // each of a kit's old numbers, with its newest
}
  claim every number, route in @by_number { heeds_back_orders(route, number, @back_orders) }
  claim every number, route in @by_number { is_justified(route, number, @catalog, @machine) }
  claim is_oldest_first(@oldest_first, @by_number)
  claim every number, _ in @old_kits { not @catalog.parts.has(number) }

// A number is current if it's sold, and no notice replaces it on this machine.
pub spec fn is_current(number: Number, catalog: Catalog, machine: Machine) -> Bool {
  catalog.sells(number) and every notice in catalog.notices_for(number) { not notice.fits(machine) }
}

pub spec fn Routes.can_order(self, number: Number) -> Bool {
  is_current(number, @catalog, @machine) and not @back_orders.has(number)
}

spec fn heeds_back_orders(route: Route, number: Number, back_orders: BackOrders) -> Bool {
  if back_orders.has(number) { route is not :sold } else { route is not :blocked(:back_order) }
}

// Nothing that's followed is a guess, and each obstacle is real.
spec fn is_justified(route: Route, number: Number, catalog: Catalog, machine: Machine) -> Bool {
  filed = catalog.notices_for(number)
  match route {
    :sold | :blocked(:back_order) => is_current(number, catalog, machine)
    :replaced(notice, _) => is_undisputed(notice, filed, machine)
    :blocked(:dead_end) => not catalog.sells(number)
      and every notice in filed { not notice.fits(machine) }
    :blocked(:conflict(rivals)) => is_conflict(rivals, filed, machine)
    :blocked(:loops(notice)) =>
      is_undisputed(notice, filed, machine) and leads_to(number, number, catalog, machine)
  }
}

// A step for other proofs, and not a promise of its own. It follows from `is_justified`.
pub proof fn only_sold_can_be_ordered(found: Routes) {
  claim every number, route in found.by_number { (route is :sold) == found.can_order(number) }
}

// Each number with a route is listed once, and before all that replace it. So the notices that are
// followed have no loop, and every chain ends at something that's sold or blocked.
pub spec fn is_oldest_first(numbers: [Number], by_number: Map<Number, Route>) -> Bool {
  (every number, _ in by_number { numbers.has(number) })
    and every at in 0..numbers.size { is_in_place(at, numbers, by_number) }
}

spec fn is_in_place(at: Int, numbers: [Number], by_number: Map<Number, Route>) -> Bool {
  number = numbers.get(at) else return false
  route = by_number.get(number) else return false
  later = numbers[at + 1..]
  not later.has(number) and every item in route.replacements() { later.has(item.number) }
}

// The graph library's sort isn't proved, so its answer is checked.
fn check_oldest_first(numbers: [Number], by_number: Map<Number, Route>) -> Bool {
  claim if result { is_oldest_first(numbers, by_number) }

  var later = Set<Number>()
  for at, number in reverse numbers {
    invariant every other: Number { later.has(other) == numbers[at..].has(other) }
    invariant every done in at..numbers.size { is_in_place(done, numbers, by_number) }

    route = by_number.get(number) else return false
    if not route.replacements().all(item => later.has(item.number)) { return false }
    if not later.add(number) { return false }
  }

  by_number.all((number, _) => later.has(number))
}

// A kit that's on back order isn't an old kit, and counts as ever on the shelf or in another kit.
pub fn Route.is_current(self) -> Bool { self is :sold | :blocked(:back_order) }

pub fn Route.replacements(self) -> [Item] {
  if self is :replaced(notice, _) { notice.replacements } else { [] }
}

// The numbers among those replacements.
pub fn Route.successors(self) -> List<Number> { @replacements().map(item => item.number) }

fn first_step(
  number: Number,
  catalog: Catalog,
  machine: Machine,
  back_orders: BackOrders,
) -> Route {
  claim is_justified(result, number, catalog, machine)
  claim heeds_back_orders(result, number, back_orders)

  match notices.choose(catalog.notices_for(number), machine) {
    :follow(notice, overruled) => :replaced(notice, overruled)
    :conflict(rivals) => :blocked(:conflict(rivals))
    :none_fits if not catalog.sells(number) => :blocked(:dead_end)
    :none_fits => if back_orders.has(number) { :blocked(:back_order) } else { :sold }
  }
}

pub fn Routes.find(
  catalog: Catalog,
  machine: Machine,
  starts: [Number],
  back_orders: BackOrders = Set(),
) -> Routes {
  from catalog
  claim identical(result.catalog, catalog) and result.machine == machine
  claim identical(result.back_orders, back_orders)
  claim every start in starts { result.by_number.has(start) }

  var routes = follow(catalog, machine, starts, back_orders, Map())

  // A kit that lists an old kit holds its parts too, and so one find can lead to another.
  loop {
    found = old_kits.find(routes)
    if found.is_empty() { break }
    for number, kit in found { routes.old_kits[number] = kit }
  }

  // Ties go by the order in which numbers are met, which has to be as if the old kits had lines.
  if not routes.old_kits.is_empty() {
    routes = follow(catalog, machine, starts, back_orders, routes.old_kits)
  }

  routes.renumbered = renumberings.find(routes)
  routes
}

// `known` has the earlier numbers of kits that have been found so far.
fn follow(
  catalog: Catalog,
  machine: Machine,
  starts: [Number],
  back_orders: BackOrders,
  take known: Map<Number, Number>,
) -> Routes {
  proved require every number, _ in known { not catalog.parts.has(number) }
  from catalog
  claim identical(result.catalog, catalog) and result.machine == machine
  claim identical(result.back_orders, back_orders)
  claim every start in starts { result.by_number.has(start) }

  var opened = Set<Number>()  // A kit's list is read once, however many numbers it has had.
  numbers = graph
    .reachable(starts, number => {
      route = first_step(number, catalog, machine, back_orders)
      listed = known.get(number) else number
      contents = if opened.add(listed) { catalog.contents(listed) } else { [] }
      route.successors() + contents.map(item => item.number)
    })
    .into_list()

  var by_number = Map<Number, Route>(), replaces = List<(Number, Number)>()
  for at, number in numbers {
    invariant every done in numbers[..at] { by_number.has(done) }

    route = first_step(number, catalog, machine, back_orders)
    for item in route.replacements() { replaces.push((item.number, number)) }
    by_number[number] = route
  }

  var oldest_first = List<Number>()
  for group in graph.strongly_connected_components(numbers, replaces) {
    oldest_first.extend(group)
    replaces_itself = by_number[group[0]].replacements().any(item => item.number == group[0])
    if group.size == 1 and not replaces_itself { continue }
    for number in loops.among(group, catalog, machine) {
      :replaced(notice, _) = by_number[number] else panic("a loop is made of notices")
      by_number[number] = :blocked(:loops(copy notice))
    }
  }

  if not check_oldest_first(oldest_first, by_number) { panic("the chains weren't sorted") }
  on_chains = graph.reachable(starts, number => by_number[number].successors())
  Routes { catalog, machine, back_orders, by_number, oldest_first, on_chains, old_kits: known }
}

// The number whose line in the catalog says what this one holds.
pub fn Routes.listed_as(self, number: Number) -> Number { @old_kits.get(number) else number }

// Unlike the catalog's own, these two know the earlier numbers of kits.
pub fn Routes.contents(self, number: Number) -> [Item] {
  if @old_kits.get(number) is some(kit) {
    @catalog.contents(kit)
  } else {
    @catalog.contents(number)
  }
}

pub fn Routes.is_kit(self, number: Number) -> Bool {
  // A number that has a line is what its line says.
  claim if @catalog.parts.has(number) { result == @catalog.is_kit(number) }

  @catalog.is_kit(@listed_as(number))
}

// Whether it's an old number of a kit that has kept its list.
pub fn Routes.is_renumbered(self, number: Number) -> Bool { @renumbered.has(number) }

// Whether it's a kit, and not just an old number of one.
pub fn Routes.is_distinct_kit(self, number: Number) -> Bool {
  @is_kit(number) and not @is_renumbered(number)
}

// The number that a renumbered kit has now. Any other number is its own.
pub fn Routes.newest(self, number: Number) -> Number {
  // What's current has no replacement, and so no newer number.
  claim if @by_number.get(number) is some(route) and route.is_current() { result == number }

  if @by_number.get(number) is some(route) and route.is_current() {
    number
  } else {
    @renumbered.get(number) else number
  }
}

// A list as it would be if each kit's newest number had been written.
pub fn Routes.with_newest(self, items: [Item]) -> List<Item> {
  var counts = Map<Number, Quantity>()
  for item in items {
    number = @newest(item.number)
    counts[number] = plus(counts.get(number) else 0, item.quantity, number)
  }

  counts.map((number, quantity) => Item { number, quantity })
}

pub fn Routes.is_replaced(self, number: Number) -> Bool { @by_number[number] is :replaced(_, _) }

// The number that replaces this one, if that's one for one.
pub fn Routes.sole_successor(self, number: Number) -> Number? {
  [item] = @by_number[number].replacements() else return none
  if item.quantity == 1 { item.number } else { none }
}

// The next number, if a notice swaps this loose part for one other.
pub fn Routes.swapped_for(self, number: Number) -> Number? {
  next = try @sole_successor(number)
  if @is_kit(number) or @is_kit(next) { none } else { next }
}

// For each number that replaces others, the numbers that it replaces directly.
pub type Predecessors = Map<Number, List<Number>>

pub fn Routes.predecessors(self) -> Predecessors {
  var older: Predecessors = Map()
  for number, route in @by_number {
    for item in route.replacements() { older.get_or_insert(item.number, []).push(number) }
  }

  older
}

// The notices that make up the loop that a number is in, starting with its own.
pub fn Routes.loop_from(self, start: Number) -> List<Notice> {
  members = graph.reachable([start], number => {
    notice = @looping_notice(number) else return []
    notice.replacements.map(item => item.number)
  })

  members.filter_map(number => @looping_notice(number))
}

fn Routes.looping_notice(self, number: Number) -> Notice? {
  if @by_number[number] is :blocked(:loops(notice)) { notice } else { none }
}
