// What the stock is good for on one machine. README.md has the rules.
import ./catalog { Catalog }
import ./items { Count, Number }
import ./lots { Lot, Lots }
import ./notices { Machine, is_top, is_undisputed }
import ./routes { Routes }
import ./stock { Stock }

pub type Shelf {
  pub readonly stock: Stock,

  // These are apart from the job's routes, so that stock can't change how the job is read.
  pub readonly routes: Routes,
  pub readonly usable: Set<Number>,  // of the stock, and of all that it leads to
}
  claim every number in @usable { may_be_fitted(number, @usable, @routes) }

// README.md's rule for what's usable, given which of the later numbers are.
pub spec fn may_be_fitted(number: Number, usable: Set<Number>, routes: Routes) -> Bool {
  filed = routes.catalog.notices_for(number)
  if every notice in filed { not notice.fits(routes.machine) } { return true }

  // A number in a loop or a conflict is blocked, and not replaced.
  routes.by_number.get(number) is some(:replaced(winner, _))
    and is_undisputed(winner, filed, routes.machine)
    and (every item in winner.replacements { usable.has(item.number) })
    and every notice in filed {
      if is_top(notice, filed, routes.machine) { notice.says_use_up }
    }
}

pub fn Shelf.survey(catalog: Catalog, machine: Machine, take stock: Stock) -> Shelf {
  claim identical(result.routes.catalog, catalog) and result.routes.machine == machine
  claim identical(result.stock, stock)

  routes = Routes.find(catalog, machine, stock.keys().sorted())
  usable = find_usable(routes)
  Shelf { stock, routes, usable }
}

fn find_usable(routes: Routes) -> Set<Number> {
  claim every number in result { may_be_fitted(number, result, routes) }

  var usable = Set<Number>()
  for number in reverse routes.oldest_first {
    invariant every done in usable { may_be_fitted(done, usable, routes) }

    is_usable = match routes.by_number[number] {
      :sold | :blocked(:dead_end | :back_order) => true
      :blocked(:loops(_) | :conflict(_)) => false
      :replaced(notice, _) => notice.replacements.all(item => usable.has(item.number))
        and notices.allow_using_up(routes.catalog.notices_for(number), routes.machine)
    }

    if is_usable { usable.add(number) }
  }

  usable
}

pub fn Shelf.count(self, number: Number) -> Count { @stock.get(number) else 0 }

// Rule 8 in NOTES.md.
pub spec fn Shelf.can_supply(self, lots: Lots) -> Bool {
  every number, lot in lots {
    @usable.has(number) and @stock.get(number) is some(count) and lot.count <= count
  }
}

// The usable stock, oldest first, with ties in order of number.
pub fn Shelf.lots(self) -> Lots {
  claim @can_supply(result)

  places = @places()
  var found: Lots = Map()
  for number in @stock.keys().sorted().sorted_by(each => -places[each].age) {
    count = @count(number)
    if count > 0 and @usable.has(number) {
      found[number] = Lot { count, counted_at: places[number].counted_at }
    }
  }

  found
}

// Where a number stands on its chains.
data Place {
  counted_at: Number,  // as in a Lot
  age: Int,            // how many notices there are on its longest chain
}

// For the stock, and for all that it leads to.
fn Shelf.places(self) -> Map<Number, Place> {
  meetings = @meetings()
  var places = Map<Number, Place>()
  for number in reverse @routes.oldest_first {
    later = @routes.by_number[number].replacements().map(item => places[item.number].age + 1)
    places[number] = Place {
      counted_at: if @stands_in_for(number) is some(next) and not meetings.has(next) {
        places[next].counted_at
      } else {
        number
      },
      age: later.max() else 0,
    }
  }

  places
}

fn Shelf.stands_in_for(self, number: Number) -> Number? {
  if @routes.is_renumbered(number) {
    @routes.sole_successor(number)
  } else {
    @routes.swapped_for(number)
  }
}

// The parts on the stock's chains that two or more loose parts are swapped for. Those may be a left
// and a right, of which the shelf and the job know only one, so this looks through the catalog.
fn Shelf.meetings(self) -> Set<Number> {
  catalog = @routes.catalog
  var swaps = @routes.oldest_first.filter_map(number => @routes.swapped_for(number))
  if swaps.is_empty() { return Set() }

  onward = Set.of(swaps)
  others = catalog.notices.keys().filter(number => {
    not @routes.by_number.has(number) and catalog.notices[number].any(notice => {
      notice.replacements.any(item => onward.has(item.number))
    })
  })

  their_routes = Routes.find(catalog, @routes.machine, others)
  swaps += others.filter_map(number => their_routes.swapped_for(number))

  var seen = Set<Number>(), met = Set<Number>()
  for next in swaps {
    if not seen.add(next) { met.add(next) }
  }

  met
}
