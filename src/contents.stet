// Opens each kit's box, and the boxes inside it, and counts what this machine can use.
part of kits

// How many of each number are in a box.
pub type Pieces = Map<Number, Count>

// What's in one kit, including what's in the kits inside it. Each piece is on one side only, so
// that it can't be counted both as the reason to order a kit and as an extra that comes with it.
data Contents {
  replaced: Pieces,          // the numbers whose chains lead to this kit
  extras: Pieces,            // all the others
  older_kits: List<Number>,  // the kits among the replaced numbers
  called_for: Set<Number>,   // the extras that its own chains lead to, if it may arrive

  // It's packed in another kit, and holds all that replaces it, as when it's broken up.
  holds_own_replacements: Bool,

  // It stands for a part that's nowhere in its box, and has a kit among its extras.
  stands_for_absent_part: Bool,
}

// Each kit comes after those that are inside it.
type ContentsByKit = Map<Number, Contents>

// `packed` has the numbers on those kits' lists.
fn open_every_box(
  kits: [Number],
  packed: Set<Number>,
  older: Predecessors,
  routes: Routes,
) -> ContentsByKit {
  self_holding = would_hold_themselves(kits, routes)
  var contents: ContentsByKit = Map()
  for kit in innermost_first(kits, self_holding, routes) {
    leading_here = with_older_numbers(kit, older)
    pieces = pieces_in(kit, leading_here, self_holding, contents, routes)
    contents[kit] = sort_pieces(kit, pieces, leading_here, packed.has(kit), routes)
  }

  contents
}

// What an entry on a kit's list brings, besides any extras of its own.
type Brings =
  | itself          // under today's number
  | usable_parts    // those that this machine takes from a standard kit, and no standard part
  | replaced_parts  // those that an old kit stands for, in place of the old kit

// NOTES.md has these rules, under its headings for old kits and for parts that are replaced only on
// some machines. `leading_here` has the numbers whose chains lead to the kit with the list.
fn what_it_brings(
  number: Number,
  leading_here: Set<Number>,
  contents: ContentsByKit,
  routes: Routes,
) -> Brings {
  if not is_of_use(number, leading_here, routes) { return :usable_parts }
  old_kit = contents.get(number) else return :itself

  // If it counted as itself, what's in it would count again as the replacement for a second one.
  if old_kit.holds_own_replacements { return :replaced_parts }

  // In a later kit, it would count both as itself and as the kit inside it.
  if leading_here.has(number) and old_kit.is_used_whole(routes) { return :replaced_parts }
  :itself
}

// `contents` already has the kits on this one's list, apart from those that are `self_holding`.
fn pieces_in(
  kit: Number,
  leading_here: Set<Number>,
  self_holding: Set<Number>,
  contents: ContentsByKit,
  routes: Routes,
) -> Pieces {
  var pieces: Pieces = Map()
  for item in routes.contents(kit) {
    number = routes.newest(item.number)

    // An earlier number that would hold itself brings no extras, since there'd be no end to them.
    if self_holding.has(item.number) {
      if number != kit { add(edit pieces, number, item.quantity) }
      continue
    }

    match what_it_brings(number, leading_here, contents, routes) {
      :itself => add(edit pieces, current_part(number, routes), item.quantity)
      :usable_parts => add_each(edit pieces, usable_parts(number, contents, routes), item.quantity)
      :replaced_parts => add_each(edit pieces, contents[number].replaced, item.quantity)
    }

    if contents.get(number) is some(inner) { add_each(edit pieces, inner.extras, item.quantity) }
  }

  pieces
}

fn sort_pieces(
  kit: Number,
  pieces: Pieces,
  leading_here: Set<Number>,
  is_packed: Bool,
  routes: Routes,
) -> Contents {
  replaced = pieces.filter((number, _) => leading_here.has(number))
  extras = pieces.filter((number, _) => not leading_here.has(number))
  Contents {
    older_kits: replaced.keys().filter(number => routes.is_kit(number)),
    called_for: if is_packed { extras_led_to(kit, extras, routes) } else { Set() },
    holds_own_replacements: is_packed and holds_own_replacements(kit, pieces, routes),
    stands_for_absent_part: extras.any((number, _) => routes.is_kit(number))
      and lacks_a_part(kit, leading_here, routes),
    replaced,
    extras,
  }
}

fn Contents.is_used_whole(self, routes: Routes) -> Bool {
  @stands_for_absent_part and @called_for.any(number => routes.is_kit(number))
}

fn add(edit pieces: Pieces, number: Number, count: Count) {
  pieces[number] = plus(pieces.get(number) else 0, count, number)
}

fn add_each(edit pieces: Pieces, inside: Pieces, boxes: Count) {
  for number, count in inside { add(edit pieces, number, times(count, boxes, number)) }
}

// The extras that a kit's own chains lead to.
fn extras_led_to(kit: Number, extras: Pieces, routes: Routes) -> Set<Number> {
  if extras.is_empty() { return Set() }
  graph.reachable([kit], number => replacing(number, routes)).filter(number => extras.has(number))
}

// Whether one of the job's loose parts leads to a kit, and is nowhere in its box.
fn lacks_a_part(kit: Number, leading_here: Set<Number>, routes: Routes) -> Bool {
  listed = graph.reachable([kit], each => listed_in(each, routes))
  inside = Set.of(listed.map(number => current_part(number, routes)))
  leading_here.any(part => {
    routes.on_chains.has(part)
      and not routes.is_kit(part)
      and routes.swapped_for(part) is none
      and not inside.has(part)
  })
}

// Whether every chain from a kit comes to something inside it, of which no notice wants more.
fn holds_own_replacements(kit: Number, inside: Pieces, routes: Routes) -> Bool {
  onward = graph.reachable([kit], number => {
    if inside.has(number) { [] } else { replacing(number, routes) }
  })

  onward.all(number => {
    if inside.has(number) { return true }
    :replaced(notice, _) = routes.by_number[number] else return false
    listed = routes.with_newest(routes.contents(number))
    routes.with_newest(notice.replacements).all(item => {
      item.quantity == 1
        or listed.has(item)
        or item.quantity <= (inside.get(current_part(item.number, routes)) else 0)
    })
  })
}

// The catalog refuses a kit that holds itself, but an earlier number may.
fn would_hold_themselves(kits: [Number], routes: Routes) -> Set<Number> {
  holds = kits.flat_map(kit => listed_in(kit, routes).map(inner => (kit, inner)))
  var self_holding = Set<Number>()
  for group in graph.strongly_connected_components(kits, holds) {
    circle = Set.of(group)
    for kit in group {
      for item in routes.contents(kit) {
        is_old_number = routes.is_renumbered(item.number) or not routes.catalog.is_kit(item.number)
        if is_old_number and circle.has(routes.newest(item.number)) {
          self_holding.add(item.number)
        }
      }
    }
  }

  self_holding
}

fn innermost_first(kits: [Number], self_holding: Set<Number>, routes: Routes) -> List<Number> {
  holds = kits.flat_map(kit => {
    opened = routes.contents(kit).filter(item => not self_holding.has(item.number))
    opened.map(item => (kit, routes.newest(item.number)))
  })

  numbers = routes.oldest_first.filter(number => not routes.is_renumbered(number))
  :sorted(sorted) = graph.dependency_order(numbers, holds) else panic("no kit holds itself")
  sorted.filter(number => routes.is_kit(number))
}
