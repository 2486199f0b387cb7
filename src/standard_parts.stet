// What a kit's part is good for on a machine that takes a special one in its place.
part of kits

// A standard part is still sold, and is replaced only on some machines, of which this is one.
fn is_standard(number: Number, routes: Routes) -> Bool {
  routes.by_number[number] is :replaced(notice, _)
    and routes.catalog.sells(number)
    and not notices.is_for_all_machines(notice, routes.catalog.notices_for(number), routes.machine)
}

// A kit is the same box for everyone, so it has a standard part itself, and not what replaces it.
fn as_boxed(listed: Number, routes: Routes) -> Number {
  var number = listed
  while not is_standard(number, routes) and routes.swapped_for(number) is some(next) {
    number = next
  }

  number
}

// A standard part is no use on this machine, unless its own replacement holds it too.
// `leading_here` has the numbers whose chains lead to the kit that lists it.
fn is_of_use(listed: Number, leading_here: Set<Number>, routes: Routes) -> Bool {
  part = as_boxed(listed, routes)
  if not is_standard(part, routes) { return true }

  special = current_part(part, routes)
  if special == part {
    return leading_here.has(part) or held_by_later_kits(part, routes).has(part)
  }

  // A kit that replaces the special part may do so with the standard one, unless it has both.
  leading_here.has(part) and held_by_later_kits(special, routes)
    .all(other => { other == part or current_part(other, routes) != special })
}

// A standard kit that's no use as a whole still has its parts. Of those that it replaces, this
// machine takes the ones that a later kit holds too.
fn usable_parts(standard: Number, contents: ContentsByKit, routes: Routes) -> Pieces {
  if not contents.has(standard) { return Map() }

  later = held_by_later_kits(standard, routes)
  var pieces = copy contents[standard].replaced
  outermost_first = contents.keys().reversed()
  for kit in outermost_first {
    if not later.has(kit) and pieces.swap_remove(kit) is some(boxes) {
      add_each(edit pieces, contents[kit].replaced, boxes)
    }
  }

  pieces.filter((number, _) => later.has(number))
}

// All that's in the kits that replace a number in turn, and in the kits inside those.
fn held_by_later_kits(number: Number, routes: Routes) -> Set<Number> {
  later = with_later_kits(kits_replacing(number, routes), routes)
  outermost = later.keys().flat_map(kit => listed_in(kit, routes))
  inside = graph.reachable(outermost, kit => listed_in(kit, routes))
  Set.of(inside.map(listed => as_boxed(listed, routes)))
}
