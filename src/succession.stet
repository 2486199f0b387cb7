// Which kits take over from each kit that's replaced.
part of kits

// Of the things that replace each kit, those that take over its parts. The others only go along.
type Heirs = Map<Number, List<Item>>

data Succession {
  heirs: Heirs,
  age_rank: Map<Number, Int>,  // Each kit's is lower than those of the kits that replace it.

  // All the kits that replace each kit, even by way of numbers that may be old kits too.
  next_kits: Map<Number, List<Number>>,

  // README.md's limit on split kits. For these, the ledger doesn't go by the lists of their heirs.
  counted_by_own_list: Set<Number>,
}

// The `kits` come oldest first. `packed` has the numbers on their lists, and `may_arrive` has the
// kits that are extras in one that could be on the order.
fn Succession.find(
  kits: [Number],
  contents: ContentsByKit,
  packed: Set<Number>,
  may_arrive: Set<Number>,
  older: Predecessors,
  routes: Routes,
) -> Succession {
  heirs = Map.of(kits, kit => (kit, find_heirs(kit, contents, older, routes)))
  listed = Set.of(packed.map(number => current_part(number, routes)))
  Succession {
    age_rank: Map.of_pairs(List.filled_by(kits.size, at => (kits[at], at))),
    next_kits: Map.of(kits, kit => (kit, find_next_kits(kit, listed, routes))),
    counted_by_own_list: splits_with_packed_heirs(kits, heirs, may_arrive, routes),
    heirs,
  }
}

// A kit that's the whole replacement, one for one, is an heir. Any other has to hold the old kit or
// something that it replaced, or be replaced in turn by a kit that does.
fn find_heirs(
  kit: Number,
  contents: ContentsByKit,
  older: Predecessors,
  routes: Routes,
) -> List<Item> {
  candidates = routes.with_newest(routes.by_number[kit].replacements())
    .filter(item => routes.is_kit(item.number))
  if candidates.is_empty() or routes.sole_successor(kit) is not none { return candidates }

  leading_here = with_older_numbers(kit, older)
  candidates.filter(item => {
    with_later_kits([item.number], routes).any(later => {
      contents[later].replaced.any((number, _) => leading_here.has(number))
    })
  })
}

// A number that's `listed` in a kit is known to be a loose part, and so the search stops there.
fn find_next_kits(kit: Number, listed: Set<Number>, routes: Routes) -> List<Number> {
  between = graph.reachable([kit], number => {
    replacing(number, routes).filter(next => not routes.is_kit(next) and not listed.has(next))
  })

  between.keys().flat_map(number => kits_replacing(number, routes))
}

// The kits that are replaced by several things, and lead to an heir that's both replaced again and
// packed in another kit. If that heir's list counted, one more such kit could call for more of the
// rest, and the search in drafts.stet relies on that never happening.
fn splits_with_packed_heirs(
  oldest_first: [Number],
  heirs: Heirs,
  may_arrive: Set<Number>,
  routes: Routes,
) -> Set<Number> {
  var leading_to_one = Set<Number>()
  for kit in reverse oldest_first {
    if heirs[kit].any(heir => {
      leading_to_one.has(heir.number)
        or (not heirs[heir.number].is_empty() and may_arrive.has(heir.number))
    }) {
      leading_to_one.add(kit)
    }
  }

  leading_to_one.filter(kit => routes.sole_successor(kit) is none)
}

// A loose part has none.
fn Succession.heirs_of(self, kit: Number) -> [Item] {
  if @heirs.get(kit) is some(found) { found } else { [] }
}

// The heirs whose lists count in place of the kit's.
fn Succession.counted_heirs(self, kit: Number) -> List<Number> {
  if @counted_by_own_list.has(kit) { [] } else { @heirs_of(kit).map(heir => heir.number) }
}

// The kit's heir, if it has just one, and it takes just one of that.
fn Succession.sole_heir(self, kit: Number) -> read Number? {
  if @heirs_of(kit) is [only] and only.quantity == 1 { only.number } else { none }
}

fn Succession.oldest_first(self, take kits: Set<Number>) -> List<Number> {
  kits.into_list().sorted_by(kit => @age_rank[kit])
}

fn Succession.with_heirs(self, kits: [Number]) -> List<Number> {
  graph.reachable(kits, kit => @heirs_of(kit).map(heir => heir.number)).into_list()
}

// Whether a kit takes the place of a part even if it doesn't list it.
fn Succession.must_stand_for(self, part: Number, kit: Number, routes: Routes) -> Bool {
  @heirs_of(part).any(heir => heir.number == kit)
    or replacing(part, routes).all(next => next == kit)
}
