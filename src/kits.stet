// What each kit does for a job on one machine. A kit goes by its newest number throughout.
import graph
import ./items { Count, Item, Number, Quantity, plus, times }
import ./notices
import ./ratios { Ratio }
import ./routes { Predecessors, Routes }

part contents, standard_parts, supplies

pub data Holder { kit: Number, holds: Count }

pub type Kits {
  contents: ContentsByKit,
  holders: Map<Number, List<Holder>>,
  age_rank: Map<Number, Int>,  // Each kit's is lower than those of the kits that replace it.

  // Of the things that replace a kit, those that take over its parts. The others only go along.
  heirs: Map<Number, List<Item>>,
  taken_at_word: Set<Number> = Set(),  // the kits whose own lists count in place of their heirs'

  // All the kits that replace each kit, even by way of numbers that may be old kits too.
  next_kits: Map<Number, List<Number>>,

  stocked: Set<Number> = Set(),  // the old kits on the shelf, and their extras

  // The supplies for each part on the job's chains, by each kit for it that's replaced in turn.
  through_later_kits: Map<(Number, Number), List<Supply>> = Map(),
}

pub fn Kits.unpack(routes: Routes) -> Kits {
  older = routes.predecessors()
  newest = routes.oldest_first.filter(kit => routes.is_distinct_kit(kit))
  packed = Set.of(newest.flat_map(kit => listed_in(kit, routes)))
  contents = open_every_box(newest, packed, older, routes)

  var holders = Map<Number, List<Holder>>()
  for kit, inside in contents {
    for number, holds in inside.extras {
      holders.get_or_insert(number, []).push(Holder { kit, holds })
    }
  }

  age_rank = Map.of_pairs(List.filled_by(newest.size, at => (newest[at], at)))
  heirs = Map.of(newest, kit => (kit, find_heirs(kit, contents, older, routes)))
  listed = Set.of(packed.map(number => current_part(number, routes)))
  next_kits = Map.of(newest, kit => (kit, find_next_kits(kit, listed, routes)))
  var kits = Kits { contents, holders, age_rank, heirs, next_kits }
  kits.taken_at_word = kits.splits_with_packed_heirs(newest, routes)
  kits.follow_later_kits(routes)
  kits
}

// An old kit from the shelf counts as it would inside another kit. None may be `uncountable`.
pub fn Kits.with_stock(self, numbers: [Number], routes: Routes) -> Kits {
  var kits = copy self
  for kit in numbers {
    if not routes.is_kit(kit) or routes.by_number[kit].is_current() { continue }
    kits.stocked.add(kit)
    kits.stocked.extend(@contents[kit].extras.keys())
    kits.contents[kit].called_for = extras_led_to(kit, @contents[kit].extras, routes)
  }

  if not kits.stocked.is_empty() { kits.follow_later_kits(routes) }
  kits
}

pub fn Kits.without_extras(self) -> Kits { Kits { ..self, holders: Map() } }

// The kits that bring a number as an extra.
pub fn Kits.holding(self, number: Number) -> [Holder] {
  if @holders.get(number) is some(found) { found } else { [] }
}

// The same, apart from any that's packed in a kit that the number leads to. There the number isn't
// an extra, since it's the reason to order that kit.
pub fn Kits.always_bringing(self, number: Number) -> List<Holder> {
  @holding(number).filter(holder => {
    not @holding(holder.kit).any(outer => @contents[outer.kit].replaced.has(number))
  })
}

pub fn Kits.add_extras(self, edit pieces: Pieces, kit: Number, boxes: Count) {
  add_each(edit pieces, @contents[kit].extras, boxes)
}

// Whether a kit that's packed in another, or is stocked, holds a number that its own chains lead
// to.
pub fn Kits.calls_for(self, kit: Number, number: Number) -> Bool {
  @contents[kit].called_for.has(number)
}

// Whether such a kit holds one that replaces it, and stands for a part only at a notice's word. It
// takes the whole box to do that, so the kit inside can't stand for a second one.
pub fn Kits.is_used_whole(self, kit: Number, routes: Routes) -> Bool {
  @contents[kit].is_used_whole(routes)
}

// The kit itself, and each number whose chains lead to it.
fn leading_to(kit: Number, older: Predecessors) -> Set<Number> {
  graph.reachable([kit], number => older.get(number) else [])
}

// A kit's list may use an old number for a part.
fn current_part(listed: Number, routes: Routes) -> Number {
  var number = listed
  while routes.swapped_for(number) is some(next) { number = next }
  number
}

// A kit that's the whole replacement, one for one, is an heir. Any other has to hold the old kit or
// something that it replaced, or be replaced in turn by a kit that does.
fn find_heirs(
  kit: Number,
  contents: ContentsByKit,
  older: Predecessors,
  routes: Routes,
) -> List<Item> {
  candidates = routes.with_newest(routes.by_number[kit].replacements())
    .filter(item => routes.is_kit(item.number))
  if candidates.is_empty() or routes.sole_successor(kit) is not none { return candidates }

  leading_here = leading_to(kit, older)
  candidates.filter(item => {
    with_later_kits([item.number], routes).any(later => {
      contents[later].replaced.any((number, _) => leading_here.has(number))
    })
  })
}

// A number that's `listed` in a kit is known to be a loose part, and so the search stops there.
fn find_next_kits(kit: Number, listed: Set<Number>, routes: Routes) -> List<Number> {
  between = graph.reachable([kit], number => {
    replacing(number, routes).filter(next => not routes.is_kit(next) and not listed.has(next))
  })

  between.keys().flat_map(number => kits_replacing(number, routes))
}

// The kits that are replaced by several things, and lead to an heir that's both replaced again and
// packed in another kit. If that heir's list counted, one more such kit could call for more of the
// rest, and the search in drafts.stet relies on that never happening.
fn Kits.splits_with_packed_heirs(self, oldest_first: [Number], routes: Routes) -> Set<Number> {
  var leading_to_one = Set<Number>()
  for kit in reverse oldest_first {
    if @heirs_of(kit).any(heir => {
      leading_to_one.has(heir.number)
        or (not @heirs_of(heir.number).is_empty() and @may_come_packed(heir.number, routes))
    }) {
      leading_to_one.add(kit)
    }
  }

  leading_to_one.filter(kit => routes.sole_successor(kit) is none)
}

// Whether it's an extra in a kit that could be on the order, if the supplier had it.
fn Kits.may_come_packed(self, number: Number, routes: Routes) -> Bool {
  @holding(number).any(holder => {
    routes.on_chains.has(holder.kit) and routes.by_number[holder.kit].is_current()
  })
}

fn with_later_kits(kits: [Number], routes: Routes) -> Set<Number> {
  graph.reachable(kits, kit => kits_replacing(kit, routes))
}

fn kits_replacing(number: Number, routes: Routes) -> List<Number> {
  replacing(number, routes).filter(next => routes.is_kit(next))
}

fn replacing(number: Number, routes: Routes) -> List<Number> {
  routes.by_number[number].replacements().map(item => routes.newest(item.number))
}

fn listed_in(kit: Number, routes: Routes) -> List<Number> {
  routes.contents(kit).map(item => routes.newest(item.number))
}
