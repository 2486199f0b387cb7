// What each kit does for a job on one machine. A kit goes by its newest number throughout.
import graph
import ./items { Count, Item, Number, Quantity, plus, times }
import ./notices
import ./ratios { Ratio }
import ./routes { Predecessors, Routes }

part contents, lineages, opening, standard_parts, succession, supplies

pub data Holder { kit: Number, holds: Count }

// The kits that bring each number as an extra.
type Holders = Map<Number, List<Holder>>

pub type Kits {
  contents: ContentsByKit,
  holders: Holders,
  succession: Succession,
  through_later_kits: LaterSupplies,

  // What may come inside a kit that could be on the order, or in or as an old kit from the shelf.
  may_arrive: Set<Number>,
}

pub fn Kits.unpack(routes: Routes) -> Kits {
  older = routes.predecessors()
  newest = routes.oldest_first.filter(kit => routes.is_distinct_kit(kit))
  packed = Set.of(newest.flat_map(kit => listed_in(kit, routes)))
  contents = open_every_box(newest, packed, older, routes)
  holders = find_holders(contents)
  may_arrive = Set.of(newest.filter(kit => may_come_packed(kit, holders, routes)))
  succession = Succession.find(newest, contents, packed, may_arrive, older, routes)
  through_later_kits = trace_supplies(contents, succession, may_arrive, routes)
  Kits { contents, holders, succession, may_arrive, through_later_kits }
}

fn find_holders(contents: ContentsByKit) -> Holders {
  var holders: Holders = Map()
  for kit, inside in contents {
    for number, holds in inside.extras {
      holders.get_or_insert(number, []).push(Holder { kit, holds })
    }
  }

  holders
}

// Whether it's an extra in a kit that could be on the order, if the supplier had it.
fn may_come_packed(number: Number, holders: Holders, routes: Routes) -> Bool {
  holders.get(number) is some(found) and found.any(holder => {
    routes.on_chains.has(holder.kit) and routes.by_number[holder.kit].is_current()
  })
}

// An old kit from the shelf counts as it would inside another kit. None may be `uncountable`.
pub fn Kits.with_stock(self, numbers: [Number], routes: Routes) -> Kits {
  old_kits = numbers.filter(kit => routes.is_kit(kit) and not routes.by_number[kit].is_current())
  if old_kits.is_empty() { return self }

  var contents = copy @contents, may_arrive = copy @may_arrive
  for kit in old_kits {
    extras = @contents[kit].extras
    may_arrive.add(kit)
    may_arrive.extend(extras.keys())
    contents[kit].called_for = extras_led_to(kit, extras, routes)
  }

  through_later_kits = trace_supplies(contents, @succession, may_arrive, routes)
  Kits { ..self, contents, through_later_kits, may_arrive }
}

// The kits that are replaced again after a split, if something's need was divided among the
// branches. That went by the kits that arrive, and one box on one branch has no exact share of it.
// The old kits that bring such a box are included.
pub fn Kits.uncountable(self, routes: Routes) -> Set<Number> {
  named = @through_later_kits.filter((_, supplies) => not supplies.is_empty()).keys()
  splits = @succession.with_heirs(named.map(((_, kit)) => kit))
    .filter(kit => routes.sole_successor(kit) is none)
  branches = splits.flat_map(kit => @succession.heirs_of(kit).map(heir => heir.number))
  midway = @succession.with_heirs(branches).filter(kit => not @succession.heirs_of(kit).is_empty())
  outer = midway.flat_map(kit => @holding(kit).map(holder => holder.kit))
  Set.of(midway + outer.filter(kit => not routes.by_number[kit].is_current()))
}

pub fn Kits.without_extras(self) -> Kits { Kits { ..self, holders: Map() } }

// The kits that bring a number as an extra.
pub fn Kits.holding(self, number: Number) -> [Holder] {
  if @holders.get(number) is some(found) { found } else { [] }
}

// The same, apart from any that's packed in a kit that the number leads to. There the number isn't
// an extra, since it's the reason to order that kit.
pub fn Kits.always_bringing(self, number: Number) -> List<Holder> {
  @holding(number).filter(holder => {
    not @holding(holder.kit).any(outer => @contents[outer.kit].replaced.has(number))
  })
}

pub fn Kits.add_extras(self, edit pieces: Pieces, kit: Number, boxes: Count) {
  add_each(edit pieces, @contents[kit].extras, boxes)
}

// Whether a kit that's packed in another, or is stocked, holds a number that its own chains lead
// to.
pub fn Kits.calls_for(self, kit: Number, number: Number) -> Bool {
  @contents[kit].called_for.has(number)
}

// Whether such a kit holds one that replaces it, and stands for a part only at a notice's word. It
// takes the whole box to do that, so the kit inside can't stand for a second one.
pub fn Kits.is_used_whole(self, kit: Number, routes: Routes) -> Bool {
  @contents[kit].is_used_whole(routes)
}

// The kit itself, and each number whose chains lead to it.
fn with_older_numbers(kit: Number, older: Predecessors) -> Set<Number> {
  graph.reachable([kit], number => older.get(number) else [])
}

// A kit's list may use an old number for a part.
fn current_part(listed: Number, routes: Routes) -> Number {
  var number = listed
  while routes.swapped_for(number) is some(next) { number = next }
  number
}

fn with_later_kits(kits: [Number], routes: Routes) -> Set<Number> {
  graph.reachable(kits, kit => kits_replacing(kit, routes))
}

fn kits_replacing(number: Number, routes: Routes) -> List<Number> {
  replacing(number, routes).filter(next => routes.is_kit(next))
}

fn replacing(number: Number, routes: Routes) -> List<Number> {
  routes.by_number[number].replacements().map(item => routes.newest(item.number))
}

fn listed_in(kit: Number, routes: Routes) -> List<Number> {
  routes.contents(kit).map(item => routes.newest(item.number))
}
