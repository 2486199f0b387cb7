// How many of a part a kit takes care of, once its own replacements have been followed.
part of kits

// A kit that may arrive for a part. So many of it take care of `parts` of the part, and count as
// `named_kits` of the kit that the part's notice names.
pub data Supply { kit: Number, parts: Quantity, named_kits: Quantity }

// How many of a part that it replaces one kit takes care of: as many as it holds, or else one.
pub spec fn Kits.takes_care_of(self, part: Number, kit: Number) -> Int {
  max(@contents.get(kit)?.replaced.get(part) else 0, 1)
}

// For a notice that replaces `part` with `kit`, returns the older kits on its chain that may come
// inside other kits or from the shelf, oldest first, and then what's ordered for it. The list is
// empty if `kit` isn't a kit, or only goes along with the real replacement, like a mounting kit.
pub fn Kits.supplies(self, part: Number, kit: Number, routes: Routes) -> List<Supply> {
  claim if result.size > 0 { routes.is_kit(kit) }
  claim if result.size > 0 and routes.by_number.get(kit) is some(route) and route.is_current() {
    result.size == 1 and result[0].parts == @takes_care_of(part, kit) and result[0].named_kits == 1
  }

  if not routes.is_kit(kit) { return [] }
  if routes.is_replaced(kit) { return @through_later_kits[(part, kit)] }

  listed = @contents[kit].replaced.get(part)
  if listed is none and not @succession.must_stand_for(part, kit, routes) { return [] }
  [Supply { kit, parts: listed else 1, named_kits: 1 }]
}

// Newest first, since how many arrive for a kit depends on the steps after it.
fn Kits.follow_later_kits(edit self, routes: Routes) {
  for part in reverse routes.oldest_first {
    if not routes.on_chains.has(part) or routes.is_renumbered(part) { continue }
    for kit in kits_replacing(part, routes) {
      if not routes.is_replaced(kit) { continue }
      @through_later_kits[(part, kit)] = @supplies_through(part, kit, routes)
    }
  }
}

fn Kits.supplies_through(self, part: Number, kit: Number, routes: Routes) -> List<Supply> {
  lineage = @lineage(
    part,
    [kit],
    kit,
    Map(),
    each => @succession.counted_heirs(each).map(heir => heir.number),
  )
  is_listed = lineage.kits.any(each => @contents[each].replaced.has(part))
  if not (is_listed or @succession.must_stand_for(part, kit, routes)) { return [] }

  var found = List<Supply>()
  if @may_arrive.has(kit) and not @succession.counted_heirs(kit).is_empty() {
    found.push(Supply { kit, parts: lineage.worth[kit], named_kits: 1 })
  }

  for heir in @succession.counted_heirs(kit) {
    later = @supplies(kit, heir.number, routes)
    for packed in later[..later.size - 1] {
      found.push(Supply { ..packed, parts: lineage.worth[packed.kit], named_kits: packed.parts })
    }
  }

  found + [@ordered_for(part, lineage)]
}

// The kits that are replaced again after a split, if something's need was divided among the
// branches. That went by the kits that arrive, and one box on one branch has no exact share of it.
// The old kits that bring such a box are included.
pub fn Kits.uncountable(self, routes: Routes) -> Set<Number> {
  named = @through_later_kits.filter((_, supplies) => not supplies.is_empty()).keys()
  splits = @succession.with_heirs(named.map(((_, kit)) => kit))
    .keys()
    .filter(kit => routes.sole_successor(kit) is none)
  branches = splits.flat_map(kit => @succession.heirs_of(kit).map(heir => heir.number))
  midway =
    @succession.with_heirs(branches).keys().filter(kit => not @succession.heirs_of(kit).is_empty())
  outer = midway.flat_map(kit => @holding(kit).map(holder => holder.kit))
  Set.of(midway + outer.filter(kit => not routes.by_number[kit].is_current()))
}

// Where a part is to be found, once its notice has led to some kits.
pub data Opened {
  parts_in: Map<Number, Quantity>,  // how many are in one of each kit, apart from its extras
  newest_kits: Set<Number>,         // the last on each branch that hold it
  old_kit: Number,                  // the one whose list the supplies went by, or else the first
}

// Unlike the supplies, this takes a kit at its word only if the part is nowhere in its box. It
// takes all the `named` kits to replace the part, so only one of them is `trusted` at a time.
pub fn Kits.open(self, part: Number, named: [Number], trusted: Number) -> Opened {
  var with_part = Map<Number, Count>()
  for kit, inside in @contents {
    count = inside.count_with_older_kits(part, with_part)
    if count > 0 or (inside.older_kits + inside.extras.keys()).any(inner => with_part.has(inner)) {
      with_part[kit] = count
    }
  }

  lineage = @lineage(part, named, trusted, with_part, kit => @succession.next_kits[kit])
  var parts_in = Map<Number, Quantity>()
  for kit, inside in @contents {
    count = if lineage.counting.has(kit) or lineage.passed.has(kit) {
      lineage.worth[kit]
    } else {
      inside.count_with_older_kits(part, lineage.worth)
    }

    if count > 0 { parts_in[kit] = count }
  }

  old_kit =
    lineage.kits.first_where(kit => @succession.counted_by_own_list.has(kit)) else lineage.kits[0]
  Opened { parts_in, newest_kits: lineage.counting, old_kit }
}

// The kits that take over a part in turn, from those that its notice names.
data Lineage {
  kits: List<Number>,         // oldest first
  worth: Map<Number, Count>,  // how many of the part one of each takes care of, as it is
  counting: Set<Number>,      // the last on each branch that hold the part, or else the named kit
  passed: Set<Number>,        // those that come before one that counts
}

// The kits in `with_part` count for just what they hold, even if it's all in their extras. Of the
// `named` kits, only the `trusted` one stands for a part that it doesn't have.
fn Kits.lineage(
  self,
  part: Number,
  named: [Number],
  trusted: Number,
  with_part: Map<Number, Count>,
  next: fn(Number) -> List<Number>,
) -> Lineage {
  kits = graph.reachable(named, next).into_list().sorted_by(kit => @succession.age_rank[kit])

  var bringing = Set<Number>()  // those in `with_part`, and those that lead to one
  for kit in reverse kits {
    if with_part.has(kit) or next(kit).any(later => bringing.has(later)) { bringing.add(kit) }
  }

  // A sole heir that holds none takes care of as many as the kit before it did, unless it only goes
  // along with a kit that brings the part.
  var worth = copy with_part
  var inherited = Map.of_pairs([(trusted, 1)])
  var holding = Set.of([trusted])
  for kit in kits {
    held = @contents[kit].count_with_older_kits(part, worth)
    has_part = held > 0 or with_part.has(kit)
    if has_part { holding.add(kit) }
    at_its_word = if held > 0 { held } else { inherited.get(kit) else 0 }
    worth[kit] = if has_part { held } else { at_its_word }
    if @succession.heirs_of(kit) is [only]
        and only.quantity == 1
        and next(kit).all(other => other == only.number or not bringing.has(other)) {
      inherited[only.number] = max(inherited.get(only.number) else 0, at_its_word)
    }
  }

  var passed = Set<Number>()
  for kit in reverse kits {
    if next(kit).any(later => holding.has(later) or passed.has(later)) { passed.add(kit) }
  }

  Lineage { kits, worth, counting: holding.difference(passed), passed }
}

// How many of a part a kit holds, loose or in the older kits that have a `worth`.
fn Contents.count_with_older_kits(self, part: Number, worth: Map<Number, Count>) -> Count {
  var count = @replaced.get(part) else 0
  for kit in @older_kits {
    count = plus(count, times(@replaced[kit], worth.get(kit) else 0, part), part)
  }

  count
}

// Works out how many of each kit arrive for one of the first, as the ledger will. Where two
// branches meet, they share the kit.
fn Kits.ordered_for(self, part: Number, lineage: Lineage) -> Supply {
  first = lineage.kits[0]
  var boxes = Map.of_pairs([(first, Ratio.whole(1))]), total = Ratio.whole(0)
  for kit in lineage.kits {
    if lineage.counting.has(kit) {
      total = total.plus(boxes[kit].times(Ratio.whole(lineage.worth[kit]), part), part)
    }

    if not lineage.passed.has(kit) { continue }
    for heir in @succession.heirs_of(kit) {
      step = @ordered_for_heir(kit, heir.number)
      sets = boxes[kit].times(Ratio.new(step.named_kits, step.parts), part)
      arriving = sets.times(Ratio.whole(heir.quantity), part)
      if not (boxes.get(heir.number) is some(known) and known.is_above(arriving)) {
        boxes[heir.number] = arriving
      }
    }
  }

  Supply { kit: first, parts: total.numerator, named_kits: total.denominator }
}

// The last of the supplies by which an heir replaces its kit.
fn Kits.ordered_for_heir(self, kit: Number, heir: Number) -> Supply {
  @through_later_kits.get((kit, heir))?.last()
    else Supply { kit: heir, parts: @contents[heir].replaced.get(kit) else 1, named_kits: 1 }
}
