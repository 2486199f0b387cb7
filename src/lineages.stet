// Follows a part through the kits that take it over in turn. The ledger goes by the notices, and
// the check of a finished order goes by what's really in the boxes.
part of kits

// How many of one part each kit is good for.
type Worth = Map<Number, Count>

data Lineage {
  kits: List<Number>,     // oldest first, from those that the part's notice names
  worth: Worth,           // how many of the part one of each takes care of, as it is
  counting: Set<Number>,  // the last on each branch that hold the part, or else the named kit
  passed: Set<Number>,    // those that come before one that counts
}

// The `holding` kits have the part, or are taken to have it.
fn Lineage.new(
  take kits: List<Number>,
  take worth: Worth,
  holding: Set<Number>,
  next: fn(Number) -> List<Number>,
) -> Lineage {
  var passed = Set<Number>()
  for kit in reverse kits {
    if next(kit).any(later => holding.has(later) or passed.has(later)) { passed.add(kit) }
  }

  Lineage { kits, worth, counting: holding.difference(passed), passed }
}

// From one kit that a notice names, along the heirs whose lists count. The first takes care of one
// if it holds none, and a sole heir of as many as the kit before it.
fn Lineage.by_notices(
  part: Number,
  first: Number,
  contents: ContentsByKit,
  succession: Succession,
) -> Lineage {
  kits = succession.oldest_first(graph.reachable([first], kit => succession.counted_heirs(kit)))
  var worth: Worth = Map(), inherited: Worth = Map.of_pairs([(first, 1)]), holding = Set.of([first])
  for kit in kits {
    held = contents[kit].count_with_older_kits(part, worth)
    if held > 0 { holding.add(kit) }
    worth[kit] = if held > 0 { held } else { inherited.get(kit) else 0 }
    if succession.sole_heir(kit) is some(heir) { hand_down(edit inherited, heir, worth[kit]) }
  }

  Lineage.new(kits, worth, holding, kit => succession.counted_heirs(kit))
}

// From all the kits that a notice names, along every kit that replaces them. One that has the part
// anywhere in its box counts for just what it holds, even if that's all in its extras. Of the
// `named` kits, only `branch` takes care of one if it has none.
fn Lineage.by_boxes(
  part: Number,
  named: [Number],
  branch: Number,
  contents: ContentsByKit,
  succession: Succession,
) -> Lineage {
  next_kits = succession.next_kits
  with_part = kits_with_part(part, contents)
  kits = succession.oldest_first(graph.reachable(named, kit => next_kits[kit]))

  var bringing = Set<Number>()  // those that have the part, and those that lead to one
  for kit in reverse kits {
    if with_part.has(kit) or next_kits[kit].any(later => bringing.has(later)) { bringing.add(kit) }
  }

  var worth = copy with_part, inherited: Worth = Map.of_pairs([(branch, 1)])
  var holding = Set.of([branch])
  for kit in kits {
    held = contents[kit].count_with_older_kits(part, worth)
    has_part = held > 0 or with_part.has(kit)
    if has_part { holding.add(kit) }
    claimed = if held > 0 { held } else { inherited.get(kit) else 0 }
    worth[kit] = if has_part { held } else { claimed }

    // A sole heir inherits nothing if it only goes along with a kit that brings the part.
    if succession.sole_heir(kit) is some(heir)
        and next_kits[kit].all(other => other == heir or not bringing.has(other)) {
      hand_down(edit inherited, heir, claimed)
    }
  }

  Lineage.new(kits, worth, holding, kit => next_kits[kit])
}

// A kit may be the heir of several, and then inherits the most that any was worth.
fn hand_down(edit inherited: Worth, heir: Number, count: Count) {
  inherited[heir] = max(inherited.get(heir) else 0, count)
}

// The kits that have a part, or a kit that does, with how many they hold apart from their extras.
fn kits_with_part(part: Number, contents: ContentsByKit) -> Worth {
  var with_part: Worth = Map()
  for kit, inside in contents {
    count = inside.count_with_older_kits(part, with_part)
    if count > 0 or (inside.older_kits + inside.extras.keys()).any(inner => with_part.has(inner)) {
      with_part[kit] = count
    }
  }

  with_part
}

// How many of a part a kit holds, loose or in the older kits that have a `worth`.
fn Contents.count_with_older_kits(self, part: Number, worth: Worth) -> Count {
  var count = @replaced.get(part) else 0
  for kit in @older_kits {
    count = plus(count, times(@replaced[kit], worth.get(kit) else 0, part), part)
  }

  count
}
