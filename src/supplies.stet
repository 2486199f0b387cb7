// How many of a part a kit takes care of, once its own replacements have been followed.
part of kits

// A kit that may arrive for a part. So many of it take care of `parts` of the part, and count as
// `named_kits` of the kit that the part's notice names.
pub data Supply { kit: Number, parts: Quantity, named_kits: Quantity }

// How many of a part that it replaces one kit takes care of: as many as it holds, or else one.
pub spec fn Kits.takes_care_of(self, part: Number, kit: Number) -> Int {
  max(@contents.get(kit)?.replaced.get(part) else 0, 1)
}

// For a notice that replaces `part` with `kit`, returns the older kits on its chain that may come
// inside other kits or from the shelf, oldest first, and then what's ordered for it. The list is
// empty if `kit` isn't a kit, or only goes along with the real replacement, like a mounting kit.
pub fn Kits.supplies(self, part: Number, kit: Number, routes: Routes) -> List<Supply> {
  claim if result.size > 0 { routes.is_kit(kit) }
  claim if result.size > 0 and routes.by_number.get(kit) is some(route) and route.is_current() {
    result.size == 1 and result[0].parts == @takes_care_of(part, kit) and result[0].named_kits == 1
  }

  if not routes.is_kit(kit) { return [] }
  if routes.is_replaced(kit) { return @through_later_kits[(part, kit)] }

  listed = @contents[kit].replaced.get(part)
  if listed is none and not @succession.must_stand_for(part, kit, routes) { return [] }
  [Supply { kit, parts: listed else 1, named_kits: 1 }]
}

// The supplies for each part on the job's chains, by each kit for it that's replaced in turn.
type LaterSupplies = Map<(Number, Number), List<Supply>>

// What it takes to work those out, and those that have been `traced` so far.
data Tracer {
  contents: read ContentsByKit,
  succession: read Succession,
  may_arrive: read Set<Number>,
  traced: LaterSupplies = Map(),
}

// Newest first, since how many arrive for a kit depends on the steps after it.
fn trace_supplies(
  contents: ContentsByKit,
  succession: Succession,
  may_arrive: Set<Number>,
  routes: Routes,
) -> LaterSupplies {
  var tracer = Tracer { contents, succession, may_arrive }
  for part in reverse routes.oldest_first {
    if not routes.on_chains.has(part) or routes.is_renumbered(part) { continue }
    for kit in kits_replacing(part, routes) {
      if not routes.is_replaced(kit) { continue }
      tracer.traced[(part, kit)] = tracer.supplies_through(part, kit, routes)
    }
  }

  tracer.traced
}

fn Tracer.supplies_through(self, part: Number, kit: Number, routes: Routes) -> List<Supply> {
  lineage = Lineage.by_notices(part, kit, @contents, @succession)
  is_listed = lineage.kits.any(each => @contents[each].replaced.has(part))
  if not (is_listed or @succession.must_stand_for(part, kit, routes)) { return [] }

  heirs = @succession.counted_heirs(kit)
  var found = List<Supply>()
  if @may_arrive.has(kit) and not heirs.is_empty() {
    found.push(Supply { kit, parts: lineage.worth[kit], named_kits: 1 })
  }

  for heir in heirs {
    if not routes.is_replaced(heir) { continue }
    later = @traced[(kit, heir)]
    for packed in later[..later.size - 1] {
      found.push(Supply { ..packed, parts: lineage.worth[packed.kit], named_kits: packed.parts })
    }
  }

  found + [@ordered_for(part, lineage)]
}

// Works out how many of each kit arrive for one of the first, as the ledger will. Where two
// branches meet, they share the kit.
fn Tracer.ordered_for(self, part: Number, lineage: Lineage) -> Supply {
  first = lineage.kits[0]
  var boxes = Map.of_pairs([(first, Ratio.whole(1))]), total = Ratio.whole(0)
  for kit in lineage.kits {
    if lineage.counting.has(kit) {
      total = total.plus(boxes[kit].times(Ratio.whole(lineage.worth[kit]), part), part)
    }

    if not lineage.passed.has(kit) { continue }
    for heir in @succession.heirs_of(kit) {
      step = @ordered_for_heir(kit, heir.number)
      sets = boxes[kit].times(Ratio.new(step.named_kits, step.parts), part)
      arriving = sets.times(Ratio.whole(heir.quantity), part)
      if not (boxes.get(heir.number) is some(known) and known.is_above(arriving)) {
        boxes[heir.number] = arriving
      }
    }
  }

  Supply { kit: first, parts: total.numerator, named_kits: total.denominator }
}

// The last of the supplies by which an heir replaces its kit.
fn Tracer.ordered_for_heir(self, kit: Number, heir: Number) -> Supply {
  @traced.get((kit, heir))?.last()
    else Supply { kit: heir, parts: @contents[heir].replaced.get(kit) else 1, named_kits: 1 }
}
