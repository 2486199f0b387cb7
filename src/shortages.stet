// Opens the boxes of a finished order, and finds the parts that they have too few of. The ledger
// may have gone by an old kit's list, and this goes by the lists of the kits that arrive.
import ./items { Count, Number, TooMany, plus }
import ./kits { Opened }
import ./ledger { Entry, shortfall_of }
import ./whole_kits { Boxes }

pub data Shortage {
  needed: Count,
  in_boxes: Count,
  old_kit: Number,
  newest_kits: List<Number>,  // More of these would make up for it.
}

pub fn Shortage.missing(self) -> Int { @needed - @in_boxes }

pub fn are_no_worse(after: Map<Number, Shortage>, before: Map<Number, Shortage>) -> Bool {
  claim if result and before.is_empty() { after.is_empty() }

  after.all((part, short) => before.get(part) is some(was) and short.missing() <= was.missing())
}

pub fn find(boxes: Boxes) -> Map<Number, Shortage> {
  routes = boxes.routes
  var shortages = Map<Number, Shortage>()
  for part, entry in boxes.ledger {
    // A shared need comes from another part, which is checked in its own right.
    if entry.need.separate == 0 or routes.is_renumbered(part) { continue }
    named = routes.by_number[part].replacements()
      .map(item => routes.newest(item.number))
      .filter(kit => not boxes.kits.supplies(part, kit, routes).is_empty())

    if not may_be_short(part, entry, named, boxes) { continue }

    // Each branch has to be enough, with no help from a kit that's at its word on another.
    found = named.filter_map(kit => check(part, entry, boxes.kits.open(part, named, kit), boxes))
    if found.max_by(shortage => shortage.missing()) is some(worst) { shortages[part] = worst }
  }

  shortages
}

// `named` has the kits that stand in for the part.
fn may_be_short(part: Number, entry: Entry, named: [Number], boxes: Boxes) -> Bool {
  // An old kit needn't be in the boxes at all, if each one got all that its notice names.
  if boxes.routes.is_kit(part) and named.all(kit => {
    boxes.kits.supplies(part, kit, boxes.routes).all(supply => supply.parts <= supply.named_kits)
  }) {
    return false
  }

  // The ledger divides a need exactly among kits that aren't replaced, unless some are tied up.
  named.any(kit => boxes.routes.is_replaced(kit) or entry.for_old_kits.separate > 0)
}

fn check(part: Number, entry: Entry, opened: Opened, boxes: Boxes) -> Shortage? {
  missing = still_missing(entry.lacking().separate, opened, boxes, each => boxes.packed(each))
  if missing > 0 {
    return shortage(entry.need.separate - entry.from_shelf, missing, opened.old_kit, opened)
  }

  // What goes to replace old kits has to come from outside those that are used whole.
  for_old_kits = max(entry.for_old_kits.separate - entry.from_shelf, 0)
  if for_old_kits == 0 { return none }
  needed = plus(for_old_kits, boxes.tied_up(part, boxes.kits.holding(part)), part)
  lacking = max(needed - boxes.packed(part), 0)
  not_free = still_missing(lacking, opened, boxes, each => {
    boxes.ledger.get(each)?.free else boxes.packed(each)
  })

  if not_free == 0 { return none }
  shortage(needed, not_free, old_kit_behind(part, boxes), opened)
}

fn shortage(needed: Count, missing: Count, old_kit: Number, opened: Opened) -> Shortage {
  Shortage {
    needed,
    in_boxes: needed - missing,
    old_kit,
    newest_kits: opened.newest_kits.keys().sorted(),
  }
}

// An old kit that some of a part go to replace.
fn old_kit_behind(part: Number, boxes: Boxes) -> Number {
  var number = part
  loop {
    demand = boxes.ledger[number].demands.first_where(each => each.for_old_kits.quantity > 0)
      else panic("such a need starts at an old kit")
    number = demand.from
    if boxes.routes.is_distinct_kit(number) { return number }
  }
}

fn still_missing(
  lacking: Count,
  opened: Opened,
  boxes: Boxes,
  packed: fn(Number) -> Count fails TooMany,
) -> Count {
  var missing = lacking
  for kit, parts in opened.parts_in {
    // If the last kit to hold the part isn't sold, its shortfall is passed on or is reported.
    shortfall = shortfall_of(kit, boxes.ledger)
    bought = boxes.picks.ordered.get(kit)
      else if opened.newest_kits.has(kit) { shortfall } else { 0 }
    count = plus(plus(packed(kit), bought, kit), boxes.picks.count_taken(kit), kit)
    if count >= missing.ceil_div(parts) { return 0 }
    missing -= count * parts
  }

  missing
}
