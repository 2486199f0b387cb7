// Works out which pieces in the ordered kits are tied up in old kits that the job uses whole. Those
// can't also help to replace another old kit.
import ./items { Count, Item, Number, plus, times }
import ./kits { Holder, Kits }
import ./ledger { KitCounts, Ledger, count_in_kits }
import ./routes { Routes }

// `ledger` has to have reached the number that's being counted.
pub data Boxes {
  request: [Item],
  ledger: read Ledger,
  routes: read Routes,
  kits: read Kits,
  ordered: read KitCounts,
}

// How many of a number the ordered kits bring as extras.
pub fn Boxes.packed(self, number: Number) -> Count { count_in_kits(number, @kits, @ordered) }

// How many of the pieces that the kits have `brought` aren't tied up.
pub fn Boxes.count_free(self, number: Number, brought: Count) -> Count {
  claim if succeeds { result <= brought }

  // An earlier number that would hold itself brings none of its pieces, so this can reach zero
  // early.
  var free = brought
  for _, pieces in @tied_up(number, @kits.always_bringing(number)) { free = max(free - pieces, 0) }
  free
}

// How many of a number are tied up in each of those kits. `holders` come innermost first.
pub fn Boxes.tied_up(self, number: Number, holders: [Holder]) -> Map<Number, Count> {
  var whole = Map<Number, Count>(), pieces = Map<Number, Count>()
  for holder in reverse holders {
    kit = holder.kit
    if @routes.by_number[kit] is :sold { continue }
    packed = @packed(kit)
    if packed == 0 { continue }

    // Those inside a kit that's used whole have been counted, and can't replace an old kit.
    var counted: Count = 0
    for outer, boxes in whole {
      counted = plus(counted, times(boxes, @kits.extras_in(outer, kit), kit), kit)
    }

    (needed, for_old_kits) = @use_of(kit, number)
    used = min(packed - counted, max(needed - counted, for_old_kits))
    if used <= 0 { continue }
    whole[kit] = used
    pieces[kit] = times(used, holder.holds, number)
  }

  pieces
}

// How many of an old kit the job needs along with the `piece` in each, and how many of those are to
// replace other old kits. If the job only comes to the kit along a chain, it needs just the pieces
// that the kit's own notices call for.
fn Boxes.use_of(self, kit: Number, piece: Number) -> (Count, Count) {
  if @kits.calls_for(kit, piece) {
    entry = @ledger.get(kit) else return (0, 0)
    return (entry.need.quantity, entry.for_old_kits.quantity)
  }

  var asked: Count = 0
  for item in @request {
    if @routes.newest(item.number) == kit { asked = plus(asked, item.quantity, kit) }
  }

  (asked, 0)
}
