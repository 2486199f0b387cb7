// Works out which pieces in the job's kits are tied up in old kits that the job uses whole. Those
// can't also help to replace another old kit.
import ./items { Count, Number, plus }
import ./kits { Holder, Kits }
import ./ledger { Ledger, Picks, count_in_kits }
import ./routes { Routes }

// The kits that the job gets, and its ledger at least as far as the number that's counted.
pub data Boxes {
  asked: read Map<Number, Count>,  // by the newest numbers
  ledger: read Ledger,
  routes: read Routes,
  kits: read Kits,
  picks: read Picks,
}

// How many of a number the job's kits bring as extras.
pub fn Boxes.packed(self, number: Number) -> Count { count_in_kits(number, @kits, @picks) }

// How many of the pieces that the kits have `brought` aren't tied up.
pub fn Boxes.count_free(self, number: Number, brought: Count) -> Count {
  claim if succeeds { result <= brought }

  // More may be tied up than came, in an earlier number that would hold itself and brings no
  // extras.
  max(brought - @tied_up(number, @kits.always_bringing(number)), 0)
}

// How many of a number are tied up in old kits, among `holders`, which come innermost first.
pub fn Boxes.tied_up(self, number: Number, holders: [Holder]) -> Count {
  var tied = Map<Number, Count>()
  for holder in reverse holders {
    kit = holder.kit
    if @routes.by_number[kit].is_current() { continue }
    at_hand = plus(@packed(kit), @picks.count_taken(kit), kit)
    if at_hand == 0 { continue }

    // Those inside a kit that's used whole have been counted, and can't replace an old kit.
    counted = tied.get(kit) else 0
    (needed, for_old_kits) = @use_of(kit, number)
    used = min(at_hand - counted, max(needed - counted, for_old_kits))
    if used > 0 { @kits.add_extras(edit tied, kit, used) }
  }

  tied.get(number) else 0
}

// How many of an old kit the job needs along with the `piece` in each, and how many of those are to
// replace other old kits. If the job only comes to the kit along a chain, it needs just the pieces
// that the kit's own notices call for.
fn Boxes.use_of(self, kit: Number, piece: Number) -> (Count, Count) {
  if not @kits.calls_for(kit, piece) { return (@asked.get(kit) else 0, 0) }
  entry = @ledger.get(kit) else return (0, 0)
  (entry.need.quantity, entry.for_old_kits.quantity)
}
