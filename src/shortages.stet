// Opens the boxes of a finished order, and finds the parts that they have too few of. The ledger
// may have gone by an old kit's list, and this goes by the lists of the kits that arrive.
import ./items { Count, Number, plus }
import ./kits { Kits, Opened }
import ./ledger { KitCounts, Ledger, count_in_kits }
import ./routes { Routes }

pub data Shortage {
  needed: Count,
  in_boxes: Count,
  old_kit: Number,
  newest_kits: List<Number>,  // More of these would make up for it.
}

pub fn find(
  ledger: Ledger,
  routes: Routes,
  kits: Kits,
  ordered: KitCounts,
) -> Map<Number, Shortage> {
  var shortages = Map<Number, Shortage>()
  for part, entry in ledger {
    // A shared need comes from another part, which is counted in its own right.
    lacking = entry.lacking().separate
    if lacking == 0 or routes.is_renumbered(part) { continue }
    for item in routes.by_number[part].replacements() {
      kit = routes.newest(item.number)
      if routes.by_number[kit] is not :replaced(_, _) { continue }
      if kits.supplies(part, kit, routes).is_empty() { continue }

      opened = kits.open(part, kit)
      missing = still_missing(lacking, opened, ledger, kits, ordered)
      if missing == 0 { continue }
      shortages[part] = Shortage {
        needed: entry.need.separate,
        in_boxes: entry.need.separate - missing,
        old_kit: opened.old_kit,
        newest_kits: opened.newest_kits.keys().sorted(),
      }
    }
  }

  shortages
}

fn still_missing(
  lacking: Count,
  opened: Opened,
  ledger: Ledger,
  kits: Kits,
  ordered: KitCounts,
) -> Count {
  var missing = lacking
  for kit, parts in opened.parts_in {
    // If the last kit to hold the part isn't sold, its shortfall is passed on or is reported.
    passed_on = if opened.newest_kits.has(kit) { ledger.get(kit)?.shortfall() else 0 } else { 0 }
    boxes = plus(count_in_kits(kit, kits, ordered), ordered.get(kit) else passed_on, kit)
    if boxes >= missing.ceil_div(parts) { return 0 }
    missing -= boxes * parts
  }

  missing
}
