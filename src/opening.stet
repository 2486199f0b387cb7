// Counts a part in each kit as someone who opened the boxes would, for shortages.stet.
part of kits

// Where a part is to be found, once its notice has led to some kits.
pub data Opened {
  parts_in: Map<Number, Quantity>,  // how many are in one of each kit, apart from its extras
  newest_kits: Set<Number>,         // the last on each branch that hold it
  old_kit: Number,                  // the one whose list the supplies went by, or else the first
}

// Unlike the supplies, this takes a kit at its word only if the part is nowhere in its box. It
// takes all the `named` kits to replace the part, so only the one whose `branch` is being checked
// may stand for a part that it doesn't have.
pub fn Kits.open(self, part: Number, named: [Number], branch: Number) -> Opened {
  lineage = Lineage.by_boxes(part, named, branch, @contents, @succession)
  var parts_in = Map<Number, Quantity>()
  for kit, inside in @contents {
    count = if lineage.counting.has(kit) or lineage.passed.has(kit) {
      lineage.worth[kit]
    } else {
      inside.count_with_older_kits(part, lineage.worth)
    }

    if count > 0 { parts_in[kit] = count }
  }

  by_own_list = lineage.kits.first_where(kit => @succession.counted_by_own_list.has(kit))
  Opened { parts_in, newest_kits: lineage.counting, old_kit: by_own_list else lineage.kits[0] }
}
