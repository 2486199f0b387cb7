// Usable stock, and which of it to take first.
import ./items { Count, Number }

pub data Lot {
  count: Count,
  counted_at: Number,  // the last number that it stands in for, or else its own
}

// By the number on the shelf, in the order in which they're taken.
pub type Lots = Map<Number, Lot>

// Counts of stock, by the number at which it's counted.
pub type Totals = Map<Number, Count>

pub fn add_up(lots: Lots) -> Totals {
  var totals: Totals = Map()
  for _, lot in lots {
    // No job needs more than an Int can count, so any stock beyond that makes no difference.
    totals[lot.counted_at] = lot.count.saturating_add(totals.get(lot.counted_at) else 0)
  }

  totals
}

// The pieces that make up those totals.
pub fn pick(lots: Lots, totals: Totals) -> Lots {
  claim every number, lot in result { lots.has(number) and lot.count <= lots[number].count }

  var picked: Lots = Map(), left = copy totals
  for number, lot in lots {
    count = min(lot.count, left.get(lot.counted_at) else 0)
    if count == 0 { continue }
    left[lot.counted_at] -= count
    picked[number] = Lot { ..lot, count }
  }

  picked
}
