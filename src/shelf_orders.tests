// What's taken from the shelf and what's bought, in cases that were worked out by hand.
import ./catalog { Catalog }
import ./helpers { washer }
import ./items { Item }
import ./order { Order }
import ./stock

// Returns what's bought as "A:1", then "take B:2" for the stock, and "?C" for each problem.
fn filled(catalog_text: Str, shelf: Str, request: Str, out_of: Str = "") -> Text {
  catalog = Catalog.parse(catalog_text)
  asked = request.words().map(word => Item.parse(word) else panic("a bad item"))
  in_stock = stock.parse(shelf.replace(" ", "\n"))
  back_orders = Set.of(out_of.words().map(word => "{word}"))
  order = Order.plan_today(catalog, washer(), asked, in_stock, back_orders)
  bought = order.lines().map(number => "{number}:{order.quantity(number)}")
  taken = order.taken.map((number, lot) => "take {number}:{lot.count}").sorted()
  problems = (order.unresolved() + order.shortages.keys()).map(number => "?{number}")
  (bought + taken + problems).join(" ")
}

test "stock stands in only along notices that swap one loose part for one other" {
  catalog = """
    part C
    notice 1 | A -> C | use up
    notice 2 | B -> A
    notice 3 | PAIR -> C:2 | use up
    """
  expect filled(catalog, "A B PAIR", each("B:3", "C:3")) == "C:2 take A:1"
  expect filled(catalog, "A:9 PAIR", "PAIR:2") == "take A:2 take PAIR:1"
}

test "chains meet with or without use up, and later stock still stands in" {
  catalog = """
    part NEWEST
    notice 1 | LEFT -> BOTH | use up
    notice 2 | RIGHT -> BOTH {each("", "| use up", "| models W1")}
    notice 3 | BOTH -> NEWEST | use up
    """
  expect filled(catalog, "LEFT:9", each("RIGHT", "BOTH", "NEWEST")) == "NEWEST:1"
  expect filled(catalog, "LEFT:9 BOTH", "LEFT RIGHT NEWEST") == "NEWEST:1 take BOTH:1 take LEFT:1"
  expect filled("{catalog}\nkit K | holds BOTH", "LEFT", "LEFT K") == "K:1"
}

test "other kinds of notice don't count as meeting" {
  other = each(
    "notice 2 | B -> C:2",
    "notice 2 | B -> C, D",
    "notice 2 | B -> C | models W2",
    "notice 2 | B -> C\nnotice 3 | B -> D",
    "notice 2 | B -> C\nnotice 3 | B -> D | models W1",
    "notice 2 | A -> C | models W1 | use up",
    "notice 2 | B -> C\nkit B | holds D",
  )
  expect filled("part C\nnotice 1 | A -> C | use up\n{other}", "A", "C") == "take A:1"
}

test "nor does a kit's earlier number that has no line" {
  catalog = """
    kit K-2 | holds PUMP, SEAL
    part C | discontinued
    notice 1 | A -> C | use up
    notice 2 | PUMP -> K-1
    notice 3 | SEAL -> K-1
    notice 4 | K-1 -> C
    notice 5 | C -> K-2 | use up
    """
  expect filled(catalog, "A", "C") == "take A:1"
}

test "stock that's equally old is taken in order of number, however much there is" {
  catalog = """
    kit A | holds PUMP | discontinued
    kit B | holds PUMP | discontinued
    kit C | holds PUMP
    notice 1 | B -> C | use up
    notice 2 | A -> C | use up
    """
  expect filled(catalog, "C B:{Int.max_value()} A:2", "B:3") == "take A:2 take B:1"
}

const pump_kit = """
  part G
  kit K | holds PUMP, SEAL:4, G, SPRING
  notice 1 | PUMP -> K | use up
  notice 2 | SEAL -> K | use up
  """

test "parts are taken only as far as they save a whole kit" {
  expect filled(pump_kit, "SEAL:3", "SEAL:6") == "K:1 take SEAL:2"
  expect filled(pump_kit, "SEAL:3", "SEAL:8") == "K:2"
  expect filled(pump_kit, "PUMP SEAL G", "PUMP SEAL G:2") == "G:1 take G:1 take PUMP:1 take SEAL:1"
}

test "a kit is still bought if the job would lose a part that can't be ordered" {
  expect filled(pump_kit, "PUMP", "PUMP SPRING") == "K:1"
  expect filled(pump_kit, "PUMP SPRING", "PUMP SPRING") == "take PUMP:1 take SPRING:1"
  expect filled(pump_kit, "PUMP SPRING", "PUMP SPRING:2") == "K:1 take SPRING:1"
}

test "an old part stays on the shelf if a kit brings its replacements, and the newest stays first" {
  catalog = """
    part X
    kit K | holds X:4
    notice 1 | A -> X:4 | use up
    notice 2 | B -> HALF:2 | use up
    notice 3 | HALF -> X:2 | use up
    """
  expect filled(catalog, "A B", "A K") == "K:1"
  expect filled(catalog, "A B", "A B K") == "K:1 take B:1"
}

test "of two kits that hold each other's parts, none is bought for a part that's on the shelf" {
  catalog = """
    kit K1 | holds A:3, B
    kit K2 | holds A, B
    notice 1 | A -> K1
    notice 2 | B -> K2 | use up
    """
  expect filled(catalog, "B:3", "A:3 B:3") == "K1:1 take B:2"
}

test "a kit is never taken just for its parts" {
  expect filled(pump_kit, "K:3", "G SPRING") == "G:1 ?SPRING"
  expect filled(pump_kit, "K:3", "PUMP G:2 SPRING:2") == "G:1 take K:1 ?SPRING"
  expect filled("{pump_kit}\nkit SERVICE | holds PUMP", "K", "SERVICE PUMP G") == "G:1 SERVICE:1"
  expect filled(pump_kit, "K PUMP", "PUMP G") == "G:1 take PUMP:1"
}

test "old parts are taken before their kit, unless the job needs it anyway" {
  expect filled(pump_kit, "K PUMP SEAL", "PUMP SEAL") == "take PUMP:1 take SEAL:1"
  expect filled(pump_kit, "K PUMP G", each("PUMP SEAL G", "PUMP K", "PUMP SPRING")) == "take K:1"
}

const twin_kits = """
  part G
  kit K1 | holds A, B
  kit K2 | holds A, B, G
  kit WAS-K2 | holds A, B, G | discontinued
  notice 1 | A -> K1
  notice 2 | B -> K2
  notice 3 | WAS-K2 -> K2 | use up
  """

test "if either of two kits makes the other unnecessary, the one on the shelf is kept" {
  expect filled(twin_kits, "K1", "A B G") == "G:1 take K1:1"
  expect filled(twin_kits, "K2", "A B") == "take K2:1"
  expect filled(twin_kits, "K1 K2", "A:3 B:3") == "K2:1 take K1:1 take K2:1"
}

test "if both are on the shelf, it's the one that saves buying, or else the older" {
  expect filled(twin_kits, "K1 K2", "A B G") == "take K2:1"
  expect filled(twin_kits, "K1 WAS-K2", "A B") == "take WAS-K2:1"
  expect filled(twin_kits, "K1 K2", "A B") == "take K1:1"
}

// README.md's limit on split kits applies to a job with PAIR.
const split_kit = """
  part GASKET
  kit OLD | holds A:4, GASKET | discontinued
  kit SINGLE | holds A
  kit BIG | holds A:8
  kit PAIR | holds SINGLE:2
  notice 1 | A -> OLD | use up
  notice 2 | OLD -> SINGLE, GASKET | use up
  notice 3 | SINGLE -> BIG | use up
  """

test "the shelf can make up for boxes that would be short" {
  expect filled(split_kit, "", "A:12 PAIR") == "BIG:1 GASKET:3 PAIR:1 ?A"
  expect filled(split_kit, "A:3", "A:12 PAIR") == "BIG:1 GASKET:3 PAIR:1 take A:2"
}

test "stock that would leave the boxes short stays on the shelf, and other stock is still taken" {
  expect filled(split_kit, "", "A:13 PAIR") == "BIG:2 GASKET:4 PAIR:1"
  expect filled(split_kit, "A BIG GASKET", "A:13 PAIR")
    == "BIG:1 GASKET:3 PAIR:1 take BIG:1 take GASKET:1"
}

test "stock that stays on the shelf doesn't change which kit is bought" {
  expect filled(twin_kits.replace("B -> K2", "B -> K2 | use up"), "B", "A B G") == "K2:1"
}

// The list of NEW is left unfinished.
const old_kit = """
  part G
  kit OLD | holds A:2, G, SPRING | discontinued
  notice 1 | A -> OLD | use up
  notice 2 | OLD -> NEW | use up
  kit NEW | holds
  """

test "old kits are taken as far as they save buying new ones, whichever is larger" {
  expect filled("{old_kit} A:4", "OLD:{each(2, Int.max_value())} NEW", "A:4") == "take OLD:2"
  expect filled("{old_kit} A:4", "OLD", "A:4") == "NEW:1"
  expect filled("{old_kit} A:4", "OLD:2", "A:6 G:2") == "NEW:1 take OLD:2"
  expect filled("{old_kit} A", "OLD:9", "A:3 G:5") == "G:3 take OLD:2"
  expect filled("{old_kit} A", "OLD:2", "OLD:2 NEW") == "NEW:1 take OLD:1"
}

test "it's the old kit or the new one that has a part that can't be ordered, and never both" {
  expect filled("{old_kit} {each("A", "A, SPRING")}", "A OLD NEW", "A SPRING") == "take OLD:1"
  expect filled("{old_kit} A, CLIP", "OLD", "A CLIP") == "NEW:1"
  expect filled("{old_kit} A, SPRING", "OLD NEW", "A SPRING:2") == "take OLD:1 ?SPRING"
}

const generations = """
  kit K0 | holds A:2, CLIP | discontinued
  kit K1 | holds A, SPRING | discontinued
  kit K2 | holds A, G | discontinued
  kit K3 | holds A
  notice 0 | A -> K0 | use up
  notice 1 | K0 -> K1 | use up
  notice 2 | K1 -> K2 | use up
  notice 3 | K2 -> K3 | use up
  """

test "old stock makes way for a kit with a part that can't be ordered, and no further" {
  expect filled(generations, "A K0 K1 K2", "A G") == "take K2:1"
  expect filled(generations, "K1:9 K2:9", "K1:9 G:2") == "take K1:7 take K2:2"
  expect filled(generations, "K0:3 K1:3 K2:3", "K0:3 CLIP SPRING G")
    == "take K0:1 take K1:1 take K2:1"
  expect filled(generations, "K1 K2", "K1 G GONE") == "take K2:1 ?GONE"

  huge = 1_000_000_000_000
  expect filled(generations, "K1:{huge} K2:{huge}", "K1:{huge} G:{huge - 1}")
    == "take K1:1 take K2:{huge - 1}"
}

test "it doesn't make way if the job would lose another such part" {
  expect filled(generations, "K1 K2", "K1 SPRING G") == "take K1:1 ?G"
}

test "several numbers may have to make way at once" {
  catalog = generations.replace("CLIP", "SPRING")
  expect filled(catalog, "A:2 K0 K1:2", "A:2 SPRING:2") == "take K1:2"
}

test "a kit that has the part still makes way for one that has more" {
  catalog = generations.replace("A, G", "A, G:2").replace("A:2, CLIP", "A, G")
  expect filled(catalog, "A:3 K0:2 K2", "A:2 G:3") == "take K0:1 take K2:1"
}

test "an old kit inside an old kit from the shelf counts by its own list too" {
  catalog =
    "kit CASE | holds OLD | discontinued\n{each("", "notice 3 | CASE -> G | use up")}\n{old_kit}"
  expect filled("{catalog} A", "CASE", "CASE A:2") == "take CASE:1"
  expect filled("{catalog} A:4", "CASE", "CASE A:4") == "NEW:1 take CASE:1"
}

test "a kit that's a dead end is taken, and brings its parts" {
  catalog = "part G\nkit K | holds A:2, G | discontinued\nnotice 1 | A -> K"
  expect filled(catalog, "K:5", "A:3 G:3") == "G:1 take K:2"
}

test "what's in an old kit from the shelf doesn't also replace another" {
  catalog = """
    part GASKET
    part PUMP
    kit OLD | holds PUMP, GASKET | discontinued
    notice 1 | OLD -> PUMP, GASKET | use up
    notice 2 | ASSEMBLY -> OLD
    """
  expect filled(catalog, "OLD", each("OLD:2", "ASSEMBLY:2")) == "GASKET:1 PUMP:1 take OLD:1"
  expect filled(catalog, "OLD GASKET:5", "OLD:2") == "PUMP:1 take GASKET:1 take OLD:1"
  expect filled(catalog, "OLD GASKET:5", "OLD GASKET") == "take OLD:1"
}

test "a kit from the shelf that only goes along isn't counted as a pump" {
  catalog = """
    kit NEW | holds PUMP, CLIP
    kit OLD | holds NEW, HOSE | discontinued
    kit CLIPS | holds CLIP | discontinued
    notice 1 | PUMP -> OLD, CLIPS
    notice 2 | OLD -> NEW | use up
    notice 3 | CLIPS -> NEW | use up
    """
  expect filled(catalog, "OLD CLIPS", "PUMP") == "take OLD:1"
  expect filled(catalog, "OLD", "PUMP:2") == "NEW:1 take OLD:1"

  // Together they'd leave the boxes short, and README.md's limit on such stock applies.
  expect filled(catalog, "OLD CLIPS", "PUMP:2") == "NEW:2"
}

test "an old kit from the shelf doesn't count again as the new one inside it" {
  catalog = """
    kit NEW | holds NEW-PUMP
    kit OLD | holds NEW, HOSE | discontinued
    notice 1 | PUMP -> OLD
    notice 2 | OLD -> NEW | use up
    """
  expect filled(catalog, "OLD:5", "PUMP:2") == "take OLD:2"
  expect filled(catalog, "OLD:5", "PUMP:6") == "NEW:1 take OLD:5"
}

test "nor does it if a later kit holds several of the new one" {
  catalog = """
    kit NEW | holds NEW-PUMP | discontinued
    kit OLD | holds NEW:2, HOSE | discontinued
    kit CASE | holds NEW:2
    notice 1 | PUMP -> OLD
    notice 2 | OLD -> NEW | use up
    notice 3 | NEW -> CASE:2 | use up
    """
  expect filled(catalog, "OLD:2 NEW:2", "PUMP:5") == "CASE:2 take NEW:1 take OLD:2"
}

test "a kit that's replaced again after a split stays on the shelf, if a part leads to the split" {
  expect filled(split_kit, "SINGLE:9", "A:8") == "BIG:1 GASKET:1"
  expect filled(split_kit, "SINGLE:9", "OLD") == "GASKET:1 take SINGLE:1"
  expect filled("{split_kit}\nnotice 4 | PAIR -> GASKET | use up", "PAIR", "A:8 PAIR")
    == "BIG:1 GASKET:2"
  expect filled(split_kit, "OLD BIG", "A:12") == "GASKET:1 take BIG:1 take OLD:1"
}

test "nor does it keep a kit from being taken" {
  catalog = """
    kit BAG | holds G
    kit CASE | holds BAG:2, CLIP
    notice 1 | G -> CASE | use up
    """
  expect filled(catalog, each("CASE:3", "CASE:3 G:2", "CASE:3 G:4"), "G:4 BAG:4") == "take CASE:2"
}

test "once that kit is chosen, the old parts still save buying more of it" {
  catalog = """
    kit BAG | holds A, B
    kit CASE | holds BAG:2, A:2
    notice 1 | A -> BAG
    notice 2 | B -> CASE | use up
    """
  expect filled(catalog, "B:6", "A:7 B:6") == "CASE:2 take B:2"
}

test "a kit on back order isn't an old kit, and so ties nothing up" {
  catalog = """
    part GASKET
    part PUMP
    kit BAG | holds GASKET
    kit SERVICE | holds BAG
    kit OLD | holds PUMP | discontinued
    notice 1 | OLD -> PUMP, GASKET
    """
  out_of = each("", "BAG")
  expect filled(catalog, "", "SERVICE BAG OLD", out_of) == "PUMP:1 SERVICE:1"
  expect filled(catalog, "BAG", "BAG OLD", out_of) == "PUMP:1 take BAG:1"
}

test "a kit on back order is still taken if it holds a kit that's replaced after a split" {
  expect filled(split_kit, "PAIR", "A:10 PAIR", out_of: each("", "PAIR"))
    == "BIG:1 GASKET:3 take PAIR:1"
}

test "a back order for a kit that isn't needed doesn't tip the choice among its rivals" {
  catalog = """
    kit K1 | holds B:2
    kit K2 | holds C, B:3, A
    kit K3 | holds A:2
    kit K4 | holds A:2, K3
    notice 1 | A -> K1
    notice 2 | B -> K4
    notice 3 | C -> K2
    """
  expect filled(catalog, "", "A:2 B C:2 K3:2", out_of: each("", "K1")) == "K2:2 K3:1 K4:1"
}

test "if a kit is on back order, its rival is ordered, unless that's on back order too" {
  expect filled(twin_kits, "", "A B G", out_of: each("", "K1", "K1 G")) == "K2:1"
  expect filled(twin_kits, "", "A B G", out_of: "K2") == "G:1 K1:1"
  expect filled(twin_kits, "", "A B G", out_of: "K2 G") == "K1:1 ?G"
  expect filled(twin_kits, "", "A B G", out_of: "K1 K2") == "G:1 ?K1 ?K2"
  expect filled(twin_kits, "WAS-K2", "A B G", out_of: "K1 K2 WAS-K2 G") == "take WAS-K2:1"
}

test "a kit that notices lead to is kept for a part on back order, and no other kit is" {
  expect filled(pump_kit, "PUMP", "PUMP G", out_of: "G") == "K:1"
  expect filled(pump_kit, "PUMP K", "PUMP G", out_of: each("G", "G K")) == "take K:1"
  expect filled(pump_kit, "PUMP G", "PUMP G", out_of: "G") == "take G:1 take PUMP:1"
  expect filled(pump_kit, "K", "G", out_of: "G") == "?G"
}

test "stock of a part on back order stays on the shelf if the boxes would then be short" {
  catalog = """
    part G
    part BELT
    kit OLD | holds A:4 | discontinued
    kit SINGLE | holds A, G
    kit BOX | holds B:4
    notice 1 | A -> OLD
    notice 2 | OLD -> MIDDLE
    notice 3 | MIDDLE -> SINGLE
    notice 4 | B -> SINGLE
    """
  job = "A:4 B:4 G:4 BOX BELT"
  expect filled(catalog, "", job, out_of: "G") == "BELT:1 BOX:1 SINGLE:4"
  expect filled(catalog, "G:3 BELT", job, out_of: "G") == "BOX:1 SINGLE:4 take BELT:1"
}
