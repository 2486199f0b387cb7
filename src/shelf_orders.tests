// What's taken from the shelf and what's bought, in cases that were worked out by hand.
import ./outcomes { ordered }
import ./cases/catalogs { pump_kit, twin_kits }

// README.md's limit on split kits applies to a job with PAIR.
const split_kit = """
  part GASKET
  kit OLD | holds A:4, GASKET | discontinued
  kit SINGLE | holds A
  kit BIG | holds A:8
  kit PAIR | holds SINGLE:2
  notice 1 | A -> OLD | use up
  notice 2 | OLD -> SINGLE, GASKET | use up
  notice 3 | SINGLE -> BIG | use up
  """

test "the shelf can make up for boxes that would be short" {
  expect ordered(split_kit, "A:12 PAIR") == "BIG:1 GASKET:3 PAIR:1 ?A"
  expect ordered(split_kit, "A:12 PAIR", shelf: "A:3") == "BIG:1 GASKET:3 PAIR:1 take A:2"
}

test "stock that would leave the boxes short stays on the shelf, and other stock is still taken" {
  expect ordered(split_kit, "A:13 PAIR") == "BIG:2 GASKET:4 PAIR:1"
  expect ordered(split_kit, "A:13 PAIR", shelf: "A BIG GASKET")
    == "BIG:1 GASKET:3 PAIR:1 take BIG:1 take GASKET:1"
}

// The list of NEW is left unfinished.
const old_kit = """
  part G
  kit OLD | holds A:2, G, SPRING | discontinued
  notice 1 | A -> OLD | use up
  notice 2 | OLD -> NEW | use up
  kit NEW | holds
  """

test "old kits are taken as far as they save buying new ones, whichever is larger" {
  expect ordered("{old_kit} A:4", "A:4", shelf: "OLD:{each(2, Int.max_value())} NEW")
    == "take OLD:2"
  expect ordered("{old_kit} A:4", "A:4", shelf: "OLD") == "NEW:1"
  expect ordered("{old_kit} A:4", "A:6 G:2", shelf: "OLD:2") == "NEW:1 take OLD:2"
  expect ordered("{old_kit} A", "A:3 G:5", shelf: "OLD:9") == "G:3 take OLD:2"
  expect ordered("{old_kit} A", "OLD:2 NEW", shelf: "OLD:2") == "NEW:1 take OLD:1"
}

test "it's the old kit or the new one that has a part that can't be ordered, and never both" {
  expect ordered("{old_kit} {each("A", "A, SPRING")}", "A SPRING", shelf: "A OLD NEW")
    == "take OLD:1"
  expect ordered("{old_kit} A, CLIP", "A CLIP", shelf: "OLD") == "NEW:1"
  expect ordered("{old_kit} A, SPRING", "A SPRING:2", shelf: "OLD NEW") == "take OLD:1 ?SPRING"
}

const generations = """
  kit K0 | holds A:2, CLIP | discontinued
  kit K1 | holds A, SPRING | discontinued
  kit K2 | holds A, G | discontinued
  kit K3 | holds A
  notice 0 | A -> K0 | use up
  notice 1 | K0 -> K1 | use up
  notice 2 | K1 -> K2 | use up
  notice 3 | K2 -> K3 | use up
  """

test "old stock makes way for a kit with a part that can't be ordered, and no further" {
  expect ordered(generations, "A G", shelf: "A K0 K1 K2") == "take K2:1"
  expect ordered(generations, "K1:9 G:2", shelf: "K1:9 K2:9") == "take K1:7 take K2:2"
  expect ordered(generations, "K0:3 CLIP SPRING G", shelf: "K0:3 K1:3 K2:3")
    == "take K0:1 take K1:1 take K2:1"
  expect ordered(generations, "K1 G GONE", shelf: "K1 K2") == "take K2:1 ?GONE"

  huge = 1_000_000_000_000
  expect ordered(generations, "K1:{huge} G:{huge - 1}", shelf: "K1:{huge} K2:{huge}")
    == "take K1:1 take K2:{huge - 1}"
}

test "it doesn't make way if the job would lose another such part" {
  expect ordered(generations, "K1 SPRING G", shelf: "K1 K2") == "take K1:1 ?G"
}

test "several numbers may have to make way at once" {
  catalog = generations.replace("CLIP", "SPRING")
  expect ordered(catalog, "A:2 SPRING:2", shelf: "A:2 K0 K1:2") == "take K1:2"
}

test "a kit that has the part still makes way for one that has more" {
  catalog = generations.replace("A, G", "A, G:2").replace("A:2, CLIP", "A, G")
  expect ordered(catalog, "A:2 G:3", shelf: "A:3 K0:2 K2") == "take K0:1 take K2:1"
}

test "an old kit inside an old kit from the shelf counts by its own list too" {
  catalog =
    "kit CASE | holds OLD | discontinued\n{each("", "notice 3 | CASE -> G | use up")}\n{old_kit}"
  expect ordered("{catalog} A", "CASE A:2", shelf: "CASE") == "take CASE:1"
  expect ordered("{catalog} A:4", "CASE A:4", shelf: "CASE") == "NEW:1 take CASE:1"
}

test "what's in an old kit from the shelf doesn't also replace another" {
  catalog = """
    part GASKET
    part PUMP
    kit OLD | holds PUMP, GASKET | discontinued
    notice 1 | OLD -> PUMP, GASKET | use up
    notice 2 | ASSEMBLY -> OLD
    """
  expect ordered(catalog, each("OLD:2", "ASSEMBLY:2"), shelf: "OLD") == "GASKET:1 PUMP:1 take OLD:1"
  expect ordered(catalog, "OLD:2", shelf: "OLD GASKET:5") == "PUMP:1 take GASKET:1 take OLD:1"
  expect ordered(catalog, "OLD GASKET", shelf: "OLD GASKET:5") == "take OLD:1"
}

test "a kit from the shelf that only goes along isn't counted as a pump" {
  catalog = """
    kit NEW | holds PUMP, CLIP
    kit OLD | holds NEW, HOSE | discontinued
    kit CLIPS | holds CLIP | discontinued
    notice 1 | PUMP -> OLD, CLIPS
    notice 2 | OLD -> NEW | use up
    notice 3 | CLIPS -> NEW | use up
    """
  expect ordered(catalog, "PUMP", shelf: "OLD CLIPS") == "take OLD:1"
  expect ordered(catalog, "PUMP:2", shelf: "OLD") == "NEW:1 take OLD:1"

  // Together they'd leave the boxes short, and README.md's limit on such stock applies.
  expect ordered(catalog, "PUMP:2", shelf: "OLD CLIPS") == "NEW:2"
}

test "an old kit from the shelf doesn't count again as the new one inside it" {
  catalog = """
    kit NEW | holds NEW-PUMP
    kit OLD | holds NEW, HOSE | discontinued
    notice 1 | PUMP -> OLD
    notice 2 | OLD -> NEW | use up
    """
  expect ordered(catalog, "PUMP:2", shelf: "OLD:5") == "take OLD:2"
  expect ordered(catalog, "PUMP:6", shelf: "OLD:5") == "NEW:1 take OLD:5"
}

test "nor does it if a later kit holds several of the new one" {
  catalog = """
    kit NEW | holds NEW-PUMP | discontinued
    kit OLD | holds NEW:2, HOSE | discontinued
    kit CASE | holds NEW:2
    notice 1 | PUMP -> OLD
    notice 2 | OLD -> NEW | use up
    notice 3 | NEW -> CASE:2 | use up
    """
  expect ordered(catalog, "PUMP:5", shelf: "OLD:2 NEW:2") == "CASE:2 take NEW:1 take OLD:2"
}

test "a kit that's replaced again after a split stays on the shelf, if a part leads to the split" {
  expect ordered(split_kit, "A:8", shelf: "SINGLE:9") == "BIG:1 GASKET:1"
  expect ordered(split_kit, "OLD", shelf: "SINGLE:9") == "GASKET:1 take SINGLE:1"
  expect ordered("{split_kit}\nnotice 4 | PAIR -> GASKET | use up", "A:8 PAIR", shelf: "PAIR")
    == "BIG:1 GASKET:2"
  expect ordered(split_kit, "A:12", shelf: "OLD BIG") == "GASKET:1 take BIG:1 take OLD:1"
}

test "a kit on back order isn't an old kit, and so ties nothing up" {
  catalog = """
    part GASKET
    part PUMP
    kit BAG | holds GASKET
    kit SERVICE | holds BAG
    kit OLD | holds PUMP | discontinued
    notice 1 | OLD -> PUMP, GASKET
    """
  out_of = each("", "BAG")
  expect ordered(catalog, "SERVICE BAG OLD", out_of: out_of) == "PUMP:1 SERVICE:1"
  expect ordered(catalog, "BAG OLD", shelf: "BAG", out_of: out_of) == "PUMP:1 take BAG:1"
}

test "a kit on back order is still taken if it holds a kit that's replaced after a split" {
  expect ordered(split_kit, "A:10 PAIR", shelf: "PAIR", out_of: each("", "PAIR"))
    == "BIG:1 GASKET:3 take PAIR:1"
}

test "a back order for a kit that isn't needed doesn't tip the choice among its rivals" {
  catalog = """
    kit K1 | holds B:2
    kit K2 | holds C, B:3, A
    kit K3 | holds A:2
    kit K4 | holds A:2, K3
    notice 1 | A -> K1
    notice 2 | B -> K4
    notice 3 | C -> K2
    """
  expect ordered(catalog, "A:2 B C:2 K3:2", out_of: each("", "K1")) == "K2:2 K3:1 K4:1"
}

test "if a kit is on back order, its rival is ordered, unless that's on back order too" {
  expect ordered(twin_kits, "A B G", out_of: each("", "K1", "K1 G")) == "K2:1"
  expect ordered(twin_kits, "A B G", out_of: "K2") == "G:1 K1:1"
  expect ordered(twin_kits, "A B G", out_of: "K2 G") == "K1:1 ?G"
  expect ordered(twin_kits, "A B G", out_of: "K1 K2") == "G:1 ?K1 ?K2"
  expect ordered(twin_kits, "A B G", shelf: "WAS-K2", out_of: "K1 K2 WAS-K2 G") == "take WAS-K2:1"
}

test "a kit that notices lead to is kept for a part on back order, and no other kit is" {
  expect ordered(pump_kit, "PUMP G", shelf: "PUMP", out_of: "G") == "K:1"
  expect ordered(pump_kit, "PUMP G", shelf: "PUMP K", out_of: each("G", "G K")) == "take K:1"
  expect ordered(pump_kit, "PUMP G", shelf: "PUMP G", out_of: "G") == "take G:1 take PUMP:1"
  expect ordered(pump_kit, "G", shelf: "K", out_of: "G") == "?G"
}

test "stock of a part on back order stays on the shelf if the boxes would then be short" {
  catalog = """
    part G
    part BELT
    kit OLD | holds A:4 | discontinued
    kit SINGLE | holds A, G
    kit BOX | holds B:4
    notice 1 | A -> OLD
    notice 2 | OLD -> MIDDLE
    notice 3 | MIDDLE -> SINGLE
    notice 4 | B -> SINGLE
    """
  job = "A:4 B:4 G:4 BOX BELT"
  expect ordered(catalog, job, out_of: "G") == "BELT:1 BOX:1 SINGLE:4"
  expect ordered(catalog, job, shelf: "G:3 BELT", out_of: "G") == "BOX:1 SINGLE:4 take BELT:1"
}
