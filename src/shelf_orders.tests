// What's taken from the shelf and what's bought, in cases that were worked out by hand.
import ./outcomes { ordered }
import ./cases/catalogs { pump_kit, split_kit, twin_kits }

test "a kit on back order isn't an old kit, and so ties nothing up" {
  catalog = """
    part GASKET
    part PUMP
    kit BAG | holds GASKET
    kit SERVICE | holds BAG
    kit OLD | holds PUMP | discontinued
    notice 1 | OLD -> PUMP, GASKET
    """
  out_of = each("", "BAG")
  expect ordered(catalog, "SERVICE BAG OLD", out_of: out_of) == "PUMP:1 SERVICE:1"
  expect ordered(catalog, "BAG OLD", shelf: "BAG", out_of: out_of) == "PUMP:1 take BAG:1"
}

test "a kit on back order is still taken if it holds a kit that's replaced after a split" {
  expect ordered(split_kit, "A:10 PAIR", shelf: "PAIR", out_of: each("", "PAIR"))
    == "BIG:1 GASKET:3 take PAIR:1"
}

test "a back order for a kit that isn't needed doesn't tip the choice among its rivals" {
  catalog = """
    kit K1 | holds B:2
    kit K2 | holds C, B:3, A
    kit K3 | holds A:2
    kit K4 | holds A:2, K3
    notice 1 | A -> K1
    notice 2 | B -> K4
    notice 3 | C -> K2
    """
  expect ordered(catalog, "A:2 B C:2 K3:2", out_of: each("", "K1")) == "K2:2 K3:1 K4:1"
}

test "if a kit is on back order, its rival is ordered, unless that's on back order too" {
  expect ordered(twin_kits, "A B G", out_of: each("", "K1", "K1 G")) == "K2:1"
  expect ordered(twin_kits, "A B G", out_of: "K2") == "G:1 K1:1"
  expect ordered(twin_kits, "A B G", out_of: "K2 G") == "K1:1 ?G"
  expect ordered(twin_kits, "A B G", out_of: "K1 K2") == "G:1 ?K1 ?K2"
  expect ordered(twin_kits, "A B G", shelf: "WAS-K2", out_of: "K1 K2 WAS-K2 G") == "take WAS-K2:1"
}

test "a kit that notices lead to is kept for a part on back order, and no other kit is" {
  expect ordered(pump_kit, "PUMP G", shelf: "PUMP", out_of: "G") == "K:1"
  expect ordered(pump_kit, "PUMP G", shelf: "PUMP K", out_of: each("G", "G K")) == "take K:1"
  expect ordered(pump_kit, "PUMP G", shelf: "PUMP G", out_of: "G") == "take G:1 take PUMP:1"
  expect ordered(pump_kit, "G", shelf: "K", out_of: "G") == "?G"
}

test "stock of a part on back order stays on the shelf if the boxes would then be short" {
  catalog = """
    part G
    part BELT
    kit OLD | holds A:4 | discontinued
    kit SINGLE | holds A, G
    kit BOX | holds B:4
    notice 1 | A -> OLD
    notice 2 | OLD -> MIDDLE
    notice 3 | MIDDLE -> SINGLE
    notice 4 | B -> SINGLE
    """
  job = "A:4 B:4 G:4 BOX BELT"
  expect ordered(catalog, job, out_of: "G") == "BELT:1 BOX:1 SINGLE:4"
  expect ordered(catalog, job, shelf: "G:3 BELT", out_of: "G") == "BOX:1 SINGLE:4 take BELT:1"
}
