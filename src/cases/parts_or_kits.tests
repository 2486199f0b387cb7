// Choosing between old parts on the shelf and the kit that replaces them.
import server/scenarios
import ../main { expect_with_stock, printed }
import ../outcomes { ordered }
import ./catalogs { pump_kit, twin_kits }

test "a part stays on the shelf if a kit that's bought anyway replaces it" with scenarios {
  catalog = """
    kit K | holds PUMP, SEAL
    notice N1 | PUMP -> K | use up
    notice N2 | SEAL -> K | use up
    """
  expected = """
    Order for model W1, serial 150

    To order:
      1 x K
          asked for 1 x PUMP
          1 x PUMP -> 1 x K (notice N1)
          asked for 1 x SEAL
          1 x SEAL -> 1 x K (notice N2)
          these needs share 1 x K
    """
  expect_with_stock(catalog, "PUMP\n", "PUMP SEAL", printed(0, expected))
}

test "parts are taken only as far as they save a whole kit" {
  expect ordered(pump_kit, "SEAL:6", shelf: "SEAL:3") == "K:1 take SEAL:2"
  expect ordered(pump_kit, "SEAL:8", shelf: "SEAL:3") == "K:2"
  expect ordered(pump_kit, "PUMP SEAL G:2", shelf: "PUMP SEAL G")
    == "G:1 take G:1 take PUMP:1 take SEAL:1"
}

test "a kit is still bought if the job would lose a part that can't be ordered" {
  expect ordered(pump_kit, "PUMP SPRING", shelf: "PUMP") == "K:1"
  expect ordered(pump_kit, "PUMP SPRING", shelf: "PUMP SPRING") == "take PUMP:1 take SPRING:1"
  expect ordered(pump_kit, "PUMP SPRING:2", shelf: "PUMP SPRING") == "K:1 take SPRING:1"
}

test "an old part stays on the shelf if a kit brings its replacements, and the newest stays first" {
  catalog = """
    part X
    kit K | holds X:4
    notice 1 | A -> X:4 | use up
    notice 2 | B -> HALF:2 | use up
    notice 3 | HALF -> X:2 | use up
    """
  expect ordered(catalog, "A K", shelf: "A B") == "K:1"
  expect ordered(catalog, "A B K", shelf: "A B") == "K:1 take B:1"
}

test "of two kits that hold each other's parts, none is bought for a part that's on the shelf" {
  catalog = """
    kit K1 | holds A:3, B
    kit K2 | holds A, B
    notice 1 | A -> K1
    notice 2 | B -> K2 | use up
    """
  expect ordered(catalog, "A:3 B:3", shelf: "B:3") == "K1:1 take B:2"
}

test "old parts are taken before their kit, unless the job needs it anyway" {
  expect ordered(pump_kit, "PUMP SEAL", shelf: "K PUMP SEAL") == "take PUMP:1 take SEAL:1"
  expect ordered(pump_kit, each("PUMP SEAL G", "PUMP K", "PUMP SPRING"), shelf: "K PUMP G")
    == "take K:1"
}

test "stock that stays on the shelf doesn't change which kit is bought" {
  expect ordered(twin_kits.replace("B -> K2", "B -> K2 | use up"), "A B G", shelf: "B") == "K2:1"
}

test "an old part that stays on the shelf doesn't keep the kit that it leads to from being taken" {
  catalog = """
    kit BAG | holds G
    kit CASE | holds BAG:2, CLIP
    notice 1 | G -> CASE | use up
    """
  expect ordered(catalog, "G:4 BAG:4", shelf: each("CASE:3", "CASE:3 G:2", "CASE:3 G:4"))
    == "take CASE:2"
}

test "once the kit that old parts lead to is chosen, they still save buying more of it" {
  catalog = """
    kit BAG | holds A, B
    kit CASE | holds BAG:2, A:2
    notice 1 | A -> BAG
    notice 2 | B -> CASE | use up
    """
  expect ordered(catalog, "A:7 B:6", shelf: "B:6") == "CASE:2 take B:2"
}

test "an old part isn't mentioned if it stays on the shelf for the kit that it leads to"
    with scenarios {
  catalog = """
    part G
    kit K1 | holds A, B
    kit K2 | holds A, B, G
    notice N1 | A -> K1
    notice N2 | B -> K2 | use up
    """
  expected = """
    Order for model W1, serial 150

    To order:
      1 x K2
          asked for 1 x B
          1 x B -> 1 x K2 (notice N2)

    Included in those kits:
      1 x A
          asked for 1 x A
          comes in K2
      1 x G
          asked for 1 x G
          comes in K2
    """
  expect_with_stock(catalog, "B\n", "A B G", printed(0, expected))
}

test "a kit that old parts rule out stays out, if the job would buy more with it" {
  catalog = """
    kit K0 | holds B:2, M:3
    kit K1 | holds B:3, C:2
    part C
    notice 1 | B -> K1 | use up
    notice 2 | C -> M | use up
    notice 3 | M -> K0 | use up
    """
  expect ordered(catalog, "B:5 C:6", shelf: "B:6") == "K0:2 take B:1"
}
