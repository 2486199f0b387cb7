// Taking kits from the shelf that have been replaced or split.
import server/scenarios
import ../main { expect_with_stock, printed }
import ../outcomes { ordered }
import ./catalogs { split_kit }

test "an old kit from the shelf counts by its own list" with scenarios {
  catalog = """
    kit OLD | holds A:2 | discontinued
    kit NEW | holds A
    notice N1 | A -> OLD
    notice N2 | OLD -> NEW | use up
    """
  expected = """
    Order for model W1, serial 150

    To order:
      2 x NEW
          asked for 4 x A
          4 x A -> 3 x OLD (notice N1)
          less 1 x OLD from the shelf
          2 x OLD -> 2 x NEW (notice N2)

    From the shelf:
      1 x OLD
          asked for 4 x A
          4 x A -> 3 x OLD (notice N1)
    """
  expect_with_stock(catalog, "OLD\n", "A:4", printed(0, expected))
}

// The list of NEW is left unfinished.
const old_kit = """
  part G
  kit OLD | holds A:2, G, SPRING | discontinued
  notice 1 | A -> OLD | use up
  notice 2 | OLD -> NEW | use up
  kit NEW | holds
  """

test "old kits are taken as far as they save buying new ones, whichever is larger" {
  expect ordered("{old_kit} A:4", "A:4", shelf: "OLD:{each(2, Int.max_value())} NEW")
    == "take OLD:2"
  expect ordered("{old_kit} A:4", "A:4", shelf: "OLD") == "NEW:1"
  expect ordered("{old_kit} A:4", "A:6 G:2", shelf: "OLD:2") == "NEW:1 take OLD:2"
  expect ordered("{old_kit} A", "A:3 G:5", shelf: "OLD:9") == "G:3 take OLD:2"
  expect ordered("{old_kit} A", "OLD:2 NEW", shelf: "OLD:2") == "NEW:1 take OLD:1"
}

test "a job gets the old kit or the new one for a part that can't be ordered, and never both" {
  expect ordered("{old_kit} {each("A", "A, SPRING")}", "A SPRING", shelf: "A OLD NEW")
    == "take OLD:1"
  expect ordered("{old_kit} A, CLIP", "A CLIP", shelf: "OLD") == "NEW:1"
  expect ordered("{old_kit} A, SPRING", "A SPRING:2", shelf: "OLD NEW") == "take OLD:1 ?SPRING"
}

test "an old kit inside an old kit from the shelf counts by its own list" {
  catalog =
    "kit CASE | holds OLD | discontinued\n{each("", "notice 3 | CASE -> G | use up")}\n{old_kit}"
  expect ordered("{catalog} A", "CASE A:2", shelf: "CASE") == "take CASE:1"
  expect ordered("{catalog} A:4", "CASE A:4", shelf: "CASE") == "NEW:1 take CASE:1"
}

test "what's in an old kit from the shelf doesn't also replace another" {
  catalog = """
    part GASKET
    part PUMP
    kit OLD | holds PUMP, GASKET | discontinued
    notice 1 | OLD -> PUMP, GASKET | use up
    notice 2 | ASSEMBLY -> OLD
    """
  expect ordered(catalog, each("OLD:2", "ASSEMBLY:2"), shelf: "OLD") == "GASKET:1 PUMP:1 take OLD:1"
  expect ordered(catalog, "OLD:2", shelf: "OLD GASKET:5") == "PUMP:1 take GASKET:1 take OLD:1"
  expect ordered(catalog, "OLD GASKET", shelf: "OLD GASKET:5") == "take OLD:1"
}

test "a kit from the shelf that only goes along isn't counted as a pump" {
  catalog = """
    kit NEW | holds PUMP, CLIP
    kit OLD | holds NEW, HOSE | discontinued
    kit CLIPS | holds CLIP | discontinued
    notice 1 | PUMP -> OLD, CLIPS
    notice 2 | OLD -> NEW | use up
    notice 3 | CLIPS -> NEW | use up
    """
  expect ordered(catalog, "PUMP", shelf: "OLD CLIPS") == "take OLD:1"
  expect ordered(catalog, "PUMP:2", shelf: "OLD") == "NEW:1 take OLD:1"

  // Together they'd leave the boxes short, and README.md's limit on such stock applies.
  expect ordered(catalog, "PUMP:2", shelf: "OLD CLIPS") == "NEW:2"
}

test "an old kit from the shelf doesn't count again as the new one inside it" {
  catalog = """
    kit NEW | holds NEW-PUMP
    kit OLD | holds NEW, HOSE | discontinued
    notice 1 | PUMP -> OLD
    notice 2 | OLD -> NEW | use up
    """
  expect ordered(catalog, "PUMP:2", shelf: "OLD:5") == "take OLD:2"
  expect ordered(catalog, "PUMP:6", shelf: "OLD:5") == "NEW:1 take OLD:5"
}

test "an old kit from the shelf doesn't count again if a later kit holds several of the new one" {
  catalog = """
    kit NEW | holds NEW-PUMP | discontinued
    kit OLD | holds NEW:2, HOSE | discontinued
    kit CASE | holds NEW:2
    notice 1 | PUMP -> OLD
    notice 2 | OLD -> NEW | use up
    notice 3 | NEW -> CASE:2 | use up
    """
  expect ordered(catalog, "PUMP:5", shelf: "OLD:2 NEW:2") == "CASE:2 take NEW:1 take OLD:2"
}

test "a kit that's replaced again after a split stays on the shelf, if a part leads to the split" {
  expect ordered(split_kit, "A:8", shelf: "SINGLE:9") == "BIG:1 GASKET:1"
  expect ordered(split_kit, "OLD", shelf: "SINGLE:9") == "GASKET:1 take SINGLE:1"
  expect ordered("{split_kit}\nnotice 4 | PAIR -> GASKET | use up", "A:8 PAIR", shelf: "PAIR")
    == "BIG:1 GASKET:2"
  expect ordered(split_kit, "A:12", shelf: "OLD BIG") == "GASKET:1 take BIG:1 take OLD:1"
}

test "the shelf can make up for boxes that would be short" {
  expect ordered(split_kit, "A:12 PAIR") == "BIG:1 GASKET:3 PAIR:1 ?A"
  expect ordered(split_kit, "A:12 PAIR", shelf: "A:3") == "BIG:1 GASKET:3 PAIR:1 take A:2"
}

test "stock that would leave the boxes short stays on the shelf, and other stock is still taken" {
  expect ordered(split_kit, "A:13 PAIR") == "BIG:2 GASKET:4 PAIR:1"
  expect ordered(split_kit, "A:13 PAIR", shelf: "A BIG GASKET")
    == "BIG:1 GASKET:3 PAIR:1 take BIG:1 take GASKET:1"
}

test "stock that would leave the boxes short isn't mentioned, and the rest is shown as taken"
    with scenarios {
  catalog = split_kit.replace("notice ", "notice N")
  expected = """
    Order for model W1, serial 150

    To order:
      1 x BIG
          asked for 13 x A
          13 x A -> 4 x OLD (notice N1)
          4 x OLD -> 4 x SINGLE (notice N2)
          less 2 x SINGLE in PAIR
          2 x SINGLE -> 2 x BIG (notice N3)
          less 1 x BIG from the shelf
      3 x GASKET
          asked for 13 x A
          13 x A -> 4 x OLD (notice N1)
          4 x OLD -> 4 x GASKET (notice N2)
          less 1 x GASKET from the shelf
      1 x PAIR
          asked for 1 x PAIR

    From the shelf:
      1 x BIG
          asked for 13 x A
          13 x A -> 4 x OLD (notice N1)
          4 x OLD -> 4 x SINGLE (notice N2)
          less 2 x SINGLE in PAIR
          2 x SINGLE -> 2 x BIG (notice N3)
      1 x GASKET
          asked for 13 x A
          13 x A -> 4 x OLD (notice N1)
          4 x OLD -> 4 x GASKET (notice N2)

    Included in those kits:
      2 x SINGLE
          asked for 13 x A
          13 x A -> 4 x OLD (notice N1)
          4 x OLD -> 4 x SINGLE (notice N2)
          comes in PAIR
    """
  expect_with_stock(catalog, "A\nBIG\nGASKET\n", "A:13 PAIR", printed(0, expected))
}
