// Taking kits from the shelf, and choosing among them.
import server/scenarios
import ../main { expect_with_stock, printed }
import ../outcomes { ordered }
import ./catalogs { pump_kit, twin_kits }

test "a kit from the shelf brings its parts, but isn't taken just for them" with scenarios {
  catalog = """
    part G-20 | Pump gasket
    kit K-900 | Drain pump kit | holds P-120, G-20:2
    notice N1 | G-10 -> G-20 | use up
    notice N2 | P-110 -> K-900
    """
  expected = """
    Order for model W1, serial 150

    To order:
      3 x G-20  Pump gasket
          asked for 5 x G-20
          less 2 x G-20 in K-900

    From the shelf:
      1 x K-900  Drain pump kit
          asked for 1 x P-110
          1 x P-110 -> 1 x K-900 (notice N2)

    Included in those kits:
      2 x G-20  Pump gasket
          asked for 5 x G-20
          comes in K-900
    """
  expect_with_stock(catalog, "K-900:3\nP-110:0\n", "P-110 G-20:5", printed(0, expected))
}

test "a kit is never taken just for its parts" {
  expect ordered(pump_kit, "G SPRING", shelf: "K:3") == "G:1 ?SPRING"
  expect ordered(pump_kit, "PUMP G:2 SPRING:2", shelf: "K:3") == "G:1 take K:1 ?SPRING"
  expect ordered("{pump_kit}\nkit SERVICE | holds PUMP", "SERVICE PUMP G", shelf: "K")
    == "G:1 SERVICE:1"
  expect ordered(pump_kit, "PUMP G", shelf: "K PUMP") == "G:1 take PUMP:1"
}

test "a kit under an old number stands in, and is named as it is on the shelf" with scenarios {
  catalog = """
    part G
    kit K-2 | holds PUMP, SEAL, G
    {each("", "kit K-1 | holds G, PUMP, SEAL | discontinued")}
    notice 1 | PUMP -> K-1
    notice 2 | SEAL -> K-1
    notice 3 | K-1 -> K-2 | use up
    """
  expected = """
    Order for model W1, serial 150

    To order:
      1 x K-2
          asked for 2 x K-2
          less 1 x K-1 from the shelf

    From the shelf:
      1 x K-1
          asked for 2 x K-2
          used up in place of K-2

    Included in those kits:
      2 x G
          asked for 2 x G
          comes in K-1, K-2
    """
  expect_with_stock(catalog, "K-1\nG", "K-2:2 G:2", printed(0, expected))
}

test "a kit that would be bought for its extras comes from the shelf first" with scenarios {
  catalog = "kit K1 | holds B:2\nkit K2 | holds B, SPRING\nnotice 1 | B -> K2"
  expected = """
    Order for model W1, serial 150

    To order:
      1 x K1
          asked for 1 x K1
      1 x K2
          asked for 2 x B
          2 x B -> 2 x K2 (notice 1)
          the job needs 2 for the parts inside, which are listed below
          less 1 x K2 from the shelf

    From the shelf:
      1 x K2
          asked for 2 x B
          2 x B -> 2 x K2 (notice 1)
          the job needs 2 for the parts inside, which are listed below

    Included in those kits:
      2 x B
          asked for 2 x B
          comes in K1
      2 x SPRING
          asked for 2 x SPRING
          comes in K2
    """
  expect_with_stock(catalog, "K2", "K1 B:2 SPRING:2", printed(0, expected))
}

test "a kit that's a dead end is taken, and brings its parts" {
  catalog = "part G\nkit K | holds A:2, G | discontinued\nnotice 1 | A -> K"
  expect ordered(catalog, "A:3 G:3", shelf: "K:5") == "G:1 take K:2"
}

test "if either of two kits makes the other unnecessary, the one on the shelf is kept" {
  expect ordered(twin_kits, "A B G", shelf: "K1") == "G:1 take K1:1"
  expect ordered(twin_kits, "A B", shelf: "K2") == "take K2:1"
  expect ordered(twin_kits, "A:3 B:3", shelf: "K1 K2") == "K2:1 take K1:1 take K2:1"
}

test "of two rival kits on the shelf, the one that saves buying is taken, or else the older" {
  expect ordered(twin_kits, "A B G", shelf: "K1 K2") == "take K2:1"
  expect ordered(twin_kits, "A B", shelf: "K1 WAS-K2") == "take WAS-K2:1"
  expect ordered(twin_kits, "A B", shelf: "K1 K2") == "take K1:1"
}
