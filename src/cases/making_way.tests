// Old stock makes way for a later kit that has a part that can't be ordered.
import server/scenarios
import ../main { expect_with_stock, printed }
import ../outcomes { ordered }

test "an older kit on the shelf doesn't keep the job from one that has its gasket" with scenarios {
  catalog = """
    part GASKET
    kit K-1 | holds PUMP | discontinued
    kit K-2 | holds PUMP, GASKET | discontinued
    kit K-3 | holds PUMP, CLAMP
    notice N1 | K-1 -> K-2 | use up
    notice N2 | K-2 -> K-3 | use up
    """
  expected = printed(0, """
    Order for model W1, serial 150

    From the shelf:
      1 x K-2
          asked for 1 x K-1
          1 x K-1 -> 1 x K-2 (notice N1)

    Included in those kits:
      1 x GASKET
          asked for 1 x GASKET
          comes in K-2
    """)
  (listed, out_of) =
    each((catalog, "--back-order GASKET"), (catalog.replace("part GASKET", ""), ""))
  expect_with_stock(listed, each("K-2\n", "K-1\nK-2\n"), "{out_of} K-1 GASKET", expected)
}

test "a loose part on the shelf doesn't keep the job from a kit that has its gasket"
    with scenarios {
  catalog = """
    part GASKET
    kit K-1 | holds PUMP | discontinued
    kit K-2 | holds PUMP, GASKET | discontinued
    kit K-3 | holds PUMP:2, GASKET
    notice N0 | PUMP -> K-1 | use up
    notice N1 | K-1 -> K-2 | use up
    notice N2 | K-2 -> K-3 | use up
    """
  expected = """
    Order for model W1, serial 150

    To order:
      1 x K-3
          asked for 2 x PUMP
          2 x PUMP -> 2 x K-1 (notice N0)
          2 x K-1 -> 2 x K-2 (notice N1)
          less 1 x K-2 from the shelf
          1 x K-2 -> 1 x K-3 (notice N2)

    From the shelf:
      1 x K-2
          asked for 2 x PUMP
          2 x PUMP -> 2 x K-1 (notice N0)
          2 x K-1 -> 2 x K-2 (notice N1)

    Included in those kits:
      2 x GASKET
          asked for 2 x GASKET
          comes in K-2, K-3
    """
  job = "--back-order GASKET PUMP:2 GASKET:2"
  expect_with_stock(catalog, each("K-2\n", "K-2\nPUMP\n"), job, printed(0, expected))
}

const generations = """
  kit K0 | holds A:2, CLIP | discontinued
  kit K1 | holds A, SPRING | discontinued
  kit K2 | holds A, G | discontinued
  kit K3 | holds A
  notice 0 | A -> K0 | use up
  notice 1 | K0 -> K1 | use up
  notice 2 | K1 -> K2 | use up
  notice 3 | K2 -> K3 | use up
  """

test "old stock makes way for a kit with a part that can't be ordered, and no further" {
  expect ordered(generations, "A G", shelf: "A K0 K1 K2") == "take K2:1"
  expect ordered(generations, "K1:9 G:2", shelf: "K1:9 K2:9") == "take K1:7 take K2:2"
  expect ordered(generations, "K0:3 CLIP SPRING G", shelf: "K0:3 K1:3 K2:3")
    == "take K0:1 take K1:1 take K2:1"
  expect ordered(generations, "K1 G GONE", shelf: "K1 K2") == "take K2:1 ?GONE"

  huge = 1_000_000_000_000
  expect ordered(generations, "K1:{huge} G:{huge - 1}", shelf: "K1:{huge} K2:{huge}")
    == "take K1:1 take K2:{huge - 1}"
}

test "old stock doesn't make way if the job would lose another part that can't be ordered" {
  expect ordered(generations, "K1 SPRING G", shelf: "K1 K2") == "take K1:1 ?G"
}

test "several numbers on the shelf may have to make way at once" {
  catalog = generations.replace("CLIP", "SPRING")
  expect ordered(catalog, "A:2 SPRING:2", shelf: "A:2 K0 K1:2") == "take K1:2"
}

test "a kit that has the part still makes way for one that has more" {
  catalog = generations.replace("A, G", "A, G:2").replace("A:2, CLIP", "A, G")
  expect ordered(catalog, "A:2 G:3", shelf: "A:3 K0:2 K2") == "take K0:1 take K2:1"
}
