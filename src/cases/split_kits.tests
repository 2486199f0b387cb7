// How many kits it takes, when an old kit is replaced by several things.
import server/scenarios { run_command }
import ../main { expect_order, printed, washer_options, with_catalog }
import ../outcomes { ordered }
import ./catalogs { old_kit_replaced_by }

test "if a kit is replaced by several things, it's the new kits' lists that count" {
  expect ordered("{old_kit_replaced_by} HALF, GASKET", "A:4") == "GASKET:2 HALF:2"
  expect ordered("{old_kit_replaced_by} BIG, MOUNT", "A:8") == "BIG:1 MOUNT:1"
  expect ordered("{old_kit_replaced_by} SINGLE:2", "A:4") == "SINGLE:4"
  expect ordered("{old_kit_replaced_by} HALF, SINGLE", "A:4") == "HALF:2 SINGLE:2"
  expect ordered("{old_kit_replaced_by} HALF, GASKET", "SERVICE A:8") == "GASKET:2 HALF:2 SERVICE:1"
  expect ordered("{old_kit_replaced_by} BIG, GASKET\nnotice 3 | BIG -> HALF", "A:4")
    == "GASKET:2 HALF:2"
}

test "if a kit is split into different kits, it's those that arrive for each that count" {
  split = "{old_kit_replaced_by} HALF, SINGLE\nnotice 3 | HALF -> LAST\nkit LAST | holds"
  expect ordered("{split} A, CLIP", "A:4") == "LAST:2 SINGLE:2"
  expect ordered("{split} A:7", "A:8") == "LAST:1 SINGLE:1"
  expect ordered("{split} HALF:2", "A:6") == "LAST:1 SINGLE:2"

  // One that lists none takes care of as many as the kit before it.
  expect ordered("{split} CLIP", "A:6") == "LAST:2 SINGLE:2"

  // If both are replaced by one kit, they share it.
  expect ordered("{split} A:3\nnotice 4 | SINGLE -> LAST", "A:4") == "LAST:2"
}

test "the lists of the kits that arrive count, if a split kit's replacement is replaced again"
    with scenarios {
  catalog = """
    kit OLD | holds A:4 | discontinued
    kit NEW | holds A:2 | discontinued
    notice N1 | A -> OLD
    notice N2 | OLD -> NEW:2
    notice N3 | NEW -> NEWER
    kit NEWER | holds
    """
  (list, olds, news) = each(("A", 2, 4), ("A:2", 1, 2))
  expect_order(
    "{catalog} {list}",
    "A:4",
    """
      {news} x NEWER
          asked for 4 x A
          4 x A -> {olds} x OLD (notice N1)
          {olds} x OLD -> {news} x NEW (notice N2)
          {news} x NEW -> {news} x NEWER (notice N3)
      """,
  )
}

test "a kit that can't be on the order doesn't stop the new kits' lists from counting" {
  catalog = """
    {old_kit_replaced_by} HALF, GASKET
    notice 3 | HALF -> SINGLE
    kit PAIR | holds HALF:2 | discontinued
    notice 4 | PAIR -> MOUNT
    """
  expect ordered(catalog, "A:4 PAIR") == "GASKET:4 MOUNT:1 SINGLE:4"
}

test "a kit that takes over an old kit's parts is shared, even if something goes along with it" {
  expect ordered("{old_kit_replaced_by} BIG, GASKET", "A BIG") == "BIG:1 GASKET:1"
  expect ordered("{old_kit_replaced_by} BIG, MOUNT", "A MOUNT") == "BIG:1 MOUNT:2"
}

test "an old kit's own list counts if its replacement is replaced again and is in another kit" {
  catalog =
    "{old_kit_replaced_by} SINGLE, GASKET\nnotice 3 | SINGLE -> BIG\nkit PAIR | holds SINGLE:2"
  expect ordered(catalog, "A:12") == "BIG:2 GASKET:2"
  expect ordered(catalog, "A:12 PAIR") == "BIG:1 GASKET:3 PAIR:1 ?A"
  expect ordered(catalog, "A:10 PAIR") == "BIG:1 GASKET:3 PAIR:1"
}

test "a step shows its notice's quantity, and any more kits on the next line" with scenarios {
  catalog = """
    kit OLD | holds A:3 | discontinued
    kit KA | holds A:2 | discontinued
    kit KA2 | holds A
    kit SERVICE | holds KA, BELT
    notice N1 | A -> OLD
    notice N2 | OLD -> KA:2
    notice N3 | KA -> KA2
    """
  expected = """
    Order for model W1, serial 150

    To order:
      4 x KA2
          asked for 6 x A
          6 x A -> 2 x OLD (notice N1)
          2 x OLD -> 4 x KA (notice N2)
          plus 1 x KA to make up the parts
          less 1 x KA in SERVICE
          4 x KA -> 4 x KA2 (notice N3)
      1 x SERVICE
          asked for 1 x SERVICE

    Included in those kits:
      1 x KA
          asked for 6 x A
          6 x A -> 2 x OLD (notice N1)
          2 x OLD -> 4 x KA (notice N2)
          plus 1 x KA to make up the parts
          comes in SERVICE
    """
  with_catalog(catalog, () => {
    expect run_command("{washer_options} A:6 SERVICE") == printed(0, expected)
  })
}
