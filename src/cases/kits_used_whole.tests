// What's in an old kit that the job uses whole is tied up, and can't replace another old kit.
import server/scenarios { run_command }
import ../main { printed, washer_options, with_catalog }
import ../outcomes { ordered }
import ./catalogs { old_kit_replaced_by }

test "the gasket in an old kit that's used whole doesn't also replace another" with scenarios {
  catalog = """
    part GASKET
    kit SERVICE | holds OLD, BELT
    kit OLD | holds PUMP, GASKET | discontinued
    kit NEW | holds PUMP
    notice N1 | OLD -> NEW, GASKET
    """
  two_old_kits = """
    Order for model W1, serial 150

    To order:
      1 x GASKET
          asked for 2 x OLD
          less 1 x OLD in SERVICE
          1 x OLD -> 1 x GASKET (notice N1)
      1 x NEW
          asked for 2 x OLD
          less 1 x OLD in SERVICE
          1 x OLD -> 1 x NEW (notice N1)
      1 x SERVICE
          asked for 1 x SERVICE

    Included in those kits:
      1 x OLD
          asked for 2 x OLD
          comes in SERVICE
    """
  one_gasket = """
    Order for model W1, serial 150

    To order:
      1 x SERVICE
          asked for 1 x SERVICE

    Included in those kits:
      1 x GASKET
          asked for 1 x GASKET
          comes in SERVICE
    """
  with_catalog(catalog, () => {
    expect run_command("{washer_options} SERVICE OLD:2") == printed(0, two_old_kits)
    expect run_command("{washer_options} SERVICE GASKET") == printed(0, one_gasket)
  })
}

test "an old kit that holds some of its replacements counts as itself, or else brings those" {
  catalog = "{old_kit_replaced_by} HALF, GASKET"
  job = each("SERVICE OLD", "SERVICE GASKET", "SERVICE OLD GASKET")
  expect ordered(catalog, job) == "SERVICE:1"
  expect ordered(catalog, "SERVICE OLD:2") == "GASKET:1 HALF:1 SERVICE:1"
}

test "what's in an old kit that's used whole doesn't help to replace a different one" {
  catalog = """
    {old_kit_replaced_by} {each("BIG, GASKET", "BIG")}
    kit OTHER | holds B | discontinued
    notice 3 | OTHER -> MOUNT, GASKET
    """
  expect ordered(catalog, "SERVICE OTHER") == "MOUNT:1 SERVICE:1"
  expect ordered(catalog, "SERVICE OLD OTHER") == "GASKET:1 MOUNT:1 SERVICE:1"
  expect ordered(catalog, "SERVICE:2 OLD OTHER") == "MOUNT:1 SERVICE:2"
}

test "a gasket in an old kit that's used whole doesn't replace one that now comes in a bag" {
  catalog = """
    {old_kit_replaced_by.replace("A:4, GASKET", "A:4, {each("GASKET", "BAG")}")} HALF, GASKET
    kit BAG | holds GASKET:2
    notice 3 | GASKET -> BAG
    """
  expect ordered(catalog, "SERVICE OLD GASKET") == "SERVICE:1"
  expect ordered(catalog, "SERVICE OLD:2") == "BAG:1 HALF:1 SERVICE:1"
}

test "an old kit's gasket is tied up only once, if it's used whole inside another kit used whole" {
  catalog = """
    {old_kit_replaced_by} HALF, GASKET
    kit CASE | holds OLD, CLIP | discontinued
    kit CRATE | holds CASE, GASKET
    notice 3 | CASE -> MOUNT, OLD
    """
  expect ordered(catalog, "CRATE CASE OLD") == "CRATE:1"
  expect ordered(catalog, "CRATE CASE OLD:2") == "CRATE:1 HALF:1"
  expect ordered(catalog, "CRATE CASE:2") == "CRATE:1 HALF:1 MOUNT:1"
  expect ordered(catalog, "CRATE CASE:3") == "CRATE:1 GASKET:1 HALF:2 MOUNT:2"
}

test "a part that only passes through an old kit may still come from one that's used whole" {
  catalog = """
    kit OLD | holds A:2 | discontinued
    kit NEW | holds A:3
    kit CASE | holds NEW, CLIP | discontinued
    kit SERVICE | holds CASE
    notice 1 | A -> OLD
    notice 2 | OLD -> NEW
    """
  expect ordered(catalog, "SERVICE CASE A:3") == "SERVICE:1"
  expect ordered(catalog, "SERVICE CASE OLD") == "NEW:1 SERVICE:1"
}

test "an old bag of gaskets that's tied up is never counted, whatever its size" {
  catalog = """
    {old_kit_replaced_by.replace("A:4, GASKET", "A:4, OLD-BAG")} HALF, GASKET:4
    kit OLD-BAG | holds GASKET:4 | discontinued
    notice 3 | GASKET -> OLD-BAG
    notice 4 | OLD-BAG -> BAG
    kit BAG | holds
    """
  expect ordered("{catalog} GASKET:8", "SERVICE OLD:3") == "BAG:1 HALF:2 SERVICE:1"
  expect ordered("{catalog} GASKET:8", "SERVICE:2 OLD:4") == "BAG:1 HALF:2 SERVICE:2"

  // The order goes by the old bag's list, and so a smaller new one leaves it incomplete.
  expect ordered("{catalog} GASKET:2", "SERVICE OLD:2") == "BAG:1 HALF:1 SERVICE:1 ?GASKET"
}

test "an order is incomplete if a tied-up gasket is replaced by the kit that it comes in" {
  catalog = """
    {old_kit_replaced_by} BIG
    kit OTHER | holds B | discontinued
    notice 3 | OTHER -> MOUNT, GASKET
    notice 4 | GASKET -> SERVICE
    """
  expect ordered(catalog, "SERVICE OLD OTHER") == "MOUNT:1 SERVICE:1 ?GASKET"
  expect ordered(catalog, "SERVICE:2 OLD OTHER") == "MOUNT:1 SERVICE:2"
}
