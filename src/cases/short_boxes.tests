// An order is incomplete if its boxes, once opened, have too few of a part.
import server/scenarios { run_command }
import ../main { printed, washer_options, with_catalog }
import ../outcomes { ordered }
import ./catalogs { old_kit_replaced_by }

test "an order is incomplete just if a split kit's packed replacements leave the boxes short"
    with scenarios {
  catalog = """
    part GASKET
    kit OLD | holds A:4, GASKET | discontinued
    kit SINGLE | holds A
    kit BIG | holds A:8
    kit PAIR | holds SINGLE:2
    notice 1 | A -> OLD
    notice 2 | OLD -> SINGLE, GASKET
    notice 3 | SINGLE -> BIG
    """
  ending = """
    Cannot be ordered:
      2 x A
          asked for 12 x A
          short: the boxes hold 10 of the 12 that the job needs
          the kits that stand in for the old kit OLD hold too few, so ask for more of BIG
    """
  with_catalog(catalog, () => {
    outcome = run_command("{washer_options} A:12 PAIR")
    expect outcome.exit_code == 1 and outcome.stdout.starts_with("INCOMPLETE order")
    expect outcome.stdout.ends_with("{ending}\n")

    for job in ["A:2 PAIR", "A:10 PAIR", "A:12 PAIR BIG:2"] {
      expect run_command("{washer_options} {job}").exit_code == 0
    }
  })
}

test "an order is incomplete if an old kit leads to a smaller one by way of an unknown number" {
  catalog = "{old_kit_replaced_by} {each("MIDDLE", "MIDDLE:2")}\nnotice 3 | MIDDLE -> SINGLE"
  expect ordered(catalog, "A:4").ends_with(" ?A")
  expect ordered(catalog, "A:4 SINGLE:4") == "SINGLE:4"

  // A kit that lists it shows that it's a loose part, which is taken at the notice's word.
  expect ordered(catalog.replace("SINGLE | holds A", "SINGLE | holds A, MIDDLE:2"), "A:4")
    == "SINGLE:1"
}

const clips_and_pumps = """
  kit PUMP-KIT | holds PUMP
  kit CLIPS | holds CLIP | discontinued
  kit SERVICE | holds PUMP-KIT, CLIPS
  """

test "a kit that only goes along isn't counted as a pump" with scenarios {
  notices = each(
    """
      kit TWIN | holds PUMP:2 | discontinued
      notice N1 | PUMP -> TWIN, CLIPS
      notice N2 | TWIN -> SERVICE
      notice N3 | CLIPS -> PUMP-KIT
      """,
    """
      kit OLD | holds PUMP | discontinued
      notice N1 | PUMP -> OLD
      notice N2 | OLD -> SERVICE, CLIPS
      notice N3 | CLIPS -> PUMP-KIT, SERVICE
      """,
  )
  with_catalog("{clips_and_pumps}\n{notices}", () => {
    outcome = run_command("{washer_options} PUMP:2")
    expect outcome.exit_code == 1
    expect outcome.stdout.contains("short: the boxes hold 1 of the 2 that the job needs")
    expect run_command("{washer_options} PUMP").exit_code == 0
  })
}

test "a part doesn't count twice if an old kit has it only in the new kit inside it" {
  catalog = """
    part GASKET
    kit NEW | holds PUMP
    kit OLD | holds NEW | discontinued
    kit SERVICE | holds OLD
    notice 1 | PUMP -> OLD
    notice 2 | OLD -> NEW, GASKET
    """
  expect ordered(catalog, "SERVICE PUMP") == "SERVICE:1"
  expect ordered(catalog, "SERVICE PUMP:2") == "GASKET:1 SERVICE:1 ?PUMP"
  expect ordered(catalog, "SERVICE OLD:2") == "GASKET:1 NEW:1 SERVICE:1"
}

test "the boxes are counted over all of a notice's branches, and all that's packed in them" {
  catalog = """
    kit BAG | holds A:2 | discontinued
    kit TRAY | holds A | discontinued
    kit CASE | holds BAG:3
    notice 1 | A -> TRAY, BAG
    notice 2 | TRAY -> CASE
    notice 3 | BAG -> CASE
    """
  expect ordered(catalog, "A") == "CASE:1"
}

test "an order is incomplete if the new kits have too few of a part, in a bag from another branch" {
  catalog = """
    kit FIRST | holds A | discontinued
    kit OLD | holds A:9 | discontinued
    kit BAG | holds A | discontinued
    kit NEW | holds BAG
    notice 1 | A -> FIRST
    notice 2 | FIRST -> OLD, BAG
    notice 3 | OLD -> NEW:2
    notice 4 | BAG -> NEW
    """
  expect ordered(catalog, "A:2") == "NEW:2"
  expect ordered(catalog, "A:4") == "NEW:2 ?A"
}

test "a shortage names the old kit, and each kit that would make up for it" with scenarios {
  catalog = """
    kit PUMP-KIT | holds PUMP
    kit CLIPS | holds CLIP | discontinued
    kit TWIN | holds PUMP:2 | discontinued
    kit SERVICE | holds PUMP-KIT, CLIPS
    notice N1 | PUMP -> TWIN, CLIPS
    notice N2 | TWIN -> SERVICE
    notice N3 | CLIPS -> PUMP-KIT
    """
  expected = """
    INCOMPLETE order for model W1, serial 150

    To order:
      1 x SERVICE
          asked for 2 x PUMP
          2 x PUMP -> 1 x TWIN (notice N1)
          1 x TWIN -> 1 x SERVICE (notice N2)

    Included in those kits:
      1 x CLIPS
          asked for 2 x PUMP
          2 x PUMP -> 2 x CLIPS (notice N1)
          comes in SERVICE
      1 x PUMP-KIT
          asked for 2 x PUMP
          2 x PUMP -> 2 x CLIPS (notice N1)
          less 1 x CLIPS in SERVICE
          1 x CLIPS -> 1 x PUMP-KIT (notice N3)
          comes in SERVICE

    Cannot be ordered:
      1 x PUMP
          asked for 2 x PUMP
          short: the boxes hold 1 of the 2 that the job needs
          the kits that stand in for the old kit TWIN hold too few, so ask for more of PUMP-KIT or SERVICE
    """
  with_catalog(catalog, () => {
    expect run_command("{washer_options} PUMP:2") == printed(1, expected)
  })
}
