// Numbers that the supplier is out of today.
import server/scenarios { CommandResult, run_command }
import ../main { printed, refused, washer_options, with_catalog }
import ../outcomes { ordered }
import ./catalogs { pump_kit, split_kit, twin_kits }

const counter_catalog = """
  part P-120 | Drain pump
  part G-20 | Pump gasket
  part C-5 | Hose clamp
  part V-31 | Inlet valve
  part V-32 | Inlet valve, quick-connect
  part T-61 | Timer | discontinued
  kit K-900 | Drain pump kit | holds P-120, G-20:2, C-5:2
  notice SN-101 | P-100 -> K-900
  notice SN-112 | G-10 -> G-20 | use up
  notice SN-150 | V-30 -> V-31
  notice SN-151 | V-30 -> V-32, C-5:2 | models WT500
  notice SN-170 | T-60 -> T-61
  """

const wt500_options = "--catalog parts --model WT500 --serial C41200"

fn expect_at_counter(arguments: Str, expected: CommandResult, shelf: Str = "") {
  with_catalog(counter_catalog, () => {
    scenarios.write_file("shelf", shelf)
    expect run_command("{wt500_options} {arguments}") == expected
  })
}

test "a number on back order can't be ordered, and the rest is still printed" with scenarios {
  expected = """
    INCOMPLETE order for model WT500, serial C41200

    To order:
      1 x C-5  Hose clamp
          asked for 1 x C-5

    Cannot be ordered:
      3 x G-20  Pump gasket
          asked for 3 x G-10
          3 x G-10 -> 3 x G-20 (notice SN-112)
          on back order: the supplier has no G-20 today
    """
  expect_at_counter("--back-order g-20 G-10:3 C-5", printed(1, expected))
}

test "back orders are sorted among the other problems, and no overruled notice is tried"
    with scenarios {
  expected = """
    INCOMPLETE order for model WT500, serial C41200

    To order:
      2 x C-5  Hose clamp
          asked for 1 x V-30
          1 x V-30 -> 2 x C-5 (notice SN-151, which overrules SN-150)

    Cannot be ordered:
      1 x G-20  Pump gasket
          asked for 1 x G-20
          on back order: the supplier has no G-20 today
      1 x T-61  Timer
          asked for 1 x T-60
          1 x T-60 -> 1 x T-61 (notice SN-170)
          dead end: T-61 isn't sold, and no notice for this machine replaces it
      1 x V-32  Inlet valve, quick-connect
          asked for 1 x V-30
          1 x V-30 -> 1 x V-32 (notice SN-151, which overrules SN-150)
          on back order: the supplier has no V-32 today
    """
  expect_at_counter("--back-order 'V-32, T-61,v-32,G-20' V-30 T-60 G-20", printed(1, expected))
}

test "only what the shelf lacks is on back order" with scenarios {
  expected = """
    INCOMPLETE order for model WT500, serial C41200

    From the shelf:
      2 x G-10
          asked for 5 x G-20
          used up in place of G-20
      1 x G-20  Pump gasket
          asked for 5 x G-20

    Cannot be ordered:
      2 x G-20  Pump gasket
          asked for 5 x G-20
          less 2 x G-10 from the shelf
          less 1 x G-20 from the shelf
          on back order: the supplier has no G-20 today
    """
  expect_at_counter(
    "--stock shelf --back-order G-20 G-20:5",
    printed(1, expected),
    shelf: "G-10:2\nG-20\n",
  )
}

test "a back order isn't mentioned if the shelf fills the need" with scenarios {
  expected = """
    Order for model WT500, serial C41200

    To order:
      1 x V-31  Inlet valve
          asked for 1 x V-31

    From the shelf:
      2 x C-5  Hose clamp
          asked for 2 x C-5
    """
  expect_at_counter(
    "--stock shelf --back-order C-5 C-5:2 V-31",
    printed(0, expected),
    shelf: "C-5:6\n",
  )
}

test "a back order that's unneeded, replaced, unsold or unknown changes nothing" with scenarios {
  expected = """
    Order for model WT500, serial C41200

    To order:
      2 x G-20  Pump gasket
          asked for 2 x G-10
          2 x G-10 -> 2 x G-20 (notice SN-112)
    """
  expect_at_counter("--back-order G-10,V-31,T-61,ZZ-9 G-10:2", printed(0, expected))
}

test "a list of back orders is given once, and each entry is a number" with scenarios {
  (list, entry) = each(
    ("C-5,G-20:2", "G-20:2"),
    ("C-5, G 20", "G 20"),
    ("C-5, ,G-20", ""),
    ("C-5,", ""),
    ("", ""),
  )
  with_catalog(counter_catalog, () => {
    expect run_command("{wt500_options} --back-order '{list}' G-20")
      == refused("\"{entry}\" isn't a part number for --back-order")
    expect run_command("{wt500_options} --back-order C-5 --back-order G-20 G-20").exit_code == 2
  })
}

test "a kit may be on back order" with scenarios {
  expected = """
    INCOMPLETE order for model WT500, serial C41200

    Cannot be ordered:
      1 x K-900  Drain pump kit
          asked for 1 x P-100
          1 x P-100 -> 1 x K-900 (notice SN-101)
          on back order: the supplier has no K-900 today
    """
  expect_at_counter("--back-order K-900 P-100", printed(1, expected))
}

test "a kit on back order brings no parts, apart from those in one from the shelf" with scenarios {
  expected = """
    INCOMPLETE order for model WT500, serial C41200

    To order:
      1 x G-20  Pump gasket
          asked for 3 x G-20
          less 2 x G-20 in K-900

    From the shelf:
      1 x K-900  Drain pump kit
          asked for 2 x K-900

    Included in those kits:
      2 x G-20  Pump gasket
          asked for 3 x G-20
          comes in K-900

    Cannot be ordered:
      1 x K-900  Drain pump kit
          asked for 2 x K-900
          less 1 x K-900 from the shelf
          on back order: the supplier has no K-900 today
    """
  expect_at_counter(
    "--stock shelf --back-order K-900 K-900:2 G-20:3",
    printed(1, expected),
    shelf: "K-900",
  )
}

test "a kit on back order isn't an old kit, and so ties nothing up" {
  catalog = """
    part GASKET
    part PUMP
    kit BAG | holds GASKET
    kit SERVICE | holds BAG
    kit OLD | holds PUMP | discontinued
    notice 1 | OLD -> PUMP, GASKET
    """
  out_of = each("", "BAG")
  expect ordered(catalog, "SERVICE BAG OLD", out_of: out_of) == "PUMP:1 SERVICE:1"
  expect ordered(catalog, "BAG OLD", shelf: "BAG", out_of: out_of) == "PUMP:1 take BAG:1"
}

test "a kit on back order is still taken if it holds a kit that's replaced after a split" {
  expect ordered(split_kit, "A:10 PAIR", shelf: "PAIR", out_of: each("", "PAIR"))
    == "BIG:1 GASKET:3 take PAIR:1"
}

test "a back order for a kit that isn't needed doesn't tip the choice among its rivals" {
  catalog = """
    kit K1 | holds B:2
    kit K2 | holds C, B:3, A
    kit K3 | holds A:2
    kit K4 | holds A:2, K3
    notice 1 | A -> K1
    notice 2 | B -> K4
    notice 3 | C -> K2
    """
  expect ordered(catalog, "A:2 B C:2 K3:2", out_of: each("", "K1")) == "K2:2 K3:1 K4:1"
}

test "if a kit is on back order, its rival is ordered, unless that's on back order too" {
  expect ordered(twin_kits, "A B G", out_of: each("", "K1", "K1 G")) == "K2:1"
  expect ordered(twin_kits, "A B G", out_of: "K2") == "G:1 K1:1"
  expect ordered(twin_kits, "A B G", out_of: "K2 G") == "K1:1 ?G"
  expect ordered(twin_kits, "A B G", out_of: "K1 K2") == "G:1 ?K1 ?K2"
  expect ordered(twin_kits, "A B G", shelf: "WAS-K2", out_of: "K1 K2 WAS-K2 G") == "take WAS-K2:1"
}

test "a kit that notices lead to is kept for a part on back order, and no other kit is" {
  expect ordered(pump_kit, "PUMP G", shelf: "PUMP", out_of: "G") == "K:1"
  expect ordered(pump_kit, "PUMP G", shelf: "PUMP K", out_of: each("G", "G K")) == "take K:1"
  expect ordered(pump_kit, "PUMP G", shelf: "PUMP G", out_of: "G") == "take G:1 take PUMP:1"
  expect ordered(pump_kit, "G", shelf: "K", out_of: "G") == "?G"
}

test "stock of a part on back order stays on the shelf if the boxes would then be short" {
  catalog = """
    part G
    part BELT
    kit OLD | holds A:4 | discontinued
    kit SINGLE | holds A, G
    kit BOX | holds B:4
    notice 1 | A -> OLD
    notice 2 | OLD -> MIDDLE
    notice 3 | MIDDLE -> SINGLE
    notice 4 | B -> SINGLE
    """
  job = "A:4 B:4 G:4 BOX BELT"
  expect ordered(catalog, job, out_of: "G") == "BELT:1 BOX:1 SINGLE:4"
  expect ordered(catalog, job, shelf: "G:3 BELT", out_of: "G") == "BOX:1 SINGLE:4 take BELT:1"
}

test "a kit on back order isn't mentioned if its rival fills the job" with scenarios {
  catalog = """
    part G
    kit K1 | holds A, B
    kit K2 | holds A, B, G
    notice N1 | A -> K1
    notice N2 | B -> K2 | use up
    """
  expected = """
    Order for model W1, serial 150

    To order:
      1 x G
          asked for 1 x G
      1 x K1
          asked for 1 x A
          1 x A -> 1 x K1 (notice N1)

    Included in those kits:
      1 x B
          asked for 1 x B
          comes in K1
    """
  with_catalog(catalog, () => {
    expect run_command("{washer_options} --back-order K2 A B G") == printed(0, expected)
  })
}
