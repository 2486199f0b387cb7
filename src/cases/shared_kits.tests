// When the parts that one kit replaces share it.
import ../outcomes { ordered }

test "parts that the same kit replaces share it, whether or not it lists them" {
  catalog = """
    kit K | holds {each("PUMP, SEAL", "NEW-PUMP, NEW-SEAL")}
    notice 1 | PUMP -> K
    notice 2 | SEAL -> K
    """
  expect ordered(catalog, each("PUMP SEAL", "PUMP K")) == "K:1"
  expect ordered(catalog, "PUMP:2 SEAL:3") == "K:3"
}

test "a kit that holds several of a part replaces that many, under any of the part's numbers" {
  catalog = """
    kit K | holds {each("OLD:2", "ROLLER:2", "BAG:2")}
    kit BAG | holds ROLLER
    notice 1 | OLD -> ROLLER
    notice 2 | ROLLER -> K
    """
  expect ordered(catalog, each("OLD", "OLD:2", "OLD ROLLER")) == "K:1"
  expect ordered(catalog, "OLD:2 ROLLER") == "K:2"
}

test "a kit that only goes along with a replacement isn't shared" {
  catalog = """
    part P
    part Q
    kit MOUNT | holds SCREW:4
    notice 1 | A -> P, MOUNT
    notice 2 | B -> Q, MOUNT
    """
  expect ordered(catalog, "A B") == "MOUNT:2 P:1 Q:1"
  expect ordered(catalog.replace("SCREW:4", "A, B"), "A B") == "MOUNT:1 P:1 Q:1"
}

test "a kit beside a replacement is shared if a later kit lists the parts" {
  catalog = """
    part P
    kit OLD | holds SCREW | discontinued
    kit NEW | holds A:2, B
    notice 1 | A -> P, OLD
    notice 2 | B -> P, OLD
    notice 3 | OLD -> NEW
    """
  expect ordered(catalog, "A:2 B") == "NEW:1 P:3"
}

test "a shared kit may itself be replaced" {
  catalog = """
    part P
    kit OLD-KIT | holds A, B | discontinued
    kit TWIN | holds A:2, B
    kit CASE | holds OLD-KIT:2
    notice 1 | A -> OLD-KIT
    notice 2 | B -> OLD-KIT
    notice 3 | OLD-KIT ->
    """
  expect ordered("{catalog} P:2", "A B") == "P:2"
  expect ordered("{catalog} TWIN", "A:2 B") == "TWIN:1"
  expect ordered("{catalog} CASE", "A:4 B") == "CASE:2"
}
