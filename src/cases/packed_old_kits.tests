// What an old kit counts as, when it comes inside another kit.
import ../outcomes { ordered }

test "an old kit inside another has its own count of a part, and not its replacement's" {
  catalog = """
    kit SERVICE | holds OLD
    kit OLD | holds A:2 | discontinued
    notice 1 | A -> OLD
    notice 2 | OLD -> NEW
    kit NEW | holds
    """
  expect ordered("{catalog} A:4", "SERVICE A:2") == "SERVICE:1"
  expect ordered("{catalog} A:4", each("SERVICE A:3", "SERVICE A:6")) == "NEW:1 SERVICE:1"
  expect ordered("{catalog} A", each("SERVICE A:2", "SERVICE OLD")) == "SERVICE:1"
  expect ordered("{catalog} A", "SERVICE A:3") == "NEW:1 SERVICE:1"
}

test "an old kit inside another never adds to the order, if a notice calls for two at a time" {
  catalog = """
    kit SERVICE | holds OLD
    kit OLD | holds A | discontinued
    kit NEW | holds A:4
    notice 1 | A -> OLD:2
    notice 2 | OLD -> NEW
    """
  expect ordered(catalog, "A:4") == "NEW:2"
  expect ordered(catalog, "A:4 SERVICE") == "NEW:2 SERVICE:1"
  expect ordered(catalog, "A:5 SERVICE:2") == "NEW:2 SERVICE:2"
}

test "a kit that holds the one it replaces may have more of a part, or be replaced in turn" {
  catalog = """
    kit PAIR | holds A:2
    kit CASE | holds PAIR:2, A
    kit SINGLE | holds A
    notice 1 | A -> PAIR
    notice 2 | PAIR -> CASE
    """
  expect ordered(catalog, "A:5") == "CASE:1"
  expect ordered(catalog, "A:6") == "CASE:2"
  expect ordered("{catalog}\nnotice 3 | CASE -> SINGLE", "A:4") == "SINGLE:4"
}

test "an old kit that's replaced by its own contents isn't counted twice inside another" {
  catalog = """
    part A
    kit BAG | holds B
    kit OLD | holds A, BAG | discontinued
    kit SERVICE | holds OLD
    notice 1 | OLD ->
    """
  expect ordered("{catalog} {each("A, BAG", "BAG")}", "SERVICE OLD") == "SERVICE:1"
  expect ordered("{catalog} A, BAG", "SERVICE OLD:2") == "A:1 BAG:1 SERVICE:1"
  expect ordered("{catalog} BAG\nnotice 2 | B -> OLD", "SERVICE B:2") == "BAG:1 SERVICE:1"

  // One that holds too few of its replacement still counts as itself.
  expect ordered("{catalog} BAG:2", "SERVICE OLD") == "SERVICE:1"
}

test "a kit that's broken up brings each of its parts once, under any of their numbers" {
  catalog = """
    part B
    kit OLD | holds A, OLD-B:2 | discontinued
    kit SERVICE | holds OLD:2
    notice 1 | A -> OLD
    notice 2 | OLD -> B:2
    notice 3 | OLD-B -> B
    """
  expect ordered(catalog, "SERVICE A:2 B:4") == "SERVICE:1"
  expect ordered(catalog, "SERVICE OLD:3") == "B:2 SERVICE:1"
}

test "a kit that's broken up may hold others that are" {
  catalog = """
    part B
    kit BAG | holds B:3 | discontinued
    kit OLD | holds BAG:2 | discontinued
    kit SERVICE | holds OLD
    notice 1 | OLD -> BAG:2
    notice 2 | BAG -> B:3
    """
  expect ordered(catalog, "SERVICE OLD:2") == "B:6 SERVICE:1"
}

test "a kit that holds its own replacement is opened inside an older kit too" {
  catalog = """
    kit FIRST | holds THIRD:3 | discontinued
    kit SECOND | holds SCREW | discontinued
    kit THIRD | holds A, LAST | discontinued
    kit LAST | holds SECOND:2
    notice 1 | A -> FIRST
    notice 2 | FIRST -> SECOND
    notice 3 | SECOND -> THIRD
    notice 4 | THIRD -> LAST
    """
  expect ordered(catalog, "A:9") == "LAST:2"
}

test "a packed kit that lists none of a part, or of an old kit, is still taken at its word" {
  catalog = """
    part GLUE
    kit OLD | holds NEW | discontinued
    kit MIDDLE | holds CLIP | discontinued
    kit NEW | holds A:3
    kit SERVICE | holds MIDDLE:2
    notice 1 | A -> OLD
    notice 2 | OLD -> MIDDLE
    notice 3 | MIDDLE -> NEW
    """
  expect ordered(catalog, "SERVICE A:2") == "SERVICE:1"

  split = """
    kit OLD | holds A | discontinued
    kit HALF | holds CLIP | discontinued
    kit CASE | holds OLD
    kit SERVICE | holds HALF:2
    notice 1 | OLD -> HALF:2
    notice 2 | HALF -> CASE
    """
  expect ordered(split, "SERVICE OLD") == "SERVICE:1"
}

test "an old kit that lacks its part doesn't count again, in a later kit, as the kit inside it" {
  catalog = """
    part GLUE
    kit OLD | holds MIDDLE, HOSE | discontinued
    kit MIDDLE | holds NEW-PUMP | discontinued
    kit CASE | holds MIDDLE, OLD:2
    notice 1 | PUMP -> OLD
    notice 2 | OLD -> MIDDLE, GLUE
    notice 3 | MIDDLE -> CASE
    """
  expect ordered(catalog, "PUMP:8") == "CASE:3 GLUE:8"
}
