// The catalogs that the cases of several subjects share.

// The notice for OLD is left unfinished.
pub const old_kit_replaced_by = """
  part GASKET
  kit MOUNT | holds SCREW
  kit OLD | holds A:4, GASKET | discontinued
  kit HALF | holds A:2
  kit SINGLE | holds A
  kit BIG | holds A:8
  kit SERVICE | holds OLD
  notice 1 | A -> OLD
  notice 2 | OLD ->
  """

// Both parts of the kit K-2 lead to K-1, which has no line.
pub const pump_notices = """
  notice 1 | PUMP -> K-1
  notice 2 | SEAL -> K-1
  notice 3 | K-1 -> K-2
  """

pub const pump_kit = """
  part G
  kit K | holds PUMP, SEAL:4, G, SPRING
  notice 1 | PUMP -> K | use up
  notice 2 | SEAL -> K | use up
  """

pub const twin_kits = """
  part G
  kit K1 | holds A, B
  kit K2 | holds A, B, G
  kit WAS-K2 | holds A, B, G | discontinued
  notice 1 | A -> K1
  notice 2 | B -> K2
  notice 3 | WAS-K2 -> K2 | use up
  """

// README.md's limit on split kits applies to a job with PAIR.
pub const split_kit = """
  part GASKET
  kit OLD | holds A:4, GASKET | discontinued
  kit SINGLE | holds A
  kit BIG | holds A:8
  kit PAIR | holds SINGLE:2
  notice 1 | A -> OLD | use up
  notice 2 | OLD -> SINGLE, GASKET | use up
  notice 3 | SINGLE -> BIG | use up
  """
