// The catalogs that the cases of several subjects share.

// The notice for OLD is left unfinished.
pub const old_kit_replaced_by = """
  part GASKET
  kit MOUNT | holds SCREW
  kit OLD | holds A:4, GASKET | discontinued
  kit HALF | holds A:2
  kit SINGLE | holds A
  kit BIG | holds A:8
  kit SERVICE | holds OLD
  notice 1 | A -> OLD
  notice 2 | OLD ->
  """

// Both parts of the kit K-2 lead to K-1, which has no line.
pub const pump_notices = """
  notice 1 | PUMP -> K-1
  notice 2 | SEAL -> K-1
  notice 3 | K-1 -> K-2
  """
