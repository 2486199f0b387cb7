// The catalogs that the cases of several subjects share.

// The notice for OLD is left unfinished.
pub const old_kit_replaced_by = """
  part GASKET
  kit MOUNT | holds SCREW
  kit OLD | holds A:4, GASKET | discontinued
  kit HALF | holds A:2
  kit SINGLE | holds A
  kit BIG | holds A:8
  kit SERVICE | holds OLD
  notice 1 | A -> OLD
  notice 2 | OLD ->
  """
