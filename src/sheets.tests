import ./helpers

test "there are no sheets while a product is waiting" {
  expect printable(helpers.two_shop_plan()) is none
}

test "the sheets have the dough, the trays and each shop's list" {
  var plan = helpers.two_shop_plan()
  plan.closed_shops.push("Pier")
  plan.lines[1].accept()
  expect printable(plan) == """
    Bake for Friday 8 January 2027

    MIXING
    Dough  Batches    Batch      Mix   Needed    Over
    White        2  10.0 kg  20.0 kg  18.4 kg  1.6 kg

    BAKING
    Product  Trays  Pieces  To shops  Spares    Dough
    Bun          4      40        38       2   4.0 kg
    Loaf         4      16        15       1  14.4 kg

    PACKING: Quay
    Product  Pieces
    Bun          21
    Loaf         10

    PACKING: Mill
    Product  Pieces
    Bun          17
    Loaf          5

    PACKING: Pier
    Closed

    SPARES, kept at the bakehouse
    Product  Pieces
    Bun           2
    Loaf          1

    """
}

test "what isn't baked isn't listed" {
  var plan = helpers.two_shop_plan()
  for edit line in plan.lines {
    for _ in 0..4 { line.nudge(:tray_less) }
    line.accept()
  }

  text = printable(plan) else panic("nothing is waiting")
  expect text.count("Nothing") == 5 and not text.contains("Bun") and not text.contains("White")
}
