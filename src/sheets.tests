import ./helpers { bun, friday, loaf, shop }
import ./history
import ./shops { Shop }

test "there are no sheets while a product is waiting" {
  expect printable(helpers.two_shop_plan()) is none
}

test "the sheets have the dough, the trays and each shop's list" {
  pier = Shop { ..shop("Pier"), closed_on: Set.of([friday]) }
  sales = helpers.sales_heading + helpers.two_shop_sales().join("\n")
  histories = history.read(sales, [shop("Quay"), pier, shop("Mill")], [bun, loaf], friday)
  var plan = Plan.new([bun, loaf], histories, friday)
  plan.accept(1)
  expect printable(plan) == """
    Bake for Friday 8 January 2027

    MIXING
    Dough  Batches    Batch      Mix   Needed    Over
    White        2  10.0 kg  20.0 kg  18.4 kg  1.6 kg

    BAKING
    Product  Trays  Pieces  To shops  Spares    Dough
    Bun          4      40        38       2   4.0 kg
    Loaf         4      16        15       1  14.4 kg

    PACKING: Quay
    Product  Pieces
    Bun          21
    Loaf         10

    PACKING: Mill
    Product  Pieces
    Bun          17
    Loaf          5

    PACKING: Pier
    Closed

    SPARES, kept at the bakehouse
    Product  Pieces
    Bun           2
    Loaf          1

    """
}

test "what isn't baked isn't listed" {
  var plan = helpers.two_shop_plan()
  for at in 0..plan.lines.size {
    for _ in 0..4 { plan.nudge(at, :tray_less) }
    plan.accept(at)
  }

  text = printable(plan) else panic("nothing is waiting")
  expect text.count("Nothing") == 5 and not text.contains("Bun") and not text.contains("White")
}
