// The shops' orders for one product, rounded up to whole trays.
import ./products { PerTray }

pub type Bake {
  pub readonly per_tray: PerTray,
  pub readonly quantities: List<Size>,  // for each shop that's open
  pub readonly spares: Size,
  pub readonly trays: Size,
}
  // What the shops get, plus the spares, is exactly the whole trays that are baked.
  claim @quantities.sum() + @spares == @trays * @per_tray
  // No tray is baked only for spares.
  claim @spares < @per_tray

pub fn Bake.of(per_tray: PerTray, take quantities: List<Size>) -> Bake {
  claim result.per_tray == per_tray and result.quantities == quantities

  sent = quantities.sum()
  trays = sent.ceil_div(per_tray)
  Bake { per_tray, quantities, spares: trays * per_tray - sent, trays }
}

pub fn Bake.pieces(self) -> Size { @trays * @per_tray }

// The difference comes out of the spares or goes into them, with trays added or dropped as needed.
pub fn Bake.with_quantity(self, shop: Size, quantity: Size) -> Bake {
  require shop < @quantities.size
  claim result.per_tray == @per_tray and result.quantities.size == @quantities.size
  claim every at, sent in result.quantities {
    sent == if at == shop { quantity } else { @quantities[at] }
  }

  var quantities = @quantities
  quantities[shop] = quantity
  Bake.of(@per_tray, quantities)
}

test "orders are rounded up to trays, and the rest are spares" {
  bake = Bake.of(12, [20, 0, 17, 9])
  expect (bake.trays, bake.spares, bake.pieces()) == (4, 2, 48)
  expect Bake.of(12, [12, 12]).spares == 0
  expect Bake.of(12, [0, 0]).trays == 0
}

test "a shop's extra piece is a spare if there is one, and otherwise starts a tray" {
  full = Bake.of(12, [20, 3]).with_quantity(1, 4)
  expect (full.trays, full.spares) == (2, 0)
  over = full.with_quantity(0, 21)
  expect (over.trays, over.spares) == (3, 11)
}
