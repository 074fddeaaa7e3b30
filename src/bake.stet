// The shops' and the customers' orders for one product, rounded up to whole trays.
import ./products { PerTray }

pub type Bake {
  pub readonly per_tray: PerTray,
  pub readonly quantities: List<Size>,  // for each shop that's open
  pub readonly ordered: Size,           // by customers
  pub readonly spares: Size,
  pub readonly trays: Size,
}
  // What the shops and the customers get, plus the spares, is exactly the whole trays that are
  // baked.
  claim @quantities.sum() + @ordered + @spares == @trays * @per_tray
  // No tray is baked only for spares.
  claim @spares < @per_tray

pub fn Bake.of(per_tray: PerTray, take quantities: List<Size>, ordered: Size = 0) -> Bake {
  claim result.per_tray == per_tray
    and result.quantities == quantities
    and result.ordered == ordered

  needed = quantities.sum() + ordered
  trays = needed.ceil_div(per_tray)
  Bake { per_tray, quantities, ordered, spares: trays * per_tray - needed, trays }
}

pub fn Bake.pieces(self) -> Size { @trays * @per_tray }

// Whether a tray fewer would still hold the customers' orders.
pub fn Bake.can_drop_tray(self) -> Bool { @pieces() - @per_tray >= @ordered }

pub fn Bake.with_quantities(self, take quantities: List<Size>) -> Bake {
  Bake.of(@per_tray, quantities, @ordered)
}

// The difference comes out of the spares or goes into them, with trays added or dropped as needed.
pub fn Bake.with_quantity(self, shop: Size, quantity: Size) -> Bake {
  require shop < @quantities.size
  claim result.per_tray == @per_tray and result.quantities.size == @quantities.size
  claim result.ordered == @ordered
  claim every at, sent in result.quantities {
    sent == if at == shop { quantity } else { @quantities[at] }
  }

  var quantities = @quantities
  quantities[shop] = quantity
  @with_quantities(quantities)
}

test "orders are rounded up to trays, and the rest are spares" {
  bake = Bake.of(12, [20, 0, 17, 9])
  expect (bake.trays, bake.spares, bake.pieces()) == (4, 2, 48)
  expect Bake.of(12, [12, 12]).spares == 0
  expect Bake.of(12, [0, 0]).trays == 0
}

test "a shop's extra piece is a spare if there is one, and otherwise starts a tray" {
  full = Bake.of(12, [20, 3]).with_quantity(1, 4)
  expect (full.trays, full.spares) == (2, 0)
  over = full.with_quantity(0, 21)
  expect (over.trays, over.spares) == (3, 11)
}

test "shops and customers share trays" {
  bake = Bake.of(6, [10], ordered: 8)
  expect (bake.trays, bake.spares) == (3, 0)
  alone = bake.with_quantity(0, 0)
  expect (alone.trays, alone.ordered, alone.spares) == (2, 8, 4)
}
