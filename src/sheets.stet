// The sheets for the bakers: mixing totals, trays to bake, and a packing list for each shop.
import unicode
import ./mixing { Order }
import ./plan { Plan }
import ./wording { kilograms }

// Returns none until everything has been decided.
pub fn printable(plan: Plan) -> Text? {
  claim (result is none) == (plan.orders() is none)

  orders = try plan.orders()
  title = "Bake for {wording.long_date(plan.date)}\n"
  [title, kitchen(orders), packing(plan, orders)].join("\n")
}

pub fn kitchen(orders: [Order]) -> Text { "{mixing_totals(orders)}\n{trays(orders)}" }

fn mixing_totals(orders: [Order]) -> Text {
  mixes = mixing.mixes(orders).filter(mix => mix.batches > 0)
  section("MIXING", ["Dough", "Batches", "Batch", "Mix", "Needed", "Over"], mixes.map(mix => [
    mix.dough.name,
    "{mix.batches}",
    kilograms(mix.dough.batch_grams),
    kilograms(mix.grams()),
    kilograms(mix.needed_grams),
    kilograms(mix.grams() - mix.needed_grams),
  ]))
}

fn trays(orders: [Order]) -> Text {
  baked = orders.filter(order => order.bake.trays > 0)
  section(
    "BAKING",
    ["Product", "Trays", "Pieces", "To shops", "Spares", "Dough"],
    baked.map(order => [
      order.product.name,
      "{order.bake.trays}",
      "{order.bake.pieces()}",
      "{order.bake.quantities.sum()}",
      "{order.bake.spares}",
      kilograms(order.grams()),
    ]),
  )
}

pub fn packing(plan: Plan, orders: [Order]) -> Text {
  var lists = List<Text>()
  for shop, name in plan.shops {
    lists.push(packing_list("PACKING: {name}", orders, order => order.bake.quantities[shop]))
  }

  for name in plan.closed_shops { lists.push("PACKING: {name}\nClosed\n") }
  lists.push(packing_list("SPARES, kept at the bakehouse", orders, order => order.bake.spares))
  lists.join("\n")
}

fn packing_list(title: Str, orders: [Order], quantity: fn(Order) -> Size) -> Text {
  packed = orders.filter(order => quantity(order) > 0)
  section(title, ["Product", "Pieces"], packed.map(order => [
    order.product.name,
    "{quantity(order)}",
  ]))
}

// The first column holds names, and the rest hold numbers.
fn section(title: Str, take headings: List<Text>, rows: List<List<Text>>) -> Text {
  if rows.is_empty() { return "{title}\nNothing\n" }
  var alignments = List.filled(headings.size, unicode.Align.right)
  alignments[0] = :left
  "{title}\n{unicode.format_table([headings] + rows, alignments)}"
}
