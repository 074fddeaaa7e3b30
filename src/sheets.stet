// The sheets for the bakers: mixing totals, trays to bake, and a packing list for each shop and
// each customer.
import time { Date }
import ./customers { Pickup }
import ./mixing { Mix, Order, dough_for, last_batch_for }
import ./plan { Plan }
import ./products { Dough, has_clear_names }
import ./section { Section }
import ./wording { is_weight, kilograms }

// MIXING has this column only if some dough's last batch is less than full.
const last_batch_column = 3

// BAKING has this column only if some customer has an order.
const ordered_column = 4

pub type Sheets {
  date: Date,
  mixing: Section,
  baking: Section,
  packing: List<Section>,  // for each shop that's open
  closed_shops: List<Text>,
  pickups: List<Section>,  // for each customer and place
  spares: Section,
}

// Returns none until everything has been decided.
pub fn Sheets.of(plan: Plan) -> Sheets? {
  claim (result is none) == (plan.orders() is none)

  // Each open shop has one list, under its own name, and a closed shop has none.
  claim if result is some(sheets) {
    sheets.date == plan.date
      and sheets.closed_shops == plan.closed_shops
      and sheets.packing.size == plan.shops.size
      and every shop, name in plan.shops { sheets.packing[shop].title == "PACKING: {name}" }
  }

  // Each customer has one list for each place, with exactly what's due there.
  claim if result is some(sheets) and plan.orders() is some(orders) {
    sheets.pickups.size == plan.book.pickups.size and every at, pickup in plan.book.pickups {
      sheets.pickups[at].title == pickup_title(pickup)
        and shows_pieces(
          sheets.pickups[at],
          orders,
          orders.map(order => pickup.quantity(order.product.name)),
        )
    }
  }

  // The sheets show the figures that the owner approved.
  claim if result is some(sheets) and plan.orders() is some(orders) {
    shows_dough(sheets.mixing, orders)
      and shows_trays(sheets.baking, orders, plan.book.has_orders())
      and shows_pieces(sheets.spares, orders, orders.map(order => order.bake.spares))
      and every shop, list in sheets.packing {
        shows_pieces(list, orders, orders.map(order => order.bake.quantities[shop]))
      }
  }

  // Read off the sheets, what's packed plus the spares is exactly the trays that are baked.
  claim if result is some(sheets) {
    every line in plan.lines {
      sheets.packing.sum(list => list.number(line.product.name, 1))
          + sheets.pickups.sum(list => list.number(line.product.name, 1))
          + sheets.spares.number(line.product.name, 1)
        == sheets.baking.number(line.product.name, 1) * line.product.per_tray
    }
  }

  orders = try plan.orders()
  sheets = Sheets {
    date: plan.date,
    mixing: mixing_totals(orders),
    baking: trays(orders, plan.book.has_orders()),
    packing: List.filled_by(plan.shops.size, shop => {
      packing_list(
        "PACKING: {plan.shops[shop]}",
        orders,
        orders.map(order => order.bake.quantities[shop]),
      )
    }),
    closed_shops: plan.closed_shops,
    pickups: plan.book.pickups.map(pickup => {
      packing_list(
        pickup_title(pickup),
        orders,
        orders.map(order => pickup.quantity(order.product.name)),
      )
    }),
    spares: packing_list(
      "SPARES, kept at the bakehouse",
      orders,
      orders.map(order => order.bake.spares),
    ),
  }

  prove every order in orders {
    sheets.packing.sum(list => list.number(order.product.name, 1)) == order.bake.quantities.sum()
  } by {
    prove sheets.packing.map(list => list.number(order.product.name, 1)) == order.bake.quantities
  }

  prove every order in orders {
    sheets.pickups.sum(list => list.number(order.product.name, 1)) == order.bake.ordered
  } by {
    prove sheets.pickups.map(list => list.number(order.product.name, 1))
      == plan.book.pickups.map(pickup => pickup.quantity(order.product.name))
  }

  sheets
}

// Returns none until everything has been decided.
pub fn printable(plan: Plan) -> Text? {
  claim (result is none) == (plan.orders() is none)
  claim if Sheets.of(plan) is some(sheets) { result == sheets.text() }

  Sheets.of(plan).map(sheets => sheets.text())
}

fn Sheets.text(self) -> Text {
  ["Bake for {wording.long_date(@date)}\n", @kitchen_text(none), @packing_text(none)].join("\n")
}

pub fn Sheets.kitchen_text(self, columns: Size?) -> Text {
  "{@mixing.text(columns)}\n{@baking.text(columns)}"
}

pub fn Sheets.packing_text(self, columns: Size?) -> Text {
  closed: List<Text> = @closed_shops.map(name => "PACKING: {name}\nClosed\n")
  pickups = @pickups.map(list => list.text(columns))
  (@packing.map(list => list.text(columns)) + closed + pickups + [@spares.text(columns)]).join("\n")
}

fn mixing_totals(orders: [Order]) -> Section {
  proved require has_clear_names(orders.map(order => order.product))
  claim shows_dough(result, orders)

  mixes = mixing.mixes(orders)
  has_last = mixes.any(mix => mix.last_grams < mix.dough.batch_grams)
  var headings: List<Text> = ["Dough", "Batches", "Batch", "Mix", "Needed", "Over"]
  if has_last { headings.insert(last_batch_column, "Last") }
  section = Section.of("MIXING", headings, mixes.map(mix => mixing_row(mix, has_last)))
  prove every mix in mixes {
    shows_batches(section, mix.dough, mix.needed_grams, has_last)
  }

  section
}

fn mixing_row(mix: Mix, has_last: Bool) -> List<Text> {
  var cells: List<Text> = [
    mix.dough.name,
    "{mix.batches}",
    kilograms(mix.dough.batch_grams),
    kilograms(mix.grams()),
    kilograms(mix.needed_grams),
    kilograms(mix.grams() - mix.needed_grams),
  ]
  if has_last { cells.insert(last_batch_column, kilograms(mix.last_grams)) }
  cells
}

fn trays(orders: [Order], has_customers: Bool) -> Section {
  proved require orders.all_distinct(order => order.product.name)
  claim shows_trays(result, orders, has_customers)

  var headings: List<Text> = ["Product", "Trays", "Pieces", "To shops", "Spares", "Dough"]
  if has_customers { headings.insert(ordered_column, "Ordered") }
  Section.of("BAKING", headings, orders.map(order => baking_row(order, has_customers)))
}

fn baking_row(order: Order, has_customers: Bool) -> List<Text> {
  var cells: List<Text> = [
    order.product.name,
    "{order.bake.trays}",
    "{order.bake.pieces()}",
    "{order.bake.quantities.sum()}",
    "{order.bake.spares}",
    kilograms(order.grams()),
  ]
  if has_customers { cells.insert(ordered_column, "{order.bake.ordered}") }
  cells
}

fn pickup_title(pickup: Pickup) -> Text { "ORDER: {pickup.customer}, from {pickup.place()}" }

// `pieces` has a number for each of the orders.
fn packing_list(title: Str, orders: [Order], pieces: [Size]) -> Section {
  proved require orders.all_distinct(order => order.product.name) and pieces.size == orders.size
  claim result.title == title and shows_pieces(result, orders, pieces)

  rows: List<List<Text>> =
    List.filled_by(orders.size, at => [orders[at].product.name, "{pieces[at]}"])
  Section.of(title, ["Product", "Pieces"], rows)
}

// Each dough has the fewest batches that cover all of its products, and the weights are theirs.
spec fn shows_dough(section: Section, orders: [Order]) -> Bool {
  opaque
  has_last = any order in orders {
    last_batch_for(order.product.dough, dough_for(orders, order.product.dough))
      < order.product.dough.batch_grams
  }

  section.lists_only(orders.map(order => order.product.dough.name))
    and section.headings.size == 6 + Int(has_last)
    and every order in orders {
      shows_batches(section, order.product.dough, dough_for(orders, order.product.dough), has_last)
    }
}

// Without a Last column, a baker mixes every batch full.
spec fn shows_batches(section: Section, dough: Dough, needed: Int, has_last: Bool) -> Bool {
  before_last = (section.number(dough.name, 1) - 1) * dough.batch_grams
  last = last_batch_for(dough, needed)
  before_last < needed <= before_last + last
    and dough.can_mix(last)
    and if needed > 0 {
      is_weight(section.cell(dough.name, 2), dough.batch_grams)
        and is_weight(section.cell(dough.name, 2 + Int(has_last)), last)
        and is_weight(section.cell(dough.name, 3 + Int(has_last)), before_last + last)
        and is_weight(section.cell(dough.name, 4 + Int(has_last)), needed)
    }
}

spec fn shows_trays(section: Section, orders: [Order], has_customers: Bool) -> Bool {
  opaque
  section.lists_only(orders.map(order => order.product.name)) and every order in orders {
    section.number(order.product.name, 1) == order.bake.trays
      and section.number(order.product.name, 2) == order.bake.trays * order.bake.per_tray
      and section.number(order.product.name, 3) == order.bake.quantities.sum()
      and section.number(order.product.name, 4 + Int(has_customers)) == order.bake.spares
      and if has_customers { section.number(order.product.name, 4) == order.bake.ordered }
  }
}

spec fn shows_pieces(section: Section, orders: [Order], pieces: [Size]) -> Bool {
  opaque
  section.lists_only(orders.map(order => order.product.name))
    and pieces.size == orders.size
    and every at, order in orders { section.number(order.product.name, 1) == pieces[at] }
}
