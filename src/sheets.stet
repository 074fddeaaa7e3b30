// The sheets for the bakers: mixing totals, trays to bake, and a packing list for each shop and
// each customer.
import time { Date }
import ./customers { Pickup }
import ./mixing { Approved, dough_for, last_batch_for }
import ./plan { Plan }
import ./products { Dough, has_clear_names }
import ./section { Column, Section }
import ./wording { is_weight, kilograms }

pub type Sheets {
  date: Date,
  mixing: Section,
  baking: Section,
  packing: List<Section>,  // for each shop that's open
  closed_shops: List<Text>,
  pickups: List<Section>,  // for each customer and place
  spares: Section,
}

// Returns none until everything has been decided.
pub fn Sheets.of(plan: Plan) -> Sheets? {
  claim (result is none) == (plan.approved() is none)

  // Each open shop has one list, under its own name, and a closed shop has none.
  claim if result is some(sheets) {
    sheets.date == plan.date
      and sheets.closed_shops == plan.closed_shops
      and sheets.packing.size == plan.shops.size
      and every shop, name in plan.shops { sheets.packing[shop].title == "PACKING: {name}" }
  }

  // Each customer has one list for each place, with exactly what's due there.
  claim if result is some(sheets) and plan.approved() is some(approved) {
    sheets.pickups.size == plan.book.pickups.size and every at, pickup in plan.book.pickups {
      sheets.pickups[at].title == pickup_title(pickup)
        and shows_pieces(
          sheets.pickups[at],
          approved,
          approved.map(item => pickup.quantity(item.product.name)),
        )
    }
  }

  // The sheets show the figures that the owner approved.
  claim if result is some(sheets) and plan.approved() is some(approved) {
    shows_dough(sheets.mixing, approved)
      and shows_trays(sheets.baking, approved, plan.book.has_orders())
      and shows_pieces(sheets.spares, approved, approved.map(item => item.bake.spares))
      and every shop, list in sheets.packing {
        shows_pieces(list, approved, approved.map(item => item.bake.quantities[shop]))
      }
  }

  // Read off the sheets, what's packed plus the spares is exactly the trays that are baked.
  claim if result is some(sheets) {
    every line in plan.lines {
      sheets.packing.sum(list => list.number(line.product.name, "Pieces"))
          + sheets.pickups.sum(list => list.number(line.product.name, "Pieces"))
          + sheets.spares.number(line.product.name, "Pieces")
        == sheets.baking.number(line.product.name, "Trays") * line.product.per_tray
    }
  }

  approved = try plan.approved()
  sheets = Sheets {
    date: plan.date,
    mixing: mixing_totals(approved),
    baking: trays(approved, plan.book.has_orders()),
    packing: List.filled_by(plan.shops.size, shop => {
      packing_list(
        "PACKING: {plan.shops[shop]}",
        approved,
        approved.map(item => item.bake.quantities[shop]),
      )
    }),
    closed_shops: plan.closed_shops,
    pickups: plan.book.pickups.map(pickup => {
      packing_list(
        pickup_title(pickup),
        approved,
        approved.map(item => pickup.quantity(item.product.name)),
      )
    }),
    spares: packing_list(
      "SPARES, kept at the bakehouse",
      approved,
      approved.map(item => item.bake.spares),
    ),
  }

  prove every item in approved {
    sheets.packing.sum(list => list.number(item.product.name, "Pieces"))
      == item.bake.quantities.sum()
  } by {
    prove sheets.packing.map(list => list.number(item.product.name, "Pieces"))
      == item.bake.quantities
  }

  prove every item in approved {
    sheets.pickups.sum(list => list.number(item.product.name, "Pieces")) == item.bake.ordered
  } by {
    prove sheets.pickups.map(list => list.number(item.product.name, "Pieces"))
      == plan.book.pickups.map(pickup => pickup.quantity(item.product.name))
  }

  sheets
}

// Returns none until everything has been decided.
pub fn printable(plan: Plan) -> Text? {
  claim (result is none) == (plan.approved() is none)
  claim if Sheets.of(plan) is some(sheets) { result == sheets.text() }

  Sheets.of(plan).map(sheets => sheets.text())
}

fn Sheets.text(self) -> Text {
  ["Bake for {wording.long_date(@date)}\n", @kitchen_text(none), @packing_text(none)].join("\n")
}

pub fn Sheets.kitchen_text(self, columns: Size?) -> Text {
  "{@mixing.text(columns)}\n{@baking.text(columns)}"
}

pub fn Sheets.packing_text(self, columns: Size?) -> Text {
  closed: List<Text> = @closed_shops.map(name => "PACKING: {name}\nClosed\n")
  pickups = @pickups.map(list => list.text(columns))
  (@packing.map(list => list.text(columns)) + closed + pickups + [@spares.text(columns)]).join("\n")
}

fn mixing_totals(approved: [Approved]) -> Section {
  proved require has_clear_names(approved.map(item => item.product))
  claim shows_dough(result, approved)

  mixes = mixing.mixes(approved)
  var columns: List<Column> = [
    Column("Dough", mixes.map(mix => mix.dough.name)),
    Column("Batches", mixes.map(mix => "{mix.batches}")),
    Column("Batch", mixes.map(mix => kilograms(mix.dough.batch_grams))),
  ]
  if mixes.any(mix => mix.last_grams < mix.dough.batch_grams) {
    columns.push(Column("Last", mixes.map(mix => kilograms(mix.last_grams))))
  }

  columns += [
    Column("Mix", mixes.map(mix => kilograms(mix.grams()))),
    Column("Needed", mixes.map(mix => kilograms(mix.needed_grams))),
    Column("Over", mixes.map(mix => kilograms(mix.grams() - mix.needed_grams))),
  ]
  Section.of("MIXING", columns)
}

fn trays(approved: [Approved], has_orders: Bool) -> Section {
  proved require approved.all_distinct(item => item.product.name)
  claim shows_trays(result, approved, has_orders)

  var columns: List<Column> = [
    Column("Product", approved.map(item => item.product.name)),
    Column("Trays", approved.map(item => "{item.bake.trays}")),
    Column("Pieces", approved.map(item => "{item.bake.pieces()}")),
    Column("To shops", approved.map(item => "{item.bake.quantities.sum()}")),
  ]
  if has_orders {
    columns.push(Column("Ordered", approved.map(item => "{item.bake.ordered}")))
  }

  columns += [
    Column("Spares", approved.map(item => "{item.bake.spares}")),
    Column("Dough", approved.map(item => kilograms(item.grams()))),
  ]
  Section.of("BAKING", columns)
}

fn pickup_title(pickup: Pickup) -> Text { "ORDER: {pickup.customer}, from {pickup.place()}" }

// `pieces` has a number for each approved product.
fn packing_list(title: Str, approved: [Approved], pieces: [Size]) -> Section {
  proved require approved.all_distinct(item => item.product.name) and pieces.size == approved.size
  claim result.title == title and shows_pieces(result, approved, pieces)

  Section.of(title, [
    Column("Product", approved.map(item => item.product.name)),
    Column("Pieces", pieces.map(count => "{count}")),
  ])
}

// Each dough has the fewest batches that cover all of its products, and the weights are theirs.
spec fn shows_dough(section: Section, approved: [Approved]) -> Bool {
  opaque
  has_last = any item in approved {
    last_batch_for(item.product.dough, dough_for(approved, item.product.dough))
      < item.product.dough.batch_grams
  }

  headings: [Text] = if has_last {
    ["Dough", "Batches", "Batch", "Last", "Mix", "Needed", "Over"]
  } else {
    ["Dough", "Batches", "Batch", "Mix", "Needed", "Over"]
  }

  section.lists_only(approved.map(item => item.product.dough.name))
    and section.headings == headings
    and every item in approved {
      shows_batches(section, item.product.dough, dough_for(approved, item.product.dough), has_last)
    }
}

// Without a Last column, a baker mixes every batch full.
spec fn shows_batches(section: Section, dough: Dough, needed: Int, has_last: Bool) -> Bool {
  before_last = (section.number(dough.name, "Batches") - 1) * dough.batch_grams
  last = last_batch_for(dough, needed)
  before_last < needed <= before_last + last
    and dough.can_mix(last)
    and if needed > 0 {
      is_weight(section.cell(dough.name, "Batch"), dough.batch_grams)
        and is_weight(section.cell(dough.name, if has_last { "Last" } else { "Batch" }), last)
        and is_weight(section.cell(dough.name, "Mix"), before_last + last)
        and is_weight(section.cell(dough.name, "Needed"), needed)
    }
}

spec fn shows_trays(section: Section, approved: [Approved], has_orders: Bool) -> Bool {
  opaque
  headings: [Text] = if has_orders {
    ["Product", "Trays", "Pieces", "To shops", "Ordered", "Spares", "Dough"]
  } else {
    ["Product", "Trays", "Pieces", "To shops", "Spares", "Dough"]
  }

  section.lists_only(approved.map(item => item.product.name))
    and section.headings == headings
    and every item in approved {
      section.number(item.product.name, "Trays") == item.bake.trays
        and section.number(item.product.name, "Pieces") == item.bake.trays * item.bake.per_tray
        and section.number(item.product.name, "To shops") == item.bake.quantities.sum()
        and section.number(item.product.name, "Spares") == item.bake.spares
        and if has_orders {
          section.number(item.product.name, "Ordered") == item.bake.ordered
        }
    }
}

spec fn shows_pieces(section: Section, approved: [Approved], pieces: [Size]) -> Bool {
  opaque
  section.lists_only(approved.map(item => item.product.name))
    and section.headings == ["Product", "Pieces"]
    and pieces.size == approved.size
    and every at, item in approved { section.number(item.product.name, "Pieces") == pieces[at] }
}
