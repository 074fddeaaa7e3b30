// What the bakery makes, and from which doughs.
import csv
import ./records { Name }

// These ranges are far beyond any bakery. They catch slips of the finger, and rule out overflow.
pub type PerTray = Int where 1 <= it <= 10_000
pub type PieceGrams = Int where 1 <= it <= 100_000
pub type BatchGrams = Int where 1 <= it <= 10_000_000
type Kilograms = Decimal(3)

// All of a dough's products share its batches. `smallest_grams` is the least that can be mixed, and
// a dough without it is mixed only in whole batches.
pub data Dough { name: Text, batch_grams: BatchGrams, smallest_grams: BatchGrams? = none }
  where (smallest_grams else batch_grams) <= batch_grams

pub spec fn Dough.can_mix(self, grams: Int) -> Bool {
  (@smallest_grams else @batch_grams) <= grams <= @batch_grams
}

// `grams` is the dough that goes into one piece.
pub data Product { name: Text, dough: Dough, grams: PieceGrams, per_tray: PerTray }

// No name stands for two products, or for two doughs.
pub spec fn has_clear_names(products: [Product]) -> Bool {
  products.all_distinct(product => product.name) and every a in products {
    every b in products {
      if a.dough.name == b.dough.name { a.dough == b.dough }
    }
  }
}

data DoughRow { dough: Name, batch_kg: Kilograms, smallest_kg: Kilograms? }
DoughRow is csv.Csv

data ProductRow { product: Name, dough: Name, grams: PieceGrams, per_tray: PerTray }
ProductRow is csv.Csv

pub const doughs_file = "doughs.csv"
pub const products_file = "products.csv"

pub fn read(doughs_csv: Str, products_csv: Str) -> List<Product> {
  claim if succeeds { not result.is_empty() and has_clear_names(result) }

  doughs = read_doughs(doughs_csv)
  var products = Map<Text, Product>()
  for (place, row) in records.read<ProductRow>(products_file, products_csv) {
    invariant every name, product in products {
      product.name == name and doughs.get(product.dough.name) == product.dough
    }

    name = row.product
    if products.has(name) { fail place.mistake("{name} is listed twice") }
    dough = doughs.get(row.dough) else fail place.mistake("{row.dough} isn't in {doughs_file}")
    products[name] = Product { name, dough, grams: row.grams, per_tray: row.per_tray }
  }

  if products.is_empty() {
    fail records.Mistake { file: products_file, line: 1, reason: "there are no products" }
  }

  products.values()
}

fn read_doughs(text: Str) -> Map<Text, Dough> {
  claim if succeeds {
    every name, dough in result { dough.name == name }
  }

  var doughs = Map<Text, Dough>()
  for (place, row) in records.read<DoughRow>(doughs_file, text, may_lack: ["smallest_kg"]) {
    if doughs.has(row.dough) { fail place.mistake("{row.dough} is listed twice") }
    batch_grams = BatchGrams.of(row.batch_kg.units)
      else fail place.mistake("batch_kg must be above 0, and at most 10000")
    var smallest_grams: BatchGrams? = none
    if row.smallest_kg is some(smallest) {
      if not 1 <= smallest.units <= batch_grams {
        fail place.mistake("smallest_kg must be above 0, and at most batch_kg")
      }

      smallest_grams = smallest.units
    }

    doughs[row.dough] = Dough { name: row.dough, batch_grams, smallest_grams }
  }

  doughs
}
