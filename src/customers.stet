// The order book: what each customer is due from one bake, and where they collect it.
import csv
import time { Date }
import ./history { Counted }
import ./products { Product, products_file }
import ./records { Name, Place }
import ./shops { Shop, shops_file }

// What one customer collects from one place. `shop` is none for the bakehouse, and `pieces` has
// only the products that are due, by name.
pub data Pickup { customer: Text, shop: Text?, pieces: Map<Text, Counted> }

pub fn Pickup.place(self) -> Text { @shop else "the bakehouse" }

pub fn Pickup.quantity(self, product: Str) -> Size { @pieces.get(product) else 0 }

pub data Book {
  pickups: List<Pickup> = [],  // in the order that they're printed
  // The products that have a standing order above nothing, on any weekday.
  wholesale: Set<Text> = Set(),
}

pub fn Book.has_orders(self) -> Bool { not @pickups.is_empty() }

pub fn Book.total(self, product: Str) -> Size {
  claim result == @pieces_due(product)

  @pickups.sum(pickup => pickup.quantity(product))
}

pub spec fn Book.pieces_due(self, product: Str) -> Int {
  @pickups.sum(pickup => pickup.quantity(product))
}

type Weekday = mon | tue | wed | thu | fri | sat | sun
type When = dated(Date) | standing(Weekday)

When is Shown {
  fn text(self) -> Text {
    match self {
      :dated(date) => "{date}"
      :standing(weekday) => weekday.name
    }
  }
}

When is FromText {
  misfit = "must be a date like 2027-01-08, or mon to sun"

  fn read(text: Str) -> When? {
    if Date.read(text) is some(date) { return :dated(date) }
    :standing(try Weekday.from_name(text.lower_ascii()))
  }
}

data Row { when: When, customer: Name, product: Name, quantity: Counted, shop: Name? }
Row is csv.Csv

pub const customers_file = "customers.csv"

pub fn read(customers_csv: Str, shops: [Shop], products: [Product], bake_date: Date) -> Book {
  rows = records.read<Row>(customers_file, customers_csv)
  current = rows.filter(((_, row)) => not (row.when is :dated(date) and date < bake_date))
  check_rows(current, shops, products)
  due = due_rows(current, bake_date)
  for (place, row) in due {
    if row.shop is some(name) and shops[position(name, shops)].hours_on(bake_date) is none {
      fail place.mistake("{name} is closed on {bake_date}, so move or cancel this order")
    }
  }

  var first_lines = Map<Text, Int>()
  for (place, row) in reverse rows { first_lines[row.customer] = place.line }

  standing = current.filter(((_, row)) => row.when is :standing(_) and row.quantity > 0)
  Book {
    pickups: pickups_of(due)
      .sorted_by(pickup => (position(pickup.shop, shops), first_lines[pickup.customer])),
    wholesale: Set.of(standing.map(((_, row)) => Text(row.product))),
  }
}

fn check_rows(rows: [(Place, Row)], shops: [Shop], products: [Product]) {
  known = Set.of(products.map(product => product.name))
  var seen = Set<(When, Text, Text)>()
  for (place, row) in rows {
    if not known.has(row.product) { fail place.mistake("{row.product} isn't in {products_file}") }
    if row.shop is some(name) and not shops.any(shop => shop.name == name) {
      fail place.mistake("{name} isn't in {shops_file}")
    }

    key: (When, Text, Text) = (row.when, row.customer, row.product)
    if seen.has(key) {
      fail place.mistake("{row.product} is listed twice for {row.customer} on {row.when}")
    }

    seen.add(key)
  }
}

// A dated row replaces that customer's standing order for the product, even if it's for nothing.
fn due_rows(rows: [(Place, Row)], bake_date: Date) -> List<(Place, Row)> {
  dated = rows.filter(((_, row)) => row.when == :dated(bake_date))
  replaced = Set.of(dated.map(((_, row)) => (row.customer, row.product)))
  rows.filter(
    ((_, row)) => row.quantity > 0 and match row.when {
      :dated(date) => date == bake_date
      :standing(weekday) =>
        Int(weekday) + 1 == bake_date.weekday() and not replaced.has((row.customer, row.product))
    }
  )
}

fn pickups_of(due: [(Place, Row)]) -> List<Pickup> {
  var pickups = Map<(Text, Text?), Pickup>()
  for (_, row) in due {
    (customer, shop): (Text, Text?) = (row.customer, row.shop)
    edit pickup = pickups.get_or_insert((customer, shop), Pickup { customer, shop, pieces: Map() })
    pickup.pieces[row.product] = row.quantity
  }

  pickups.values()
}

// The bakehouse comes after all the shops.
fn position(shop: Str?, shops: [Shop]) -> Size {
  name = shop else return shops.size
  shops.find_where(each => each.name == name) else panic("the rows' shops have been checked")
}
