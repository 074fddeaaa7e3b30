// The order book: what each customer is due from one bake, and where they collect it.
import csv
import time { Date }
import unicode
import ./history { Counted }
import ./products { Product, products_file }
import ./records { Name, Place }
import ./shops { Shop, open_names, shops_file }

// What one customer collects from one place. `shop` is none for the bakehouse, and `pieces` has
// only the products that are due, by name.
pub data Pickup { customer: Text, shop: Text?, pieces: Map<Text, Counted> }

pub fn Pickup.place(self) -> Text { @shop else "the bakehouse" }

pub fn Pickup.quantity(self, product: Str) -> Size {
  claim result == if @pieces.has(product) { @pieces[product] } else { 0 }

  @pieces.get(product) else 0
}

pub data Book {
  pickups: List<Pickup> = [],  // in the order that they're printed
  // The products that have a standing order above nothing, on any weekday.
  wholesale: Set<Text> = Set(),
}

pub fn Book.has_orders(self) -> Bool { not @pickups.is_empty() }

pub fn Book.total(self, product: Str) -> Size {
  claim result == @pieces_due(product)

  @pickups.sum(pickup => pickup.quantity(product))
}

pub spec fn Book.pieces_due(self, product: Str) -> Int {
  @pickups.sum(pickup => pickup.quantity(product))
}

type Weekday = mon | tue | wed | thu | fri | sat | sun
type When = dated(Date) | standing(Weekday)

fn When.includes(self, day: Date) -> Bool {
  match self {
    :dated(date) => date == day
    :standing(weekday) => Int(weekday) + 1 == day.weekday()
  }
}

When is Shown {
  fn text(self) -> Text {
    match self {
      :dated(date) => "{date}"
      :standing(weekday) => weekday.name
    }
  }
}

When is FromText {
  misfit = "must be a date like 2027-01-08, or mon to sun"

  fn read(text: Str) -> When? {
    if Date.read(text) is some(date) { return :dated(date) }
    :standing(try Weekday.from_name(text.lower_ascii()))
  }
}

data Row { when: When, customer: Name, product: Name, quantity: Counted, shop: Name? }
Row is csv.Csv

fn Row.key(self) -> (When, Text, Text) { (@when, @customer, @product) }

pub const customers_file = "customers.csv"

pub fn read(customers_csv: Str, shops: [Shop], products: [Product], bake_date: Date) -> Book {
  // The lists have every row that's due, and nothing else.
  claim if succeeds and records.read<Row>(customers_file, customers_csv) returns rows {
    lists_exactly(result.pickups, rows.filter(((_, row)) => is_due(row, rows, bake_date)))
  }

  // No customer has lists under two spellings.
  claim if succeeds {
    every first in result.pickups {
      every second in result.pickups { not are_twins(first.customer, second.customer) }
    }
  }

  // No customer is sent to a closed shop.
  claim if succeeds {
    every pickup in result.pickups {
      if pickup.shop is some(name) { open_names(shops, bake_date).has(name) }
    }
  }

  rows = records.read<Row>(customers_file, customers_csv)
  check_rows(rows, shops, products, bake_date)
  check_spellings(rows, bake_date)
  due = due_rows(rows, bake_date)
  check_open(due, shops, bake_date)
  standing = rows.filter(((_, row)) => row.when is :standing(_) and row.quantity > 0)
  Book {
    pickups: sorted_pickups(due, rows, shops),
    wholesale: Set.of(standing.map(((_, row)) => Text(row.product))),
  }
}

// Rows dated before the bake need only be well formed.
fn check_rows(rows: [(Place, Row)], shops: [Shop], products: [Product], bake_date: Date) {
  claim if succeeds { has_no_repeats(rows, bake_date) }

  known = Set.of(products.map(product => product.name))
  var seen = Set<(When, Text, Text)>()
  for at, (place, row) in rows {
    invariant every (_, done) in rows[..at] { is_past(done, bake_date) or seen.has(done.key()) }

    if row.when is :dated(date) and date < bake_date { continue }
    if not known.has(row.product) { fail place.mistake("{row.product} isn't in {products_file}") }
    if row.shop is some(name) and not shops.any(shop => shop.name == name) {
      fail place.mistake("{name} isn't in {shops_file}")
    }

    if seen.has(row.key()) {
      fail place.mistake("{row.product} is listed twice for {row.customer} on {row.when}")
    }

    seen.add(row.key())
  }
}

// Rows are matched by their exact names, so a slip in one would cancel nothing, or add an order.
fn check_spellings(rows: [(Place, Row)], bake_date: Date) {
  claim if succeeds {
    every (_, first) in rows {
      every (_, second) in rows {
        if first.when.includes(bake_date) and second.when.includes(bake_date) {
          not are_twins(first.customer, second.customer)
        }
      }
    }
  }

  var spellings = Map<Text, (Text, Int)>()
  for at, (place, row) in rows {
    invariant every (_, done) in rows[..at] {
      if done.when.includes(bake_date) {
        spellings.get(name_key(done.customer)) is some((name, _)) and name == done.customer
      }
    }

    if not row.when.includes(bake_date) { continue }
    (name, line) = spellings.get_or_insert(name_key(row.customer), (row.customer, place.line))
    if name != row.customer {
      fail place.mistake(
        "\"{row.customer}\" differs from \"{name}\" on line {line} only in capitals, spaces or how "
          + "an accent was typed, so copy one name over the other"
      )
    }
  }
}

// What's left of a name without its capitals, its spacing and the way its accents are encoded.
fn name_key(name: Str) -> Text { unicode.name_key(unicode.words(name).join(" ")) }

// A dated row replaces that customer's standing order for the product, even if it's for nothing.
fn due_rows(rows: [(Place, Row)], bake_date: Date) -> List<(Place, Row)> {
  proved require has_no_repeats(rows, bake_date)
  claim identical(result, rows.filter(((_, row)) => is_due(row, rows, bake_date)))
  claim result.all_distinct(((_, row)) => (row.customer, row.product))

  dated = rows.filter(((_, row)) => row.when == :dated(bake_date))
  replaced = Set.of(dated.map(((_, row)) => (row.customer, row.product)))
  prove every (_, row) in rows {
    replaced.has((row.customer, row.product)) == is_replaced(row, rows, bake_date)
  }

  rows.filter(
    ((_, row)) => row.quantity > 0
      and row.when.includes(bake_date)
      and (row.when is :dated(_) or not replaced.has((row.customer, row.product)))
  )
}

fn check_open(due: [(Place, Row)], shops: [Shop], bake_date: Date) {
  claim if succeeds {
    every (_, row) in due {
      if row.shop is some(name) { open_names(shops, bake_date).has(name) }
    }
  }

  for (place, row) in due {
    if row.shop is some(name) and shops[position(name, shops)].hours_on(bake_date) is none {
      fail place.mistake("{name} is closed on {bake_date}, so move or cancel this order")
    }
  }
}

// They go by place, and then by the customer's first row in the whole book.
fn sorted_pickups(due: [(Place, Row)], all_rows: [(Place, Row)], shops: [Shop]) -> List<Pickup> {
  proved require due.all_distinct(((_, row)) => (row.customer, row.product))
  claim lists_exactly(result, due)

  var first_lines = Map<Text, Int>()
  for (place, row) in reverse all_rows { first_lines[row.customer] = place.line }
  pickups_of(due).sorted_by(pickup => (position(pickup.shop, shops), first_lines[pickup.customer]))
}

fn pickups_of(due: [(Place, Row)]) -> List<Pickup> {
  proved require due.all_distinct(((_, row)) => (row.customer, row.product))
  claim lists_exactly(result, due)

  var pickups = Map<(Text, Text?), Pickup>()
  for at, (_, row) in due {
    invariant every key, pickup in pickups {
      key == (pickup.customer, pickup.shop) and has_only_rows(pickup, due)
    }

    invariant every (_, done) in due[..at] {
      pickups.get((done.customer, done.shop)) is some(pickup) and has_row(pickup, done)
    }

    (customer, shop): (Text, Text?) = (row.customer, row.shop)
    edit pickup = pickups.get_or_insert((customer, shop), Pickup { customer, shop, pieces: Map() })
    pickup.pieces[row.product] = row.quantity
  }

  pickups.values()
}

// The bakehouse comes after all the shops.
fn position(shop: Str?, shops: [Shop]) -> Size {
  name = shop else return shops.size
  shops.find_where(each => each.name == name) else panic("the rows' shops have been checked")
}

// The rest is what the claims mean by giving every customer what's due.

spec fn is_due(row: Row, rows: [(Place, Row)], bake_date: Date) -> Bool {
  is_standing = row.when is :standing(weekday) and Int(weekday) + 1 == bake_date.weekday()
  row.quantity > 0
    and (row.when == :dated(bake_date) or (is_standing and not is_replaced(row, rows, bake_date)))
}

spec fn is_replaced(row: Row, rows: [(Place, Row)], bake_date: Date) -> Bool {
  any (_, other) in rows {
    other.when == :dated(bake_date)
      and other.customer == row.customer
      and other.product == row.product
  }
}

spec fn are_twins(a: Text, b: Text) -> Bool { a != b and name_key(a) == name_key(b) }

spec fn is_past(row: Row, bake_date: Date) -> Bool { row.when is :dated(date) and date < bake_date }

spec fn has_no_repeats(rows: [(Place, Row)], bake_date: Date) -> Bool {
  every later in 0..rows.size {
    every earlier in 0..later {
      is_past(rows[later].1, bake_date) or rows[earlier].1.key() != rows[later].1.key()
    }
  }
}

// Each customer and place has one list, with just the products and quantities of its rows.
spec fn lists_exactly(pickups: [Pickup], due: [(Place, Row)]) -> Bool {
  pickups.all_distinct(pickup => (pickup.customer, pickup.shop))
    and (every (_, row) in due {
      any pickup in pickups { has_row(pickup, row) }
    })
    and every pickup in pickups { has_only_rows(pickup, due) }
}

spec fn has_only_rows(pickup: Pickup, due: [(Place, Row)]) -> Bool {
  (any (_, row) in due { has_row(pickup, row) }) and every product, _ in pickup.pieces {
    any (_, row) in due { row.product == product and has_row(pickup, row) }
  }
}

spec fn has_row(pickup: Pickup, row: Row) -> Bool {
  pickup.customer == row.customer
    and pickup.shop == row.shop
    and pickup.pieces.get(row.product) == row.quantity
}
