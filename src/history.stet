// What each shop was sent and what it sold, on the recent days when it was open.
import csv
import time { Date }
import ./products { Product }
import ./records { Name, Place }
import ./shops { Hours, Minute, Shop }

// Older records say little about tomorrow.
pub const weeks_read = 8

pub type Counted = Int where 0 <= it <= 100_000

pub type Ending = lasted(left: Counted) | sold_out(at: Minute)

// One product's day in one shop.
pub data Sales { sold: Counted, ending: Ending }

pub fn Sales.delivered(self) -> Size {
  match @ending {
    :lasted(left) => @sold + left
    :sold_out(_) => @sold
  }
}

// `sales` has only the products that were delivered, by name.
pub data Day { date: Date, hours: Hours, sales: Map<Text, Sales> }

// A shop that sold nothing at all can't have opened, whatever its hours say.
fn Day.has_trade(self) -> Bool { @sales.any((_, sales) => sales.sold > 0) }

// The days are in order, oldest first.
pub type History { pub readonly shop: Shop, pub readonly days: List<Day> }
  // No closed day is ever part of a history, which is all that a forecast is made from.
  claim every day in @days { not @shop.closed_on.has(day.date) }
  claim every day in @days { @shop.week[day.date.weekday() - 1] == day.hours }
  claim every day in @days {
    any _, sales in day.sales { sales.sold > 0 }
  }

data Row {
  date: Date,
  shop: Name,
  product: Name,
  delivered: Counted,
  left: Counted,
  sold_out: Text,
}

Row is csv.Csv

pub const sales_file = "sales.csv"

// Returns each shop's history for the weeks before `bake_date`.
pub fn read(sales_csv: Str, shops: [Shop], products: [Product], bake_date: Date) -> List<History> {
  var rows_by_shop = Map.of(shops, shop => (shop.name, List<(Place, Row)>()))
  for (place, row) in records.read<Row>(sales_file, sales_csv) {
    if not (1 <= time.days_between(row.date, bake_date) <= weeks_read * 7) { continue }
    edit rows = rows_by_shop.get(row.shop) else fail place.mistake("{row.shop} isn't in shops.csv")
    rows.push((place, row))
  }

  known = Set.of(products.map(product => product.name))
  shops.map(shop => History.of(shop, rows_by_shop[shop.name], known))
}

fn History.of(shop: Shop, rows: [(Place, Row)], known: Set<Text>) -> History {
  var days = List<Day>()
  by_date = rows.sorted_by(((_, row)) => row.date).group_by(((_, row)) => row.date)
  for date, rows_of_day in by_date {
    hours = shop.hours_on(date) else continue
    day = Day { date, hours, sales: read_day(rows_of_day, hours, known) }
    if day.has_trade() { days.push(day) }
  }

  History { shop, days }
}

fn read_day(rows: [(Place, Row)], hours: Hours, known: Set<Text>) -> Map<Text, Sales> {
  var seen = Set<Text>(), sales = Map<Text, Sales>()
  for (place, row) in rows {
    if not known.has(row.product) { fail place.mistake("{row.product} isn't in products.csv") }
    if seen.has(row.product) {
      fail place.mistake("{row.product} is listed twice for {row.shop} on {row.date}")
    }

    seen.add(row.product)
    counted = read_sales(place, row, hours)
    if row.delivered > 0 { sales[row.product] = counted }
  }

  sales
}

fn read_sales(place: Place, row: Row, hours: Hours) -> Sales {
  claim if succeeds { result.sold == row.delivered - row.left }

  if row.left > row.delivered { fail place.mistake("more is left than was delivered") }
  sold = row.delivered - row.left
  if row.sold_out.is_empty() {
    // With nothing left and no time noted, the last piece is taken to have gone at closing.
    return Sales {
      sold,
      ending: if row.left > 0 { :lasted(row.left) } else { :sold_out(hours.closes) },
    }
  }

  at = shops.parse_minute(row.sold_out)
    else fail place.mistake("sold_out must be a time like 14:30")
  if row.left > 0 { fail place.mistake("it sold out, but some is left") }
  if at < hours.opens {
    fail place.mistake("it sold out before opening (use the 24-hour clock)")
  }

  Sales { sold, ending: :sold_out(at) }
}
