// What each shop was sent and what it sold, on the recent days when it was open.
import csv
import time { Date }
import ./products { Product }
import ./records { Name, Place }
import ./shops { Hours, Minute, Shop, is_closed }

// Older records say little about tomorrow.
pub const weeks_read = 8

pub type Counted = Int where 0 <= it <= 100_000

pub type Ending = lasted(left: Counted) | sold_out(at: Minute)

// One product's day in one shop.
pub data Sales { sold: Counted, ending: Ending }

pub fn Sales.delivered(self) -> Size {
  match @ending {
    :lasted(left) => @sold + left
    :sold_out(_) => @sold
  }
}

// `sales` has only the products that were delivered, by name.
pub data Day { date: Date, hours: Hours, sales: Map<Text, Sales> }

// A shop that sold nothing at all can't have opened, whatever its hours say.
fn Day.has_trade(self) -> Bool { @sales.any((_, sales) => sales.sold > 0) }

pub type History { pub readonly shop: Shop, pub readonly days: List<Day> }
  // No closed day is ever part of a history, which is all that a forecast is made from.
  claim every day in @days { not @shop.closed_on.has(day.date) }
  claim every day in @days { @shop.week[day.date.weekday() - 1] == day.hours }
  claim every day in @days {
    any _, sales in day.sales { sales.sold > 0 }
  }
  // The days are in order, oldest first, and none is counted twice.
  claim every later in 0..@days.size {
    every earlier in 0..later { @days[earlier].date < @days[later].date }
  }

data Row {
  date: Date,
  shop: Name,
  product: Name,
  delivered: Counted,
  left: Counted,
  sold_out: Text,
}

Row is csv.Csv

pub const sales_file = "sales.csv"

// Returns each shop's history for the weeks before `bake_date`.
pub fn read(sales_csv: Str, shops: [Shop], products: [Product], bake_date: Date) -> List<History> {
  claim if succeeds { identical(result.map(history => history.shop), shops) }

  // Each history has what its own shop's recent rows say, no more and no less.
  claim if succeeds and records.read<Row>(sales_file, sales_csv) returns rows {
    every history in result {
      is_history_of(history, recent_rows(rows, history.shop.name, bake_date))
    }
  }

  rows = records.read<Row>(sales_file, sales_csv)
  recent = rows.filter(((_, row)) => 1 <= time.days_between(row.date, bake_date) <= weeks_read * 7)
  names = Set.of(shops.map(shop => shop.name))
  for (place, row) in recent {
    if not names.has(row.shop) { fail place.mistake("{row.shop} isn't in shops.csv") }
  }

  known = Set.of(products.map(product => product.name))
  var histories = List<History>()
  for at, shop in shops {
    invariant identical(histories.map(history => history.shop), shops[..at])

    own = recent.filter(((_, row)) => row.shop == shop.name)
    histories.push(History.of(shop, own, known))
  }

  histories
}

fn History.of(shop: Shop, rows: [(Place, Row)], known: Set<Text>) -> History {
  claim if succeeds { identical(result.shop, shop) and is_history_of(result, rows) }

  var days = List<Day>()
  by_date = rows.group_by(((_, row)) => row.date)
  dates = by_date.keys().sorted()
  for at, date in dates {
    invariant has_only_rows(days, rows)
    invariant every day in days { has_every_delivery(day, rows) }
    invariant every day in days {
      every next in at..dates.size { day.date < dates[next] }
    }

    invariant every (_, row) in rows {
      if dates[..at].has(row.date) and not is_closed(shop, row.date) and row.delivered > row.left {
        any day in days { day.date == row.date }
      }
    }

    hours = shop.hours_on(date) else continue
    day = Day { date, hours, sales: read_day(by_date[date], hours, known) }
    prove has_every_delivery(day, rows)
    prove every (_, row) in rows {
      if row.date == date and row.delivered > row.left { day.sales[row.product].sold > 0 }
    }

    prove if not day.has_trade() {
      every (_, row) in rows {
        if row.date == date { row.delivered <= row.left }
      }
    }

    if day.has_trade() { days.push(day) }
  }

  History { shop, days }
}

fn read_day(rows: [(Place, Row)], hours: Hours, known: Set<Text>) -> Map<Text, Sales> {
  claim if succeeds {
    every product, sales in result {
      any (_, row) in rows { row.product == product and says(row, hours, sales) }
    }
  }

  claim if succeeds {
    every (_, row) in rows {
      if row.delivered > 0 {
        result.get(row.product) is some(sales) and says(row, hours, sales)
      }
    }
  }

  var seen = Set<Text>(), sales = Map<Text, Sales>()
  for (place, row) in rows {
    if not known.has(row.product) { fail place.mistake("{row.product} isn't in products.csv") }
    if seen.has(row.product) {
      fail place.mistake("{row.product} is listed twice for {row.shop} on {row.date}")
    }

    seen.add(row.product)
    counted = read_sales(place, row, hours)
    if row.delivered > 0 { sales[row.product] = counted }
  }

  sales
}

fn read_sales(place: Place, row: Row, hours: Hours) -> Sales {
  claim if succeeds {
    result.sold == row.delivered - row.left and result.delivered() == row.delivered
  }

  claim if succeeds and row.delivered > 0 { says(row, hours, result) }

  if row.left > row.delivered { fail place.mistake("more is left than was delivered") }
  sold = row.delivered - row.left
  if row.sold_out.is_empty() {
    // With nothing left and no time noted, the last piece is taken to have gone at closing.
    return Sales {
      sold,
      ending: if row.left > 0 { :lasted(row.left) } else { :sold_out(hours.closes) },
    }
  }

  at = shops.parse_minute(row.sold_out)
    else fail place.mistake("sold_out must be a time like 14:30")
  if row.left > 0 { fail place.mistake("it sold out, but some is left") }
  if at < hours.opens {
    fail place.mistake("it sold out before opening (use the 24-hour clock)")
  }

  Sales { sold, ending: :sold_out(at) }
}

// The rest is what the claims mean by a history that agrees with its rows.

// The rows for one shop from the eight weeks before the bake.
spec fn recent_rows(rows: [(Place, Row)], shop: Str, bake_date: Date) -> [(Place, Row)] {
  rows
    .filter(((_, row)) => 1 <= time.days_between(row.date, bake_date) <= 56)
    .filter(((_, row)) => row.shop == shop)
}

spec fn is_history_of(history: History, rows: [(Place, Row)]) -> Bool {
  opaque
  has_only_rows(history.days, rows) and has_every_open_day(history.days, history.shop, rows)
}

// Every figure comes from a row for that date and product.
spec fn has_only_rows(days: [Day], rows: [(Place, Row)]) -> Bool {
  every day in days {
    every product, sales in day.sales {
      any (_, row) in rows {
        row.date == day.date and row.product == product and says(row, day.hours, sales)
      }
    }
  }
}

// If the shop was open and sold anything, the day is there, with everything that was delivered.
spec fn has_every_open_day(days: [Day], shop: Shop, rows: [(Place, Row)]) -> Bool {
  every (_, row) in rows {
    if not is_closed(shop, row.date) and row.delivered > row.left {
      any day in days { day.date == row.date and has_every_delivery(day, rows) }
    }
  }
}

spec fn has_every_delivery(day: Day, rows: [(Place, Row)]) -> Bool {
  every (_, row) in rows {
    if row.date == day.date and row.delivered > 0 {
      day.sales.get(row.product) is some(sales) and says(row, day.hours, sales)
    }
  }
}

// Whether this row records a delivery that ended in these sales.
spec fn says(row: Row, hours: Hours, sales: Sales) -> Bool {
  row.delivered > 0 and sales.sold == row.delivered - row.left and match sales.ending {
    :lasted(left) => left == row.left and left > 0
    :sold_out(at) => row.left == 0
      and if row.sold_out.is_empty() {
        at == hours.closes
      } else {
        shops.parse_minute(row.sold_out) == at
      }
  }
}
