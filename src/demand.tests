import ./helpers { friday }

const ten_hours = Hours { opens: 8 * 60, closes: 18 * 60 }
const six_an_hour = Pace { sold: 60, minutes: 600 }

fn wanted(sold: history.Counted, sold_out_hour: Int, pace: Pace?) -> Size {
  sales = Sales { sold, ending: :sold_out(sold_out_hour * 60) }
  Demand.estimate(friday, ten_hours, sales, pace).wanted
}

fn day(closes_hour: Int, sales: Sales) -> Day {
  hours = Hours { opens: 8 * 60, closes: closes_hour * 60 }
  Day { date: friday, hours, sales: Map.of_pairs([("Bun", sales)]) }
}

test "the pace comes only from days when the stock lasted" {
  long = day(18, Sales { sold: 50, ending: :lasted(3) })
  short = day(12, Sales { sold: 30, ending: :lasted(1) })
  empty = day(18, Sales { sold: 90, ending: :sold_out(600) })
  expect pace_of([long, empty, short], "Bun") == Pace { sold: 80, minutes: 14 * 60 }
  expect pace_of([empty], "Bun") is none
  expect pace_of([long], "Loaf") is none
}

test "the hours with an empty shelf are filled at that pace" {
  expect wanted(50, 15, six_an_hour) == 68
  expect wanted(50, 8, six_an_hour) == 110
  expect wanted(50, each(18, 19), six_an_hour) == 50
}

test "a slow pace doesn't pull a busy day below what it sold" {
  expect wanted(500, 17, six_an_hour) == 556
  expect wanted(500, 9, Pace { sold: 0, minutes: 600 }) == 1000
}

test "a pace is used only if a whole day of it is at least half of what was sold, unrounded" {
  expect wanted(120, 16, six_an_hour) == 132
  expect wanted(121, 16, six_an_hour) == 151
  expect wanted(120, 16, Pace { sold: 599, minutes: 6000 }) == 150
}

test "missed sales are rounded to the nearest piece" {
  expect wanted(10, 17, Pace { sold: 14, minutes: 600 }) == 11
  expect wanted(10, 17, Pace { sold: 15, minutes: 600 }) == 12
}

test "a product that never lasts goes by its own pace, up to double" {
  expect wanted(40, 16, none) == 50
  expect wanted(40, each(8, 9, 13), none) == 80
}

test "selling out earlier never shows less demand" (sold: history.Counted, pace_sold: u16?) {
  pace = pace_sold.map(count => Pace { sold: count, minutes: 600 })
  for hour in 8..24 {
    expect wanted(sold, hour, pace) >= wanted(sold, hour + 1, pace)
  }
}
