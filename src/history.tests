import ./helpers { bun, complaint, date, friday, loaf, sales_heading, shop }

// The Quay is closed on Sundays, and was closed on Christmas Day.
fn quay_days(rows: [Text]) -> List<Day> {
  quay = shop("Quay", closed_on: [date("2026-12-25")])
  read(sales_heading + rows.join("\n"), [quay], [bun, loaf], friday)[0].days
}

fn dates(rows: [Text]) -> List<Text> { quay_days(rows).map(day => "{day.date}") }

fn sales(cells: Str) -> Sales { quay_days(["2027-01-07,Quay,Bun,{cells}"])[0].sales["Bun"] }

test "a row says what was sold, and whether the stock lasted" {
  expect sales("30,4,") == Sales { sold: 26, ending: :lasted(4) }
  expect sales("30,0,14:30") == Sales { sold: 30, ending: :sold_out(14 * 60 + 30) }
  expect sales("30,0,") == Sales { sold: 30, ending: :sold_out(18 * 60) }
}

test "the eight weeks before the bake are read, and put in order" {
  days = ["2027-01-08", "2027-01-07", "9999-12-31", "2026-11-12", "2026-11-13", "2026-12-01"]
  expect dates(days.map(day => "{day},Quay,Bun,9,1,")) == ["2026-11-13", "2026-12-01", "2027-01-07"]
}

test "closed days are left out, whatever was written for them" {
  expect dates(["{each("2026-12-25", "2027-01-03")},Quay,Bun,{each("30,4,", "3,40,1:00")}"]) == []
}

test "a day when nothing at all was sold counts as closed" {
  expect dates(["2027-01-07,Quay,Bun,30,30,", "2027-01-07,Quay,Loaf,0,0,"]) == []
  expect dates(["2027-01-07,Quay,Bun,30,30,", "2027-01-07,Quay,Loaf,4,3,"]) == ["2027-01-07"]
}

test "a product that wasn't delivered didn't sell out" {
  days = quay_days(["2027-01-07,Quay,Bun,30,4,", "2027-01-07,Quay,Loaf,0,0,"])
  expect days[0].sales.keys() == ["Bun"]
}

test "old rows may name shops and products that have gone" {
  expect complaint(() => quay_days(["2020-01-07,Pier,Scone,30,4,"])) == ""
}

test "mistakes are refused" {
  expect complaint(() => quay_days(["2027-01-07,Key,Bun,3,1,"]))
    == "sales.csv, line 2: Key isn't in shops.csv"
  expect complaint(() => quay_days(["2027-01-07,Quay,Bap,3,1,"]))
    == "sales.csv, line 2: Bap isn't in products.csv"
  expect complaint(() => quay_days(["2027-01-07,Quay,Bun,3,4,"]))
    == "sales.csv, line 2: more is left than was delivered"
  expect complaint(() => quay_days(["2027-01-07,Quay,Bun,3,-1,"]))
    == "sales.csv, line 2: left must be 0 to 100000"
  expect complaint(() => quay_days(["2027-01-07,Quay,Bun,3,1,12:00"]))
    == "sales.csv, line 2: it sold out, but some is left"
  expect complaint(() => quay_days(["2027-01-07,Quay,Bun,3,0,noon"]))
    == "sales.csv, line 2: sold_out must be a time like 14:30"
  expect complaint(() => quay_days(["2027-01-07,Quay,Bun,3,0,2:30"]))
    == "sales.csv, line 2: it sold out before opening (use the 24-hour clock)"
  expect complaint(() => quay_days(["2027-01-07,Quay,Bun,0,0,", "2027-01-07,Quay,Bun,3,1,"]))
    == "sales.csv, line 3: Bun is listed twice for Quay on 2027-01-07"
}
