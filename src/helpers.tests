// Values and helpers that several modules' tests share.
import time { Date }
import ./customers { Book }
import ./history { History }
import ./plan { Plan }
import ./products { Dough, Product }
import ./records { Mistake }
import ./shops { Hours, Shop }

pub fn date(text: Str) -> Date { Date.read(text) else panic("that's not a date") }

// The day that the tests bake for.
pub const friday = date("2027-01-08")

pub const white = Dough { name: "White", batch_grams: 10_000 }
pub const bun = Product { name: "Bun", dough: white, grams: 100, per_tray: 10 }
pub const loaf = Product { name: "Loaf", dough: white, grams: 900, per_tray: 4 }

// A shop that's open for ten hours from 8:00, except on Sundays and the dates in `closed_on`.
pub fn shop(name: Str, closed_on: [Date] = []) -> Shop {
  open: Hours? = Hours { opens: 8 * 60, closes: 18 * 60 }
  Shop { name, week: [open, open, open, open, open, open, none], closed_on: Set.of(closed_on) }
}

pub const sales_heading = "date,shop,product,delivered,left,sold_out\n"
pub const book_heading = "when,customer,product,quantity,shop\n"

// Returns the histories of shops with these names, from rows of sales.csv.
pub fn histories(names: [Str], rows: [Text]) -> List<History> {
  history.read(
    sales_heading + rows.join("\n"),
    names.map(name => shop(name)),
    [bun, loaf],
    friday,
  ) catch e {
    panic("{e}")
  }
}

pub const no_orders = Book {}

// A few pieces for a customer, or none.
pub type Booked = Int where 0 <= it <= 9

// Returns the order book for the Quay and the Mill, from rows of customers.csv.
pub fn book_of(rows: [Text]) -> Book {
  customers.read(
    book_heading + rows.join("\n"),
    [shop("Quay"), shop("Mill")],
    [bun, loaf],
    friday,
  ) catch e {
    panic("{e}")
  }
}

// Returns rows of sales.csv for the last few Fridays, oldest first. Each of `counts` is the end of
// a row, such as "30,4,".
pub fn fridays(shop_name: Str, product: Str, counts: [Str]) -> List<Text> {
  List.filled_by(counts.size, week => {
    day = friday.plus_days(7 * (week - counts.size)) else panic("that's a date")
    "{day},{shop_name},{product},{counts[week]}"
  })
}

// Buns look right. Loaves sell out early at the Quay, and are to go up from 3 trays to 4.
pub fn two_shop_sales() -> List<Text> {
  fridays("Quay", "Bun", ["21,1,"; 3])
    + fridays("Mill", "Bun", ["17,1,"; 3])
    + fridays("Quay", "Loaf", ["6,0,14:00"; 3])
    + fridays("Mill", "Loaf", ["6,1,"; 3])
}

// `booked` has rows of customers.csv.
pub fn two_shop_plan(booked: [Text] = []) -> Plan {
  Plan.new([bun, loaf], histories(["Quay", "Mill"], two_shop_sales()), friday, book_of(booked))
}

// Returns a row of sales.csv for the Harbour on each of these dates, ending in `counts`.
pub fn daily(
  product: Str,
  counts: Str = "12,1,",
  from: Str = "2026-11-13",
  to: Str = "2027-01-07",
) -> List<Text> {
  date(from).through(date(to)).map(day => "{day},Harbour,{product},{counts}")
}

// Returns what the owner is told about the mistake that `read` stops at, or "" if there's none.
pub fn complaint<T>(read: fn() -> T fails Mistake) -> Text {
  _ = read() catch e { return "{e}" }
  ""
}

// Returns the text on one line, with each run of spaces as one.
pub fn squeezed(text: Str) -> Text { text.words().list().join(" ") }

pub table Key | bytes: Str {
  enter       | "\r"
  left        | "\x1b[D"
  right       | "\x1b[C"
  up          | "\x1b[A"
  down        | "\x1b[B"
  tab         | "\t"
  plus        | "+"
  minus       | "-"
  usual       | "u"
  suggested   | "s"
  queue       | "1"
}

pub fn typing(keys: [Key]) -> Text { keys.map(key => key.bytes).join("") }
