// An invented bakery, to try the program on and to copy the files' layout from.
import random
import time { Date }
import ./customers
import ./history
import ./products
import ./shops

// `size` scales every product's sales.
table Branch  | title: Str    | size: F64 | opens: Int | closes: Int | opens_sundays: Bool {
  high_street | "High Street" | 1.3       | 7          | 18          | true
  station     | "Station"     | 1.1       | 6          | 18          | false
  harbour     | "Harbour"     | 0.9       | 8          | 17          | true
  old_mill    | "Old Mill"    | 0.7       | 8          | 16          | true
}

fn Branch.is_open(self, date: Date) -> Bool { @opens_sundays or date.weekday() != 7 }

// `sells` is an average shop's average day, and `habit` is how the usual order compares with it.
table Item  | title: Str         | dough: Str  | grams: Int | per_tray: Int | sells: F64 | habit: F64 {
  baguette  | "Baguette"         | "White"     | 350        | 10            | 42.0       | 1.05
  roll      | "Crusty roll"      | "White"     | 80         | 24            | 55.0       | 1.4
  country   | "Country loaf"     | "Sourdough" | 900        | 6             | 20.0       | 1.05
  seeded    | "Seeded loaf"      | "Sourdough" | 800        | 6             | 12.0       | 0.8
  croissant | "Croissant"        | "Laminated" | 85         | 12            | 48.0       | 0.85
  chocolate | "Pain au chocolat" | "Laminated" | 90         | 12            | 30.0       | 1.05
  danish    | "Apple danish"     | "Laminated" | 95         | 12            | 14.0       | 1.05
  cinnamon  | "Cinnamon bun"     | "Sweet"     | 110        | 12            | 26.0       | 1.05
  brioche   | "Brioche"          | "Sweet"     | 450        | 6             | 7.0        | 1.6
  teacake   | "Teacake"          | "Sweet"     | 90         | 12            | 15.0       | 1.05
}

const doughs_csv = """
  dough,batch_kg,smallest_kg
  White,25,5
  Sourdough,20,4
  Laminated,7.5,2.5
  Sweet,10,2

  """

// From Monday.
const weekday_trade = [0.85, 0.85, 0.9, 0.95, 1.15, 1.4, 1.1]

// Returns each file's name and text, with sales up to the day before `bake_date`.
pub fn files(bake_date: Date) -> List<(Text, Text)> {
  days = List
    .filled_by(history.weeks_read * 7, day => { bake_date.plus_days(day - history.weeks_read * 7) })
    .filter_map(date => date)
  closure = days.get(days.size - 14)
  closed_rows = closure.map(date => "{date},{Branch.harbour.title}\n") else ""
  [
    (shops.shops_file, shops_csv()),
    (shops.closed_file, "date,shop\n{closed_rows}"),
    (products.doughs_file, doughs_csv),
    (products.products_file, products_csv()),
    (history.sales_file, sales_csv(days, closure)),
    (customers.customers_file, customers_csv(bake_date)),
  ]
}

fn shops_csv() -> Text {
  var text = "shop,mon,tue,wed,thu,fri,sat,sun\n"
  for branch in Branch.all {
    hours = ",{shops.clock_text(branch.opens * 60)}-{shops.clock_text(branch.closes * 60)}"
    text.add("{branch.title}{hours.repeat(6)}")
    text.add(if branch.opens_sundays { "{hours}\n" } else { ",closed\n" })
  }

  text
}

fn products_csv() -> Text {
  var text = "product,dough,grams,per_tray\n"
  for item in Item.all {
    text.add("{item.title},{item.dough},{item.grams},{item.per_tray}\n")
  }

  text
}

// The shops that these are collected from open every day.
fn customers_csv(bake_date: Date) -> Text {
  """
    when,customer,product,quantity,shop
    mon,Corner Cafe,Baguette,10,High Street
    fri,Corner Cafe,Baguette,20,High Street
    sat,Grand Hotel,Croissant,36,
    {bake_date},Grand Hotel,Croissant,48,
    {bake_date},Grand Hotel,Seeded loaf,4,
    {bake_date},Mrs Okafor,Seeded loaf,2,Old Mill

    """
}

// `closure` is a day when the Harbour was closed.
fn sales_csv(days: [Date], closure: Date?) -> Text {
  var text = "date,shop,product,delivered,left,sold_out\n", rng = random.new(1)
  for date in days {
    for branch in Branch.all {
      if not branch.is_open(date) { continue }
      if branch is :harbour and date == closure { continue }
      for item in Item.all {
        counts =
          counts(branch, delivery(branch, item, date), random_demand(edit rng, branch, item, date))
        text.add("{date},{branch.title},{item.title},{counts}\n")
      }
    }
  }

  text
}

fn average_demand(branch: Branch, item: Item, date: Date) -> F64 {
  item.sells * branch.size * weekday_trade[date.weekday() - 1]
}

// The invented owner bakes the nearest number of whole trays, and sends out all but a piece or two.
fn delivery(branch: Branch, item: Item, date: Date) -> Int {
  asked = Branch.all.sum(other => if other.is_open(date) { request(other, item, date) } else { 0 })
  baked = (asked + item.per_tray / 2) / item.per_tray * item.per_tray
  request(branch, item, date) * baked / asked
}

fn request(branch: Branch, item: Item, date: Date) -> Int {
  // Cinnamon buns are the right number in all, but go to the wrong shops.
  skew = match (item, branch) {
    (:cinnamon, :station) => 0.7
    (:cinnamon, :old_mill) => 1.45
    else => 1.0
  }

  whole_pieces(average_demand(branch, item, date) * item.habit * skew)
}

fn random_demand(edit rng: random.Rng, branch: Branch, item: Item, date: Date) -> Int {
  whole_pieces(average_demand(branch, item, date) * (0.78 + 0.44 * rng.float()))
}

fn whole_pieces(amount: F64) -> Int { amount.round().to_int() else panic("the tables are small") }

// Returns the last three cells of a row of sales.
fn counts(branch: Branch, delivered: Int, wanted: Int) -> Text {
  if wanted < delivered { return "{delivered},{delivered - wanted}," }
  sold_out = branch.opens * 60 + (branch.closes - branch.opens) * 60 * delivered / wanted
  "{delivered},0,{shops.clock_text(sold_out / 5 * 5)}"
}
