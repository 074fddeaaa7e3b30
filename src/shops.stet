// The shops, and when each is open.
import csv
import time { Date }
import ./records { Name }

// A time of day, in minutes after midnight.
pub type Minute = Int where 0 <= it <= 24 * 60

pub data Hours { opens: Minute, closes: Minute } where opens < closes

pub data Shop {
  name: Text,
  week: [Hours?; 7],  // from Monday
  closed_on: Set<Date> = Set(),
}

pub spec fn is_closed(shop: Shop, date: Date) -> Bool {
  shop.closed_on.has(date) or shop.week[date.weekday() - 1] is none
}

pub spec fn open_names(shops: [Shop], date: Date) -> [Text] {
  shops.filter(shop => not is_closed(shop, date)).map(shop => shop.name)
}

// Returns none if the shop is closed that day.
pub fn Shop.hours_on(self, date: Date) -> Hours? {
  claim (result is none) == is_closed(self, date)

  if @closed_on.has(date) { none } else { @week[date.weekday() - 1] }
}

// Reads a time on the 24-hour clock, such as 7:30 or 18:00. Spreadsheets add seconds, which are
// dropped.
pub fn parse_minute(text: Str) -> Minute? {
  if text is "24:00" | "24:00:00" { return 24 * 60 }
  padded: Text = if text.find(':') == 1 { "0{text}" } else { text }
  clock = try time.TimeOfDay.parse(padded)
  clock.hour * 60 + clock.minute
}

pub fn clock_text(minute: Minute) -> Text {
  "{(minute / 60).zero_pad(2)}:{(minute % 60).zero_pad(2)}"
}

fn parse_hours(text: Str) -> Hours? {
  (from, until) = text.cut('-')
  opens = try parse_minute(from.trim())
  closes = try parse_minute((try until).trim())
  if opens < closes { Hours { opens, closes } } else { none }
}

data ShopRow {
  shop: Name,
  mon: Text,
  tue: Text,
  wed: Text,
  thu: Text,
  fri: Text,
  sat: Text,
  sun: Text,
}

ShopRow is csv.Csv

data ClosedRow { date: Date, shop: Name }
ClosedRow is csv.Csv

pub const shops_file = "shops.csv"
pub const closed_file = "closed.csv"

// `closed_csv` lists holidays and other closures, if there is such a file.
pub fn read(shops_csv: Str, closed_csv: Str?) -> List<Shop> {
  claim if succeeds { result.all_distinct(shop => shop.name) }

  var shops = Map<Text, Shop>()
  for (place, row) in records.read<ShopRow>(shops_file, shops_csv) {
    invariant every name, shop in shops { shop.name == name }

    if shops.has(row.shop) { fail place.mistake("{row.shop} is listed twice") }
    shops[row.shop] = Shop { name: row.shop, week: read_week(place, row) }
  }

  if shops.is_empty() {
    fail records.Mistake { file: shops_file, line: 1, reason: "there are no shops" }
  }

  if closed_csv is some(text) {
    for (place, row) in records.read<ClosedRow>(closed_file, text) {
      invariant every name, shop in shops { shop.name == name }

      edit shop = shops.get(row.shop) else fail place.mistake("{row.shop} isn't in {shops_file}")
      shop.closed_on.add(row.date)
    }
  }

  shops.values()
}

fn read_week(place: records.Place, row: ShopRow) -> [Hours?; 7] {
  var week: [Hours?; 7] = [none; 7]
  for day, cell in [row.mon, row.tue, row.wed, row.thu, row.fri, row.sat, row.sun] {
    if cell.is_empty() or cell.equals_no_case_ascii("closed") { continue }
    hours = parse_hours(cell)
      else fail place.mistake("hours must be like 07:00-18:00, within one day, or closed")
    week[day] = hours
  }

  week
}
