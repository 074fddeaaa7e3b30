// The clock: which bake opens, and what becomes of a day that has been baked.
import tasks
import zone
import ../bakeries { harbour, two_shops }
import ../helpers { daily, typing }
import ../main {
  Keys, Slips, evening, make, replace_in_records, saved_sheets, sheets_file, utc_ms, write_bakery,
}
import ../wording

with main

test "without --date, it's for tomorrow where the bakery is" {
  write_bakery(two_shops())
  Env.arguments = ["shop"]
  (zone_rule, local_day) =
    each(("UTC0", "Friday 7 January 2028"), ("JST-9", "Saturday 8 January 2028"))
  Env.vars["TZ"] = zone_rule
  _ = tasks.sleep(helpers.friday.start_of_day() + 24h * 364 - 4h - Clock.now())
  _ = evening("")
  expect Stdout.out.contains("Bake for {local_day}")
}

test "the evening lasts until 04:00, and its sheets can be changed all through it" {
  write_bakery(two_shops())
  Env.arguments = ["shop"]
  _ = evening("\r")
  for moment in ["2027-01-07T23:59", "2027-01-08T00:00", "2027-01-08T03:59"] {
    Clock.ms = utc_ms(moment)
    expect evening("1+\r").ends_with("The sheets have changed. Print orders/2027-01-08.txt again.")
  }

  Clock.ms = utc_ms("2027-01-08T04:00")
  _ = evening("")
  expect Stdout.out.contains("Bake for Saturday 9 January 2027")
}

test "--date wins in the small hours too" {
  write_bakery(two_shops())
  Clock.ms = utc_ms("2027-01-07T00:30")
  expect evening("\r").ends_with("The sheets are ready to print, in orders/2027-01-08.txt")
}

type MinuteOfYear = Int where 0 <= it < 365 * 24 * 60

test "in any zone and season, the bake that opens is the one whose 04:00 comes next" (
  minute: MinuteOfYear,
) {
  set_time_limit(120s)
  write_bakery(two_shops())
  rule = each("GMT0BST,M3.5.0/1,M10.5.0", "IST-5:30", "HST10")
  Env.vars["TZ"] = rule
  Env.arguments = ["shop"]
  Clock.ms = utc_ms("2027-01-01T00:00") + minute * 60_000

  here = zone.local(rule)
  var moment = Clock.now()
  while here.to_local(moment).time.hour != 3 { moment += 1h }
  _ = evening("")
  expect Stdout.out.contains(wording.long_date(here.to_local(moment + 1h).date))
}

test "if the time zone is unknown, so is today, and nothing is opened" {
  write_bakery(two_shops())
  Env.vars["TZ"] = "Nowhere/Land"
  before = Fs.files
  expect main.main() == 1 and Fs.files == before
  expect Log.lines.any(line => line.starts_with("bake: ") and line.contains("zone"))
}

test "looking back at a day that has been baked prints its sheets, and changes nothing" {
  write_bakery(harbour())
  Env.arguments = ["shop", "--date", "2027-01-05"]
  _ = evening("")
  if each(true, false) {
    replace_in_records("Pie,White,100,6", "Pie,White,100,6\nScone,White,80,12")
  } else {
    Fs.write_file("shop/closed.csv", "date,shop\n2027-01-05,Harbour")
  }

  before = Fs.files
  Stdout.out = []
  last_line = evening("")
  expect Fs.files == before
  expect Stdout.out.starts_with(before["shop/orders/2027-01-05.txt"])
  expect last_line == "Tuesday 5 January 2027 has been baked, so its sheets stay as they are."
}

table Damage | file: Str {
  sales      | "sales.csv"
  book       | "customers.csv"
  decisions  | "orders/2027-01-08.json"
  sheets     | "orders/2027-01-08.txt"
}

test "from midnight after a bake, its sheets are printed as they are, whatever any file holds" (
  minutes_later: u32,
  slips: Slips,
  damage: (Damage, List<u8>)?,
  keys: Keys,
) {
  set_time_limit(120s)
  write_bakery(two_shops())
  Env.vars["TZ"] = "JST-9"
  _ = evening("\r")
  for slip in slips { make(slip) }
  if damage is some((damaged, bytes)) { Fs.write_file("shop/{damaged.file}", bytes) }

  Clock.ms = utc_ms("2027-01-08T15:00") + Int(minutes_later) * 60_000
  before = Fs.files
  Stdout.out = []
  expect evening(typing(keys)).starts_with("Friday 8 January 2027 has been baked")
  expect Fs.files == before and Stdout.out.starts_with(before[sheets_file])
}

test "a bake can be changed until the end of its own day" {
  write_bakery(two_shops())
  Env.vars["TZ"] = "EST5"
  _ = evening("\r")
  Clock.ms = utc_ms("2027-01-09T04:59")
  expect evening("1+\r").ends_with("The sheets have changed. Print orders/2027-01-08.txt again.")
}

test "a past date with decisions but no sheets can still be decided" {
  write_bakery(two_shops())
  _ = evening("++")
  Clock.ms = utc_ms("2027-01-12T20:00")
  _ = evening("\r")
  expect saved_sheets() is some(text) and text.contains("White 3 10.0 kg 30.0 kg 22.0 kg")
}
