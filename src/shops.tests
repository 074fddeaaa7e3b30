import ./helpers { complaint, date }

const heading = "shop,mon,tue,wed,thu,fri,sat,sun\n"

fn from_rows(shops: Str, closed: Str) -> List<Shop> {
  read("{heading}{shops}", "date,shop\n{closed}")
}

test "a shop keeps its weekly hours, except when it's listed as closed" {
  [quay, mill] = read(
    "{heading}Quay,7:00-18:00,,,,08:30 - 24:00,,Closed\nMill,,,,,9:00-10:00,,",
    "date,shop\n2027-01-01,Quay",
  ) else panic("there are two")
  expect quay.hours_on(date("2027-01-04")) == Hours { opens: 420, closes: 1080 }
  expect quay.hours_on(date("2027-01-08")) == Hours { opens: 510, closes: 1440 }
  expect quay.hours_on(date(each("2027-01-01", "2027-01-05", "2027-01-10"))) is none
  expect mill.hours_on(date("2027-01-01")) is not none
}

test "each weekday has the hours from its own column" {
  week = "1:00-9:00,2:00-9:00,3:00-9:00,4:00-9:00,5:00-9:00,6:00-9:00,7:00-9:00"
  quay = read("{heading}Quay,{week}", none)[0]
  day = each(1..=7)
  expect quay.hours_on(date("2027-02-0{day}")) == Hours { opens: day * 60, closes: 540 }
}

test "a time reads back as it's shown" (minute: Minute) {
  expect parse_minute(clock_text(minute)) == minute
}

test "every time of day can be written with seconds, or without its first zero" {
  for minute in 0..=24 * 60 {
    for written in [clock_text(minute), "{minute / 60}:{(minute % 60).zero_pad(2)}"] {
      expect parse_minute(written) == minute and parse_minute("{written}:00") == minute
    }
  }
}

expect parse_minute("13:05:00") == 785
expect parse_minute("24:00:00") == 1440
expect parse_minute(each("", "7", "7:5", "25:00", "12:60", "2pm")) is none

test "mistakes are refused" {
  expect complaint(
    () => from_rows("Quay,{each("18:00-7:00", "7:00-7:00", "7:00", "open")},,,,,,", "")
  ) == "shops.csv, line 2: hours must be like 07:00-18:00, within one day, or closed"
  expect complaint(() => from_rows("Quay,,,,,,,\nQuay,,,,,,,", ""))
    == "shops.csv, line 3: Quay is listed twice"
  expect complaint(() => from_rows("", "")) == "shops.csv, line 1: there are no shops"
  expect complaint(() => from_rows("Quay,,,,,,,", "2027-01-01,Key"))
    == "closed.csv, line 2: Key isn't in shops.csv"
}
