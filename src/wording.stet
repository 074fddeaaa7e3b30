// Dates and weights as the screen and the sheets write them.
import time { Date }

const weekday_names: [Str; 7] = [
  "Monday", "Tuesday", "Wednesday", "Thursday", "Friday", "Saturday", "Sunday",
]

pub fn weekday(date: Date) -> Text { weekday_names[date.weekday() - 1] }

pub fn day_and_month(date: Date) -> Text { "{date.day} {time.month_names[date.month - 1]}" }

pub fn long_date(date: Date) -> Text { "{weekday(date)} {day_and_month(date)} {date.year}" }

pub fn short_date(date: Date) -> Text {
  "{weekday(date).first_bytes(3)} {date.day} {time.month_names[date.month - 1].first_bytes(3)}"
}

// Nothing is rounded, so what's weighed out is never less than what's needed.
pub fn kilograms(grams: Size) -> Text {
  claim is_weight(result, grams)

  fraction = (grams % 1000).zero_pad(3)
  places = if grams % 100 == 0 { 1 } else if grams % 10 == 0 { 2 } else { 3 }
  "{grams / 1000}.{fraction.first_bytes(places)} kg"
}

// Whether `text` is this weight in kilograms, with nothing left off the end but zeros.
pub spec fn is_weight(text: [u8], grams: Int) -> Bool {
  opaque
  whole = signed_decimal(grams / 1000) + "."
  (tenths, hundredths, thousandths) = (digit(grams / 100), digit(grams / 10), digit(grams))
  text == whole + [tenths, hundredths, thousandths] + " kg"
    or (thousandths == '0' and text == whole + [tenths, hundredths] + " kg")
    or (thousandths == '0' and hundredths == '0' and text == whole + [tenths] + " kg")
}

spec fn digit(number: Int) -> u8 { u8(48 + number.floor_mod(10)) }

test "a weight is exact" {
  expect [0, 5, 12_500, 12_050].map(grams => kilograms(grams))
    == ["0.0 kg", "0.005 kg", "12.5 kg", "12.05 kg"]
}
