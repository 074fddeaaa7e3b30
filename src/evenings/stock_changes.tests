// Products that have stopped at a shop, or have come back.
import ../bakeries { harbour }
import ../helpers { Key, daily }
import ../main { evening, saved_sheets, screen_after, sheets_after, write_bakery }

with main

test "a product that has stopped waits, and can be taken off" {
  write_bakery(harbour(pies: daily("Pie", to: "2026-12-24")))
  Fs.write_file("shop/closed.csv", "date,shop\n2026-12-25,Harbour\n2027-01-01,Harbour")
  screen = screen_after("")
  expect screen.contains("1 to decide") and screen.contains("? Pie 2 ")
  expect screen.contains("Harbour last had this on 24 December")
  _ = evening("")
  expect saved_sheets() is none

  _ = evening("{Key.left.bytes.repeat(2)}\r")
  expect saved_sheets() is some(text)
    and text.contains("Loaf 2 12 12 0")
    and not text.contains("Pie ")
}

test "the card doesn't urge a restart once a stopped product's usual order is nothing" {
  write_bakery(harbour(pies: daily("Pie", to: "2026-12-24")))
  screen = screen_after("")
  expect screen.contains("? Pie 0→2 ") and screen.contains("Harbour last had this on 24 December")

  write_bakery(harbour(pies: daily("Pie", to: "2026-12-17")))
  expect not sheets_after("").contains("Pie ")
}

test "the last week is the seven dates before the bake" {
  write_bakery(harbour(pies: daily("Pie", to: "2026-12-31")))
  expect screen_after("").contains("? Pie 2 ") and saved_sheets() is none

  write_bakery(harbour(pies: daily("Pie", to: "2027-01-01")))
  _ = evening("")
  expect saved_sheets() is some(text) and text.contains("Harbour Product Pieces Loaf 12 Pie 12")
}

test "everything waits if the records ended over a week ago" {
  (loaves, pies) = (daily("Loaf", to: "2026-12-09"), daily("Pie", to: "2026-12-09"))
  write_bakery(harbour(loaves, pies, grams: 900))
  for keys in ["", Key.down.bytes] {
    screen = screen_after(keys)
    expect screen.contains("? Loaf 2 ") and screen.contains("? Pie 2 ")
    expect screen.contains("Harbour's records end on 9 December")
  }

  // The suggestion keeps the twelfth piece as a spare, since it has never sold.
  _ = evening("\r\r")
  expect saved_sheets() is some(text) and text.contains("Loaf 2 12 11 1 10.8 kg Pie 2 12 11 1")
}

test "a product that has come back waits for its figure" {
  write_bakery(harbour(pies: daily("Pie", to: "2026-12-17") + daily("Pie", from: "2027-01-07")))
  screen = screen_after("")
  expect screen.contains("1 to decide") and screen.contains("? Pie 0 ")
  expect screen.contains("This is back at Harbour, so set its figure.")
  _ = evening("{Key.right.bytes}\r")
  expect saved_sheets() is some(text) and text.contains("Harbour Product Pieces Loaf 12 Pie 6 ")
}

test "a product that's only for Thursdays hasn't come back" {
  thursdays = daily("Pie").chunks(7).map(week => week[6])
  expect thursdays.size == 8 and thursdays[7].starts_with("2027-01-07")
  write_bakery(harbour(pies: thursdays))
  _ = evening("")
  expect saved_sheets() is some(text) and not text.contains("Pie ")
}

test "a product that's launched after a trial waits for its figure" {
  write_bakery(harbour(pies: ["2026-12-29,Harbour,Pie,12,1,"] + daily("Pie", from: "2027-01-02")))
  screen = screen_after("")
  expect screen.contains("? Pie 0 ") and screen.contains("This is back at Harbour")
}

test "a product that was sent as often before the last week hasn't come back" {
  pies = each(
    daily("Pie").chunks(7).list().flat_map(week => week[1..]),  // every day but Fridays
    ["2026-12-31,Harbour,Pie,12,1,", "2027-01-07,Harbour,Pie,12,1,"],
  )
  write_bakery(harbour(pies: pies))
  expect not sheets_after("").contains("Pie ")
}
