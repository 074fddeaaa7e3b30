// Shops that keep selling out, or keep throwing a product away.
import io
import ../bakeries { harbour }
import ../helpers { daily }
import ../main { screen_after, sheets_after, write_bakery }

with main

// The Harbour's rows for loaves, which end in `before` until the date `from`, and then in `since`.
fn changing(before: Str, from: Str, since: Str) -> List<Text> {
  changed = daily("Loaf", since, from)
  daily("Loaf", before).first_items(56 - changed.size) + changed
}

test "two Fridays of sellouts wait, and the figures go by those alone" {
  write_bakery(harbour(loaves: changing("12,1,", "2026-12-19", "12,0,09:00")))
  screen = screen_after("")
  expect screen.contains("? Loaf 2→4")
  expect screen.contains("Harbour wanted more on its last 2 Fridays.")
  expect screen.contains("Harbour 12 21 0.0 0.0") and screen.contains("Spares 0 3 ")

  past = screen_after("h")
  expect past.count("Fri ") == 2
  for day in ["25 Dec", "1 Jan"] { expect past.contains("Fri {day} 12 0 09:00 12 9 21 ") }
  expect screen_after("u").contains("As usual 2 12 0.0 9.0")
}

test "one Friday isn't a run, and a closed one doesn't make it two" {
  is_closed = each(false, true)
  from = if is_closed { "2026-12-19" } else { "2026-12-26" }
  write_bakery(harbour(loaves: changing("12,1,", from, "12,0,09:00")))
  if is_closed {
    Fs.write_file("shop/closed.csv", "date,shop\n2026-12-25,Harbour")
  }

  expect sheets_after("").contains("Loaf 2 12 12 0 ")
}

// The Harbour's rows for loaves, with 1 left on every day but these. Each is a date and its counts.
fn steady_except(odd_days: [(Str, Str)]) -> List<Text> {
  var rows = daily("Loaf").filter(row => not odd_days.any(((day, _)) => row.starts_with(day)))
  for (day, counts) in odd_days { rows += daily("Loaf", counts, from: day, to: day) }
  rows
}

test "a run of Saturdays makes Saturday's bake wait, and not Friday's" {
  loaves = steady_except([("2026-12-26", "12,8,"), ("2027-01-02", "12,8,")])
  write_bakery(harbour(loaves, pies: none))
  screen = screen_after("", on: helpers.date("2027-01-09"))
  expect screen.contains("? Loaf 2→1 ")
  expect screen.contains("Harbour 12 4 ") and screen.contains("Spares 0 2 ")
  expect screen.contains("Harbour wanted less on its last 2 Saturdays.")
  expect sheets_after("").contains("Loaf 2 12 12 0 ")
}

test "a sellout ends a run of waste, whatever came before it" {
  loaves = steady_except([
    ("2026-12-11", "12,8,"),
    ("2026-12-18", "12,0,09:00"),
    ("2026-12-25", "12,8,"),
    ("2027-01-01", "12,8,"),
  ])
  write_bakery(harbour(loaves, pies: none))
  screen = screen_after("")
  expect screen.contains("? Loaf 2→1 ")
  expect screen.contains("Harbour wanted less on its last 2 Fridays.")

  past = screen_after("h")
  expect past.count("Fri ") == 2
  for day in ["25 Dec", "1 Jan"] { expect past.contains("Fri {day} 12 8 4 4 ") }
}

test "five weeks of waste wait, from 5 pieces and a third of the order" {
  (sent, left, trays, suggested) =
    each((60, 50, "10→2", 10), (60, 20, "10→7", 40), (12, 5, "2→1", 6))
  write_bakery(harbour(loaves: changing("{sent},1,", "2026-12-04", "{sent},{left},")))
  screen = screen_after("")
  expect screen.contains("? Loaf {trays} ") and screen.contains("Harbour {sent} {suggested} ")
  expect screen.contains("Harbour wanted less on its last 5 Fridays.")
}

test "a little less waste than that goes ahead" {
  (sent, left) = each((60, 19), (12, 4))
  write_bakery(harbour(loaves: changing("{sent},1,", "2026-12-04", "{sent},{left},")))
  expect sheets_after("").contains("Loaf {sent / 6} {sent} {sent} 0 ")
}

test "large shops don't hide a small one that always sells out" {
  write_bakery(harbour(loaves: daily("Loaf", "12,0,09:00")))
  for name in ["North", "South", "East"] {
    io.append_lines("shop/shops.csv", "{name}{",07:00-18:00".repeat(7)}\n")
    rows = daily("Loaf", "180,1,").join("\n").replace("Harbour", name)
    Fs.write_file("shop/sales.csv", concat([Fs.files["shop/sales.csv"], "\n{rows}"]))
  }

  screen = screen_after("")
  expect screen.contains("? Loaf 92→94")
  expect screen.contains("Harbour wanted more on its last 8 Fridays.")
  expect screen.contains("Harbour 12 24 ") and screen.count(" 180 179 ") == 3
  expect screen.contains("Spares 0 3 ")
}

test "one dead day doesn't hide a product that always sells out" {
  (left, missed, sellouts, reason, suggested) = each(
    (11, 12, 2, "Harbour wanted more on its last 2 Fridays.", "4 24 0.0 0.0"),
    (7, 12, 2, "Harbour wanted more on its last 2 Fridays.", "4 24 0.0 0.0"),
    (6, 4, 7, "The usual order looks too small.", "3 18 3.3 0.0"),
  )
  loaves = daily("Loaf", "12,0,10:00", to: "2026-12-17")
    + ["2026-12-18,Harbour,Loaf,12,{left},"]
    + daily("Loaf", "12,0,10:00", from: "2026-12-19")
  write_bakery(harbour(loaves))
  expect screen_after("h").count("12 0 10:00 12 {missed} {12 + missed} ") == sellouts
  screen = screen_after("")
  expect screen.contains("? Loaf") and screen.contains(reason)
  expect screen.contains("As suggested {suggested}")
}
