// Starting the program and ending it. The tests of each other subject are in evenings/.
import ./bakeries { harbour, two_shops }
import ./helpers { Booked, Key, daily, typing }
import ./paperwork

with main

test "q quits, and the terminal is put back" {
  write_bakery(two_shops())

  // If the q were lost, the program would rightly keep running.
  run_as_written()
  Stdin.after(2s, each("q", "2q", "hq", "oq"))
  expect main() == 0 and Terminal.mode is :normal
  expect Stdout.out.contains("Bun")
}

test "Ctrl-C isn't a success" {
  write_bakery(two_shops())
  run_as_written()
  Stdin.after(1s, "\x03")
  expect main() == 130
}

test "the terminal is put back after SIGTERM" {
  write_bakery(two_shops())
  run_as_written()  // If the signal were lost, the program would rightly keep running.
  Signals.after(1s, :term)
  _ = main()
  expect Terminal.mode is :normal and Signals.exit_signal == :term
}

test "it says so if there's no terminal" {
  write_bakery(two_shops())
  Terminal.attached = false
  expect main() == 1 and Log.lines.any(line => line.contains("can't use the terminal"))
}

test "a mistake in a file stops the program before it draws" {
  write_bakery(two_shops())
  Fs.write_file("shop/doughs.csv", "dough,batch_kg\nRye,10\n")
  expect main() == 1 and Stdout.out.is_empty()
  expect Log.lines == ["bake: products.csv, line 2: White isn't in doughs.csv"]
}

test "--sample makes a bakery to try" {
  run_as_written()
  Env.arguments = ["demo", "--sample"]
  Stdin.after(1s, "q")
  expect main() == 0 and Stdout.out.contains("Croissant") and Fs.files.has("demo/sales.csv")
}

test "--sample leaves real records alone" {
  write_bakery(two_shops())
  Env.arguments = ["shop", "--sample"]
  before = Fs.files
  expect main() == 1 and Fs.files == before
}

test "there's nothing to decide if every shop is closed" {
  write_bakery(two_shops())
  Env.arguments = ["shop", "--date", "2027-01-10"]
  expect main() == 0 and Stdout.out.starts_with("Every shop is closed on Sunday 10 January 2027.")
}

test "a file that's there but can't be read isn't taken to be missing" {
  write_bakery(two_shops())
  name = each("closed.csv", "customers.csv", "orders/2027-01-08.json")
  Fs.write_file("shop/{name}", [0xff])
  before = Fs.files
  Stdin.after(1s, "q")
  expect main() == 1 and Fs.files == before and Log.lines.any(line => line.contains(name))
}

test "one dead day doesn't hide a product that always sells out" {
  (left, missed, sellouts, reason, suggested) = each(
    (11, 12, 2, "Harbour wanted more on its last 2 Fridays.", "4 24 0.0 0.0"),
    (7, 12, 2, "Harbour wanted more on its last 2 Fridays.", "4 24 0.0 0.0"),
    (6, 4, 7, "The usual order looks too small.", "3 18 3.3 0.0"),
  )
  loaves = daily("Loaf", "12,0,10:00", to: "2026-12-17")
    + ["2026-12-18,Harbour,Loaf,12,{left},"]
    + daily("Loaf", "12,0,10:00", from: "2026-12-19")
  write_bakery(harbour(loaves))
  expect screen_after("h").count("12 0 10:00 12 {missed} {12 + missed} ") == sellouts
  screen = screen_after("")
  expect screen.contains("? Loaf") and screen.contains(reason)
  expect screen.contains("As suggested {suggested}")
}

test "a product that has stopped waits, and can be taken off" {
  write_bakery(harbour(pies: daily("Pie", to: "2026-12-24")))
  Fs.write_file("shop/closed.csv", "date,shop\n2026-12-25,Harbour\n2027-01-01,Harbour")
  screen = screen_after("")
  expect screen.contains("1 to decide") and screen.contains("? Pie 2 ")
  expect screen.contains("Harbour last had this on 24 December")
  _ = evening("")
  expect saved_sheets() is none

  _ = evening("{Key.left.bytes.repeat(2)}\r")
  expect saved_sheets() is some(text)
    and text.contains("Loaf 2 12 12 0")
    and not text.contains("Pie ")
}

test "the card doesn't urge a restart once a stopped product's usual order is nothing" {
  write_bakery(harbour(pies: daily("Pie", to: "2026-12-24")))
  screen = screen_after("")
  expect screen.contains("? Pie 0→2 ") and screen.contains("Harbour last had this on 24 December")

  write_bakery(harbour(pies: daily("Pie", to: "2026-12-17")))
  expect not sheets_after("").contains("Pie ")
}

test "the last week is the seven dates before the bake" {
  write_bakery(harbour(pies: daily("Pie", to: "2026-12-31")))
  expect screen_after("").contains("? Pie 2 ") and saved_sheets() is none

  write_bakery(harbour(pies: daily("Pie", to: "2027-01-01")))
  _ = evening("")
  expect saved_sheets() is some(text) and text.contains("Harbour Product Pieces Loaf 12 Pie 12")
}

test "everything waits if the records ended over a week ago" {
  (loaves, pies) = (daily("Loaf", to: "2026-12-09"), daily("Pie", to: "2026-12-09"))
  write_bakery(harbour(loaves, pies, grams: 900))
  for keys in ["", Key.down.bytes] {
    screen = screen_after(keys)
    expect screen.contains("? Loaf 2 ") and screen.contains("? Pie 2 ")
    expect screen.contains("Harbour's records end on 9 December")
  }

  // The suggestion keeps the twelfth piece as a spare, since it has never sold.
  _ = evening("\r\r")
  expect saved_sheets() is some(text) and text.contains("Loaf 2 12 11 1 10.8 kg Pie 2 12 11 1")
}

test "a product that has come back waits for its figure" {
  write_bakery(harbour(pies: daily("Pie", to: "2026-12-17") + daily("Pie", from: "2027-01-07")))
  screen = screen_after("")
  expect screen.contains("1 to decide") and screen.contains("? Pie 0 ")
  expect screen.contains("This is back at Harbour, so set its figure.")
  _ = evening("{Key.right.bytes}\r")
  expect saved_sheets() is some(text) and text.contains("Harbour Product Pieces Loaf 12 Pie 6 ")
}

test "a product that's only for Thursdays hasn't come back" {
  thursdays = daily("Pie").chunks(7).map(week => week[6])
  expect thursdays.size == 8 and thursdays[7].starts_with("2027-01-07")
  write_bakery(harbour(pies: thursdays))
  _ = evening("")
  expect saved_sheets() is some(text) and not text.contains("Pie ")
}

test "a product that's launched after a trial waits for its figure" {
  write_bakery(harbour(pies: ["2026-12-29,Harbour,Pie,12,1,"] + daily("Pie", from: "2027-01-02")))
  screen = screen_after("")
  expect screen.contains("? Pie 0 ") and screen.contains("This is back at Harbour")
}

test "a product that was sent as often before the last week hasn't come back" {
  pies = each(
    daily("Pie").chunks(7).list().flat_map(week => week[1..]),  // every day but Fridays
    ["2026-12-31,Harbour,Pie,12,1,", "2027-01-07,Harbour,Pie,12,1,"],
  )
  write_bakery(harbour(pies: pies))
  expect not sheets_after("").contains("Pie ")
}

test "a smallest batch that can't be right stops the program" {
  (kg, reason) = each(
    ("0", "must be above 0, and at most batch_kg"),
    ("10.5", "must be above 0, and at most batch_kg"),
    ("some", "must be a number with at most 3 decimal places"),
  )
  write_bakery(harbour(doughs: "White,10,{kg}"))
  expect main() == 1 and Log.lines == ["bake: doughs.csv, line 2: smallest_kg {reason}"]
}

const with_last = "Dough Batches Batch Last Mix Needed Over"
const without_last = "Dough Batches Batch Mix Needed Over"

// Checks the whole MIXING table on the sheets after these keys, and then on the Mixing page.
fn expect_mixing(wanted: Str, keys: Str = "") {
  expect sheets_after(keys).contains("MIXING {wanted} BAKING")
  expect screen_after("2").replace(" │", "").contains("MIXING {wanted} BAKING")
}

test "the last batch is for what remains, and has a column of its own" {
  (dough, grams, row) = each(
    ("White,10,3", 600, "White 2 10.0 kg 4.5 kg 14.5 kg 14.4 kg 0.1 kg"),
    ("White,10.15,3", 600, "White 2 10.15 kg 4.5 kg 14.65 kg 14.4 kg 0.25 kg"),
    ("White,10,3", 500, "White 2 10.0 kg 3.0 kg 13.0 kg 12.0 kg 1.0 kg"),
    ("White,10,2.2", 500, "White 2 10.0 kg 2.2 kg 12.2 kg 12.0 kg 0.2 kg"),
    ("White,25,3", 500, "White 1 25.0 kg 12.0 kg 12.0 kg 12.0 kg 0.0 kg"),
  )
  write_bakery(harbour(grams: grams, doughs: dough))
  expect_mixing("{with_last} {row}")
}

test "the sheets never round a dough down to less than is needed" {
  write_bakery(harbour(grams: 590, doughs: "White,10,3"))
  expect_mixing("{with_last} White 2 10.0 kg 4.5 kg 14.5 kg 14.16 kg 0.34 kg")
}

test "when every batch is full, the sheets are the same as with no smallest_kg" {
  (batch, smallest, grams, row) = each(
    ("10", "10", 500, "White 2 10.0 kg 20.0 kg 12.0 kg 8.0 kg"),
    ("10", "", 500, "White 2 10.0 kg 20.0 kg 12.0 kg 8.0 kg"),
    ("6", "3", 500, "White 2 6.0 kg 12.0 kg 12.0 kg 0.0 kg"),
    ("10", "3", 825, "White 2 10.0 kg 20.0 kg 19.8 kg 0.2 kg"),
    ("7.4", "3", 615, "White 2 7.4 kg 14.8 kg 14.76 kg 0.04 kg"),
  )
  write_bakery(harbour(grams: grams, doughs: "White,{batch},{smallest}"))
  expect_mixing("{without_last} {row}")

  with_column = Fs.files[sheets_file]
  Fs.write_file("shop/doughs.csv", "dough,batch_kg\nWhite,{batch}\n")
  _ = evening("")
  expect Fs.files[sheets_file] == with_column
}

test "one smaller batch gives every dough a Last" {
  write_bakery(harbour(doughs: "White,10,3\nRye,4,"))
  replace_in_records("Pie,White", "Pie,Rye")
  expect_mixing(
    "{with_last} White 1 10.0 kg 6.0 kg 6.0 kg 6.0 kg 0.0 kg Rye 2 4.0 kg 4.0 kg 8.0 kg 6.0 kg 2.0 kg"
  )
}

test "a dough that isn't mixed doesn't bring a Last column" {
  write_bakery(harbour(doughs: "White,10,\nRye,4,1"))
  replace_in_records("Pie,White", "Pie,Rye")
  write_book(["fri,Hotel,Loaf,6,"])
  close_harbour()
  expect sheets_after("").contains("{without_last} White 1 10.0 kg 10.0 kg 3.0 kg 7.0 kg BAKING")
}

test "the last batch follows the orders, the keys and a new smallest_kg, which makes nothing wait" {
  write_bakery(harbour(doughs: "White,10,3", book: ["2027-01-08,Hotel,Loaf,6,"]))
  expect_mixing("{with_last} White 2 10.0 kg 5.0 kg 15.0 kg 15.0 kg 0.0 kg")
  expect_mixing(
    "{with_last} White 2 10.0 kg 8.0 kg 18.0 kg 18.0 kg 0.0 kg",
    keys: "1{Key.right.bytes}\r",
  )

  write_bakery(harbour(doughs: "White,10,9"))
  expect evening("").ends_with("The sheets have changed. Print orders/2027-01-08.txt again.")
  expect_mixing("{with_last} White 2 10.0 kg 9.0 kg 19.0 kg 18.0 kg 1.0 kg")
  expect sheets_after("").contains("Loaf 4 24 ")
}

// What the screen shows of the queue and the packing after these keys, and what they leave on disk,
// apart from the MIXING table.
fn all_but_mixing(keys: Str) -> List<Text?> {
  io.remove_tree("shop/orders")
  (queue, packing) = (screen_after("{keys}1"), screen_after("3"))
  saved = paperwork.read("shop", helpers.friday)
  [
    queue,
    packing,
    saved.decisions,
    saved.sheets.map(text => "{text.cut_text("BAKING").1 else panic("there's a BAKING table")}"),
  ]
}

type SmallestGrams = Int where 1 <= it <= 10_000

test "smallest_kg changes nothing but the mixing" (
  smallest: SmallestGrams,
  due: Booked,
  keys: Keys,
) {
  set_time_limit(120s)
  write_bakery(two_shops())
  write_book(["fri,Hotel,Loaf,{due},Quay"])
  typed = typing(keys) + each("", "1\r1\r")
  without = all_but_mixing(typed)
  kg = "{smallest / 1000}.{(smallest % 1000).zero_pad(3)}"
  Fs.write_file("shop/doughs.csv", "dough,batch_kg,smallest_kg\nWhite,10,{kg}\n")
  expect all_but_mixing(typed) == without
}

// The Harbour's rows for loaves, which end in `before` until the date `from`, and then in `since`.
fn changing(before: Str, from: Str, since: Str) -> List<Text> {
  changed = daily("Loaf", since, from)
  daily("Loaf", before).first_items(56 - changed.size) + changed
}

test "two Fridays of sellouts wait, and the figures go by those alone" {
  write_bakery(harbour(loaves: changing("12,1,", "2026-12-19", "12,0,09:00")))
  screen = screen_after("")
  expect screen.contains("? Loaf 2→4")
  expect screen.contains("Harbour wanted more on its last 2 Fridays.")
  expect screen.contains("Harbour 12 21 0.0 0.0") and screen.contains("Spares 0 3 ")

  past = screen_after("h")
  expect past.count("Fri ") == 2
  for day in ["25 Dec", "1 Jan"] { expect past.contains("Fri {day} 12 0 09:00 12 9 21 ") }
  expect screen_after("u").contains("As usual 2 12 0.0 9.0")
}

test "one Friday isn't a run, and a closed one doesn't make it two" {
  is_closed = each(false, true)
  write_bakery(
    harbour(
      loaves: changing("12,1,", if is_closed { "2026-12-19" } else { "2026-12-26" }, "12,0,09:00")
    )
  )
  if is_closed {
    Fs.write_file("shop/closed.csv", "date,shop\n2026-12-25,Harbour")
  }

  expect sheets_after("").contains("Loaf 2 12 12 0 ")
}

test "five weeks of waste wait, from 5 pieces and a third of the order" {
  (sent, left, trays, suggested) =
    each((60, 50, "10→2", 10), (60, 20, "10→7", 40), (12, 5, "2→1", 6))
  write_bakery(harbour(loaves: changing("{sent},1,", "2026-12-04", "{sent},{left},")))
  screen = screen_after("")
  expect screen.contains("? Loaf {trays} ") and screen.contains("Harbour {sent} {suggested} ")
  expect screen.contains("Harbour wanted less on its last 5 Fridays.")
}

test "a little less waste than that goes ahead" {
  (sent, left) = each((60, 19), (12, 4))
  write_bakery(harbour(loaves: changing("{sent},1,", "2026-12-04", "{sent},{left},")))
  expect sheets_after("").contains("Loaf {sent / 6} {sent} {sent} 0 ")
}

test "large shops don't hide a small one that always sells out" {
  write_bakery(harbour(loaves: daily("Loaf", "12,0,09:00")))
  for name in ["North", "South", "East"] {
    io.append_lines("shop/shops.csv", "{name}{",07:00-18:00".repeat(7)}\n")
    rows = daily("Loaf", "180,1,").join("\n").replace("Harbour", name)
    Fs.write_file("shop/sales.csv", concat([Fs.files["shop/sales.csv"], "\n{rows}"]))
  }

  screen = screen_after("")
  expect screen.contains("? Loaf 92→94")
  expect screen.contains("Harbour wanted more on its last 8 Fridays.")
  expect screen.contains("Harbour 12 24 ") and screen.count(" 180 179 ") == 3
  expect screen.contains("Spares 0 3 ")
}
