// smallest_kg, and the MIXING table that follows from it.
import io
import ../bakeries { harbour, two_shops }
import ../helpers { Booked, Key, typing }
import ../main {
  Keys, close_harbour, evening, replace_in_records, screen_after, sheets_after, sheets_file,
  write_bakery, write_book,
}
import ../paperwork

with main

const with_last = "Dough Batches Batch Last Mix Needed Over"
const without_last = "Dough Batches Batch Mix Needed Over"

// Checks the whole MIXING table on the sheets after these keys, and then on the Mixing page.
fn expect_mixing(wanted: Str, keys: Str = "") {
  expect sheets_after(keys).contains("MIXING {wanted} BAKING")
  expect screen_after("2").replace(" │", "").contains("MIXING {wanted} BAKING")
}

test "a smallest batch that can't be right stops the program" {
  (kg, reason) = each(
    ("0", "must be above 0, and at most batch_kg"),
    ("10.5", "must be above 0, and at most batch_kg"),
    ("some", "must be a number with at most 3 decimal places"),
  )
  write_bakery(harbour(doughs: "White,10,{kg}"))
  expect main.main() == 1 and Log.lines == ["bake: doughs.csv, line 2: smallest_kg {reason}"]
}

test "the last batch is for what remains, and has a column of its own" {
  (dough, grams, row) = each(
    ("White,10,3", 600, "White 2 10.0 kg 4.5 kg 14.5 kg 14.4 kg 0.1 kg"),
    ("White,10.15,3", 600, "White 2 10.15 kg 4.5 kg 14.65 kg 14.4 kg 0.25 kg"),
    ("White,10,3", 500, "White 2 10.0 kg 3.0 kg 13.0 kg 12.0 kg 1.0 kg"),
    ("White,10,2.2", 500, "White 2 10.0 kg 2.2 kg 12.2 kg 12.0 kg 0.2 kg"),
    ("White,25,3", 500, "White 1 25.0 kg 12.0 kg 12.0 kg 12.0 kg 0.0 kg"),
  )
  write_bakery(harbour(grams: grams, doughs: dough))
  expect_mixing("{with_last} {row}")
}

test "the sheets never round a dough down to less than is needed" {
  write_bakery(harbour(grams: 590, doughs: "White,10,3"))
  expect_mixing("{with_last} White 2 10.0 kg 4.5 kg 14.5 kg 14.16 kg 0.34 kg")
}

test "when every batch is full, the sheets are the same as with no smallest_kg" {
  (batch, smallest, grams, row) = each(
    ("10", "10", 500, "White 2 10.0 kg 20.0 kg 12.0 kg 8.0 kg"),
    ("10", "", 500, "White 2 10.0 kg 20.0 kg 12.0 kg 8.0 kg"),
    ("6", "3", 500, "White 2 6.0 kg 12.0 kg 12.0 kg 0.0 kg"),
    ("10", "3", 825, "White 2 10.0 kg 20.0 kg 19.8 kg 0.2 kg"),
    ("7.4", "3", 615, "White 2 7.4 kg 14.8 kg 14.76 kg 0.04 kg"),
  )
  write_bakery(harbour(grams: grams, doughs: "White,{batch},{smallest}"))
  expect_mixing("{without_last} {row}")

  with_column = Fs.files[sheets_file]
  Fs.write_file("shop/doughs.csv", "dough,batch_kg\nWhite,{batch}\n")
  _ = evening("")
  expect Fs.files[sheets_file] == with_column
}

test "one smaller batch gives every dough a Last" {
  write_bakery(harbour(doughs: "White,10,3\nRye,4,"))
  replace_in_records("Pie,White", "Pie,Rye")
  expect_mixing(
    "{with_last} White 1 10.0 kg 6.0 kg 6.0 kg 6.0 kg 0.0 kg Rye 2 4.0 kg 4.0 kg 8.0 kg 6.0 kg 2.0 kg"
  )
}

test "a dough that isn't mixed doesn't bring a Last column" {
  write_bakery(harbour(doughs: "White,10,\nRye,4,1"))
  replace_in_records("Pie,White", "Pie,Rye")
  write_book(["fri,Hotel,Loaf,6,"])
  close_harbour()
  expect sheets_after("").contains("{without_last} White 1 10.0 kg 10.0 kg 3.0 kg 7.0 kg BAKING")
}

test "Last and Ordered can both be on the sheets, whichever separator the files have" {
  separator = each(",", "\t", "|")
  var files = harbour(pies: none, doughs: "White,10,3", book: ["fri,Cafe,Loaf,12,Harbour"])
  for _, edit text in files { text = text.replace(",", separator) }
  write_bakery(files)
  _ = evening("")
  tables = """
    MIXING
    Dough  Batches    Batch    Last      Mix   Needed    Over
    White        2  10.0 kg  3.0 kg  13.0 kg  12.0 kg  1.0 kg

    BAKING
    Product  Trays  Pieces  To shops  Ordered  Spares    Dough
    Loaf         4      24        12       12       0  12.0 kg
    """
  expect Fs.files[sheets_file].contains("\n\n{tables}\n\n")
}

test "the last batch follows the orders, the keys and a new smallest_kg, which makes nothing wait" {
  write_bakery(harbour(doughs: "White,10,3", book: ["2027-01-08,Hotel,Loaf,6,"]))
  expect_mixing("{with_last} White 2 10.0 kg 5.0 kg 15.0 kg 15.0 kg 0.0 kg")
  expect_mixing(
    "{with_last} White 2 10.0 kg 8.0 kg 18.0 kg 18.0 kg 0.0 kg",
    keys: "1{Key.right.bytes}\r",
  )

  write_bakery(harbour(doughs: "White,10,9"))
  expect evening("").ends_with("The sheets have changed. Print orders/2027-01-08.txt again.")
  expect_mixing("{with_last} White 2 10.0 kg 9.0 kg 19.0 kg 18.0 kg 1.0 kg")
  expect sheets_after("").contains("Loaf 4 24 ")
}

// What the screen shows of the queue and the packing after these keys, and what they leave on disk,
// apart from the MIXING table.
fn all_but_mixing(keys: Str) -> List<Text?> {
  io.remove_tree("shop/orders")
  (queue, packing) = (screen_after("{keys}1"), screen_after("3"))
  saved = paperwork.read("shop", helpers.friday)
  [
    queue,
    packing,
    saved.decisions,
    saved.sheets.map(text => "{text.cut_text("BAKING").1 else panic("there's a BAKING table")}"),
  ]
}

type SmallestGrams = Int where 1 <= it <= 10_000

test "smallest_kg changes nothing but the mixing" (
  smallest: SmallestGrams,
  due: Booked,
  keys: Keys,
) {
  set_time_limit(120s)
  write_bakery(two_shops())
  write_book(["fri,Hotel,Loaf,{due},Quay"])
  typed = typing(keys) + each("", "1\r1\r")
  without = all_but_mixing(typed)
  kg = "{smallest / 1000}.{(smallest % 1000).zero_pad(3)}"
  Fs.write_file("shop/doughs.csv", "dough,batch_kg,smallest_kg\nWhite,10,{kg}\n")
  expect all_but_mixing(typed) == without
}
