// The order book, from customers.csv to the cards and the sheets.
import io
import ../bakeries { harbour, two_shops }
import ../helpers { Booked, Key, daily, typing }
import ../main {
  Keys, close_harbour, evening, replace_in_records, saved_sheets, screen_after, sheets_after,
  write_bakery, write_book,
}

with main

const cafe_row = "fri,Cafe,Loaf,10,Harbour"
const hotel_row = "2027-01-08,Hotel,Loaf,8,"

test "customers' orders are baked with the shop's, and packed apart" {
  write_bakery(harbour(book: [cafe_row, hotel_row]))
  text = sheets_after("")
  expect text.contains("Loaf 5 30 12 18 0 ") and text.contains("White 3 10.0 kg 30.0 kg 21.0 kg")
  expect text.contains(
    "PACKING: Harbour Product Pieces Loaf 12 Pie 12 "
      + "ORDER: Cafe, from Harbour Product Pieces Loaf 10 "
      + "ORDER: Hotel, from the bakehouse Product Pieces Loaf 8 SPARES"
  )
  expect screen_after("3").contains("ORDER: Hotel, from the bakehouse")
}

test "a bake with no orders due has the same sheets as with no book" {
  (day, row) = each(("2027-01-09", hotel_row), ("2027-01-08", "2027-01-08,Cafe,Loaf,0,"))
  Env.arguments = ["shop", "--date", day]
  write_bakery(harbour(book: [cafe_row, row]))
  _ = evening("")
  with_book = Fs.files["shop/orders/{day}.txt"]
  io.remove("shop/customers.csv")
  _ = evening("")
  expect Fs.files["shop/orders/{day}.txt"] == with_book
}

test "a dated row moves and changes a standing order, and a past one changes nothing" {
  write_bakery(harbour(book: [
    cafe_row,
    "2027-01-08,Cafe,Loaf,6,",
    each("", "2026-12-20,Cafe,Stollen,6,"),
  ]))
  text = sheets_after("")
  expect text.contains("Loaf 3 18 12 6 0 ") and text.count("ORDER") == 1
  expect text.contains("ORDER: Cafe, from the bakehouse Product Pieces Loaf 6 SPARES")
}

test "a mistake in the book stops the program" {
  third = each("fri,Cafe,Loaf,2,", "sat,Cafe,Lof,6,", "sat,Cafe,Loaf,-1,")
  write_bakery(harbour(book: [cafe_row, "2027-01-08,Cafe,Loaf,6,", third]))
  expect main.main() == 1 and Log.lines[0].starts_with("bake: customers.csv, line 4: ")
}

test "two spellings of one customer's name stop the program" {
  (standing, dated, quantity) =
    each(("Cafe", "cafe", 0), ("Cafe", "Cafe\u{a0}", 12), ("Caf\u{e9}", "Cafe\u{301}", 0))
  write_bakery(harbour(book: ["fri,{standing},Loaf,6,", "2027-01-08,{dated},Loaf,{quantity},"]))
  run_as_written()
  Stdin.after(1s, "q")
  expect main.main() == 1 and saved_sheets() is none
  expect Log.lines[0].starts_with("bake: customers.csv, line 3: ")
  expect Log.lines[0].contains("on line 2")
}

test "a slip in a name on another day doesn't" {
  write_bakery(harbour(book: ["fri,Cafe,Loaf,6,", "2027-01-01,cafe,Loaf,0,"]))
  text = sheets_after("")
  expect text.contains("Loaf 3 18 12 6 0 ")
  expect text.contains("ORDER: Cafe, from the bakehouse Product Pieces Loaf 6 ")
}

test "an order book is read whatever separators its notes have" {
  book = each(
    """
      when,customer,product,quantity,shop,note
      fri,Cafe,Loaf,6,,"Sliced; bagged
      Back door; by 7"
      fri,Inn,Loaf,6,,"Sliced; bagged
      Back door; by 7"
      """,
    """
      when;customer;product;quantity;shop;address
      fri;Cafe;Loaf;6;;"Unit 1, High St
      Rye, Sussex"
      fri;Inn;Loaf;6;;"Unit 2, High St
      Rye, Sussex"
      """,
  )
  write_bakery(harbour())
  Fs.write_file("shop/customers.csv", book)
  text = sheets_after("")
  expect text.contains("Loaf 4 24 12 12 0 ")
  for name in ["Cafe", "Inn"] {
    expect text.contains("ORDER: {name}, from the bakehouse Product Pieces Loaf 6 ")
  }
}

test "one piece for a customer can make the usual order too large" {
  write_bakery(harbour(book: ["2027-01-08,Hotel,Loaf,1,"]))
  screen = screen_after("")
  for shown in [
    "The usual order looks too large.",
    "Usual order 3 18 6.0 0.0",
    "As suggested 2 12 0.0 0.0",
    "Harbour 12 11 ",
    "Customers 1 1 ",
    "Spares 5 0 ",
  ] {
    expect screen.contains(shown)
  }

  expect screen_after("o").contains("Hotel 1 the bakehouse")
}

test "a large order doesn't hide a shop that sells out" {
  (sold_out, reason, trays, wanted) = each(
    ("10:00", "Harbour wanted more on its last 8 Fridays.", 104, 24),
    ("15:15", "The usual order looks too small.", 103, 16),
  )
  loaves = daily("Loaf", "12,0,{sold_out}")
  write_bakery(harbour(loaves, book: ["2027-01-08,Hotel,Loaf,600,"]))
  screen = screen_after("")
  expect screen.contains("? Loaf 102→{trays}") and screen.contains(reason)
  expect screen.contains("Harbour 12 {wanted} ")
}

test "no key takes a piece from a customer" {
  write_bakery(harbour(book: [hotel_row]))
  expect screen_after("").contains("As suggested 3 18 0.0 1.0")
  expect screen_after("").contains("Harbour 12 10 ")
  fewest = screen_after(Key.left.bytes)
  expect fewest.contains("Your figure 2 12 ") and fewest.contains("Harbour 12 4 ")
  expect fewest.contains("One tray less │")

  // Each of these starts from what the one before it saved.
  expect screen_after(Key.left.bytes) == fewest
  text = sheets_after("-----\r")
  expect text.contains("Loaf 2 12 0 8 4 ") and text.contains("Harbour Product Pieces Pie 12 ")
  expect text.contains("ORDER: Hotel, from the bakehouse Product Pieces Loaf 8 ")
}

test "a figure waits while its ordered total is different, but not for a new name" {
  write_bakery(harbour(book: ["2027-01-08,Hotel,Loaf,1,"]))
  approved = sheets_after("\r")
  expect approved.contains("Loaf 2 12 11 1 0 ")

  write_book(["2027-01-08,Hotel,Loaf,7,"])
  expect evening("").ends_with("The sheets are withdrawn, with 1 product to decide.")
  screen = screen_after("")
  expect screen.contains("* Loaf 4→3") and screen.contains("Harbour 12 11 ")
  expect screen.contains("The orders have changed") and saved_sheets() is none

  write_book(["2027-01-08,Hotel,Loaf,1,"])
  expect sheets_after("") == approved
  write_book(["2027-01-08,Inn,Loaf,1,"])
  expect evening("").ends_with("The sheets have changed. Print orders/2027-01-08.txt again.")
  expect saved_sheets() == approved.replace("Hotel", "Inn")
}

test "a product that's only for wholesale goes ahead, if it has a standing order" {
  write_bakery(harbour(book: ["fri,Cafe,Bun,30,Harbour"]))
  replace_in_records("Pie,White,500,6", "Pie,White,500,6\nBun,White,100,12")
  text = sheets_after("")
  expect text.contains("Bun 3 36 0 30 6 ")
  expect text.contains("PACKING: Harbour Product Pieces Loaf 12 Pie 12 ORDER")

  write_book(["mon,Cafe,Bun,30,Harbour"])
  expect not sheets_after("").contains("Bun")

  write_book(["2027-01-08,Cafe,Bun,30,Harbour"])
  screen = screen_after("")
  expect screen.contains("? Bun 3 ") and screen.contains("No shop has had this")
}

type Evenings = List<(Booked, Keys)> where it.size <= 4

test "whatever was pressed or ordered earlier, the sheets give the hotel what's due now" (
  evenings: Evenings,
) {
  set_time_limit(120s)
  write_bakery(two_shops())
  for (due, keys) in evenings {
    write_book(["fri,Hotel,Loaf,5,Quay", "2027-01-08,Hotel,Loaf,{due},"])
    for typed in [typing(keys), "1\r1\r"] {
      _ = evening(typed)
      text = saved_sheets() else continue
      expect text.count("ORDER") == Int(due > 0)
      expect due == 0 or text.contains("Hotel, from the bakehouse Product Pieces Loaf {due} SPARES")
    }

    expect saved_sheets() is not none
  }
}

test "an order that's to be collected at a closed shop stops the program" {
  write_bakery(harbour(book: [cafe_row, hotel_row]))
  close_harbour()
  expect main.main() == 1
    and Log.lines[0].starts_with("bake: customers.csv, line 2: Harbour is closed")
}

test "an unknown product is reported before two spellings, and those before a closed shop" {
  rows: List<Text> = ["fri,Cafe,Loaf,6,Harbour", "fri,cafe,Loaf,6,", "sat,Inn,Lof,6,"]
  (count, said) = each(
    (3, "line 4: Lof isn't in products.csv"),
    (2, `line 3: "cafe" differs from "Cafe"`),
    (1, "line 2: Harbour is closed"),
  )
  write_bakery(harbour(pies: none, book: rows.first_items(count)))
  close_harbour()
  expect main.main() == 1 and Log.lines[0].starts_with("bake: customers.csv, {said}")
}

test "with every shop closed, the orders are baked with no queue, even if no shop has had them" {
  write_bakery(harbour(book: [hotel_row]))
  if each(true, false) { Fs.write_file("shop/sales.csv", helpers.sales_heading) }
  close_harbour()
  Terminal.attached = false
  expect evening("") == "The sheets are ready to print, in orders/2027-01-08.txt"
  text = saved_sheets() else panic("there are no sheets")
  expect text.contains("Loaf 2 12 0 8 4 ") and text.contains("White 1 10.0 kg")
  expect text.contains("ORDER: Hotel, from the bakehouse") and not text.contains("Pie ")
}

test "closing every shop leaves the saved figures, and cancelling the orders withdraws the sheets" {
  write_bakery(harbour(book: [hotel_row]))
  approved = sheets_after("++\r")
  close_harbour()
  expect sheets_after("").contains("Loaf 2 12 0 8 4 ")

  write_book(["2027-01-08,Hotel,Loaf,0,"])
  expect evening("").ends_with("For another day, use --date.") and saved_sheets() is none

  write_book([hotel_row])
  io.remove("shop/closed.csv")
  expect sheets_after("") == approved
}

test "sheets for the orders alone are printed if they can't be saved" {
  write_bakery(harbour(book: [hotel_row]))
  close_harbour()
  Fs.free_bytes = 0
  expect main.main() == 1 and saved_sheets() is none and Stdout.out.contains("ORDER: Hotel")
}
