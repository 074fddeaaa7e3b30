import ./helpers { book_heading, bun, complaint, friday, loaf, shop }

// The Pier is closed on the day of the bake.
fn book(rows: [Text]) -> Book {
  branches = [shop("Quay"), shop("Pier", closed_on: [friday]), shop("Mill")]
  read(book_heading + rows.join("\n"), branches, [bun, loaf], friday)
}

// Each list's customer and place, and its buns and loaves.
fn lists(rows: [Text]) -> List<Text> {
  book(rows).pickups.map(pickup => {
    "{pickup.customer}, {pickup.place()}: {pickup.quantity("Bun")} {pickup.quantity("Loaf")}"
  })
}

test "an order is due on its date, or on its weekday" {
  expect lists([
    "Fri,Cafe,Loaf,10,Quay",
    "sat,Cafe,Loaf,7,Quay",
    "2027-01-08,Cafe,Bun,100000,Quay",
    "2027-01-15,Cafe,Loaf,3,Quay",
    "2027-01-08,Hotel,Loaf,8, ",
  ]) == ["Cafe, Quay: 100000 10", "Hotel, the bakehouse: 0 8"]
}

test "each weekday has its own standing order" {
  days = ["mon", "tue", "wed", "thu", "fri", "sat", "sun"]
  text = book_heading + List.filled_by(7, at => "{days[at]},Cafe,Bun,{at + 1},").join("\n")
  day = each(1..=7)
  expect read(text, [shop("Quay")], [bun], helpers.date("2027-02-0{day}")).total("Bun") == day
}

test "a dated row replaces a standing order, place included, and 0 cancels it" {
  standing = "fri,Cafe,Loaf,10,Quay"
  expect lists([standing, "2027-01-08,Cafe,Loaf,6,"]) == ["Cafe, the bakehouse: 0 6"]
  expect lists(["2027-01-08,Cafe,Loaf,6,", standing]) == ["Cafe, the bakehouse: 0 6"]
  expect not book([standing, "2027-01-08,Cafe,Loaf,0,"]).has_orders()
}

test "mistakes are refused, even for a later day" {
  (row, reason) = each(
    ("FRI,Cafe,Loaf,2,", "Loaf is listed twice for Cafe on fri"),
    ("sat,Cafe,Lof,6,", "Lof isn't in products.csv"),
    ("9999-12-31,Cafe,Loaf,0,Key", "Key isn't in shops.csv"),
    ("sat,Cafe,Loaf,-1,", "quantity must be 0 to 100000"),
    ("2026-12-20,Cafe,Loaf,100001,", "quantity must be 0 to 100000"),
    ("sat,,Loaf,1,", "customer must be a name, on one line"),
    ("friday,Cafe,Bun,1,", "when must be a date like 2027-01-08, or mon to sun"),
    ("2027-02-30,Cafe,Bun,1,", "when must be a date like 2027-01-08, or mon to sun"),
  )
  expect complaint(() => book(["fri,Cafe,Loaf,10,Quay", "2027-01-08,Cafe,Loaf,6,", row]))
    == "customers.csv, line 4: {reason}"
}

test "rows dated before the bake need only be well formed" {
  expect book(["2027-01-07,Cafe,Stollen,6,Key", "2027-01-07,Cafe,Stollen,6,Key"]) == Book {}
}

test "nothing can be collected at a closed shop, until it's moved or cancelled" {
  standing = "fri,Cafe,Loaf,10,Pier"
  expect complaint(() => book([standing]))
    == "customers.csv, line 2: Pier is closed on 2027-01-08, so move or cancel this order"
  expect lists([standing, "2027-01-08,Cafe,Loaf,10,Mill"]) == ["Cafe, Mill: 0 10"]
  expect lists([standing, "2027-01-08,Cafe,Loaf,0,Pier", "sun,Cafe,Loaf,10,Quay"]) == []
}

// A plain model of the order book's rules in README.md and NOTES.md, with so few names that rows
// often meet.

table Day   | cell: Str {
  last_week | "2027-01-01"
  bake      | "2027-01-08"
  next_week | "2027-01-15"
  fridays   | "fri"
  mondays   | "mon"
}

table Spot  | cell: Str | title: Str {
  quay      | "Quay"    | "Quay"
  mill      | "Mill"    | "Mill"
  bakehouse | ""        | "the bakehouse"
}

type Buyer = inn | cafe | hotel
type Few = Int where 0 <= it <= 3
data Entry { day: Day, buyer: Buyer, is_bun: Bool, quantity: Few, spot: Spot }

fn owed(entries: [Entry], buyer: Buyer, is_bun: Bool, spot: Spot) -> Int {
  own = entries.filter(entry => entry.buyer == buyer and entry.is_bun == is_bun)
  for day in [Day.bake, :fridays] {
    entry = own.first_where(each => each.day == day) else continue
    return if entry.spot == spot { entry.quantity } else { 0 }
  }

  0
}

test "the lists, their order and what's wholesale agree with a plain model" (drawn: List<Entry>) {
  entries = Map.of(drawn, entry => ((entry.day, entry.buyer, entry.is_bun), entry)).values()
  var rows = List<Text>(), buyers = List<Buyer>(), wholesale = Set<Text>()
  for entry in entries {
    product = if entry.is_bun { "Bun" } else { "Loaf" }
    rows.push("{entry.day.cell},{entry.buyer.name},{product},{entry.quantity},{entry.spot.cell}")
    buyers.push_unique(entry.buyer)
    if entry.day is :fridays | :mondays and entry.quantity > 0 { wholesale.add(product) }
  }

  var expected = List<Text>()
  for spot in Spot.all {
    for buyer in buyers {
      (buns, loaves) = (owed(entries, buyer, true, spot), owed(entries, buyer, false, spot))
      if buns + loaves > 0 { expected.push("{buyer.name}, {spot.title}: {buns} {loaves}") }
    }
  }

  expect lists(rows) == expected and book(rows).wholesale == wholesale
}

// Spellings with the same number differ only in capitals, spaces or how an accent is encoded.
table Spelling   | cell: Str                    | customer: Int {
  plain          | "Le Caf\u{e9}"               | 1
  capitals       | "LE CAF\u{c9}"               | 1
  split_accent   | "Le Cafe\u{301}"             | 1
  two_spaces     | "Le  Caf\u{e9}"              | 1
  no_break_space | "Le\u{a0}Caf\u{e9}"          | 1
  padded         | "\u{3000}Le Caf\u{e9}\u{a0}" | 1
  all_at_once    | "le \u{202f}CAFE\u{301}"     | 1
  no_accent      | "Le Cafe"                    | 2
  other_accent   | "Le Caf\u{e8}"               | 3
  one_word       | "LeCaf\u{e9}"                | 4
}

type Spelled = List<(Day, Spelling, Bool, Few)> where it.size <= 5

test "a book is refused just when two rows for the bake spell one customer differently" (
  drawn: Spelled,
) {
  entries = Map.of(drawn, entry => ((entry.0, entry.1, entry.2), entry)).values()
  rows: List<Text> = entries.map(((day, name, is_bun, quantity)) => {
    "{day.cell},{name.cell},{if is_bun { "Bun" } else { "Loaf" }},{quantity},"
  })

  said = complaint(() => book(rows))
  for later, (day, name, _, _) in entries {
    for earlier, (other_day, other, _, _) in entries[..later] {
      if day is not :bake | :fridays or other_day is not :bake | :fridays { continue }
      if name != other and name.customer == other.customer {
        expect said.starts_with("customers.csv, line {later + 2}: ")
        expect said.contains("on line {earlier + 2} ")
        return
      }
    }
  }

  expect said == ""
}
