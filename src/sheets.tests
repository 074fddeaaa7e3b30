import ./helpers { bun, friday, loaf, no_orders, shop }
import ./history
import ./products { BatchGrams, PieceGrams, Product }

test "there are no sheets while a product is waiting" {
  expect printable(helpers.two_shop_plan()) is none
}

test "the sheets have the dough, the trays and each shop's list" {
  pier = shop("Pier", closed_on: [friday])
  sales = helpers.sales_heading + helpers.two_shop_sales().join("\n")
  histories = history.read(sales, [shop("Quay"), pier, shop("Mill")], [bun, loaf], friday)
  var plan = Plan.new([bun, loaf], histories, friday, no_orders)
  plan.accept(1)
  expect printable(plan) == """
    Bake for Friday 8 January 2027

    MIXING
    Dough  Batches    Batch      Mix   Needed    Over
    White        2  10.0 kg  20.0 kg  18.4 kg  1.6 kg

    BAKING
    Product  Trays  Pieces  To shops  Spares    Dough
    Bun          4      40        38       2   4.0 kg
    Loaf         4      16        15       1  14.4 kg

    PACKING: Quay
    Product  Pieces
    Bun          21
    Loaf         10

    PACKING: Mill
    Product  Pieces
    Bun          17
    Loaf          5

    PACKING: Pier
    Closed

    SPARES, kept at the bakehouse
    Product  Pieces
    Bun           2
    Loaf          1

    """
}

test "orders add a column to every product, and their lists come just before the spares" {
  branches = [shop("Pier", closed_on: [friday]), shop("Quay"), shop("Mill")]
  sales = helpers.sales_heading + helpers.two_shop_sales().join("\n")
  book = helpers.book_of(["fri,Hotel,Loaf,8,", "fri,Cafe,Loaf,1,Mill"])
  var plan = Plan.new([bun, loaf], history.read(sales, branches, [bun, loaf], friday), friday, book)
  plan.accept(1)
  expect printable(plan) == """
    Bake for Friday 8 January 2027

    MIXING
    Dough  Batches    Batch      Mix   Needed    Over
    White        3  10.0 kg  30.0 kg  25.6 kg  4.4 kg

    BAKING
    Product  Trays  Pieces  To shops  Ordered  Spares    Dough
    Bun          4      40        38        0       2   4.0 kg
    Loaf         6      24        15        9       0  21.6 kg

    PACKING: Quay
    Product  Pieces
    Bun          21
    Loaf         10

    PACKING: Mill
    Product  Pieces
    Bun          17
    Loaf          5

    PACKING: Pier
    Closed

    ORDER: Cafe, from Mill
    Product  Pieces
    Loaf          1

    ORDER: Hotel, from the bakehouse
    Product  Pieces
    Loaf          8

    SPARES, kept at the bakehouse
    Product  Pieces
    Bun           2

    """
}

test "what isn't baked isn't listed" {
  var plan = helpers.two_shop_plan()
  for at in 0..plan.lines.size {
    for _ in 0..4 { plan.nudge(at, :tray_less) }
    plan.accept(at)
  }

  text = printable(plan) else panic("nothing is waiting")
  expect text.count("Nothing") == 5 and not text.contains("Bun") and not text.contains("White")
}

// Names that are wide, long, or like the sheets' own words and numbers.
const odd_names: [Str; 4] = ["食パン", "Pain au chocolat, extra large", "12", "Nothing much"]
const shop_names: [Str; 3] = ["Quay", "Café 2", "Mill"]

const spares_title = "SPARES, kept at the bakehouse"

type SmallTray = Int where 1 <= it <= 30
data Figure { is_rye: Bool, grams: PieceGrams, per_tray: SmallTray, sent: [u16; 3] }

// Returns the rows of each table by its title, without the headings.
fn tables_in(text: Str) -> Map<Text, List<List<Text>>> {
  var tables = Map<Text, List<List<Text>>>()
  for block in text.split_text("\n\n") {
    lines = block.lines()
    expect not tables.has(lines[0])
    tables[lines[0]] = lines[min(2, lines.size)..].map(line => {
      line.split_text("  ").map(cell => "{cell.trim()}").filter(cell => not cell.is_empty())
    })
  }

  tables
}

fn weight(grams: Int) -> Text {
  places = "{(grams % 1000).zero_pad(3)}".replace("0", " ").trim_end().replace(" ", "0")
  "{grams / 1000}.{places.pad_end(1, '0')} kg"
}

// Tries every weight on the recipe cards, and returns the last batch for what remains.
fn plain_last_batch(dough: Dough, remainder: Int) -> Int {
  smallest = dough.smallest_grams else return dough.batch_grams
  if remainder == dough.batch_grams { return remainder }

  var card = 0
  while (card + 500 - remainder).abs() <= (card - remainder).abs() { card += 500 }
  while card.clamp(smallest, dough.batch_grams) < remainder { card += 500 }
  card.clamp(smallest, dough.batch_grams)
}

// The proofs stop at the tables' cells, so this works out every row again and reads it off the
// text.
test "the printed text has every figure, in the right table and row" (
  figures: [Figure; 4],
  batch_grams: [BatchGrams; 2],
  smallest_grams: [BatchGrams?; 2],
  is_closed: [Bool; 2],
) {
  doughs = List.filled_by(2, at => Dough {
    name: ["White", "Dark rye"][at],
    batch_grams: batch_grams[at],
    smallest_grams: smallest_grams[at].map(grams => BatchGrams(1 + (grams - 1) % batch_grams[at])),
  })

  listed = List.filled_by(4, at => Product {
    name: odd_names[at],
    dough: doughs[Int(figures[at].is_rye)],
    grams: figures[at].grams,
    per_tray: figures[at].per_tray,
  })

  open = [0, 1, 2].filter(at => is_closed.get(at) != true)
  branches = List.filled_by(3, at => {
    if open.has(at) { shop(shop_names[at]) } else { shop(shop_names[at], closed_on: [friday]) }
  })

  var plan = Plan.new(
    listed,
    history.read(helpers.sales_heading, branches, listed, friday),
    friday,
    no_orders,
  )
  for at, figure in figures {
    plan.restore(at, open.map(branch => Size(figure.sent[branch])), :accepted)
  }

  var expected = Map<Text, List<List<Text>>>(), needed = Map<Dough, Int>()
  for title in ["Bake for Friday 8 January 2027", "MIXING", "BAKING", spares_title] {
    expected[title] = []
  }

  for name in shop_names { expected["PACKING: {name}"] = [] }
  for at, product in listed {
    sent = open.sum(branch => Int(figures[at].sent[branch]))
    tray_count = (sent + product.per_tray - 1) / product.per_tray
    pieces = tray_count * product.per_tray
    needed.get_or_insert(product.dough, 0) += pieces * product.grams
    if pieces > 0 {
      numbers: List<Text> = [tray_count, pieces, sent, pieces - sent].map(number => "{number}")
      expected["BAKING"].push([product.name] + numbers + [weight(pieces * product.grams)])
    }

    if pieces > sent {
      expected[spares_title].push([product.name, "{pieces - sent}"])
    }

    for branch in open {
      packed = figures[at].sent[branch]
      if packed > 0 {
        expected["PACKING: {shop_names[branch]}"].push([product.name, "{packed}"])
      }
    }
  }

  var has_last = false
  for dough, grams in needed {
    if grams == 0 { continue }
    batches = (grams - 1) / dough.batch_grams + 1
    before_last = (batches - 1) * dough.batch_grams
    last = plain_last_batch(dough, grams - before_last)
    if last < dough.batch_grams { has_last = true }
    mixed = before_last + last
    weights = [dough.batch_grams, last, mixed, grams, mixed - grams].map(each => weight(each))
    expected["MIXING"].push([dough.name, "{batches}"] + weights)
  }

  if not has_last {
    for edit row in expected["MIXING"] { _ = row.remove(3) }
  }

  text = printable(plan) else panic("nothing is waiting")
  expect tables_in(text) == expected
  expect text.contains("Last") == has_last
  for at, name in shop_names {
    expect text.contains("PACKING: {name}\nClosed") == not open.has(at)
  }
}
