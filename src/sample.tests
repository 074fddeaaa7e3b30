import ./doubt { Doubt }
import ./helpers { friday, squeezed }
import ./plan { Plan }
import ./sheets

fn sample_plan(date: Date) -> Plan {
  texts = Map.of_pairs(files(date))
  listed = products.read(texts["doughs.csv"], texts["products.csv"])
  branches = shops.read(texts["shops.csv"], texts["closed.csv"])
  book = customers.read(texts["customers.csv"], branches, listed, date)
  Plan.new(listed, history.read(texts["sales.csv"], branches, listed, date), date, book)
}

// The sample knows each shop's true demand, which the program never sees.
test "the queue finds the planted mistakes, and its suggestions do better on new days" {
  date = friday.plus_days(each(0..7)) else panic("that's a date")
  plan = sample_plan(date)
  expect plan.lines[Int(Item.croissant)].doubt == :too_few
  expect plan.lines[Int(Item.seeded)].doubt == :too_few
  expect plan.lines[Int(Item.roll)].doubt == :too_many
  expect plan.waiting_count() <= 7 and plan.book.has_orders()

  // About a third of the brioche is left over, which makes a run on three weekdays.
  brioche: Doubt = if date.weekday() is 3 | 5 | 7 {
    :run("High Street", :less, 3)
  } else {
    :too_many
  }

  expect plan.lines[Int(Item.brioche)].doubt == brioche

  open = Branch.all.filter(branch => plan.shops.has(branch.title))
  var rng = random.new(2)
  for item in Item.all {
    line = plan.lines[Int(item)]
    if line.doubt is none { continue }
    var saved = 200 * (line.usual.spares - line.suggested.spares)
    for _ in 0..200 {
      for shop, branch in open {
        wanted = random_demand(edit rng, branch, item, date)
        saved += loss(line.usual.quantities[shop], wanted)
        saved -= loss(line.suggested.quantities[shop], wanted)
      }
    }

    expect saved > 0
  }
}

fn loss(sent: Int, wanted: Int) -> Int {
  if sent > wanted { sent - wanted } else { 2 * (wanted - sent) }
}

test "Friday's White takes a small fifth batch, and not a full one" {
  var plan = sample_plan(friday)
  expect plan.lines.all(line => line.product.dough.smallest_grams is not none)
  for at in 0..plan.lines.size { plan.accept(at) }
  text = sheets.printable(plan) else panic("nothing is waiting")
  expect squeezed(text).contains("White 5 25.0 kg 5.0 kg 105.0 kg 100.04 kg 4.96 kg")
}
