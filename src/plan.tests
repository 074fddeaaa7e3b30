import ./helpers { bun, date, friday, fridays, histories, loaf, no_orders, sales_heading, shop }
import ./history
import ./shops

test "nothing is approved until every doubt is settled" {
  var plan = helpers.two_shop_plan()
  expect plan.queue() == [1, 0] and plan.waiting_count() == 1 and plan.approved() is none
  plan.accept(1)
  approved = plan.approved() else panic("nothing is waiting")
  expect approved.map(item => item.bake.quantities) == [[21, 17], [10, 5]]
}

test "the costliest mistake comes first" {
  rows = fridays("Quay", "Bun", ["20,10,"; 3]) + fridays("Quay", "Loaf", ["20,12,"; 3])
  expect Plan.new([bun, loaf], histories(["Quay"], rows), friday, no_orders).queue() == [1, 0]
}

test "a mistake is measured in trays, so that small pieces don't crowd out large ones" {
  rows = fridays("Quay", "Bun", ["20,10,"; 3]) + fridays("Quay", "Loaf", ["20,8,"; 3])
  expect Plan.new([bun, loaf], histories(["Quay"], rows), friday, no_orders).queue() == [1, 0]
}

fn plan_with_mill_closed(on: [Str], rows: [Text]) -> Plan {
  mill = shop("Mill", closed_on: on.map(day => date(day)))
  sales = sales_heading + (helpers.two_shop_sales() + rows).join("\n")
  Plan.new(
    [bun, loaf],
    history.read(sales, [shop("Quay"), mill], [bun, loaf], friday),
    friday,
    no_orders,
  )
}

test "a shop that's closed tomorrow gets nothing" {
  plan = plan_with_mill_closed(["2027-01-08"], [])
  expect plan.shops == ["Quay"] and plan.closed_shops == ["Mill"]
  expect plan.lines.map(line => line.bake.quantities) == [[20], [10]]
}

test "nor is it asked about, however old its records are" {
  branches = [shop("Mill", closed_on: [friday]), shop("Quay")]
  sales = sales_heading + "2026-12-18,Mill,Bun,20,1,\n2027-01-01,Quay,Bun,20,1,"
  expect Plan.new([bun], history.read(sales, branches, [bun], friday), friday, no_orders)
      .waiting_count()
    == 0
}

// The Mill was closed on a Friday and a Tuesday, and both shops close on Sundays.
table ClosedDay   | start: Str {
  holiday_friday  | "2026-12-11,Mill"
  holiday_tuesday | "2027-01-05,Mill"
  quay_sunday     | "2027-01-03,Quay"
}

data Stray { day: ClosedDay, is_bun: Bool, delivered: u8, left: u8, sold_out: shops.Minute? }

test "nothing that's written for a closed day changes the plan" (strays: List<Stray>) {
  rows: List<Text> = strays.map(stray => {
    product = if stray.is_bun { "Bun" } else { "Loaf" }
    sold_out = stray.sold_out.map(at => shops.clock_text(at)) else ""
    "{stray.day.start},{product},{stray.delivered},{stray.left},{sold_out}"
  })

  closed = ["2026-12-11", "2027-01-05"]
  expect plan_with_mill_closed(closed, rows) == plan_with_mill_closed(closed, [])
}

// A plain model of the rules in README.md and NOTES.md, which goes from rows of sales to the usual
// order and whether it's in doubt. It shares no code with the program.

// Days before the bake: Fridays, a Friday that's too old, a Sunday, and other weekdays.
const days_ago = [63, 56, 28, 22, 21, 14, 8, 7, 5, 3, 1]
const mill_holiday = 14

type Small = Int where 0 <= it <= 9
type SelloutHour = Int where 8 <= it <= 19

// `left` is ignored if it has a sellout time.
data Entry { sold: Small, left: Small, sold_out: SelloutHour? }

// One shop's rows for buns and for loaves, on each of `days_ago`.
type Ledger = [(Entry?, Entry?); 11]

fn Entry.delivered(self) -> Int {
  if @sold_out is none { @sold + @left } else { @sold }
}

fn Entry.has_lasted(self) -> Bool { @sold_out is none and @left > 0 }

fn rows_of(name: Str, ledger: Ledger) -> List<Text> {
  var rows = List<Text>()
  for at, (buns, loaves) in ledger {
    day = friday.plus_days(-days_ago[at]) else panic("that's a date")
    for (product, noted) in [("Bun", buns), ("Loaf", loaves)] {
      entry = noted else continue
      sold_out = entry.sold_out.map(hour => "{hour}:00") else ""
      left = entry.delivered() - entry.sold
      rows.push("{day},{name},{product},{entry.delivered()},{left},{sold_out}")
    }
  }

  rows
}

data OpenDay { ago: Int, is_friday: Bool, loaves: Entry? }

fn open_days(ledger: Ledger, holiday: Int?) -> List<OpenDay> {
  var days = List<OpenDay>()
  for at, (buns, loaves) in ledger {
    ago = days_ago[at]
    if ago > 56 or ago == 5 or ago == holiday { continue }
    if (buns?.sold else 0) + (loaves?.sold else 0) == 0 { continue }
    is_delivered = loaves is some(entry) and entry.delivered() > 0
    days.push(OpenDay {
      ago,
      is_friday: ago % 7 == 0,
      loaves: if is_delivered { loaves } else { none },
    })
  }

  days
}

data Expected {
  usual: Int = 0,
  wanted: List<Int> = [],
  is_unsure: Bool = false,
  has_run: Bool = false,
}

fn expected_of(days: [OpenDay]) -> Expected {
  if days.is_empty() { return Expected { is_unsure: true } }
  since = days[days.find_where(day => day.loaves is not none) else return Expected {}..]
  is_unsure = not since.any(day => day.is_friday)
  alike = since.filter(day => is_unsure or day.is_friday)
  orders = alike.last_items(3).map(day => day.loaves.map(entry => entry.delivered()) else 0)
  if orders.sum() == 0 { return Expected {} }

  entries = alike.filter_map(day => day.loaves)
  paced = if entries.any(entry => entry.has_lasted()) {
    entries
  } else {
    days.filter_map(day => day.loaves)
  }

  lasted = paced.filter(entry => entry.has_lasted())
  usual = if orders.size == 3 { orders.sorted()[1] } else { orders[orders.size - 1] }
  wanted: List<Int> = entries.map(entry => entry.sold + missed(entry, lasted))
  if not is_unsure and usual > 0 and longest_run(wanted, usual) is some(run) {
    return Expected { usual, wanted: run, has_run: true }
  }

  Expected { usual, wanted, is_unsure }
}

fn longest_run(wanted: [Int], usual: Int) -> List<Int>? {
  far = max(5, usual.ceil_div(3))
  for count in reverse 2..=wanted.size {
    latest = wanted.last_items(count)
    if latest.all(day => day >= usual + far) or latest.all(day => day <= usual - far) {
      return latest
    }
  }

  none
}

// `suggested` counts only for a product that waits anyway.
fn has_stopped(days: [OpenDay], suggested: Int = 0) -> Bool {
  expected_of(days).usual + suggested > 0 and days.all(day => day.ago > 7 or day.loaves is none)
}

fn has_come_back(days: [OpenDay]) -> Bool {
  latest = days.last() else return false
  delivered = days.filter(day => day.loaves is not none)
  expected_of(days).usual == 0
    and latest.ago <= 7
    and latest.loaves is not none
    and delivered.count(day => day.ago is 8..=21) < delivered.count(day => day.ago <= 7)
}

// The shops are open for the ten hours from 8:00.
fn missed(entry: Entry, lasted: [Entry]) -> Int {
  empty = max(18 - (entry.sold_out else 18), 0)
  sold = lasted.sum(day => day.sold)
  if not lasted.is_empty() and 2 * sold >= entry.sold * lasted.size {
    return nearest(sold * empty, 10 * lasted.size)
  }

  if empty == 10 { entry.sold } else { min(nearest(entry.sold * empty, 10 - empty), entry.sold) }
}

fn nearest(numerator: Int, denominator: Int) -> Int {
  numerator / denominator + Int(2 * (numerator % denominator) >= denominator)
}

// Losses are in these parts of a wasted piece, which any number of days divides.
const parts = 840

fn loss_of(sent: [Int], ordered: Int, expected: [Expected]) -> Int {
  var total = (-sent.sum() - ordered).floor_mod(loaf.per_tray) * parts
  for at, each in expected {
    for wanted in each.wanted {
      total += max(sent[at] - wanted, 2 * (wanted - sent[at])) * parts / each.wanted.size
    }
  }

  total
}

// Tries every way to supply the shops that have anything to go on.
fn least_loss(ordered: Int, expected: [Expected]) -> Int {
  var least = Int.max_value()
  for quay in 0..=(expected[0].wanted.max() else 0) {
    for mill in 0..=(expected[1].wanted.max() else 0) {
      least = min(least, loss_of([quay, mill], ordered, expected))
    }
  }

  least
}

test "the usual order, the demand and the doubt agree with a plain model" (
  quay: Ledger,
  mill: Ledger,
  booked: u8,
  is_standing: Bool,
) {
  ordered = each(0, Int(booked))
  when = if is_standing { "fri" } else { "2027-01-08" }
  book = helpers.book_of(["{when},Cafe,Loaf,{ordered},Mill"])
  branches = [shop("Quay"), shop("Mill", closed_on: [date("2026-12-25")])]
  sales = sales_heading + (rows_of("Mill", mill) + rows_of("Quay", quay)).reversed().join("\n")
  line =
    Plan.new([bun, loaf], history.read(sales, branches, [bun, loaf], friday), friday, book).lines[1]

  days = [open_days(quay, none), open_days(mill, mill_holiday)]
  expected = days.map(each => expected_of(each))
  for at, forecast in line.forecasts {
    expect line.usual.quantities[at] == expected[at].usual
    expect forecast.days.map(day => Int(day.wanted)) == expected[at].wanted
  }

  least = least_loss(ordered, expected)
  expect loss_of(line.suggested.quantities.map(sent => Int(sent)), ordered, expected) == least

  usual = expected.map(each => each.usual)
  saving = loss_of(usual, ordered, expected) - least
  is_in_doubt = expected.any(each => each.is_unsure or each.has_run)
    or (days.all(each => each.all(day => day.loaves is none)) and not (is_standing and ordered > 0))
    or days.any(each => has_stopped(each) or has_come_back(each))
    or (2 * saving >= loaf.per_tray * parts
      and 20 * saving >= usual.sum().round_up(loaf.per_tray) * parts)
  expect line.is_waiting() == is_in_doubt
  expect line.bake == if is_in_doubt { line.suggested } else { line.usual }

  // Unless there's little to go on, the card names the first shop where it has stopped or is back.
  first = [0, 1].first_where(
    at => has_stopped(days[at], line.suggested.quantities[at]) or has_come_back(days[at])
  )
  named = match line.doubt {
    some(:stopped(name, _) | :records_ended(name, _) | :came_back(name)) =>
      branches.find_where(branch => branch.name == name)
    else => none
  }

  expect named
    == if is_in_doubt and not expected.any(each => each.is_unsure) { first } else { none }
}

// This tries every pattern of deliveries on the days around the edges of the last three weeks.
test "apart from being too small, a steady seller is in doubt just when it stops or comes back" {
  steady: Entry? = Entry { sold: 4, left: 0, sold_out: none }
  var ledger: Ledger = [(steady, steady); 11]
  for at, ago in days_ago {
    if ago <= 22 and ago != 5 and each(true, false) { ledger[at] = (steady, none) }
    if ago == 1 and each(true, false) { ledger[at] = (none, none) }
  }

  days = open_days(ledger, none)
  line = Line.new(loaf, histories(["Quay"], rows_of("Quay", ledger)), friday, no_orders)
  expect (line.is_waiting() and line.doubt != :too_few)
    == (has_stopped(days, line.suggested.quantities[0]) or has_come_back(days))
}

// This tries every pattern of good, wasteful, sold-out and missing Fridays.
test "a small shop's run waits, and is all that it goes by, beside a shop of any size" {
  good: Entry? = Entry { sold: 8, left: 1, sold_out: none }
  wasteful: Entry? = Entry { sold: 4, left: 5, sold_out: none }
  gone: Entry? = Entry { sold: 9, left: 0, sold_out: 10 }
  var ledger: Ledger = [(good, good); 11]
  for at, ago in days_ago {
    if ago is 56 | 21 | 14 | 7 { ledger[at] = (good, each(good, wasteful, gone, none)) }
  }

  rows = rows_of("Quay", ledger) + fridays("Mill", "Loaf", ["{each(1000, 100_000)},1,"])
  line = Line.new(loaf, histories(["Mill", "Quay"], rows), friday, no_orders)
  days = open_days(ledger, none)
  expected = expected_of(days)
  expect line.is_waiting() == (expected.has_run or has_come_back(days))
  expect line.forecasts[1].days.map(day => Int(day.wanted)) == expected.wanted
  expect line.usual.quantities[1] == expected.usual
}
