// A Session runs the view with no terminal.
import ./bake { Bake }
import ./helpers { Key, bun, friday, fridays, histories, no_orders, squeezed, typing }
import ./products { Product }

const up = Key.up.bytes
const down = Key.down.bytes
const right = Key.right.bytes
const left = Key.left.bytes

fn render(edit session: ui.Session, edit app: App) -> tui.Frame {
  session.render((edit provider) => with ui.View = edit provider { show(edit app) })
}

// Returns the state after these keys, and the screen's text with each run of spaces as one.
fn after(keys: Str) -> (App, Text) { after_in(helpers.two_shop_plan(), keys) }

fn after_in(plan: Plan, keys: Str) -> (App, Text) {
  var app = App.new(plan), session = ui.Session.new((80, 24))
  session.send_keys(keys)
  screen = squeezed(render(edit session, edit app).text())
  (app, screen)
}

fn loaves_after(keys: Str) -> Bake { after(keys).0.plan.lines[1].bake }

test "the first doubt is shown, with the waste and shortage for a tray either way" {
  (_, screen) = after("")
  expect screen.contains(
    each(
      "Bake for Friday 8 January 2027",
      "1 to decide",
      "? Loaf 3→4",
      "The usual order looks too small.",
      "Shops sold out 3 of 6 times on Fridays.",
      "One tray less 3 12 0.0 3.0",
      "As suggested 4 16 1.0 0.0",
      "One tray more 5 20 5.0 0.0",
      "Usual order 3 12 1.0 4.0",
      "Quay 6 10 0.0 0.0",
      "Mill 6 5 0.0 0.0",
      "Spares 0 1 1.0",
    )
  )
}

// Both shops have had the same three Fridays running, or no deliveries if that's none.
fn bun_plan(quay: Str?, mill: Str?) -> Plan {
  var rows = List<Text>()
  if quay is some(counts) { rows += fridays("Quay", "Bun", [counts; 3]) }
  if mill is some(counts) { rows += fridays("Mill", "Bun", [counts; 3]) }
  Plan.new([bun], histories(["Quay", "Mill"], rows), friday, no_orders)
}

fn card_of(plan: Plan) -> Text { after_in(plan, "1").1 }

test "the card gives the right reason for each doubt" {
  expect card_of(bun_plan("21,1,", "19,2,")).contains("The usual order looks about right.")
  expect card_of(bun_plan("40,11,", "20,1,")).contains("The usual order looks too large.")
  expect card_of(bun_plan("30,21,", "20,1,")).contains("Quay wanted less on its last 3 Fridays.")
  expect card_of(bun_plan("20,0,16:00", "20,6,")).contains("The trays look right, but not who gets")
  expect card_of(bun_plan("20,1,", none)).contains("Mill has no recent sales")
  expect card_of(bun_plan(none, none)).contains("No shop has had this in 8 weeks")

  var plan = Plan.new([bun], histories(["Quay"], ["2027-01-07,Quay,Bun,20,1,"]), friday, no_orders)
  expect card_of(plan).contains("Quay hasn't had this on a Friday yet")
  plan.restore(0, [20], :outdated(:setup_changed))
  expect card_of(plan).contains("The tray size or the open shops have changed")
  plan.restore(0, [20], :outdated(each(:orders_changed, :orders_and_setup_changed)))
  expect card_of(plan).contains("The orders have changed")
}

test "a shop's long name leaves room for the date when it last had the product" {
  name = "The Old Corn Exchange in Lower Market Street"
  rows: List<Text> = ["2026-12-25,{name},Bun,20,1,", "2027-01-07,{name},Loaf,4,1,"]
  screen = card_of(Plan.new([bun], histories([name], rows), friday, no_orders))
  expect screen.contains(name) and screen.contains("this on 25 December")
}

test "a shop with nothing to go on shows no estimate, rather than one of no waste" {
  plan = bun_plan("20,1,", none)
  expect card_of(plan).contains("Quay 20 19 0.0 0.0") and card_of(plan).contains("Mill 0 0 ? ?")
  expect after_in(plan, "\th").1.contains("There are no recent deliveries to go on.")
}

test "the mark says whether a figure is in doubt, changed or accepted" {
  expect after("").1.contains("? Loaf") and after("").1.contains("│ Bun 4")
  expect after("+").1.contains("* Loaf") and after("+\r1").1.contains("✓ Loaf")
  expect after("{down}").1.contains("▸ As usual")
}

test "the arrows move a tray, and give what the card said they would" {
  expect after(left).1.contains("Your figure 3 12 0.0 3.0")
  expect after(right).1.contains("Your figure 5 20 5.0 0.0")
}

test "Tab chooses a shop, and - and + move a piece" {
  expect loaves_after("--\t+=") == Bake.of(4, [8, 7])
  expect loaves_after("\t-") == Bake.of(4, [10, 4])
  expect loaves_after("\t\t+") == Bake.of(4, [11, 5])
}

test "the chosen shop is in sight, even if they don't all fit" {
  names = List.filled_by(20, at => "Shop {Char(u8(65 + at))}")
  plan = Plan.new([bun], histories(names.map(name => name[..]), []), friday, no_orders)
  expect not after_in(plan, "").1.contains("Shop T")
  expect after_in(plan, "\t".repeat(19) + "+").1.contains("Shop T 0 1")
}

type Keys = List<Key> where it.size <= 12

test "what Enter accepts is what the card shows" (keys: Keys) {
  // An earlier Enter may have gone on to the totals, where there's no card.
  typed = typing(keys) + Key.queue.bytes
  (app, screen) = after(typed)
  line = after("{typed}\r").0.line_at(app.row)
  (name, bake, usual) = (line.product.name, line.bake, line.usual)
  expect line.status is :accepted and screen.contains("{name}, {bake.per_tray} to a tray")
  expect ["As usual", "As suggested", "Your figure"].any(
    title => screen.contains("▸ {title} {bake.trays} {bake.pieces()} ")
  )
  expect screen.contains("Quay {usual.quantities[0]} {bake.quantities[0]} ")
  expect screen.contains("Mill {usual.quantities[1]} {bake.quantities[1]} ")
  expect screen.contains("Spares {usual.spares} {bake.spares} ")
  expect screen.contains(
    if bake.trays == usual.trays {
      "{name} {bake.trays} "
    } else {
      "{name} {usual.trays}→{bake.trays} "
    }
  )
}

test "u and s go back to the usual order and the suggestion" {
  expect loaves_after("u") == Bake.of(4, [6, 6])
  expect loaves_after("u{right}{right}s") == Bake.of(4, [10, 5])
}

test "Enter accepts, and goes on to whatever still waits" {
  (app, screen) = after("{down}+\r")
  expect app.line().product.name == "Loaf" and screen.contains("✓ Bun")
  expect after("{down}+{up}\r").0.line().product.name == "Bun"
  expect after("\r").0.plan.waiting_count() == 0
}

test "Enter carries on down the queue before it goes back for what was skipped" {
  scone = Product { ..bun, name: "Scone" }
  plan = Plan.new([bun, helpers.loaf, scone], histories(["Quay"], []), friday, no_orders)
  expect after_in(plan, "{down}\r").0.line().product.name == "Scone"
  expect after_in(plan, "{down}\r\r").0.line().product.name == "Bun"
}

test "the totals are held back until the last product is accepted, and then shown" {
  expect after(each("2", "3", "\r1+2")).1.contains("You still have 1 product to decide.")
  expect after("\r").1.contains("White 2 10.0 kg 20.0 kg 18.4 kg 1.6 kg")
  expect after("\r3").1.contains("PACKING: Mill")
}

// An approved bake of 1,234 buns, under this name for the product and its dough.
fn approved_as(name: Str, smallest_grams: products.BatchGrams? = none) -> Plan {
  product = Product { ..bun, name, dough: products.Dough { ..bun.dough, name, smallest_grams } }
  var plan = Plan.new([product], histories(["Quay"], []), friday, no_orders)
  plan.restore(0, [1234], :accepted)
  plan
}

test "a long name doesn't push the weights off the mixing page" {
  (_, screen) = after_in(approved_as("Wholemeal sourdough with toasted seeds"), "2")
  expect screen.contains("13 10.0 kg 130.0 kg 124.0 kg 6.0 kg")
}

test "nor does it with a Last column" {
  (_, screen) = after_in(approved_as("Wholemeal sourdough with toasted seeds", 3000), "2")
  expect screen.contains("13 10.0 kg 4.0 kg 124.0 kg 124.0 kg 0.0 kg")
}

type Columns = Int where 60 <= it <= 120

test "no name is so long that it hides a figure, on any page" (
  letters: u8,
  is_wide: Bool,
  columns: Columns,
) {
  name = (if is_wide { "食" } else { "x" }).repeat(1 + Int(letters))
  var app = App.new(approved_as(name)), session = ui.Session.new((columns, 24))
  for (key, figures) in [
    ("1", "0→124"),
    ("1", "124 1240 ? ?"),
    ("2", "13 10.0 kg 130.0 kg 124.0 kg 6.0 kg"),
    ("2", "124 1240 1234 6 124.0 kg"),
    ("3", "1234"),
  ] {
    session.send_keys(key)
    expect squeezed(render(edit session, edit app).text()).contains(" {figures} ")
  }
}

test "a sheet that's longer than the screen scrolls" {
  var plan = Plan.new([bun], histories(["A", "B", "C", "D", "E", "F", "G"], []), friday, no_orders)
  plan.accept(0)
  expect not after_in(plan, "3").1.contains("SPARES")
  expect after_in(plan, "3{down.repeat(5)}").1.contains("SPARES")
}

test "keys on a sheet don't change a figure that can't be seen" {
  expect after("2{left}+u\r").0.plan == helpers.two_shop_plan()
}

test "nor do keys while the past days cover the card" {
  expect after("h{each(left, right, "+", "-", "u", "\r")}").0.plan == helpers.two_shop_plan()
}

test "h shows the days behind a shop's figure" {
  (_, screen) = after("h")
  expect screen.contains("Loaf at Quay") and screen.contains("Fri 1 Jan 6 0 14:00 6 4 10")
  expect after("h\t").1.contains("Fri 18 Dec 6 1 5 5")
  expect not after(each("hh", "h\x1b")).1.contains("Loaf at Quay")
}

// So many customers have ordered loaves, and the nth wants n of them.
fn with_customers(count: Size) -> Plan {
  helpers.two_shop_plan(List.filled_by(count, at => "fri,Inn {at + 1},Loaf,{at + 1},Mill"))
}

test "only a product with orders has a Customers row, and o lists them" {
  plan = with_customers(2)
  expect card_of(plan).contains("Customers 3 3 ")
  (_, screen) = after_in(plan, "o")
  expect screen.contains("Inn 1 1 Mill") and screen.contains("Inn 2 2 Mill")
  expect not after_in(plan, each("oo", "o\x1b")).1.contains("Orders for Loaf")
  expect not after_in(plan, down).1.contains("Customers")
  expect after_in(plan, "{down}o").1.contains("No customer has ordered this")
}

test "the orders scroll, and no key reaches the card behind them" {
  plan = with_customers(40)
  expect not after_in(plan, "o").1.contains("Inn 40")
  (app, screen) = after_in(plan, "o{left}{right}+u\r{down.repeat(40)}")
  expect screen.contains("Inn 40 40 Mill") and app.plan == plan and app.row == 0
}

test "a customer's long name hides neither the quantity nor the place" {
  plan = helpers.two_shop_plan(["fri,{"食".repeat(90)},Loaf,100000,"])
  expect after_in(plan, "o").1.contains(" 100000 the bakehouse ")
}

test "whatever is pressed, on a screen of any size, every tray is accounted for" (
  choices: List<u8>,
  columns: u8,
  rows: u8,
  booked: u8?,
) {
  set_time_limit(120s)
  loaves = Int(booked else 0)
  plan = helpers.two_shop_plan(["fri,Cafe,Loaf,{loaves},"])
  var app = App.new(plan), session = ui.Session.new((Int(columns), Int(rows)))
  _ = render(edit session, edit app)
  for choice in choices {
    events = session.active_events()
    session.send_event(events[choice % events.size])
    _ = render(edit session, edit app)
    bake = app.line().bake
    expect bake.quantities.size == 2
    ordered = if app.line().product.name == "Loaf" { loaves } else { 0 }
    expect bake.quantities.sum() + ordered + bake.spares == bake.trays * app.line().product.per_tray
  }
}
