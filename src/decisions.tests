import ./helpers { book_of, bun, friday, histories, loaf, two_shop_plan, two_shop_sales }
import ./products { Product }

// The Quay's loaves were put up from 10 to 11, and accepted.
fn saved() -> Text {
  var plan = two_shop_plan()
  plan.nudge(1, :piece_more(0))
  plan.accept(1)
  encode(plan, [])
}

fn restored(products: [Product], shops: [Str], booked: [Text] = []) -> Plan {
  all = histories(["Quay", "Mill", "Pier"], two_shop_sales())
  var plan = Plan.new(
    products,
    shops.filter_map(name => all.first_where(each => each.shop.name == name)),
    friday,
    book_of(booked),
  )
  _ = restore(edit plan, saved())
  plan
}

type Step = accept | tray_more | tray_less | piece_more | piece_less

test "a plan comes back exactly as it was left" (steps: List<(Bool, Step)>) {
  booked: List<Text> = ["fri,Cafe,Loaf,{each(0, 5)},"]
  var plan = two_shop_plan(booked), again = two_shop_plan(booked)
  for (is_loaf, step) in steps {
    at: Size = if is_loaf { 1 } else { 0 }
    match step {
      :accept => plan.accept(at)
      :tray_more => plan.nudge(at, :tray_more)
      :tray_less => plan.nudge(at, :tray_less)
      :piece_more => plan.nudge(at, :piece_more(0))
      :piece_less => plan.nudge(at, :piece_less(1))
    }
  }

  _ = restore(edit again, encode(plan, []))
  expect again == plan
}

test "reordering the shops or the products moves nothing" {
  line = restored([loaf, bun], ["Mill", "Quay"]).lines[0]
  expect line.status is :accepted and line.bake.quantities == [5, 11]
}

test "a new tray size has to be accepted again" {
  line = restored([Product { ..loaf, per_tray: 6 }], ["Quay", "Mill"]).lines[0]
  expect line.is_waiting() and line.mismatch == :setup_changed
  expect line.bake.quantities == [11, 5] and line.bake.spares == 2
}

test "so does a figure for which a shop has closed or opened" {
  fewer = restored([loaf], ["Quay"]).lines[0]
  expect fewer.is_waiting() and fewer.bake.quantities == [11]
  more = restored([loaf], ["Quay", "Pier", "Mill"]).lines[0]
  expect more.is_waiting() and more.bake.quantities == [11, 0, 5]
}

test "so does a figure whose ordered total has changed, and the shops keep their quantities" {
  (per_tray, reason): (products.PerTray, line.Mismatch) =
    each((4, :orders_changed), (6, :orders_and_setup_changed))
  loaves = restored([Product { ..loaf, per_tray }], ["Quay", "Mill"], ["fri,Cafe,Loaf,3,"]).lines[0]
  expect loaves.is_waiting() and loaves.mismatch == reason
  expect loaves.bake == Bake.of(per_tray, [11, 5], ordered: 3)
}

test "a figure from before there was an order book counts as having had no orders" {
  ordered = each(0, 1)
  var plan = two_shop_plan(["fri,Cafe,Loaf,{ordered},", "fri,Cafe,Bun,10,"])
  _ = restore(
    edit plan,
    `{"products":[{"product":"Loaf","per_tray":4,"shops":{"Quay":9,"Mill":5},"is_accepted":true}]}`,
  )
  expect plan.lines[1].status == if ordered == 0 { :accepted } else { :outdated }
}

test "a damaged file is refused" {
  var plan = two_shop_plan()
  expect restore(edit plan, each("", saved().first_bytes(30), saved().replace("11", "-11"))) fails _
}
