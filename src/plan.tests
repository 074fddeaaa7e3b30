import ./helpers { bun, date, friday, fridays, histories, loaf, sales_heading, shop }
import ./history
import ./shops { Shop }

test "there are no orders until every doubt is settled" {
  var plan = helpers.two_shop_plan()
  expect plan.queue() == [1, 0] and plan.waiting_count() == 1 and plan.orders() is none
  plan.accept(1)
  orders = plan.orders() else panic("nothing is waiting")
  expect orders.map(order => order.bake.quantities) == [[21, 17], [10, 5]]
}

test "the costliest mistake comes first" {
  rows = fridays("Quay", "Bun", ["20,10,"; 3]) + fridays("Quay", "Loaf", ["20,12,"; 3])
  expect Plan.new([bun, loaf], histories(["Quay"], rows), friday).queue() == [1, 0]
}

fn plan_with_mill_closed(on: [Str], rows: [Text]) -> Plan {
  mill = Shop { ..shop("Mill"), closed_on: Set.of(on.map(day => date(day))) }
  sales = sales_heading + (helpers.two_shop_sales() + rows).join("\n")
  Plan.new([bun, loaf], history.read(sales, [shop("Quay"), mill], [bun, loaf], friday), friday)
}

test "a shop that's closed tomorrow gets nothing" {
  plan = plan_with_mill_closed(["2027-01-08"], [])
  expect plan.shops == ["Quay"] and plan.closed_shops == ["Mill"]
  expect plan.lines.map(line => line.bake.quantities) == [[20], [10]]
}

// The Mill was closed on a Friday and a Tuesday, and both shops close on Sundays.
table ClosedDay   | start: Str {
  holiday_friday  | "2026-12-11,Mill"
  holiday_tuesday | "2027-01-05,Mill"
  quay_sunday     | "2027-01-03,Quay"
}

data Stray { day: ClosedDay, is_bun: Bool, delivered: u8, left: u8, sold_out: shops.Minute? }

test "nothing that's written for a closed day changes the plan" (strays: List<Stray>) {
  rows: List<Text> = strays.map(stray => {
    product = if stray.is_bun { "Bun" } else { "Loaf" }
    sold_out = stray.sold_out.map(at => shops.clock_text(at)) else ""
    "{stray.day.start},{product},{stray.delivered},{stray.left},{sold_out}"
  })

  closed = ["2026-12-11", "2027-01-05"]
  expect plan_with_mill_closed(closed, rows) == plan_with_mill_closed(closed, [])
}
