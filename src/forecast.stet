// What one shop is likely to sell of one product tomorrow.
//
// Tomorrow is taken to be like one of the past days on the same weekday, each as likely as the
// others. That keeps the spread of good and bad days, which an average would hide. But if the
// latest of them make a run, trade has changed, and the days before the run are left out.
import time { Date }
import ./demand { Demand, minutes_when_lasted, sold_when_lasted }
import ./history { Day, History }

// The usual order is the middle one of this many, so that a single odd week doesn't move it.
const recent_orders = 3

// Which way a day's demand is from the usual order.
pub type Direction = more | less

pub type Basis =
  | same_weekday
  | run(Direction)  // The latest deliveries on this weekday are all far off the usual order.
  | other_weekdays  // The product or the shop is too new to have been tried on this weekday.
  | not_stocked     // The shop hasn't had the product on this weekday lately.
  | no_records      // Nothing is known about the shop.

pub data Forecast { shop: Text, basis: Basis, usual: Size = 0, days: List<Demand> = [] }

// The pieces that are likely to be left over, and the sales that are likely to be missed.
pub data Outlook { waste: F64 = 0.0, shortage: F64 = 0.0 }

pub fn Forecast.of(history: History, product: Str, bake_date: Date) -> Forecast {
  claim result.shop == history.shop.name

  // A forecast is made only from days that are in the history, as they were recorded.
  claim every used in result.days { is_recorded(used, history.days, product) }

  // It has every delivery on that weekday, once each, or else the latest ones, if they're a run.
  // Only if there's none does it use the others.
  spec weekdays = history.days.filter(day => day.date.weekday() == bake_date.weekday())
  claim match result.basis {
    :same_weekday => dates_of(result.days) == delivery_dates(weekdays, product)
      and not ends_in_run(result.days, result.usual)
    :run(_) => dates_of(result.days)
        == delivery_dates(weekdays, product).last_items(result.days.size)
      and is_run(result.days, result.usual)
    :other_weekdays => dates_of(result.days) == delivery_dates(history.days, product)
      and delivery_dates(weekdays, product).is_empty()
    :not_stocked | :no_records => result.days.is_empty() and result.usual == 0
  }

  // Missed sales go by that weekday's pace, or failing that by the pace of all the days.
  spec paced = if minutes_when_lasted(weekdays, product) > 0 { weekdays } else { history.days }
  spec sold = sold_when_lasted(paced, product)
  spec minutes = minutes_when_lasted(paced, product)
  claim every used in result.days { is_paced(used, history.days, sold, minutes) }

  // A shop that has had the product on one of the last three such weekdays is never passed over.
  claim (result.basis is :no_records) == history.days.is_empty()
  claim every at, day in weekdays {
    if at >= weekdays.size - 3 and has_had(day, product) { result.basis is :same_weekday | :run(_) }
  }

  shop = history.shop.name
  if history.days.is_empty() { return Forecast { shop, basis: :no_records } }
  usual = usual_order(history.days, product, bake_date)
    else return Forecast { shop, basis: :not_stocked }

  days_on_weekday = on_weekday(history.days, bake_date)
  pace = demand.pace_of(days_on_weekday, product) else demand.pace_of(history.days, product)
  demands = demand_on(days_on_weekday, product, pace)
  proof holds_for_all_days(demands, history.days, product, bake_date, sold, minutes)
  if demands.is_empty() {
    Forecast { shop, basis: :other_weekdays, usual, days: demand_on(history.days, product, pace) }
  } else if latest_run(demands, usual) is some((direction, start)) {
    Forecast { shop, basis: :run(direction), usual, days: demands[start..] }
  } else {
    Forecast { shop, basis: :same_weekday, usual, days: demands }
  }
}

// Returns none if the shop has never had the product, or its recent orders were all for nothing.
fn usual_order(days: [Day], product: Str, bake_date: Date) -> Size? {
  // The days before its first delivery don't count as orders of nothing.
  since_launch = days[try days.find_where(day => day.sales.has(product))..]
  on_weekday_since_launch = on_weekday(since_launch, bake_date)
  orders = latest_orders(
    if on_weekday_since_launch.is_empty() { since_launch } else { on_weekday_since_launch },
    product,
  )
  if orders.all(order => order == 0) { none } else { usual_of(orders) }
}

fn latest_orders(days: [Day], product: Str) -> List<Size> {
  days.last_items(recent_orders).map(day => delivered_on(day, product))
}

fn delivered_on(day: Day, product: Str) -> Size {
  if day.sales.get(product) is some(sales) { sales.delivered() } else { 0 }
}

// Until there are enough orders to have a middle one, the latest is the usual one.
fn usual_of(orders: [Size]) -> Size {
  require 1 <= orders.size <= recent_orders
  claim if orders is [a, b, c] {
    result == max(min(a, b), min(max(a, b), c))
  } else {
    result == orders[orders.size - 1]
  }

  if orders.size < recent_orders {
    orders[orders.size - 1]
  } else {
    orders.sorted()[orders.size / 2]
  }
}

// If the days end in a run, returns its direction and the position of its first day.
fn latest_run(days: [Demand], usual: Size) -> (Direction, Size)? {
  claim (result is not none) == ends_in_run(days, usual)

  // The day before its first, if there is one, doesn't carry it on.
  claim if result is some((_, start)) {
    is_run(days[start..], usual) and not ends_in_run(days[..start + 1], usual)
  }

  if usual == 0 { return none }
  direction = try far_off(try days.last(), usual)
  before = days.find_last_where(day => far_off(day, usual) != direction)
  start = before.map(at => at + 1) else 0
  if days.size - start >= 2 { (direction, start) } else { none }
}

// A day is far off if its demand is at least 5 pieces, and a third of the order, from that order.
fn far_off(day: Demand, usual: Size) -> Direction? {
  gap = (day.wanted - usual).abs()
  if gap < 5 or 3 * gap < usual { return none }
  if day.wanted > usual { :more } else { :less }
}

fn on_weekday(days: [Day], date: Date) -> List<Day> {
  days.filter(day => day.date.weekday() == date.weekday())
}

// Returns the demand on each of the days when the product was delivered.
fn demand_on(days: [Day], product: Str, pace: demand.Pace?) -> List<Demand> {
  claim every used in result { is_recorded(used, days, product) }
  claim dates_of(result) == delivery_dates(days, product)
  claim every used in result {
    is_paced(used, days, pace?.sold else 0, pace?.minutes else 0)
  }

  days.filter_map(day => Demand.estimate(day.date, day.hours, try day.sales.get(product), pace))
}

// `demand_on` vouches only for the days that it's given. One weekday's are among all the days, so
// this carries its claims over to the whole history.
proof fn holds_for_all_days(
  demands: [Demand],
  days: [Day],
  product: Str,
  date: Date,
  sold: Int,
  minutes: Int,
) {
  spec weekdays = days.filter(day => day.date.weekday() == date.weekday())

  require every used in demands { is_recorded(used, weekdays, product) }
  require every used in demands { is_paced(used, weekdays, sold, minutes) }

  claim every used in demands { is_recorded(used, days, product) }
  claim every used in demands { is_paced(used, days, sold, minutes) }
}

// Whether the latest two days are both far off a usual order, in the same direction.
pub spec fn ends_in_run(days: [Demand], usual: Int) -> Bool {
  if usual == 0 or days.size < 2 { return false }
  (earlier, latest) = (days[days.size - 2].wanted, days[days.size - 1].wanted)
  gap = max(min(earlier, latest) - usual, usual - max(earlier, latest))
  gap >= 5 and 3 * gap >= usual
}

spec fn is_run(days: [Demand], usual: Int) -> Bool {
  days.size >= 2 and every end in 2..=days.size { ends_in_run(days[..end], usual) }
}

// Whether any of the product was sold or left over.
spec fn has_had(day: Day, product: Str) -> Bool {
  sales = day.sales.get(product) else return false
  sales.sold > 0 or (sales.ending is :lasted(left) and left > 0)
}

spec fn is_recorded(used: Demand, days: [Day], product: Str) -> Bool {
  any day in days {
    day.date == used.date and day.sales.get(product) == used.sales
  }
}

spec fn is_paced(used: Demand, days: [Day], sold: Int, minutes: Int) -> Bool {
  any day in days {
    day.date == used.date and demand.is_estimate(used, day.hours, sold, minutes)
  }
}

spec fn dates_of(used: [Demand]) -> [Date] { used.map(day => day.date) }

spec fn delivery_dates(days: [Day], product: Str) -> [Date] {
  days.filter(day => day.sales.has(product)).map(day => day.date)
}

pub fn Forecast.is_known(self) -> Bool { not @days.is_empty() }

// Returns none if there's nothing to go on.
pub fn Forecast.outlook(self, sent: Size) -> Outlook? {
  if not @is_known() { return none }
  Outlook {
    waste: F64(@days.sum(day => max(sent - day.wanted, 0))) / F64(@days.size),
    shortage: F64(@days.sum(day => max(day.wanted - sent, 0))) / F64(@days.size),
  }
}
