// What one shop is likely to sell of one product tomorrow.
//
// Tomorrow is taken to be like one of the past days on the same weekday, each as likely as the
// others. That keeps the spread of good and bad days, which an average would hide.
import time { Date }
import ./demand { Demand }
import ./history { Day, History }

// The usual order is the middle one of this many, so that a single odd week doesn't move it.
const recent_orders = 3

pub type Basis =
  | same_weekday
  | other_weekdays  // The product or the shop is too new to have been tried on this weekday.
  | not_stocked     // The shop hasn't had the product on this weekday lately.
  | no_records      // Nothing is known about the shop.

pub data Forecast { shop: Text, basis: Basis, usual: Size = 0, days: List<Demand> = [] }

// The pieces that are likely to be left over, and the sales that are likely to be missed.
pub data Outlook { waste: F64 = 0.0, shortage: F64 = 0.0 }

pub fn Forecast.of(history: History, product: Str, bake_date: Date) -> Forecast {
  claim result.shop == history.shop.name

  // A forecast is made only from days that are in the history, as they were recorded.
  claim every used in result.days { is_recorded(used, history.days, product) }

  shop = history.shop.name
  if history.days.is_empty() { return Forecast { shop, basis: :no_records } }
  first = history.days.find_where(day => day.sales.has(product))
    else return Forecast { shop, basis: :not_stocked }

  since_first = history.days[first..]
  same_weekday = since_first.filter(day => day.date.weekday() == bake_date.weekday())
  alike: [Day] = if same_weekday.is_empty() { since_first } else { same_weekday }
  orders = alike.last_items(recent_orders).map(day => delivered_on(day, product))
  if orders.all(order => order == 0) { return Forecast { shop, basis: :not_stocked } }

  pace = demand.pace_of(alike, product) else demand.pace_of(since_first, product)
  Forecast {
    shop,
    basis: if same_weekday.is_empty() { :other_weekdays } else { :same_weekday },
    usual: usual_of(orders),
    days: demand_on(alike, product, pace),
  }
}

// Returns the demand on each of the days when the product was delivered.
fn demand_on(days: [Day], product: Str, pace: demand.Pace?) -> List<Demand> {
  claim every used in result { is_recorded(used, days, product) }

  days.filter_map(day => Demand.estimate(day.date, day.hours, try day.sales.get(product), pace))
}

spec fn is_recorded(used: Demand, days: [Day], product: Str) -> Bool {
  any day in days {
    day.date == used.date and day.sales.get(product) == used.sales
  }
}

fn delivered_on(day: Day, product: Str) -> Size {
  if day.sales.get(product) is some(sales) { sales.delivered() } else { 0 }
}

// Until there are enough orders to have a middle one, the latest is the usual one.
fn usual_of(orders: [Size]) -> Size {
  require not orders.is_empty()

  if orders.size < recent_orders {
    orders[orders.size - 1]
  } else {
    orders.sorted()[orders.size / 2]
  }
}

pub fn Forecast.is_known(self) -> Bool { not @days.is_empty() }

// Returns none if there's nothing to go on.
pub fn Forecast.outlook(self, sent: Size) -> Outlook? {
  if not @is_known() { return none }
  Outlook {
    waste: F64(@days.sum(day => max(sent - day.wanted, 0))) / F64(@days.size),
    shortage: F64(@days.sum(day => max(day.wanted - sent, 0))) / F64(@days.size),
  }
}
