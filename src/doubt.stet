import time
import ./advice
import ./bake
import ./customers
import ./forecast
import ./history
import ./products

// Why the usual order can't simply stand.
pub type Doubt =
  | too_few
  | too_many
  | badly_shared
  | never_delivered
  | untried_weekday(shop: Text)
  | no_records(shop: Text)
  | stopped(shop: Text, last_had: time.Date)
  | records_ended(shop: Text, last_sale: time.Date)
  | came_back(shop: Text)
  | run(shop: Text, wanted: forecast.Direction, days: Size)

pub spec fn had_in_last_week(history: history.History, product: Str, date: time.Date) -> Bool {
  any day in history.days {
    1 <= time.days_between(day.date, date) <= 7 and day.sales.has(product)
  }
}

pub fn missing_evidence(
  product: products.Product,
  histories: [history.History],
  forecasts: [forecast.Forecast],
  book: customers.Book,
) -> Doubt? {
  was_delivered = histories.any(history => history.days.any(day => day.sales.has(product.name)))
  if not was_delivered and not book.wholesale.has(product.name) { return :never_delivered }

  forecasts
    .filter_map(forecast => match forecast.basis {
      :no_records => Doubt.no_records(forecast.shop)
      :other_weekdays => Doubt.untried_weekday(forecast.shop)
      :same_weekday | :run(_) | :not_stocked => none
    })
    .first()
}

pub fn order_doubt(
  product: products.Product,
  open: [history.History],
  forecasts: [forecast.Forecast],
  usual: bake.Bake,
  suggested: bake.Bake,
  date: time.Date,
) -> Doubt? {
  doubt = try (first_stock_change(product, open, usual, usual, date)
    else first_run(forecasts)
    else misfit(usual, suggested, forecasts))

  // A product that waits starts at the suggestion, which may restart it where it has stopped.
  first_stock_change(product, open, usual, suggested, date) else doubt
}

// The usual order takes weeks to follow a change in what a shop stocks, so it's checked against the
// last week, along with the figure that's `offered`.
fn first_stock_change(
  product: products.Product,
  open: [history.History],
  usual: bake.Bake,
  offered: bake.Bake,
  date: time.Date,
) -> Doubt? {
  require usual.quantities.size == open.size and offered.quantities.size == open.size
  claim result is none | some(:stopped(_, _) | :records_ended(_, _) | :came_back(_))
  claim (result is none) == every shop, history in open {
    (usual.quantities[shop] + offered.quantities[shop] == 0
        or had_in_last_week(history, product.name, date))
      and (usual.quantities[shop] > 0 or comeback(history, product.name, date) is none)
  }

  for shop, history in open {
    is_usual = usual.quantities[shop] > 0
    is_sent = is_usual or offered.quantities[shop] > 0
    if is_sent and stoppage(history, product.name, date) is some(doubt) { return doubt }
    if not is_usual and comeback(history, product.name, date) is some(doubt) { return doubt }
  }

  none
}

fn stoppage(history: history.History, product: Str, date: time.Date) -> Doubt? {
  if history.days.any(day => is_in_last_week(day, date) and day.sales.has(product)) { return none }
  last_had = history.days.last_where(day => day.sales.has(product))
    else panic("a usual order or a suggestion comes from deliveries")
  latest = history.days[history.days.size - 1]
  if is_in_last_week(latest, date) {
    :stopped(history.shop.name, last_had.date)
  } else {
    :records_ended(history.shop.name, latest.date)
  }
}

fn comeback(history: history.History, product: Str, date: time.Date) -> Doubt? {
  latest = try history.days.last()
  if not (is_in_last_week(latest, date) and latest.sales.has(product)) { return none }

  // A weekly special had at least as many outings before, so it isn't asked about after each one.
  before = history.days.count(day => is_in_fortnight_before(day, date) and day.sales.has(product))
  lately = history.days.count(day => is_in_last_week(day, date) and day.sales.has(product))
  if before < lately { :came_back(history.shop.name) } else { none }
}

fn is_in_last_week(day: history.Day, bake_date: time.Date) -> Bool {
  1 <= time.days_between(day.date, bake_date) <= 7
}

// The fourteen dates before the last week.
fn is_in_fortnight_before(day: history.Day, bake_date: time.Date) -> Bool {
  8 <= time.days_between(day.date, bake_date) <= 21
}

// Each shop is judged by itself, so that large ones can't hide a small one.
fn first_run(forecasts: [forecast.Forecast]) -> Doubt? {
  for forecast in forecasts {
    if forecast.basis is :run(wanted) { return :run(forecast.shop, wanted, forecast.days.size) }
  }

  none
}

// A few weeks of sales are noisy, and more so for a big seller. So a change has to save half a tray
// of waste, and a twentieth of the usual bake. Customers are left out of that, or a large order
// would hide a shop's problem.
fn misfit(usual: bake.Bake, suggested: bake.Bake, forecasts: [forecast.Forecast]) -> Doubt? {
  shops_alone = bake.Bake.of(usual.per_tray, usual.quantities)
  enough = max(F64(usual.per_tray) / 2.0, F64(shops_alone.pieces()) / 20.0)

  // A gain of exactly enough counts, even if rounding has shaved it.
  if gain(usual, suggested, forecasts) < enough - 1e-9 { return none }
  if usual.trays == suggested.trays { return :badly_shared }
  if usual.trays < suggested.trays { :too_few } else { :too_many }
}

pub fn gain(usual: bake.Bake, suggested: bake.Bake, forecasts: [forecast.Forecast]) -> F64 {
  advice.loss(usual, forecasts) - advice.loss(suggested, forecasts)
}
