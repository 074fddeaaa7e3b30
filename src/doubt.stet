// Judges whether a product's usual order can go ahead unasked, and if not, which reason to give.
import time { Date }
import ./advice
import ./bake { Bake }
import ./forecast { Direction, Forecast }
import ./history { Day, History }

// Why the usual order can't simply stand.
pub type Doubt =
  | too_few
  | too_many
  | badly_shared
  | never_delivered
  | untried_weekday(shop: Text)
  | no_records(shop: Text)
  | stopped(shop: Text, last_had: Date)
  | records_ended(shop: Text, last_sale: Date)
  | came_back(shop: Text)
  | run(shop: Text, wanted: Direction, days: Size)

// What one product's usual order is judged on.
pub data Evidence {
  product: Str,
  date: Date,
  is_wholesale: Bool,
  all_shops: [History],
  open_shops: [History],
  forecasts: [Forecast],  // for each shop that's open
  usual: read Bake,
  suggested: read Bake,
}

// The reasons rank as in NOTES.md: little to go on, a change of stock, a run, and then a misfit.
pub fn Evidence.doubt(self) -> Doubt? {
  if @open_shops.is_empty() { return none }
  if @first_gap() is some(gap) { return gap }

  // If the usual order goes ahead, it doesn't matter where the suggestion would restart the
  // product.
  from_figures = @first_run() else @misfit()
  if from_figures is none and not @is_usual_stale() { return none }
  @first_stock_change() else from_figures
}

// Looks for a sign that there's too little to go on.
fn Evidence.first_gap(self) -> Doubt? {
  was_delivered = @all_shops.any(history => history.days.any(day => day.sales.has(@product)))
  if not was_delivered and not @is_wholesale { return :never_delivered }

  @forecasts
    .filter_map(forecast => match forecast.basis {
      :no_records => Doubt.no_records(forecast.shop)
      :other_weekdays => Doubt.untried_weekday(forecast.shop)
      :same_weekday | :run(_) | :not_stocked => none
    })
    .first()
}

// The usual order takes weeks to follow a change in what a shop stocks, so it's checked against the
// last week.
fn Evidence.is_usual_stale(self) -> Bool {
  require @usual.quantities.size == @open_shops.size
  claim (not result) == every shop, history in @open_shops {
    if @usual.quantities[shop] > 0 {
      had_in_last_week(history, @product, @date)
    } else {
      comeback(history, @product, @date) is none
    }
  }

  for shop, history in @open_shops {
    is_usual = @usual.quantities[shop] > 0
    if is_usual and stoppage(history, @product, @date) is not none { return true }
    if not is_usual and comeback(history, @product, @date) is not none { return true }
  }

  false
}

// A product that waits starts at the suggestion, so it also counts as stopped wherever that would
// restart it.
fn Evidence.first_stock_change(self) -> Doubt? {
  require @usual.quantities.size == @open_shops.size
  require @suggested.quantities.size == @open_shops.size
  claim result is none | some(:stopped(_, _) | :records_ended(_, _) | :came_back(_))
  claim (result is none) == every shop, history in @open_shops {
    (@usual.quantities[shop] + @suggested.quantities[shop] == 0
        or had_in_last_week(history, @product, @date))
      and (@usual.quantities[shop] > 0 or comeback(history, @product, @date) is none)
  }

  for shop, history in @open_shops {
    is_usual = @usual.quantities[shop] > 0
    is_sent = is_usual or @suggested.quantities[shop] > 0
    if is_sent and stoppage(history, @product, @date) is some(doubt) { return doubt }
    if not is_usual and comeback(history, @product, @date) is some(doubt) { return doubt }
  }

  none
}

fn stoppage(history: History, product: Str, date: Date) -> Doubt? {
  if history.days.any(day => is_in_last_week(day, date) and day.sales.has(product)) { return none }
  last_had = history.days.last_where(day => day.sales.has(product))
    else panic("a usual order or a suggestion comes from deliveries")
  latest = history.days[history.days.size - 1]
  if is_in_last_week(latest, date) {
    :stopped(history.shop.name, last_had.date)
  } else {
    :records_ended(history.shop.name, latest.date)
  }
}

fn comeback(history: History, product: Str, date: Date) -> Doubt? {
  latest = try history.days.last()
  if not (is_in_last_week(latest, date) and latest.sales.has(product)) { return none }

  // A weekly special had at least as many outings before, so it isn't asked about after each one.
  before = history.days.count(day => is_in_fortnight_before(day, date) and day.sales.has(product))
  lately = history.days.count(day => is_in_last_week(day, date) and day.sales.has(product))
  if before < lately { :came_back(history.shop.name) } else { none }
}

fn is_in_last_week(day: Day, bake_date: Date) -> Bool {
  1 <= time.days_between(day.date, bake_date) <= 7
}

// The fourteen dates before the last week.
fn is_in_fortnight_before(day: Day, bake_date: Date) -> Bool {
  8 <= time.days_between(day.date, bake_date) <= 21
}

// Each shop is judged by itself, so that large ones can't hide a small one.
fn Evidence.first_run(self) -> Doubt? {
  for forecast in @forecasts {
    if forecast.basis is :run(wanted) { return :run(forecast.shop, wanted, forecast.days.size) }
  }

  none
}

// A few weeks of sales are noisy, and more so for a big seller. So a change has to save half a tray
// of waste, and a twentieth of the usual bake. Customers are left out of that, or a large order
// would hide a shop's problem.
fn Evidence.misfit(self) -> Doubt? {
  shops_alone = Bake.of(@usual.per_tray, @usual.quantities)
  enough = max(F64(@usual.per_tray) / 2.0, F64(shops_alone.pieces()) / 20.0)

  // A gain of exactly enough counts, even if rounding has shaved it.
  if advice.gain(@usual, @suggested, @forecasts) < enough - 1e-9 { return none }
  if @usual.trays == @suggested.trays { return :badly_shared }
  if @usual.trays < @suggested.trays { :too_few } else { :too_many }
}

pub spec fn had_in_last_week(history: History, product: Str, date: Date) -> Bool {
  any day in history.days {
    1 <= time.days_between(day.date, date) <= 7 and day.sales.has(product)
  }
}
