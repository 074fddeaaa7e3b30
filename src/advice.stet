// Works out how many trays to bake, and how to share them among the shops.
//
// Throughout, `forecasts` has one entry for each of a bake's quantities, in the same order.
import ./bake { Bake }
import ./forecast { Forecast, Outlook }
import ./products { PerTray }

// A missed sale is as bad as this many wasted pieces.
const shortage_weight = 2

// Spares count as waste. Returns none if no shop has anything to go on.
pub fn outlook(bake: Bake, forecasts: [Forecast]) -> Outlook? {
  if not forecasts.any(forecast => forecast.is_known()) { return none }
  var total = Outlook { waste: F64(bake.spares) }
  for shop, forecast in forecasts {
    likely = forecast.outlook(bake.quantities[shop]) else continue
    total.waste += likely.waste
    total.shortage += likely.shortage
  }

  total
}

// How bad a bake is likely to be, counted in wasted pieces.
pub fn loss(bake: Bake, forecasts: [Forecast]) -> F64 {
  likely = outlook(bake, forecasts) else return 0.0
  likely.waste + F64(shortage_weight) * likely.shortage
}

// How much loss the suggestion saves.
pub fn gain(usual: Bake, suggested: Bake, forecasts: [Forecast]) -> F64 {
  loss(usual, forecasts) - loss(suggested, forecasts)
}

// Returns the bake with the least loss, of those that include the `ordered` pieces.
pub fn suggest(per_tray: PerTray, forecasts: [Forecast], ordered: Size) -> Bake {
  claim result.per_tray == per_tray and result.quantities.size == forecasts.size
  claim result.ordered == ordered

  // Each piece is less likely to sell than the one before, so the best number of trays is on one
  // side or the other of what the shops would get if there were no trays.
  ideal = Bake.of(per_tray, forecasts.map(forecast => ideal_quantity(forecast)), ordered)
  above = with_spares_sent(ideal, forecasts)
  below = one_tray_less(above, forecasts)
  if loss(below, forecasts) < loss(above, forecasts) { below } else { above }
}

// A piece is worth sending if it would sell on more than one day in `shortage_weight + 1`.
fn ideal_quantity(forecast: Forecast) -> Size {
  if not forecast.is_known() { return 0 }
  wanted = forecast.days.map(day => day.wanted).sorted()
  wanted[wanted.size - 1 - wanted.size / (shortage_weight + 1)]
}

// This adds to the quantities as they stand, so it keeps what the owner has set by hand.
pub fn one_tray_more(bake: Bake, forecasts: [Forecast]) -> Bake {
  require bake.quantities.size == forecasts.size and not forecasts.is_empty()
  claim result.trays == bake.trays + 1 and result.per_tray == bake.per_tray
  claim result.quantities.size == forecasts.size and result.ordered == bake.ordered

  // No shop loses anything by it.
  claim every shop, sent in bake.quantities { result.quantities[shop] >= sent }

  var quantities = bake.quantities
  for added in 0..bake.per_tray {
    invariant quantities.sum() == bake.quantities.sum() + added

    quantities[likeliest_seller(quantities, forecasts)] += 1
  }

  with_spares_sent(bake.with_quantities(quantities), forecasts)
}

pub fn one_tray_less(bake: Bake, forecasts: [Forecast]) -> Bake {
  require bake.quantities.size == forecasts.size
  claim result.trays == max(bake.trays - 1, bake.ordered.ceil_div(bake.per_tray))
  claim result.per_tray == bake.per_tray
  claim result.quantities.size == forecasts.size and result.ordered == bake.ordered

  if not bake.can_drop_tray() { return bake }
  var quantities = bake.quantities
  for removed in 0..min(bake.per_tray, bake.quantities.sum()) {
    invariant quantities.sum() == bake.quantities.sum() - removed

    shop = likeliest_waster(quantities, forecasts)

    // A shop with no forecast is never sent spares, so it gives up only what it has to.
    is_tray_dropped = bake.spares + removed >= bake.per_tray
    if is_tray_dropped and not forecasts[shop].is_known() { break }
    quantities[shop] -= 1
  }

  with_spares_sent(bake.with_quantities(quantities), forecasts)
}

// Sends out each spare that has any chance of selling.
fn with_spares_sent(bake: Bake, forecasts: [Forecast]) -> Bake {
  claim result.trays == bake.trays and result.per_tray == bake.per_tray
  claim result.quantities.size == bake.quantities.size and result.ordered == bake.ordered
  claim every shop, sent in bake.quantities { result.quantities[shop] >= sent }

  if forecasts.is_empty() { return bake }
  var quantities = bake.quantities
  for sent in 0..bake.spares {
    invariant quantities.sum() == bake.quantities.sum() + sent

    shop = likeliest_seller(quantities, forecasts)
    if chance_of_selling(forecasts[shop], quantities[shop] + 1) == 0.0 { break }
    quantities[shop] += 1
  }

  bake.with_quantities(quantities)
}

// A shop that has no forecast gains or loses a piece only if no other shop can.
fn likeliest_seller(quantities: [Size], forecasts: [Forecast]) -> Size {
  shops = List.filled_by(forecasts.size, shop => shop)
  shops.max_by(shop => (forecasts[shop].is_known(), appeal(forecasts[shop], quantities[shop] + 1)))
    else panic("some shop is open")
}

fn likeliest_waster(quantities: [Size], forecasts: [Forecast]) -> Size {
  shops = List.filled_by(forecasts.size, shop => shop).filter(shop => quantities[shop] > 0)
  shops.min_by(shop => (not forecasts[shop].is_known(), appeal(forecasts[shop], quantities[shop])))
    else panic("some shop has a piece")
}

// Ranks a shop's claim to its nth piece. Between equal chances, the shop that has less for its size
// ranks higher, so that a shortfall or a surplus is shared in proportion.
fn appeal(forecast: Forecast, nth: Size) -> (F64, F64) {
  total = forecast.days.sum(day => day.wanted)
  average = if total == 0 { 1.0 } else { F64(total) / F64(forecast.days.size) }
  (chance_of_selling(forecast, nth), -F64(nth) / average)
}

fn chance_of_selling(forecast: Forecast, nth: Size) -> F64 {
  if not forecast.is_known() { return 0.0 }
  F64(forecast.days.count(day => day.wanted >= nth)) / F64(forecast.days.size)
}
