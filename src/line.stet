// One product's place in the queue: its figures, and what the owner has done about them.
import time { Date }
import ./advice
import ./bake { Bake }
import ./customers { Book }
import ./doubt { Doubt, Evidence, had_in_last_week }
import ./forecast { Forecast, ends_in_run }
import ./history { History }
import ./products { Product }
import ./shops { is_closed }

// Why a saved figure no longer fits. The setup is the tray size and the open shops.
pub type Mismatch = setup_changed | orders_changed | orders_and_setup_changed

pub type Status =
  | standing  // The usual order looks right, and hasn't been touched.
  | proposed  // The usual order is in doubt, and the suggestion hasn't been touched.
  | changed   // The figure has been nudged, and not accepted since.
  | outdated  // The figure was set for other trays, shops or orders, and hasn't been touched since.
  | accepted

pub type Line {
  pub readonly product: Product,
  pub readonly forecasts: List<Forecast>,  // for each shop that's open
  pub readonly usual: Bake,
  pub readonly suggested: Bake,
  pub readonly doubt: Doubt?,
  pub readonly bake: Bake,
  pub readonly status: Status,
  pub readonly mismatch: Mismatch? = none,  // stays on the card after the figure is touched
}
  // The only figure that goes ahead unasked is a usual order that isn't in doubt.
  claim if @status is :standing { @doubt is none and @mismatch is none and @bake == @usual }
  // Nor does it go ahead while any one shop has a run, however large the others are.
  claim if @status is :standing {
    every forecast in @forecasts { not ends_in_run(forecast.days, forecast.usual) }
  }
  // Every figure is in this product's trays.
  claim @usual.per_tray == @product.per_tray and @suggested.per_tray == @product.per_tray
  claim @bake.per_tray == @product.per_tray
  // Every figure has one quantity for each shop that's open.
  claim @usual.quantities == @forecasts.map(forecast => forecast.usual)
  claim @suggested.quantities.size == @forecasts.size and @bake.quantities.size == @forecasts.size
  // Every figure includes the customers' orders, which no decision changes.
  claim @bake.ordered == @usual.ordered and @suggested.ordered == @usual.ordered
  claim every method { @bake.ordered == old @bake.ordered }
  // The owner's decisions change the figure, and never what it's a figure for or how it was judged.
  claim every method { @product == old @product and @forecasts == old @forecasts }
  claim every method { @doubt == old @doubt }
  // Once a figure has waited, only accepting it lets it go ahead.
  claim every method {
    if @status is :standing { old @status is :standing }
  }

// `histories` has every shop, including any that's closed on `date`.
pub fn Line.new(product: Product, histories: [History], date: Date, book: Book) -> Line {
  claim result.product == product and result.bake.ordered == book.pieces_due(product.name)
  claim result.status == if result.doubt is none { :standing } else { :proposed }

  // Each open shop's forecast is made from its own history of this product.
  spec open_histories = histories.filter(history => history.shop.hours_on(date) is not none)
  claim result.forecasts == open_histories.map(history => Forecast.of(history, product.name, date))
  claim result.forecasts.map(forecast => forecast.shop) == open_shops(histories, date)

  // A figure that rests on no records, or on other weekdays, never goes ahead unasked.
  claim every forecast in result.forecasts {
    if forecast.basis is :no_records | :other_weekdays { result.status is :proposed }
  }

  // Nor does a product that no shop has had, unless it's for wholesale. But with every shop closed
  // there's no figure to decide.
  claim if result.forecasts.is_empty() {
    result.status is :standing
  } else if result.status is :standing and not book.wholesale.has(product.name) {
    any history in histories {
      any day in history.days { day.sales.has(product.name) }
    }
  }

  // No shop is sent a product unasked, unless it has had some in the last week.
  claim every at, history in open_histories {
    if result.status is :standing and result.bake.quantities[at] > 0 {
      had_in_last_week(history, product.name, date)
    }
  }

  // A card never argues from the figures while it suggests some for a shop that had none last week.
  claim every at, history in open_histories {
    if result.doubt is some(:too_few | :too_many | :badly_shared | :run(_, _, _)) {
      result.suggested.quantities[at] == 0 or had_in_last_week(history, product.name, date)
    }
  }

  open = histories.filter(history => history.shop.hours_on(date) is not none)
  forecasts = open.map(history => Forecast.of(history, product.name, date))
  ordered = book.total(product.name)
  usual = Bake.of(product.per_tray, forecasts.map(forecast => forecast.usual), ordered)
  suggested = advice.suggest(product.per_tray, forecasts, ordered)
  evidence = Evidence {
    product: product.name,
    date,
    is_wholesale: book.wholesale.has(product.name),
    all_shops: histories,
    open_shops: open,
    forecasts,
    usual,
    suggested,
  }

  doubt = evidence.doubt()
  (bake, status): (Bake, Status) = if doubt is none {
    (usual, :standing)
  } else {
    (suggested, :proposed)
  }

  Line { product, forecasts, usual, suggested, doubt, bake, status }
}

// A product's dough has no say in its figures, or in whether it waits.
pub proof fn dough_is_ignored(
  a: Product,
  b: Product,
  histories: [History],
  date: Date,
  book: Book,
) {
  require a.name == b.name and a.per_tray == b.per_tray
  claim if Line.new(a, histories, date, book) returns first {
    if Line.new(b, histories, date, book) returns second {
      first.usual == second.usual
        and first.suggested == second.suggested
        and first.bake == second.bake
        and first.doubt == second.doubt
        and first.status == second.status
    }
  }
}

pub spec fn open_shops(histories: [History], date: Date) -> [Text] {
  histories.filter(history => not is_closed(history.shop, date)).map(history => history.shop.name)
}

// How much better the suggestion is than the usual order, in trays of waste.
pub fn Line.stakes(self) -> F64 {
  advice.gain(@usual, @suggested, @forecasts) / F64(@product.per_tray)
}

pub fn Line.is_waiting(self) -> Bool { @status is :proposed | :changed | :outdated }

pub fn Line.accept(edit self) {
  claim @status is :accepted and @bake == old @bake

  @status = :accepted
}

pub type Nudge =
  | tray_more
  | tray_less
  | piece_more(shop: Size)
  | piece_less(shop: Size)
  | to_usual
  | to_suggested

// Returns what the figure would be after this nudge.
pub fn Line.after(self, nudge: Nudge) -> Bake {
  claim result.per_tray == @product.per_tray and result.quantities.size == @forecasts.size
  claim result.ordered == @bake.ordered
  claim if nudge is :tray_more { result.trays == @bake.trays + 1 }
  claim if nudge is :tray_less {
    result.trays == max(@bake.trays - 1, @bake.ordered.ceil_div(@product.per_tray))
  }

  match nudge {
    :tray_more => advice.one_tray_more(@bake, @forecasts)
    :tray_less => advice.one_tray_less(@bake, @forecasts)
    :piece_more(shop) => @bake.with_quantity(shop, @bake.quantities[shop] + 1)
    :piece_less(shop) => @bake.with_quantity(shop, max(@bake.quantities[shop] - 1, 0))
    :to_usual => @usual
    :to_suggested => @suggested
  }
}

pub fn Line.nudge(edit self, nudge: Nudge) {
  // The figure is the one that the card showed for this nudge.
  claim @bake == (old self).after(nudge)

  // A figure that has changed has to be accepted again.
  claim if @bake == old @bake { @status == old @status } else { @status is :changed }

  nudged = @after(nudge)
  if nudged == @bake { return }
  @status = :changed
  @bake = nudged
}

// How a figure from earlier in the evening stands now.
pub type Kept = changed | outdated(Mismatch) | accepted

pub table status_of(kept: Kept) -> Status {
  :changed     => :changed
  :outdated(_) => :outdated
  :accepted    => :accepted
}

// Puts back a figure from earlier in the evening.
pub fn Line.restore(edit self, take quantities: List<Size>, kept: Kept) {
  require quantities.size == @forecasts.size
  claim @bake.quantities == quantities
  claim @status == status_of(kept)
  claim @mismatch == if kept is :outdated(mismatch) { mismatch } else { old @mismatch }

  @status = status_of(kept)
  @bake = @bake.with_quantities(quantities)
  if kept is :outdated(mismatch) { @mismatch = mismatch }
}
