// One product's card: why it's in the queue, what a tray more or less would do, and who gets what.
import time { Date }
import unicode
import extra/term_ui as ui
import extra/tui { Style }
import ./advice
import ./bake { Bake }
import ./forecast { Outlook }
import ./history
import ./line { Line, Mismatch }
import ./wording

const heading = Style { dim: true }

// A list keeps its last column for a scrollbar, so everything else is set in to line up with it.
const margin: (Size, Size) = (1, 0)

pub fn show(line: Line, date: Date, selected_shop: Size) {
  title = "{line.product.name}, {line.product.per_tray} to a tray"
  ui.panel(title, width: :fill, height: :fill, gap: 1, () => {
    style = Style { color: if line.is_waiting() { :yellow } else { :usual } }
    ui.column(height: :fixed(2), padding: margin, () => ui.text(reason(line, date), style: style))
    ui.column(padding: margin, () => choices(line))
    ui.column(height: :fill, () => shops(line, selected_shop))
  })
}

fn reason(line: Line, date: Date) -> Text {
  if line.mismatch is some(mismatch) { return what_changed(mismatch) }
  doubt = line.doubt else return "The usual order looks about right."
  weekday = wording.weekday(date)
  days = line.forecasts.flat_map(forecast => forecast.days)
  sellouts = days.count(day => day.sales.ending is :sold_out(_))
  record = "Shops sold out {sellouts} of {days.size.with_noun("time", "times")} on {weekday}s."
  match doubt {
    :too_few => "The usual order looks too small.\n{record}"
    :too_many => "The usual order looks too large.\n{record}"
    :badly_shared => "The trays look right, but not who gets them.\n{record}"
    :never_delivered =>
      "No shop has had this in {history.weeks_read} weeks, so there's nothing to go on."
    :untried_weekday(shop) =>
      "{shop} hasn't had this on a {weekday} yet, so its figure comes from other days."
    :no_records(shop) => "{shop} has no recent sales, so set its figure by hand."
    :stopped(shop, last_had) =>
      "{shop} last had this on {wording.day_and_month(last_had)}, over a week before this bake."
    :records_ended(shop, last_sale) =>
      "{shop}'s records end on {wording.day_and_month(last_sale)}, over a week before this bake."
    :came_back(shop) => "This is back at {shop}, so set its figure."
    :run(shop, wanted, count) => "{shop} wanted {wanted.name} on its last {count} {weekday}s."
  }
}

fn what_changed(mismatch: Mismatch) -> Text {
  match mismatch {
    :setup_changed => "The tray size or the open shops have changed since you set this figure."
    :orders_changed => "The orders have changed since you set this figure."
    :orders_and_setup_changed =>
      "The orders have changed, and so have the tray size or the open shops."
  }
}

fn choices(line: Line) {
  figures("", ["Trays", "Pieces", "Waste", "Short"], heading)
  if line.bake.can_drop_tray() {
    choice("One tray less", line.after(:tray_less), line, Style {})
  } else {
    ui.label("One tray less", style: heading)
  }

  title = if line.bake == line.usual {
    "▸ As usual"
  } else if line.bake == line.suggested {
    "▸ As suggested"
  } else {
    "▸ Your figure"
  }

  choice(title, line.bake, line, Style { color: :cyan, bold: true })
  choice("One tray more", line.after(:tray_more), line, Style {})
  choice("Usual order", line.usual, line, heading)
}

fn choice(title: Str, bake: Bake, line: Line, style: Style) {
  (waste, shortage) = outlook_cells(advice.outlook(bake, line.forecasts))
  figures(title, ["{bake.trays}", "{bake.pieces()}", waste, shortage], style)
}

// This is a list so that it scrolls to the selected shop when they don't all fit.
fn shops(line: Line, selected: Size) {
  ui.column(padding: margin, () => {
    figures("Shop", ["Usual", "Send", "Waste", "Short"], heading)

    // This can't be selected, so it's above the list, where it's always in sight.
    ordered = line.bake.ordered
    if ordered > 0 {
      figures("Customers", ["{ordered}", "{ordered}", "", ""], Style {})
    }
  })

  _ = ui.list("shops", line.forecasts.size + 1, selected, takes_focus: false, shop => {
    if line.forecasts.get(shop) is some(forecast) {
      sent = line.bake.quantities[shop]
      (waste, shortage) = outlook_cells(forecast.outlook(sent))
      figures(" {forecast.shop}", ["{forecast.usual}", "{sent}", waste, shortage], Style {})
    } else {
      spares = line.bake.spares
      figures(" Spares", ["{line.usual.spares}", "{spares}", "{spares}.0", ""], heading)
    }
  })
}

fn outlook_cells(outlook: Outlook?) -> (Text, Text) {
  likely = outlook else return ("?", "?")
  (likely.waste.to_fixed(1), likely.shortage.to_fixed(1))
}

// A row of a table. A long title gives way, so that no number is cut.
fn figures(title: Str, cells: [Text], style: Style) {
  ui.row(() => {
    ui.label(title, style: style, width: :fill)
    ui.label(cells.map(cell => " {unicode.pad_start(cell, 6)}").join(""), style: style)
  })
}
