// The days that one shop's forecast is made from, so that the owner can judge it for herself.
import unicode
import extra/term_ui as ui
import extra/tui { Style }
import ./demand { Demand }
import ./forecast { Forecast }
import ./shops
import ./wording

pub fn show(forecast: Forecast) {
  if not forecast.is_known() { return ui.text(" There are no recent deliveries to go on.") }
  headings: List<Text> = ["Day", "Sent", "Left", "Sold out", "Sold", "Missed", "Demand"]
  rows = [headings] + forecast.days.map(day => cells(day))
  text = unicode.format_table(rows, [:left, :right, :right, :right, :right, :right, :right])
  ui.column(
    padding: (1, 0),
    () => for at, row in text.lines() { ui.label(row, style: Style { dim: at == 0 }) },
  )
}

fn cells(day: Demand) -> List<Text> {
  (left, sold_out, missed): (Text, Text, Text) = match day.sales.ending {
    :lasted(count) => ("{count}", "", "")
    :sold_out(at) => ("0", shops.clock_text(at), "{day.missed()}")
  }

  sent = day.sales.delivered()
  [
    wording.short_date(day.date),
    "{sent}",
    left,
    sold_out,
    "{day.sales.sold}",
    missed,
    "{day.wanted}",
  ]
}
