// What the screen shows, and what each key does.
import extra/term_ui as ui
import extra/tui { Color, Run, Style }
import ./app { App, Page }
import ./card
import ./line { Line, Status }
import ./order_list
import ./past_days
import ./plan { Plan }
import ./sheets { Sheets }
import ./wording

// This runs again after every key or timer, so the state changes only inside a handler.
pub fn show(edit app: App) {
  title_bar(edit app)
  match app.page {
    :queue => queue_page(edit app)
    :mixing => sheet_page(app.plan, app.page, (sheets, columns) => sheets.kitchen_text(columns))
    :packing => sheet_page(app.plan, app.page, (sheets, columns) => sheets.packing_text(columns))
  }

  if ui.is_pressed(:char('q')) { ui.quit() }
  if app.is_showing_past_days { past_days_dialog(edit app) }
  if app.is_showing_orders { orders_dialog(edit app) }
}

fn title_bar(edit app: App) {
  ui.row(() => {
    title = " Bake for {wording.long_date(app.plan.date)}"
    ui.label(title, style: Style { bold: true }, width: :fill)
    for page in Page.all {
      ui.label(" {page.key} {page.title} ", style: Style { reverse: page == app.page })
      if ui.is_pressed(:char(page.key)) { app.page = page }
    }
  })
}

fn sheet_page(plan: Plan, page: Page, text_of: fn(Sheets, Size) -> Text) {
  ui.panel(page.title, height: :fill, padding: (1, 0), () => {
    if Sheets.of(plan) is some(sheets) {
      ui.with_size((columns, _) => {
        // The list keeps its last column for a scrollbar.
        text = text_of(sheets, max(columns - 1, 0))
        lines = text.lines()
        ui.scroll_list(page.name, lines.size, at => ui.label(lines[at]))
      })
    } else {
      waiting = plan.waiting_count().with_noun("product", "products")
      ui.text("You still have {waiting} to decide. Press 1 for the queue.")
    }
  })

  help([("↑ ↓", "scroll"), ("1 2 3", "page"), ("q", "quit")])
}

fn past_days_dialog(edit app: App) {
  forecast = app.line().forecasts[app.shop]
  ui.dialog(
    "past days",
    "{app.line().product.name} at {forecast.shop}",
    width: :fixed(64),
    gap: 1,
    () => {
      past_days.show(forecast)
      help([("Tab", "next shop"), ("Esc", "close")])
      if ui.is_pressed(:tab) { app.next_shop() }
      if ui.is_pressed(:escape) or ui.is_pressed(:char('h')) { app.is_showing_past_days = false }
      if ui.is_pressed(:char('q')) { ui.quit() }
    },
  )
}

fn orders_dialog(edit app: App) {
  product = app.line().product.name
  ui.dialog(
    "orders",
    "Orders for {product}",
    width: :fixed(64),
    height: :percent(70),
    gap: 1,
    () => {
      order_list.show(app.plan.book, product)
      help([("↑ ↓", "scroll"), ("Esc", "close")])
      if ui.is_pressed(:escape) or ui.is_pressed(:char('o')) { app.is_showing_orders = false }
      if ui.is_pressed(:char('q')) { ui.quit() }
    },
  )
}

fn queue_page(edit app: App) {
  queue_keys(edit app)
  ui.row(height: :fill, () => {
    product_list(edit app)
    card.show(app.line(), app.plan.date, app.shop)
  })

  help([
    ("Enter", "accept"),
    ("← →", "tray less, more"),
    ("Tab", "next shop"),
    ("- +", "piece less, more"),
  ])
  help([
    ("↑ ↓", "product"),
    ("u", "usual"),
    ("s", "suggested"),
    ("h", "history"),
    ("o", "orders"),
    ("q", "quit"),
  ])
}

fn queue_keys(edit app: App) {
  if ui.is_pressed(:enter) { app.accept() }
  if ui.is_pressed(:left) { app.nudge(:tray_less) }
  if ui.is_pressed(:right) { app.nudge(:tray_more) }
  if ui.is_pressed(:tab) { app.next_shop() }
  if ui.is_pressed(:char('-')) { app.nudge(:piece_less(app.shop)) }

  // On most keyboards, = is + without Shift.
  if ui.is_pressed(:char('+')) or ui.is_pressed(:char('=')) { app.nudge(:piece_more(app.shop)) }
  if ui.is_pressed(:char('u')) { app.nudge(:to_usual) }
  if ui.is_pressed(:char('s')) { app.nudge(:to_suggested) }
  if ui.is_pressed(:char('h')) { app.is_showing_past_days = true }
  if ui.is_pressed(:char('o')) { app.is_showing_orders = true }
}

fn product_list(edit app: App) {
  waiting = app.plan.waiting_count()
  title: Text = if waiting > 0 { "{waiting} to decide" } else { "All decided" }
  ui.panel(title, width: :percent(36), () => {
    app.row = ui.list("products", app.queue.size, app.row, row => product_row(app.line_at(row)))
  })
}

table badge(status: Status) -> (Str, Color) {
  :standing => (" ", :usual)
  :proposed => ("?", :yellow)
  :changed  => ("*", :yellow)
  :outdated => ("*", :yellow)
  :accepted => ("✓", :green)
}

fn product_row(line: Line) {
  (mark, color) = badge(line.status)
  style = Style { color, dim: line.status is :standing }
  change: Text = if line.bake.trays == line.usual.trays { "" } else { "{line.usual.trays}→" }
  ui.row(() => {
    ui.label("{mark} {line.product.name}", style: style, width: :fill)
    ui.label(" {change}{line.bake.trays} ", style: style)
  })
}

// Each pair is a key and what it does.
fn help(keys: [(Str, Str)]) {
  var runs = List<Run>()
  for (key, action) in keys {
    runs.push(Run { text: " {key} ", style: Style { bold: true } })
    runs.push(Run { text: "{action} ", style: Style { dim: true } })
  }

  ui.styled_text(runs, wraps: false)
}
