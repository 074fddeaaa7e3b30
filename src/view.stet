// What the screen shows, and what each key does.
import extra/term_ui as ui
import extra/tui { Color, Run, Style }
import ./app { App }
import ./card
import ./line { Line, Status }
import ./wording

// This runs again after every key or timer, so the state changes only inside a handler.
pub fn show(edit app: App) {
  ui.label(" Bake for {wording.long_date(app.plan.date)}", style: Style { bold: true })
  queue_page(edit app)
  if ui.is_pressed(:char('q')) { ui.quit() }
}

fn queue_page(edit app: App) {
  queue_keys(edit app)
  ui.row(height: :fill, () => {
    product_list(edit app)
    card.show(app.line(), app.plan.date, app.shop)
  })

  help([
    ("Enter", "accept"),
    ("← →", "tray less, more"),
    ("Tab", "next shop"),
    ("- +", "piece less, more"),
  ])
  help([("↑ ↓", "product"), ("u", "usual"), ("s", "suggested"), ("q", "quit")])
}

fn queue_keys(edit app: App) {
  if ui.is_pressed(:enter) { app.accept() }
  if ui.is_pressed(:left) { app.nudge(:tray_less) }
  if ui.is_pressed(:right) { app.nudge(:tray_more) }
  if ui.is_pressed(:tab) { app.next_shop() }
  if ui.is_pressed(:char('-')) { app.nudge(:piece_less(app.shop)) }

  // On most keyboards, = is + without Shift.
  if ui.is_pressed(:char('+')) or ui.is_pressed(:char('=')) { app.nudge(:piece_more(app.shop)) }
  if ui.is_pressed(:char('u')) { app.nudge(:to_usual) }
  if ui.is_pressed(:char('s')) { app.nudge(:to_suggested) }
}

fn product_list(edit app: App) {
  waiting = app.plan.waiting_count()
  title: Text = if waiting > 0 { "{waiting} to decide" } else { "All decided" }
  ui.panel(title, width: :percent(36), () => {
    app.row = ui.list("products", app.queue.size, app.row, row => product_row(app.line_at(row)))
  })
}

table badge(status: Status) -> (Str, Color) {
  :standing => (" ", :usual)
  :proposed => ("?", :yellow)
  :changed  => ("*", :yellow)
  :accepted => ("✓", :green)
}

fn product_row(line: Line) {
  (mark, color) = badge(line.status)
  style = Style { color, dim: line.status is :standing }
  change: Text = if line.bake.trays == line.usual.trays { "" } else { "{line.usual.trays}→" }
  ui.row(() => {
    ui.label("{mark} {line.product.name}", style: style, width: :fill)
    ui.label(" {change}{line.bake.trays} ", style: style)
  })
}

// Each pair is a key and what it does.
fn help(keys: [(Str, Str)]) {
  var runs = List<Run>()
  for (key, action) in keys {
    runs.push(Run { text: " {key} ", style: Style { bold: true } })
    runs.push(Run { text: "{action} ", style: Style { dim: true } })
  }

  ui.styled_text(runs, wraps: false)
}
