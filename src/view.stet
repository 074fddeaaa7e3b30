// What the screen shows, and what each key does.
import extra/term_ui as ui
import ./products { Product }

pub fn show(products: [Product]) {
  ui.panel("Products", height: :fill, () => for product in products { ui.label(product.name) })
  if ui.is_pressed(:char('q'), help: "quit") { ui.quit() }
  ui.key_help()
}
