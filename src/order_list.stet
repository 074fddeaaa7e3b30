// Who has ordered one product, how many, and where they collect it.
import unicode
import extra/term_ui as ui
import extra/tui { Style }
import ./customers { Book }

pub fn show(book: Book, product: Str) {
  pickups = book.pickups.filter(pickup => pickup.quantity(product) > 0)
  ui.column(height: :fill, () => {
    if pickups.is_empty() {
      return ui.text(" No customer has ordered this for that day.")
    }

    // The list keeps its last column for a scrollbar.
    ui.column(padding: (1, 0), () => row("Customer", "Pieces", "From", Style { dim: true }))
    ui.scroll_list("pickups", pickups.size, at => {
      pickup = pickups[at]
      row(" {pickup.customer}", "{pickup.quantity(product)}", pickup.place(), Style {})
    })
  })
}

// Long names give way, so that no number is cut.
fn row(customer: Str, pieces: Str, place: Str, style: Style) {
  ui.row(() => {
    ui.label(customer, style: style, width: :fill)
    ui.label(" {unicode.pad_start(pieces, 6)}  ", style: style)
    ui.label(place, style: style, width: :fixed(22))
  })
}
