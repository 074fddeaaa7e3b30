// A whole day's bake.
import time { Date }
import ./customers { Book }
import ./history { History }
import ./line { Kept, Line, Nudge, open_shops, status_of }
import ./mixing { Approved }
import ./products { Product, has_clear_names }
import ./shops { is_closed, open_names }

pub type Plan {
  pub readonly date: Date,
  pub readonly shops: List<Text>,  // those that are open
  pub readonly closed_shops: List<Text>,
  pub readonly book: Book,
  pub readonly lines: List<Line>,
}
  // Every bake has one quantity for each open shop, in this order, and none for any other.
  claim every line in @lines {
    line.bake.quantities.size == @shops.size
      and line.forecasts.map(forecast => forecast.shop) == @shops
  }
  // Every bake includes exactly what the customers are due.
  claim every line in @lines { line.bake.ordered == @book.pieces_due(line.product.name) }
  // The sheets and the saved decisions go by name, so no name stands for two things.
  claim has_clear_names(@lines.map(line => line.product)) and @shops.all_distinct(name => name)
  claim every name in @closed_shops { not @shops.has(name) }
  // No decision adds, drops or moves a product, a shop or a customer's order.
  claim every method {
    @date == old @date
      and @shops == old @shops
      and @closed_shops == old @closed_shops
      and identical(@book, old @book)
      and @lines.map(line => line.product) == (old @lines).map(line => line.product)
  }

pub fn Plan.new(products: [Product], histories: [History], date: Date, book: Book) -> Plan {
  proved require has_clear_names(products)
  proved require histories.all_distinct(history => history.shop.name)
  claim result.date == date and identical(result.book, book)

  // There's exactly one line for each product, and none starts out accepted.
  claim result.lines.map(line => line.product) == products
  claim every line in result.lines { line.status is :standing | :proposed }
  claim every at, product in products {
    result.lines[at] == Line.new(product, histories, date, book)
  }

  // Each shop is listed once, as open or as closed.
  claim result.shops == open_names(histories.map(history => history.shop), date) by {
    open_by_name(histories, date)
  }

  claim result.closed_shops
    == histories.filter(history => is_closed(history.shop, date)).map(each => each.shop.name)

  open = histories.filter(history => history.shop.hours_on(date) is not none)
  closed = histories.filter(history => history.shop.hours_on(date) is none)
  var lines = List<Line>()
  for product in products { lines.push(Line.new(product, histories, date, book)) }

  Plan {
    date,
    shops: open.map(history => history.shop.name),
    closed_shops: closed.map(history => history.shop.name),
    book,
    lines,
  }
}

proof fn open_by_name(histories: [History], date: Date) {
  claim open_shops(histories, date) == open_names(histories.map(history => history.shop), date)
}

pub fn Plan.nudge(edit self, at: Size, nudge: Nudge) {
  require at < @lines.size
  claim @lines[at].bake == (old @lines[at]).after(nudge)

  // A nudge never accepts a figure, and a figure that it changes waits.
  claim @lines[at].status
    == if @lines[at].bake == old @lines[at].bake { old @lines[at].status } else { :changed }
  claim every other, line in @lines { other == at or line == old @lines[other] }

  @lines[at].nudge(nudge)
}

pub fn Plan.accept(edit self, at: Size) {
  require at < @lines.size
  claim @lines[at].status is :accepted and @lines[at].bake == old @lines[at].bake
  claim every other, line in @lines { other == at or line == old @lines[other] }

  @lines[at].accept()
}

pub fn Plan.restore(edit self, at: Size, take quantities: List<Size>, kept: Kept) {
  require at < @lines.size and quantities.size == @shops.size
  claim @lines[at].bake.quantities == quantities
  claim @lines[at].status == status_of(kept)
  claim every other, line in @lines { other == at or line == old @lines[other] }

  @lines[at].restore(quantities, kept)
}

// Returns the positions of the lines, with those in doubt or outdated first and the highest stakes
// on top.
pub fn Plan.queue(self) -> List<Size> {
  // Every product can be reached.
  claim result.size == @lines.size
  claim every at in 0..@lines.size { result.has(at) }

  List.filled_by(@lines.size, at => Size(at)).sorted_by(at => {
    line = @lines[at]
    if line.doubt is none and line.mismatch is none { (1, 0.0) } else { (0, -line.stakes()) }
  })
}

pub fn Plan.waiting_count(self) -> Size { @lines.count(line => line.is_waiting()) }

// Returns what's to be baked, or none until everything has been decided.
pub fn Plan.approved(self) -> List<Approved>? {
  claim (result is not none) == every line in @lines { line.status is :accepted | :standing }

  // Nothing that's in doubt, or differs from the usual order, is baked without being accepted.
  claim if result is not none {
    every line in @lines {
      line.status is :accepted
        or (line.doubt is none and line.mismatch is none and line.bake == line.usual)
    }
  }

  // Every product is there, with the figure that the owner saw.
  claim if result is some(approved) {
    approved.size == @lines.size and every at, line in @lines {
      approved[at].product == line.product and approved[at].bake == line.bake
    }
  }

  if @lines.any(line => line.is_waiting()) { return none }
  @lines.map(line => Approved { product: line.product, bake: line.bake })
}
