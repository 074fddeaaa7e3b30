// A whole day's bake.
import time { Date }
import ./history { History }
import ./line { Line }
import ./mixing { Order }
import ./products { Product }

pub data Plan {
  date: Date,
  shops: List<Text>,  // those that are open, in the order of every bake's quantities
  closed_shops: List<Text>,
  lines: List<Line>,
}

pub fn Plan.new(products: [Product], histories: [History], date: Date) -> Plan {
  shops = histories.map(history => history.shop)
  Plan {
    date,
    shops: shops.filter(shop => shop.hours_on(date) is not none).map(shop => shop.name),
    closed_shops: shops.filter(shop => shop.hours_on(date) is none).map(shop => shop.name),
    lines: products.map(product => Line.new(product, histories, date)),
  }
}

// Returns the positions of the lines, with those in doubt first and the highest stakes on top.
pub fn Plan.queue(self) -> List<Size> {
  List.filled_by(@lines.size, at => Size(at)).sorted_by(at => {
    if @lines[at].doubt is none { (1, 0.0) } else { (0, -@lines[at].stakes()) }
  })
}

pub fn Plan.waiting_count(self) -> Size { @lines.count(line => line.is_waiting()) }

// Returns what's to be baked, or none until everything has been decided.
pub fn Plan.orders(self) -> List<Order>? {
  claim (result is not none) == every line in @lines { line.status is :accepted | :standing }

  // Nothing that's in doubt, or differs from the usual order, is baked without being accepted.
  claim if result is not none {
    every line in @lines {
      line.status is :accepted or (line.doubt is none and line.bake == line.usual)
    }
  }

  // Every product is ordered, with the figure that the owner saw.
  claim if result is some(orders) {
    orders.size == @lines.size and every at, line in @lines {
      orders[at].product == line.product and orders[at].bake == line.bake
    }
  }

  if @lines.any(line => line.is_waiting()) { return none }
  @lines.map(line => Order { product: line.product, bake: line.bake })
}
