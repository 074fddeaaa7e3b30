// Estimates how much a shop would have sold on a day if it had never run out.
import time { Date }
import ./history { Day, Sales }
import ./shops { Hours, Minute }

// How quickly a product sells while it's on the shelf.
pub data Pace { sold: Size, minutes: Size } where minutes > 0

// Returns the pace over those of the days when the product lasted until closing, if there are any.
pub fn pace_of(days: [Day], product: Str) -> Pace? {
  var sold: Size = 0, minutes: Size = 0
  for day in days {
    if day.sales.get(product) is some(sales) and sales.ending is :lasted(_) {
      sold += sales.sold
      minutes += day.hours.closes - day.hours.opens
    }
  }

  if minutes > 0 { Pace { sold, minutes } } else { none }
}

// What customers wanted of one product in one shop on one day.
pub type Demand { pub readonly date: Date, pub readonly sales: Sales, pub readonly wanted: Size }
  // No day shows less demand than was sold.
  claim @wanted >= @sales.sold
  // Nothing is added to a day when the stock lasted.
  claim if @sales.ending is :lasted(_) { @wanted == @sales.sold }

// `pace` is none if the product has sold out every time.
pub fn Demand.estimate(date: Date, hours: Hours, sales: Sales, pace: Pace?) -> Demand {
  claim result.date == date and result.sales == sales

  missed = match sales.ending {
    :lasted(_) => 0
    :sold_out(at) if at >= hours.closes => 0
    :sold_out(at) => if pace is some(known) {
      known.sales_in(hours.closes - at)
    } else {
      guess_missed(hours, sales.sold, at)
    }
  }

  Demand { date, sales, wanted: sales.sold + missed }
}

pub fn Demand.missed(self) -> Size { @wanted - @sales.sold }

// Rounds to the nearest piece.
fn Pace.sales_in(self, minutes: Size) -> Size { (2 * @sold * minutes + @minutes) / (2 * @minutes) }

// With no day that lasted, the day's own pace is all there is to go on. One large order at opening
// would make that absurd, so the guess is at most as much again as was sold.
fn guess_missed(hours: Hours, sold: Size, sold_out_at: Minute) -> Size {
  require sold_out_at < hours.closes
  claim result <= sold

  minutes_in_stock = sold_out_at - hours.opens
  minutes_empty = hours.closes - sold_out_at
  if minutes_empty >= minutes_in_stock { return sold }
  Pace { sold, minutes: minutes_in_stock }.sales_in(minutes_empty)
}
