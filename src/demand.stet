// Estimates how much a shop would have sold on a day if it had never run out.
import time { Date }
import ./history { Day, Sales }
import ./shops { Hours, Minute }

// How quickly a product sells while it's on the shelf.
pub data Pace { sold: Size, minutes: Size } where minutes > 0

// Returns the pace over those of the days when the product lasted until closing, if there are any.
pub fn pace_of(days: [Day], product: Str) -> Pace? {
  claim (result is none) == (minutes_when_lasted(days, product) == 0)
  claim if result is some(pace) {
    pace.sold == sold_when_lasted(days, product)
      and pace.minutes == minutes_when_lasted(days, product)
  }

  var sold: Size = 0, minutes: Size = 0
  for day in days {
    if day.sales.get(product) is some(sales) and sales.ending is :lasted(_) {
      sold += sales.sold
      minutes += day.hours.closes - day.hours.opens
    }
  }

  if minutes > 0 { Pace { sold, minutes } } else { none }
}

pub spec fn sold_when_lasted(days: [Day], product: Str) -> Int {
  days.sum(day => if has_lasted(day, product) { day.sales[product].sold } else { 0 })
}

pub spec fn minutes_when_lasted(days: [Day], product: Str) -> Int {
  days.sum(day => if has_lasted(day, product) { day.hours.closes - day.hours.opens } else { 0 })
}

spec fn has_lasted(day: Day, product: Str) -> Bool {
  day.sales.get(product) is some(sales) and sales.ending is :lasted(_)
}

// What customers wanted of one product in one shop on one day.
pub type Demand { pub readonly date: Date, pub readonly sales: Sales, pub readonly wanted: Size }
  // No day shows less demand than was sold.
  claim @wanted >= @sales.sold
  // Nothing is added to a day when the stock lasted.
  claim if @sales.ending is :lasted(_) { @wanted == @sales.sold }

// `pace` is none if the product has sold out every time.
pub fn Demand.estimate(date: Date, hours: Hours, sales: Sales, pace: Pace?) -> Demand {
  claim result.date == date and result.sales == sales
  claim is_estimate(result, hours, pace?.sold else 0, pace?.minutes else 0)

  // However slow the other days were, they can't hide a sellout. To the nearest piece, the empty
  // time is worth at least half its share of what this day sold.
  claim if sales.ending is :sold_out(at) and at >= hours.opens {
    (2 * result.missed() + 1) * (hours.closes - hours.opens) >= sales.sold * (hours.closes - at)
  }

  missed = match sales.ending {
    :lasted(_) => 0
    :sold_out(at) if at >= hours.closes => 0
    :sold_out(at) => if pace is some(known) and known.is_credible_for(hours, sales.sold) {
      known.sales_in(hours.closes - at)
    } else {
      guess_missed(hours, sales.sold, at)
    }
  }

  Demand { date, sales, wanted: sales.sold + missed }
}

// What's added is the time that the shelf was empty, at the pace of `sold` pieces in `minutes`. If
// no day lasted, or a whole day at that pace is under half of what was sold, it's at the day's own
// pace, up to as much again as was sold.
pub spec fn is_estimate(day: Demand, hours: Hours, sold: Int, minutes: Int) -> Bool {
  opaque
  added = day.wanted - day.sales.sold
  :sold_out(at) = day.sales.ending else return added == 0
  if at >= hours.closes { return added == 0 }
  (in_stock, empty) = (at - hours.opens, hours.closes - at)
  is_too_slow = 2 * sold * (in_stock + empty) < day.sales.sold * minutes
  if minutes > 0 and not is_too_slow { return is_nearest(added, sold * empty, minutes) }
  if empty >= in_stock {
    added == day.sales.sold
  } else {
    is_nearest(added, day.sales.sold * empty, in_stock)
  }
}

// Whether `pieces` is within a half of the fraction.
spec fn is_nearest(pieces: Int, numerator: Int, denominator: Int) -> Bool {
  -denominator <= 2 * (pieces * denominator - numerator) <= denominator
}

pub fn Demand.missed(self) -> Size { @wanted - @sales.sold }

// Rounds to the nearest piece.
fn Pace.sales_in(self, minutes: Size) -> Size { (2 * @sold * minutes + @minutes) / (2 * @minutes) }

// A pace that wouldn't sell even half as much in the whole day says nothing about that day.
fn Pace.is_credible_for(self, hours: Hours, sold: Size) -> Bool {
  2 * @sold * (hours.closes - hours.opens) >= sold * @minutes
}

// With no credible pace, the day's own pace is all there is to go on. One large order at opening
// would make that absurd, so the guess is at most as much again as was sold.
fn guess_missed(hours: Hours, sold: Size, sold_out_at: Minute) -> Size {
  require sold_out_at < hours.closes
  claim result <= sold

  minutes_in_stock = sold_out_at - hours.opens
  minutes_empty = hours.closes - sold_out_at
  if minutes_empty >= minutes_in_stock { return sold }
  Pace { sold, minutes: minutes_in_stock }.sales_in(minutes_empty)
}
