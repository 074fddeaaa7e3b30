import ./demand { Demand }
import ./helpers { friday }
import ./history { Sales }
import ./shops { Hours }

// A shop where these numbers were wanted on past days.
fn selling(wanted: [Size]) -> Forecast {
  days = wanted.map(
    sold => Demand.estimate(
      friday,
      Hours { opens: 0, closes: 600 },
      Sales { sold, ending: :lasted(1) },
      none,
    )
  )
  Forecast { shop: "Quay", basis: :same_weekday, days }
}

test "the outlook adds up the shops, and counts spares as waste" {
  shops = [selling([10, 20]), selling([4, 8])]
  expect outlook(Bake.of(10, [12, 5]), shops) == Outlook { waste: 4.5, shortage: 5.5 }
  expect outlook(Bake.of(10, [12]), [selling([])]) is none
}

test "spares are kept only if no shop could sell them" {
  expect suggest(10, [selling([8, 8, 9]), selling([9, 9, 9])], ordered: 0) == Bake.of(10, [9, 9])
}

test "a whole tray isn't baked for a piece or two" {
  expect suggest(10, [selling([11]), selling([11])], ordered: 0) == Bake.of(10, [10, 10])
}

test "a tray goes where it's likeliest to sell, and comes from where it's least likely to" {
  shops = [selling([10, 10]), selling([10, 30])]
  expect one_tray_more(Bake.of(10, [10, 10]), shops).quantities == [10, 20]
  expect one_tray_less(Bake.of(10, [20, 20]), shops).quantities == [10, 20]
}

test "a shortfall or a surplus is shared in proportion" {
  shops = [selling([30]), selling([10])]
  expect one_tray_less(Bake.of(8, [30, 10]), shops).quantities == [24, 8]
  expect one_tray_more(Bake.of(8, [30, 10]), shops).quantities == [36, 12]
}

test "a shop with no forecast keeps what it was given by hand" {
  shops = [selling([]), selling([10])]
  expect one_tray_more(Bake.of(5, [5, 10]), shops).quantities == [5, 15]
  expect one_tray_less(Bake.of(5, [5, 10]), shops).quantities == [5, 5]
}

test "a tray less drops the spares before it touches what was given by hand" {
  expect one_tray_less(Bake.of(12, [13]), [selling([])]).quantities == [12]
  expect one_tray_less(Bake.of(12, [11, 2]), [selling([]), selling([2])]).quantities == [11, 1]
}

test "with nothing to go on, a tray is shared evenly" {
  expect one_tray_more(Bake.of(12, [0, 0, 0]), List.filled(3, selling([]))).quantities == [4, 4, 4]
}

test "there's nothing less than no trays" {
  expect one_tray_less(Bake.of(12, [0]), [selling([5])]) == Bake.of(12, [0])
}

test "nor less than the trays that hold the orders, and trying sends out no spares" {
  shops = [selling([11])]
  expect one_tray_less(Bake.of(6, [5], ordered: 8), shops) == Bake.of(6, [4], ordered: 8)
  expect one_tray_less(Bake.of(6, [1], ordered: 8), shops) == Bake.of(6, [1], ordered: 8)
}

test "a customer's pieces aren't waste, but the spares that they cause are" {
  shops = [selling([11])]
  expect outlook(Bake.of(6, [12], ordered: 1), shops) == Outlook { waste: 6.0 }
  expect suggest(6, shops, ordered: 8) == Bake.of(6, [10], ordered: 8)
}

type Few = Int where 0 <= it <= 12
type SomeDays = List<Few> where 1 <= it.size <= 8
type SmallTray = Int where 1 <= it <= 7

// Works from the definition: the average over the days, with a missed sale counting twice.
fn plain_loss(per_tray: Int, sent: [Int], ordered: Int, wanted: [SomeDays]) -> F64 {
  var total = F64((per_tray - (sent.sum() + ordered) % per_tray) % per_tray)
  for shop, days in wanted {
    for day in days {
      gap = sent[shop] - day
      total += F64(if gap > 0 { gap } else { -2 * gap }) / F64(days.size)
    }
  }

  total
}

test "no way of sharing any number of trays beats the suggestion" (
  per_tray: SmallTray,
  wanted: [SomeDays; 3],
  booked: Few,
) {
  ordered: Size = each(0, booked)
  best = suggest(per_tray, wanted.map(days => selling(days.map(day => Size(day)))), ordered)
  least = plain_loss(per_tray, best.quantities.map(sent => Int(sent)), ordered, wanted)
  for first in 0..=12 {
    for second in 0..=12 {
      for third in 0..=12 {
        expect plain_loss(per_tray, [first, second, third], ordered, wanted) > least - 1e-9
      }
    }
  }
}

test "a shop with no forecast loses only what the remaining trays can't hold" (
  per_tray: SmallTray,
  shops: [(Few, SomeDays?); 3],
  booked: Few,
) {
  forecasts =
    shops.map(((_, days)) => selling((days.map(known => known.map(day => Size(day))) else [])))
  bake = Bake.of(per_tray, shops.map(((sent, _)) => Size(sent)), each(0, booked))
  less = one_tray_less(bake, forecasts)
  by_hand = [0, 1, 2].filter(shop => shops[shop].1 is none)
  expect by_hand.sum(shop => less.quantities[shop])
    == min(by_hand.sum(shop => bake.quantities[shop]), less.pieces() - bake.ordered)
}
