import ./doubt { Doubt }
import ./helpers { book_of, bun, date, friday, fridays, histories, loaf, no_orders }

// Buns come ten to a tray. Each shop has had the same three Fridays running.
fn bun_line(quay: Str, mill: Str, booked: [Text] = []) -> Line {
  rows = fridays("Quay", "Bun", [quay; 3]) + fridays("Mill", "Bun", [mill; 3])
  Line.new(bun, histories(["Quay", "Mill"], rows), friday, book_of(booked))
}

test "a usual order that's about right stands" {
  line = bun_line("21,1,", "19,2,")
  expect line.doubt is none and not line.is_waiting() and line.bake.quantities == [21, 19]
}

test "an order that sells out early waits, with more suggested" {
  (quay, doubt, wanted): (Str, Doubt, Size) =
    each(("20,0,13:00", :run("Quay", :more, 3), 40), ("40,0,16:00", :too_few, 50))
  line = bun_line(quay, "20,1,")
  expect line.doubt == doubt and line.is_waiting() and line.bake == Bake.of(10, [wanted, 19])
}

test "an order that's mostly left over waits, with less suggested" {
  (quay, doubt, wanted): (Str, Doubt, Size) =
    each(("30,21,", :run("Quay", :less, 3), 9), ("40,11,", :too_many, 29))
  line = bun_line(quay, "20,1,")
  expect line.doubt == doubt and line.bake == Bake.of(10, [wanted, 19])
}

test "the right number of trays can go to the wrong shops" {
  line = bun_line("20,0,16:00", "20,6,")
  expect line.doubt == :badly_shared and line.bake == Bake.of(10, [25, 14])
}

test "a change has to be worth half a tray" {
  // One missed bun, and another wasted, are worth 3. Two of each are worth 6.
  expect bun_line("20,0,17:30", "20,6,").doubt is none
  expect bun_line("20,0,17:00", "20,6,").doubt == :badly_shared
}

test "a big seller isn't questioned over one tray" {
  expect bun_line("200,10,", "200,1,").doubt is none
  expect bun_line("200,20,", "200,1,").doubt == :too_many
}

test "the owner is asked when there's little to go on" {
  rows = fridays("Quay", "Bun", ["20,1,"])
  expect Line.new(loaf, histories(["Quay"], rows), friday, no_orders).doubt == :never_delivered
  expect Line.new(bun, histories(["Quay", "Mill"], rows), friday, no_orders).doubt
    == :no_records("Mill")
  expect Line.new(bun, histories(["Quay"], ["2027-01-07,Quay,Bun,20,1,"]), friday, no_orders).doubt
    == :untried_weekday("Quay")
}

test "whole trays for a customer, however many, neither hide a shop's problem nor make one" {
  quay = each("20,0,17:30", "20,0,17:00", "20,0,13:00", "200,20,")
  alone = bun_line(quay, "20,6,")
  line = bun_line(quay, "20,6,", ["fri,Hotel,Bun,{each(10, 600, 100_000)},Quay"])
  expect line.doubt == alone.doubt and line.bake.quantities == alone.bake.quantities
  expect line.forecasts == alone.forecasts and line.stakes() == alone.stakes()
}

// No shop has had loaves, and only the Quay has any records.
fn unsold_loaves(shops: [Str], booked: [Text]) -> Line {
  Line.new(loaf, histories(shops, fridays("Quay", "Bun", ["20,1,"])), friday, book_of(booked))
}

test "a standing order excuses a product that no shop has had, and excuses nothing else" {
  expect unsold_loaves(["Quay"], ["mon,Cafe,Loaf,3,"]).doubt is none
  expect unsold_loaves(["Quay"], ["fri,Cafe,Loaf,3,", "2027-01-08,Cafe,Loaf,0,"]).doubt is none
  expect unsold_loaves(["Quay"], ["fri,Cafe,Loaf,0,", "2027-01-08,Cafe,Loaf,3,"]).doubt
    == :never_delivered
  expect unsold_loaves(["Quay", "Mill"], ["fri,Cafe,Loaf,3,"]).doubt == :no_records("Mill")
}

// The shop had buns on two Fridays, but not on the last.
fn until_christmas(shop: Str, counts: Str) -> List<Text> {
  ["2026-12-18,{shop},Bun,{counts}", "2026-12-25,{shop},Bun,{counts}"]
}

test "a stoppage is the reason given, even if the order is also too small or too large" {
  (counts, wanted): (Str, Size) = each(("20,0,13:00", 40), ("30,21,", 9))
  rows = fridays("Quay", "Bun", ["21,1,"; 3])
    + until_christmas("Mill", counts)
    + ["2027-01-07,Mill,Bun,0,0,", "2027-01-07,Mill,Loaf,4,1,"]
  line = Line.new(bun, histories(["Quay", "Mill"], rows), friday, no_orders)
  expect line.doubt == :stopped("Mill", date("2026-12-25"))
  expect line.bake.quantities == [20, wanted]
}

test "the first shop's records end at its last sale of anything, whatever a closed day says" {
  rows = until_christmas("Quay", "20,1,")
    + until_christmas("Mill", "20,1,")
    + ["2026-12-29,Quay,Loaf,4,1,", "2027-01-03,Quay,Bun,20,1,", "2027-01-07,Quay,Bun,20,20,"]
  expect Line.new(bun, histories(["Quay", "Mill"], rows), friday, no_orders).doubt
    == :records_ended("Quay", date("2026-12-29"))
}

test "a return is the reason given, even if the order is also too small" {
  rows = fridays("Quay", "Bun", ["21,1,"; 4])
    + fridays("Mill", "Bun", ["20,1,", "0,0,", "0,0,", "20,1,"])
    + fridays("Mill", "Loaf", ["4,1,"; 4])
  line = Line.new(bun, histories(["Quay", "Mill"], rows), friday, no_orders)
  expect line.doubt == :came_back("Mill")
  expect line.usual.quantities == [21, 0] and line.bake.quantities == [20, 19]
}

type DaysBeforeLastWeek = Int where 8 <= it <= 28
type Trial = List<DaysBeforeLastWeek> where it.size <= 4

test "whenever it was tried, a product that has since sold on more days isn't left out unasked" (
  trial: Trial,
) {
  // The Quay was closed on Sunday, five days before the bake.
  launch = [1, 2, 3, 4, 6].first_items(each(trial.size + 1..=5))
  var rows = fridays("Quay", "Loaf", ["4,1,"; 4])
  for ago in 1..=28 {
    day = friday.plus_days(-ago) else panic("that's a date")
    if launch.has(ago) or trial.any(tried => tried == ago) { rows.push("{day},Quay,Bun,2,1,") }
  }

  line = Line.new(bun, histories(["Quay"], rows), friday, no_orders)
  expect line.is_waiting() or line.bake.quantities == [2]
}

test "the first shop with a run is named, unless some shop has stopped or has no records" {
  rows = fridays("Quay", "Bun", ["21,1,"; 3])
    + fridays("Mill", "Bun", ["20,1,", "20,9,", "20,9,"])
    + fridays("Pier", "Bun", ["20,0,13:00"; 3])
    + until_christmas("Dock", "20,1,")
  (fourth, doubt): (List<Str>, Doubt) = each(
    ([], :run("Mill", :less, 2)),
    (["Dock"], :records_ended("Dock", date("2026-12-25"))),
    (["Lane"], :no_records("Lane")),
  )
  names = ["Quay", "Mill", "Pier"] + fourth
  own = rows.filter(row => names.any(name => row.contains(name)))
  expect Line.new(bun, histories(names, own), friday, no_orders).doubt == doubt
}

test "a suggested restart is the reason for a product that waits, but makes none wait" {
  (quay, doubt): (Str, Doubt?) =
    each(("2000,1,", none), ("20,0,13:00", :stopped("Mill", date("2026-12-18"))))
  rows = fridays("Quay", "Bun", [quay; 3])
    + fridays("Mill", "Bun", ["20,1,", "0,0,", "0,0,"])
    + fridays("Mill", "Loaf", ["4,1,"; 3])
  line = Line.new(bun, histories(["Quay", "Mill"], rows), friday, no_orders)
  expect line.doubt == doubt
    and line.usual.quantities[1] == 0
    and line.suggested.quantities[1] == 19
}

test "a nudge reopens a figure, whether it was accepted or standing" {
  var line = bun_line("21,1,", "19,2,")
  if each(true, false) { line.accept() }
  line.nudge(:piece_more(1))
  expect line.is_waiting() and line.bake == Bake.of(10, [21, 20])
  line.nudge(:to_usual)
  expect line.is_waiting() and line.bake == line.usual
}

test "a nudge that changes nothing doesn't" {
  var line = bun_line("1,0,", "1,0,")
  line.nudge(:tray_less)
  line.accept()
  line.nudge(each(:tray_less, :piece_less(0)))
  expect line.status is :accepted and line.bake.trays == 0
}
