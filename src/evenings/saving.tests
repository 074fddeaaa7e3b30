// What an evening leaves on the disk, and what the next start makes of it.
import extra/term_ui as ui
import ../bakeries { harbour, two_shops }
import ../helpers { Key, typing }
import ../main {
  Keys, Slips, draw, evening, make, quit, reopen, replace_in_records, saved_sheets, screen_after,
  sheets_after, sheets_file, write_bakery, write_book,
}
import ../paperwork { Paperwork }
import ../sheets

with main

// Deciding, and deciding again.

test "accepting the last product writes the sheets" {
  write_bakery(two_shops())
  expect evening("").ends_with("No sheets yet, with 1 product to decide.")
  expect saved_sheets() is none
  expect evening("\r").ends_with("The sheets are ready to print, in orders/2027-01-08.txt")
  expect saved_sheets() is some(text) and text.contains("White 2 10.0 kg 20.0 kg 18.4 kg")
}

test "a change of mind withdraws the sheets, and is remembered until it's accepted" {
  write_bakery(two_shops())
  _ = evening("\r")
  expect evening("1++").ends_with("The sheets are withdrawn, with 1 product to decide.")
  expect saved_sheets() is none
  _ = evening("\r")
  expect saved_sheets() is some(text) and text.contains("White 3 10.0 kg 30.0 kg 22.0 kg")
}

test "a nudge to a usual order withdraws the sheets, and doesn't put that order in doubt" {
  write_bakery(harbour(pies: none))
  expect evening("1+").ends_with("The sheets are withdrawn, with 1 product to decide.")
  screen = screen_after("")
  expect screen.contains("* Loaf 2→3 ") and screen.contains("The usual order looks about right.")
  expect screen.contains("Harbour 12 13 ") and screen.contains("Spares 0 5 ")
}

test "a heavier recipe changes the dough, and the owner is told" {
  write_bakery(two_shops())
  _ = evening("\r")
  Fs.write_file(
    "shop/products.csv",
    "product,dough,grams,per_tray\nBun,White,200,10\nLoaf,White,900,4",
  )
  expect evening("").ends_with("The sheets have changed. Print orders/2027-01-08.txt again.")
  expect saved_sheets() is some(text) and text.contains("White 3 10.0 kg 30.0 kg 22.4 kg")
}

test "closing one shop or all of them withdraws sheets that were already written" {
  write_bakery(two_shops())
  _ = evening("\r")
  Fs.write_file("shop/closed.csv", "date,shop\n2027-01-08,Quay\n{each("", "2027-01-08,Mill")}")
  _ = evening("")
  expect saved_sheets() is none
}

test "a closure that's entered by mistake and taken back loses no figure" {
  write_bakery(two_shops())
  _ = evening("++\r")
  approved = saved_sheets()
  Fs.write_file("shop/closed.csv", "date,shop\n2027-01-08,Quay")
  _ = evening("")
  Fs.write_file("shop/closed.csv", "date,shop")
  _ = evening("")
  expect reopen().app.plan.lines[1].bake.quantities == [12, 5] and saved_sheets() == approved
}

test "an outdated figure says why it waits at every start, until a new one replaces it" {
  write_bakery(two_shops())
  _ = evening("\r")
  replace_in_records("900,4", "900,6")
  _ = evening("")
  expect reopen().app.plan.lines[1].mismatch == :setup_changed
  _ = evening("+\r")
  line = reopen().app.plan.lines[1]
  expect line.status is :accepted and line.bake.quantities == [11, 5]
  expect Fs.files["shop/orders/2027-01-08.json"].utf8_lossy().count("Loaf") == 1
}

test "a figure waits for a new tray and a new order together, until both are undone" {
  write_bakery(harbour(pies: none))
  _ = evening("1+")
  approved = sheets_after("\r")

  replace_in_records("500,6", "500,4")
  write_book(["fri,Cafe,Loaf,2,"])
  screen = screen_after("").replace(" ││", "").replace(" │", "")
  expect screen.contains("* Loaf 4 ") and screen.contains("Harbour 12 13 ")
  expect screen.contains("Customers 2 2 ") and screen.contains("Spares 2 1 ")
  expect screen.contains("The orders have changed, and so have the tray size or the open shops.")

  replace_in_records("500,4", "500,6")
  write_book(["fri,Cafe,Loaf,0,"])
  expect sheets_after("") == approved and screen_after("1").contains("✓ Loaf 2→3 ")
}

test "an outdated figure is listed with the doubts, and keeps its reason once it's touched" {
  write_bakery(harbour())
  _ = evening("1{Key.down.bytes}\r")
  write_book(["fri,Cafe,Pie,6,"])
  screen = screen_after(each("", "+", "\r1"))
  expect screen.contains("The orders have changed") and screen.contains("Pie, 6 to a tray")
  expect screen.cut_text("Loaf 2 ").0.contains("Pie 3")
}

test "a figure for a product that has been renamed is kept, and the owner is told" {
  write_bakery(two_shops())
  _ = evening("u\r")
  replace_in_records("Loaf", "Cob")
  _ = evening("\r")
  expect Fs.files["shop/orders/2027-01-08.json"].contains("Loaf")

  // It's said on the screen, and again at the end.
  expect Stdout.out.utf8_lossy().count("Not in products.csv, so your figure isn't used: Loaf") == 2
}

test "whatever the records say in between, only a key changes what was decided" (
  keys: Keys,
  slips: Slips,
) {
  set_time_limit(120s)
  write_bakery(two_shops())
  _ = evening(typing(keys))
  Fs.write_file("shop/closed.csv", "date,shop")
  write_book([])
  (decided, files) = (reopen().app.plan, Fs.files)
  for slip in slips {
    make(slip)
    _ = evening("")
  }

  for name, bytes in files {
    if name.ends_with(".csv") { Fs.write_file(name, bytes) }
  }

  expect reopen().app.plan == decided
}

// The largest figures.

fn write_saved_loaves(quay: Int, mill: Int) {
  shops = `{"Quay":` + "{quay}" + `,"Mill":` + "{mill}" + `}`
  Fs.write_file(
    "shop/orders/2027-01-08.json",
    `{"products":[{"product":"Loaf","per_tray":4,"is_accepted":false,"shops":` + shops + `}]}`,
  )
}

test "+ does nothing to the largest figure that can be saved" {
  write_bakery(two_shops())
  write_saved_loaves(1_000_000_000, 5)
  var desk = reopen(), session = ui.Session.new((80, 24))
  session.send_keys("+")
  _ = draw(edit session, edit desk)
  expect desk.app.line().bake.quantities == [1_000_000_000, 5]
}

type NearLimit = Int where 999_999_990 <= it <= 1_000_000_000

test "whatever the keys make of a figure that was read can be saved and read again" (
  quay: NearLimit,
  mill: NearLimit,
  keys: Keys,
) {
  set_time_limit(120s)
  write_bakery(two_shops())
  write_saved_loaves(quay, mill)
  var desk = reopen(), session = ui.Session.new((80, 24))
  for key in keys {
    session.send_keys(key.bytes)
    _ = draw(edit session, edit desk)
    expect reopen().app.plan == desk.app.plan
  }
}

// Failing disks and damaged files.

test "sheets that can't be saved are printed at the end" {
  write_bakery(two_shops())
  run_as_written()
  Fs.free_bytes = 0
  Stdin.after(1s, "\r")
  Stdin.after(2s, each("q", "\x03"))
  expect main.main() == 1 and saved_sheets() is none
  expect Stdout.out.contains("Not saved") and Stdout.out.contains("PACKING: Quay")
}

test "a save that failed is tried again" {
  write_bakery(two_shops())
  run_as_written()
  Fs.failing_syncs = 3
  Stdin.after(1s, "\r")
  Stdin.after(10s, "q")
  expect main.main() == 0 and saved_sheets() is not none
  expect Stdout.out.contains("Not saved") and Stdout.out.utf8_lossy().count("ready to print") == 2
}

test "damaged sheets are written again, whatever they hold" {
  write_bakery(two_shops())
  _ = evening("\r")
  approved = saved_sheets()
  Fs.write_file(sheets_file, [each(u8('x'), u8(0xff))])
  expect evening("").ends_with("The sheets have changed. Print orders/2027-01-08.txt again.")
  expect saved_sheets() == approved
}

test "damaged decisions are left alone" {
  write_bakery(two_shops())
  Fs.write_file("shop/orders/2027-01-08.json", "shopping list")
  before = Fs.files
  expect main.main() == 1 and Fs.files == before
  expect Log.lines.any(line => line.contains("orders/2027-01-08.json is damaged"))
}

test "if a key is undone after its save, as a panic would undo it, the files are put back too" {
  write_bakery(two_shops())
  _ = evening("\r")
  var desk = reopen(), session = ui.Session.new((80, 24))
  _ = draw(edit session, edit desk)
  before = paperwork.read("shop", helpers.friday)

  var draft = copy desk
  session.send_keys(each("1+", "1+\r"))
  _ = draw(edit session, edit draft)
  expect paperwork.read("shop", helpers.friday) != before

  if each(true, false) { _ = draw(edit session, edit desk) } else { quit(edit desk) }
  expect paperwork.read("shop", helpers.friday) == before
}

type Event =
  | press(Key)
  | accept_all
  | fill_disk
  | free_disk
  | fail_sync(after: u8)
  | power_cut(seed: u8)

type Events = List<Event> where it.size <= 20

test "all evening, the disk has what's on the screen, or the screen says that it doesn't" (
  events: Events,
) {
  set_time_limit(120s)
  write_bakery(two_shops())
  var desk = reopen(), session = ui.Session.new((80, 24))
  _ = draw(edit session, edit desk)
  for event in events {
    match event {
      :press(key) => session.send_keys(key.bytes)
      :accept_all => session.send_keys("1\r1\r")
      :fill_disk => Fs.free_bytes = 0
      :fail_sync(after) => Fs.syncs_before_failure = Int(after % 8)
      :free_disk => {
        (Fs.free_bytes, Fs.syncs_before_failure) = (1_000_000, none)
        session.advance(2s)
      }
      :power_cut(seed) => {
        Disk.restart(Int(seed))
        expect desk.problem is not none or reopen().app.plan == desk.app.plan
        (desk, session) = (reopen(), ui.Session.new((80, 24)))
      }
    }

    screen = draw(edit session, edit desk)
    on_disk = paperwork.read("shop", helpers.friday)
    expect on_disk.sheets is none or on_disk.sheets == sheets.printable(reopen().app.plan)
    if screen.contains("Not saved") {
      expect event is not :free_disk
    } else {
      expect on_disk == Paperwork.of(desk.app.plan, []) and reopen().app.plan == desk.app.plan
      expect screen.contains(".txt") == (on_disk.sheets is not none)
    }
  }
}
