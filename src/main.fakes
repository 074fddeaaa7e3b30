// The fake machine that main.tests and evenings/ run the real main on, and the steps that they
// share. It's the evening before Friday's bake, and the disk is empty until a test writes a bakery
// to shop/. Time is simulated, so waiting takes no time.
import clock { FakeClock }
import sockets { FakeSignals }
import system { FakeDisk, FakeEnv, FakeLog, FakeStdin, FakeStdout }
import unix { FakeTerminal }
import ./bakeries { Files }
import ./helpers { Key, friday, squeezed }

with Clock = FakeClock { ms: utc_ms("2027-01-07T20:00") },
  Env = FakeEnv { vars: Map(), arguments: ["shop", "--date", "2027-01-08"] },
  Fs, Disk, FileInfo, FileControl = FakeDisk.new(),
  Log = FakeLog.new(),
  Signals = FakeSignals.new(),
  Stdin = FakeStdin { input: [], stays_open: true },
  Stdout, Console = FakeStdout.new(),
  Terminal = FakeTerminal.new()

pub fn utc_ms(moment: Str) -> Int {
  (time.parse("{moment}:00Z") else panic("that's not a time")).ms()
}

// Editing the owner's records.

pub fn write_bakery(files: Files) {
  for name, text in files { Fs.write_file("shop/{name}", text) }
}

pub fn write_book(rows: [Text]) {
  Fs.write_file("shop/customers.csv", helpers.book_heading + rows.join("\n"))
}

pub fn close_harbour() {
  Fs.write_file("shop/closed.csv", "date,shop\n2027-01-08,Harbour")
}

pub fn replace_in_records(from: Str, to: Str) {
  for name in ["shops.csv", "products.csv", "sales.csv", "customers.csv"] {
    bytes = Fs.files.get("shop/{name}") else continue
    Fs.write_file("shop/{name}", bytes.replace(from, to))
  }
}

// A change to the records of `two_shops`.
pub type Slip =
  | close_shop
  | rename_shop
  | rename_bun
  | rename_loaf
  | change_tray
  | change_sales
  | add_order

pub type Slips = List<Slip> where it.size <= 4

pub fn make(slip: Slip) {
  match slip {
    :close_shop => Fs.write_file("shop/closed.csv", "date,shop\n2027-01-08,Quay")
    :rename_shop => replace_in_records("Mill", "Pier")
    :rename_bun => replace_in_records("Bun", "Bap")
    :rename_loaf => replace_in_records("Loaf", "Cob")
    :change_tray => replace_in_records("900,4", "900,6")
    :change_sales => replace_in_records("6,0,14:00", "6,1,")
    :add_order => {
      product = if Fs.files["shop/products.csv"].contains("Cob") { "Cob" } else { "Loaf" }
      write_book(["fri,Cafe,{product},3,"])
    }
  }
}

// Running the program, and reading what it leaves.

pub type Keys = List<Key> where it.size <= 10

pub const sheets_file = "shop/orders/2027-01-08.txt"

// Runs the program with these keys and then q, and returns the last line that it prints.
pub fn evening(keys: Str) -> Text {
  run_as_written()
  Stdin.after(1s, "{keys}q")
  expect main() == 0
  Stdout.out.utf8_lossy().trim_end().lines().last() else ""
}

// The sheets, with each run of spaces as one.
pub fn saved_sheets() -> Text? {
  Fs.files.get(sheets_file).map(bytes => squeezed(bytes.utf8_lossy()))
}

pub fn sheets_after(keys: Str) -> Text {
  _ = evening(keys)
  saved_sheets() else panic("something is waiting")
}

pub fn reopen(on: Date = friday) -> Desk { resume("shop", folder.read_plan("shop", on)) }

pub fn draw(edit session: ui.Session, edit desk: Desk) -> Text {
  session.render((edit provider) => with ui.View = edit provider { desk.show("shop") }).text()
}

// The screen after these keys, with each run of spaces as one.
pub fn screen_after(keys: Str, on: Date = friday) -> Text {
  var desk = reopen(on), session = ui.Session.new((80, 24))
  session.send_keys(keys)
  squeezed(draw(edit session, edit desk))
}

// Does what main does once the screen has closed.
pub fn quit(edit desk: Desk) { finish(edit desk, "shop") }
