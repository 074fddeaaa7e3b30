// These tests run the real main on a fake terminal. Time is simulated, so waiting takes no time.
import sockets { FakeSignals }
import system { FakeDisk, FakeEnv, FakeLog, FakeStdin, FakeStdout }
import unix { FakeTerminal }
import ./helpers

fn bakery_disk() -> FakeDisk {
  var disk = FakeDisk.new()
  hours = ",8:00-18:00".repeat(6)
  disk.write_file(
    "shop/shops.csv",
    "shop,mon,tue,wed,thu,fri,sat,sun\nQuay{hours},\nMill{hours},\n",
  )
  disk.write_file("shop/doughs.csv", "dough,batch_kg\nWhite,10\n")
  disk.write_file(
    "shop/products.csv",
    "product,dough,grams,per_tray\nBun,White,100,10\nLoaf,White,900,4\n",
  )
  disk.write_file("shop/sales.csv", helpers.sales_heading + helpers.two_shop_sales().join("\n"))
  disk
}

with Env = FakeEnv { vars: Map(), arguments: ["shop", "--date", "2027-01-08"] },
  Fs, Disk, FileInfo, FileControl = bakery_disk(),
  Log = FakeLog.new(),
  Signals = FakeSignals.new(),
  Stdin = FakeStdin { input: [], stays_open: true },
  Stdout, Console = FakeStdout.new(),
  Terminal = FakeTerminal.new()

test "q quits, and the terminal is put back" {
  // If the q were lost, the program would rightly keep running.
  run_as_written()
  Stdin.after(2s, "q")
  expect main() == 0 and Terminal.mode is :normal
  expect Stdout.out.contains("Bun")
}

test "Ctrl-C isn't a success" {
  run_as_written()
  Stdin.after(1s, "\x03")
  expect main() == 130
}

test "the terminal is put back after SIGTERM" {
  run_as_written()  // If the signal were lost, the program would rightly keep running.
  Signals.after(1s, :term)
  _ = main()
  expect Terminal.mode is :normal and Signals.exit_signal == :term
}

test "it says so if there's no terminal" {
  Terminal.attached = false
  expect main() == 1 and Log.lines.any(line => line.contains("can't use the terminal"))
}

test "a mistake in a file stops the program before it draws" {
  Fs.write_file("shop/doughs.csv", "dough,batch_kg\nRye,10\n")
  expect main() == 1 and Stdout.out.is_empty()
  expect Log.lines == ["bake: products.csv, line 2: White isn't in doughs.csv"]
}

test "--sample makes a bakery to try" {
  run_as_written()
  Env.arguments = ["demo", "--sample"]
  Stdin.after(1s, "q")
  expect main() == 0 and Stdout.out.contains("Croissant") and Fs.files.has("demo/sales.csv")
}

test "--sample leaves real records alone" {
  Env.arguments = ["shop", "--sample"]
  before = Fs.files
  expect main() == 1 and Fs.files == before
}

test "there's nothing to decide if every shop is closed" {
  Env.arguments = ["shop", "--date", "2027-01-10"]
  expect main() == 0 and Stdout.out.starts_with("Every shop is closed on Sunday 10 January 2027.")
}
