// Starting the program and ending it. The tests of each other subject are in evenings/.
import ./bakeries { two_shops }

with main

test "q quits, and the terminal is put back" {
  write_bakery(two_shops())

  // If the q were lost, the program would rightly keep running.
  run_as_written()
  Stdin.after(2s, each("q", "2q", "hq", "oq"))
  expect main() == 0 and Terminal.mode is :normal
  expect Stdout.out.contains("Bun")
}

test "Ctrl-C isn't a success" {
  write_bakery(two_shops())
  run_as_written()
  Stdin.after(1s, "\x03")
  expect main() == 130
}

test "the terminal is put back after SIGTERM" {
  write_bakery(two_shops())
  run_as_written()  // If the signal were lost, the program would rightly keep running.
  Signals.after(1s, :term)
  _ = main()
  expect Terminal.mode is :normal and Signals.exit_signal == :term
}

test "it says so if there's no terminal" {
  write_bakery(two_shops())
  Terminal.attached = false
  expect main() == 1 and Log.lines.any(line => line.contains("can't use the terminal"))
}

test "a mistake in a file stops the program before it draws" {
  write_bakery(two_shops())
  Fs.write_file("shop/doughs.csv", "dough,batch_kg\nRye,10\n")
  expect main() == 1 and Stdout.out.is_empty()
  expect Log.lines == ["bake: products.csv, line 2: White isn't in doughs.csv"]
}

test "--sample makes a bakery to try" {
  run_as_written()
  Env.arguments = ["demo", "--sample"]
  Stdin.after(1s, "q")
  expect main() == 0 and Stdout.out.contains("Croissant") and Fs.files.has("demo/sales.csv")
}

test "README.md's example gives the same sheets before its date, on it and after it" {
  Clock.ms = utc_ms(each("2026-06-01T12:00", "2027-01-08T02:00", "2031-03-04T20:00"))
  Env.arguments = ["shop", "--sample", "--date", "2027-01-08"]
  text = sheets_after("\r".repeat(6))
  expect Stdout.out.contains("6 to decide")
  expect text.contains("White 5 25.0 kg 5.0 kg 105.0 kg 100.04 kg 4.96 kg")
  expect text.contains("Seeded loaf 10 60 54 6 0 48.0 kg")
}

test "--sample leaves real records alone" {
  write_bakery(two_shops())
  Env.arguments = ["shop", "--sample"]
  before = Fs.files
  expect main() == 1 and Fs.files == before
}

test "there's nothing to decide if every shop is closed" {
  write_bakery(two_shops())
  Env.arguments = ["shop", "--date", "2027-01-10"]
  expect main() == 0 and Stdout.out.starts_with("Every shop is closed on Sunday 10 January 2027.")
}

test "a file that's there but can't be read isn't taken to be missing" {
  write_bakery(two_shops())
  name = each("closed.csv", "customers.csv", "orders/2027-01-08.json")
  Fs.write_file("shop/{name}", [0xff])
  before = Fs.files
  Stdin.after(1s, "q")
  expect main() == 1 and Fs.files == before and Log.lines.any(line => line.contains(name))
}
