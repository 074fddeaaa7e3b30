// This runs several copies of the real main on one simulated machine.
import extra/tui
import server/scenarios { HostProcess, becomes_true, read_file, start_command, write_file }
import ./bakeries { two_shops }
import ./helpers
import ./main

fn shows(process: HostProcess, expected: Str) -> Bool {
  becomes_true(5s, () => {
    var pane = tui.Pane.new(80, 24, 0)
    _ = pane.push(process.terminal_output().bytes)
    pane.frame(0).text().contains(expected)
  })
}

fn go_to_eve_of_bake() {
  scenarios.move_clock(helpers.friday.start_of_day() - 4h - Clock.now())
}

test "a second copy is turned away, and a kill loses nothing" with scenarios {
  scenarios.run(main.main, autostart: false, () => {
    go_to_eve_of_bake()
    first = start_command("demo --sample --date 2027-01-08", has_terminal: true)
    expect shows(first, "6 to decide")
    second = start_command("demo --date 2027-01-08", has_terminal: true)
    first.type_text("\r\r")
    expect second.wait_for_exit(5s) == 1 and shows(second, "already open in another window")
    expect shows(first, "4 to decide")

    first.signal(:kill)
    _ = first.wait_for_exit(5s)
    expect shows(start_command("demo --date 2027-01-08", has_terminal: true), "4 to decide")
  })
}

test "a second copy may look back at a baked day, even with no terminal" with scenarios {
  scenarios.run(main.main, autostart: false, () => {
    go_to_eve_of_bake()
    expect shows(start_command("demo --sample", has_terminal: true), "Bake for Friday 8 January")
    write_file("demo/orders/2027-01-05.txt", "12 pies\n")
    baked = scenarios.run_command("demo --date 2027-01-05")
    expect baked.exit_code == 0 and baked.stdout.starts_with("12 pies\n\nTuesday 5 January")
    unbaked = scenarios.run_command("demo --date 2027-01-04")
    expect unbaked.exit_code == 1 and unbaked.stderr.contains("already open in another window")
  })
}

test "a kill, a power cut or a bad disk in the middle of a change leaves an evening that resumes"
    with scenarios {
  set_time_limit(120s)
  scenarios.run(main.main, autostart: false, () => {
    go_to_eve_of_bake()
    for name, text in two_shops() { write_file("shop/{name}", text) }
    expect evening("\r") == :has_sheets and quay_loaves() == (10, 10)

    // One more loaf is sent to the Quay, and accepted.
    may_panic = each(false, true)
    outcome = if may_panic {
      simulate(() => evening("1+\r"))
    } else {
      simulate(except: [:task_panic], () => evening("1+\r"))
    }

    (decided, packed) = quay_loaves()
    expect decided is 10 | 11 and (packed is none or packed == decided)
    expect outcome is :failed or (outcome is :has_sheets) == (packed is not none)

    // Only a panic, which undoes its key, can lose the change in a run that ends well.
    expect outcome is :failed or may_panic or packed == 11
    expect evening("1\r") == :has_sheets and quay_loaves() == (decided, decided)
  })
}

type Outcome = has_sheets | no_sheets | failed

// Runs the program with these keys and then q, and returns what it tells the owner at the end.
fn evening(keys: Str) -> Outcome {
  process = start_command("shop --date 2027-01-08", has_terminal: true)
  _ = shows(process, "Bake for")
  process.type_text("{keys}q")

  // A panic can undo the q too, and then she presses it again.
  for _ in 0..3 {
    if process.wait_for_exit(1h) is none { process.type_text("q") }
  }

  exit_code = process.wait_for_exit(1h) else panic("it doesn't quit")
  if exit_code != 0 { return :failed }
  last_words = process.terminal_output().split_text("\x1b[?1049l").last() else ""
  if last_words.contains("orders/2027-01-08.txt") { :has_sheets } else { :no_sheets }
}

// The Quay's loaves in the saved decisions, and on its packing list if there are sheets.
fn quay_loaves() -> (Int, Int?) {
  saved = read_file("shop/orders/2027-01-08.json") else panic("the decisions are gone")
  printed = read_file("shop/orders/2027-01-08.txt")
  (
    number_after(saved, [`"Loaf"`, `"Quay":`]),
    printed.map(text => number_after(text, ["PACKING: Quay", "Loaf"])),
  )
}

fn number_after(text: Str, marks: [Str]) -> Int {
  var rest = text
  for mark in marks {
    rest = rest.cut_text(mark).1 else panic("there's no {mark} in {text}")
  }

  rest.trim_start().first_bytes(2).to_int() else panic("there's no number in {rest}")
}
