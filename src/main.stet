// bake FOLDER
//
// Shows tomorrow's quantities for the owner to approve, and writes the bakers' sheets.
import cli
import io
import screen_io { ScreenIo }
import system
import terminal
import time { Date }
import zone
import extra/term_ui as ui
import ./app { App }
import ./decisions
import ./desk { Desk }
import ./folder
import ./paperwork
import ./plan { Plan }
import ./sheets
import ./wording

// Only the desk writes decisions, or sheets for a shop, and nothing changes the owner's records.
claim never uses files except [
  files.read,
  io.lock,
  folder.write_sample,
  Desk.save,
  bake_for_customers_only,
  paperwork.withdraw_sheets,
]

// Decides tomorrow's bake from the records in FOLDER.
data Options {
  folder: cli.File,
  date: Date?,   // the day to bake for, if it isn't tomorrow (or today, before 04:00)
  sample: Bool,  // first fill a new FOLDER with an invented bakery
}

Options is cli.Cli { folder as "FOLDER", date as "--date YYYY-MM-DD" }

// How long the program has to finish after a signal such as SIGTERM.
const time_to_stop = 5s

// Until this hour of the night, the coming bake is today's.
const evening_end_hour = 4

data Failure { message: Text }

Failure is Shown {
  fn text(self) -> Text { @message }
}

fn local_time() -> zone.LocalTime { zone.local(system.time_zone()).to_local(Clock.now()) }

fn coming_bake(now: zone.LocalTime) -> Date {
  if now.time.hour < evening_end_hour { return now.date }
  now.date.plus_days(1) else panic("it's before the year 10000")
}

// Picks up whatever was decided earlier for the same day.
fn resume(bakery: Path, take plan: Plan) -> Desk {
  saved = paperwork.read(bakery, plan.date)
  var earlier = List<decisions.Decision>()
  if saved.decisions is some(text) {
    earlier = decisions.restore(edit plan, text) catch e {
      name = paperwork.decisions_name(plan.date)
      fail Failure { message: "{name} is damaged ({e}). Remove it to decide that day again." }
    }
  }

  Desk.new(App.new(plan), earlier, saved)
}

// Takes over the terminal, runs the view until it ends, and then puts the terminal back.
fn run_on_screen(edit desk: Desk, bakery: Path) -> ui.Ending {
  options = ui.Options { uses_mouse: false, uses_alt: false }
  (ending, received) = terminal.full_screen(time_to_stop, screen => with ScreenIo = screen.io() {
    ui.run(edit desk, options, (edit draft, edit provider) => with ui.View = edit provider {
      draft.show(bakery)
    })
  }) catch e {
    fail Failure { message: "can't use the terminal: {e}" }
  }

  // If a signal stopped the program, it exits by that signal once main has returned.
  if received is some(signal) { Signals.exit_with_signal(signal) }
  ending
}

// The bakers need their sheets tonight, so if those can't be saved, they're printed.
fn finish(edit desk: Desk, bakery: Path) {
  claim if succeeds { Desk.save called and desk.problem is none }

  desk.save(bakery)
  if desk.problem is some(reason) {
    if sheets.printable(desk.app.plan) is some(text) { Console.print(text) }
    fail Failure { message: "your decisions weren't saved: {reason}" }
  }

  if desk.warning() is some(warning) { Console.print(warning) }
  Console.print(desk.status().0)
}

// With every shop closed there's no queue. Any saved figures are left for when a shop reopens.
fn bake_for_customers_only(bakery: Path, plan: Plan) {
  require plan.shops.is_empty()
  claim never uses files except [paperwork.save_sheets]
  claim before paperwork.save_sheets(opened, date, written) {
    opened == bakery and date == plan.date and sheets.printable(plan) == written
  }

  text = sheets.printable(plan) else panic("nothing waits if no shop is open")
  paperwork.save_sheets(bakery, plan.date, text) catch e {
    Console.print(text)
    fail Failure { message: "the sheets weren't saved: {e.unquoted()}" }
  }

  Console.print(
    "Every shop is closed on {wording.long_date(plan.date)}, so only the orders are baked."
  )
  Console.print("The sheets are ready to print, in {paperwork.sheets_name(plan.date)}")
}

fn decide(bakery: Path, date: Date) -> u8 {
  plan = folder.read_plan(bakery, date)
  if plan.shops.is_empty() and plan.book.has_orders() {
    bake_for_customers_only(bakery, plan)
    return 0
  }

  if plan.shops.is_empty() {
    // The day may have been approved before the closures were entered.
    paperwork.withdraw_sheets(bakery, date)
    Console.print("Every shop is closed on {wording.long_date(date)}. For another day, use --date.")
    return 0
  }

  var desk = resume(bakery, plan)
  ending = run_on_screen(edit desk, bakery)
  finish(edit desk, bakery)
  match ending {
    :quit => 0
    :interrupted => 130  // as a shell reports Ctrl-C
  }
}

fn print_baked(date: Date, printed: [u8]) {
  io.write_stdout(printed)
  Console.print("\n{wording.long_date(date)} has been baked, so its sheets stay as they are.")
}

fn run(options: Options, now: zone.LocalTime) -> u8 {
  // A date before today is only ever written to if it was found to have no sheets.
  claim never uses files except [files.read, io.lock, folder.write_sample, decide]
  claim before decide(opened, day) {
    day >= now.date or paperwork.read_sheets(opened, day) returned none
  }

  bakery = options.folder.path()
  date = options.date else coming_bake(now)
  if options.sample { folder.write_sample(bakery, date) }

  // Two copies would overwrite each other's decisions, but a second one may look back. The lock
  // comes first, so that no sheets can appear after they were found to be missing.
  lock: io.Lock? = io.lock("{bakery}/", wait: 0s) catch io.Error { reason: :busy, .. } { none }
  if date < now.date and paperwork.read_sheets(bakery, date) is some(printed) {
    print_baked(date, printed)
    return 0
  }

  if lock is none {
    fail Failure { message: "that folder is already open in another window" }
  }

  decide(bakery, date)
}

pub fn main() -> u8 {
  options = cli.read<Options>("bake") catch e { return cli.report(e) }
  run(options, local_time()) catch e { io.report(1, "bake: {system.unquoted_line("{e}")}") }
}
