// bake FOLDER
//
// Shows tomorrow's quantities for the owner to approve.
import cli
import io
import screen_io { ScreenIo }
import system
import terminal
import time { Date }
import zone
import extra/term_ui as ui
import ./app { App }
import ./folder
import ./plan { Plan }
import ./view
import ./wording

// Decides tomorrow's bake from the records in FOLDER.
data Options {
  folder: cli.File,
  date: Date?,   // the day to bake for, if it isn't tomorrow
  sample: Bool,  // first fill a new FOLDER with an invented bakery
}

Options is cli.Cli { folder as "FOLDER", date as "--date YYYY-MM-DD" }

// How long the program has to finish after a signal such as SIGTERM.
const time_to_stop = 5s

fn tomorrow() -> Date {
  today = zone.local(system.time_zone()).to_local(Clock.now()).date
  today.plus_days(1) else panic("it's before the year 10000")
}

fn read_plan(options: Options) -> Plan {
  date = options.date else tomorrow()
  if options.sample { folder.write_sample(options.folder.path(), date) }
  folder.read_plan(options.folder.path(), date)
}

// Takes over the terminal, runs the view until it ends, and then puts the terminal back.
fn run_on_screen(edit app: App) -> ui.Ending {
  (ending, received) = terminal.full_screen(time_to_stop, screen => with ScreenIo = screen.io() {
    ui.run(
      edit app,
      ui.Options { uses_mouse: false },
      (edit draft, edit provider) => with ui.View = edit provider { view.show(edit draft) },
    )
  })

  // If a signal stopped the program, it exits by that signal once main has returned.
  if received is some(signal) { Signals.exit_with_signal(signal) }
  ending
}

fn complain(message: Str) -> u8 { io.report(1, "bake: {system.unquoted_line(message)}") }

fn main() -> u8 {
  options = cli.read<Options>("bake") catch e { return cli.report(e) }
  plan = read_plan(options) catch e { return complain("{e}") }
  if plan.shops.is_empty() {
    Console.print(
      "Every shop is closed on {wording.long_date(plan.date)}. For another day, use --date."
    )
    return 0
  }

  var app = App.new(plan)
  ending = run_on_screen(edit app) catch e { return complain("can't use the terminal: {e}") }
  match ending {
    :quit => 0
    :interrupted => 130  // as a shell reports Ctrl-C
  }
}
