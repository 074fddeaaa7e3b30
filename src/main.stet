// bake FOLDER
//
// Shows tomorrow's quantities for the owner to approve.
import cli
import io
import screen_io { ScreenIo }
import system
import terminal
import extra/term_ui as ui
import ./products { Product }
import ./view

// Decides tomorrow's bake from the records in FOLDER.
data Options { folder: cli.File }

Options is cli.Cli { folder as "FOLDER" }

// How long the program has to finish after a signal such as SIGTERM.
const time_to_stop = 5s

fn read_products(folder: Path) -> List<Product> {
  products.read(
    io.read_text("{folder}/{products.doughs_file}"),
    io.read_text("{folder}/{products.products_file}"),
  )
}

// Takes over the terminal, runs the view until it ends, and then puts the terminal back.
fn run_on_screen(edit listed: List<Product>) -> ui.Ending {
  (ending, received) = terminal.full_screen(time_to_stop, screen => with ScreenIo = screen.io() {
    ui.run(edit listed, (edit draft, edit provider) => with ui.View = edit provider {
      view.show(draft)
    })
  })

  // If a signal stopped the program, it exits by that signal once main has returned.
  if received is some(signal) { Signals.exit_with_signal(signal) }
  ending
}

fn complain(message: Str) -> u8 { io.report(1, "bake: {system.unquoted_line(message)}") }

fn main() -> u8 {
  options = cli.read<Options>("bake") catch e { return cli.report(e) }
  var listed = read_products(options.folder.path()) catch e { return complain("{e}") }
  ending = run_on_screen(edit listed) catch e { return complain("can't use the terminal: {e}") }
  match ending {
    :quit => 0
    :interrupted => 130  // as a shell reports Ctrl-C
  }
}
