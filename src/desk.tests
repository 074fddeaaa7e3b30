// This runs several copies of the real main on one simulated machine.
import extra/tui
import server/scenarios { HostProcess, becomes_true, start_command }
import ./main

fn shows(process: HostProcess, expected: Str) -> Bool {
  becomes_true(5s, () => {
    var pane = tui.Pane.new(80, 24, 0)
    _ = pane.push(process.terminal_output().bytes)
    pane.frame(0).text().contains(expected)
  })
}

test "a second copy is turned away, and a kill loses nothing" with scenarios {
  scenarios.run(main.main, autostart: false, () => {
    first = start_command("demo --sample --date 2027-01-08", has_terminal: true)
    expect shows(first, "6 to decide")
    second = start_command("demo --date 2027-01-08", has_terminal: true)
    first.type_text("\r\r")
    expect second.wait_for_exit(5s) == 1 and shows(second, "already open in another window")
    expect shows(first, "4 to decide")

    first.signal(:kill)
    _ = first.wait_for_exit(5s)
    expect shows(start_command("demo --date 2027-01-08", has_terminal: true), "4 to decide")
  })
}
