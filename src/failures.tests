// These tests run whole copies of the program on a simulated machine, and cut its power.
import extra/tui
import server/scenarios { HostProcess, becomes_true, start_command }
import ./main

fn shows(process: HostProcess, text: Str) -> Bool {
  var pane = tui.Pane.new(80, 24, 0)
  _ = pane.push(process.terminal_output().bytes)
  pane.frame(0).text().contains(text)
}

fn press(process: HostProcess, keys: Str, expected: Str) {
  process.type_text(keys)
  expect becomes_true(5s, () => shows(process, expected))
}

fn start_demo() -> HostProcess { start_command("--demo farm", has_terminal: true) }

const order_keys = "nNiran\r\r100\r+40\r"

test "of two copies that start together, only one may take orders" with scenarios {
  scenarios.run(main.main, autostart: false, () => {
    copies = [start_demo(), start_demo()]
    expect becomes_true(5s, () => copies.any(process => process.exit_code() == 1))
    refused = copies.find_where(process => process.exit_code() == 1) else panic("one has ended")
    expect shows(copies[refused], "another copy")

    press(copies[1 - refused], "{order_keys}y", "Saved ticket 3")
  })
}

test "a saved ticket survives a power cut, and --demo doesn't replace it" with scenarios {
  scenarios.run(main.main, autostart: false, () => {
    press(start_demo(), "{order_keys}y", "Saved ticket 3")
    scenarios.power_loss()
    press(start_demo(), "", "3 Niran")
  })
}

test "a disk that fails at any point in a save leaves the records readable" with scenarios {
  good_calls = each(0..6)
  scenarios.run(main.main, autostart: false, () => {
    first = start_demo()
    press(first, order_keys, "It fits")
    scenarios.set_disk_fault(:error_after(good_calls), optional: true)
    first.type_text("y")
    expect becomes_true(5s, () => shows(first, "Saved ticket 3") or shows(first, "Not saved"))
    was_saved = shows(first, "Saved ticket 3")

    scenarios.power_loss()
    scenarios.set_disk_fault(:ok)
    second = start_demo()
    press(second, "", "2 Malee")
    if was_saved { expect shows(second, "3 Niran") }
  })
}
