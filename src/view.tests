// A Session runs the view with no terminal.
import ./hatchery { Hatchery }

test "the screen shows the day and the keys" {
  var app = App { folder: ".", hatchery: Frozen.of(Hatchery.new()), today: 20_825 }
  var session = ui.Session.new((80, 24))
  frame = session.render((edit provider) => with ui.View = edit provider { show(edit app) })
  expect frame.text().contains("Today is Thu 7 Jan 2027") and frame.text().contains("quit")
}
