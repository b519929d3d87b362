// A Session runs the view with no terminal.

test "the screen shows the day and the keys" {
  var app = App { today: 20_825 }, session = ui.Session.new((80, 24))
  frame = session.render((edit provider) => with ui.View = edit provider { show(edit app) })
  expect frame.text().contains("Today is Thu 7 Jan 2027") and frame.text().contains("quit")
}
