// A Session runs the view with no terminal.

test "the screen lists the letters and their values" {
  var app = App {}, session = ui.Session.new((40, 10))
  session.send_keys("\x1b[B")
  frame = session.render((edit provider) => with ui.View = edit provider { show(edit app) })
  expect ui.highlighted_text(frame).words().list() == ["be", "2"]
}
