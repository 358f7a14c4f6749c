// A Session runs the view with no terminal.
import ./plan { Plan, Spot }

test "the screen shows the door's height above the ground" {
  var state = App.new(Plan { spots: [Spot { x: 0, y: 0, height: 50 }] })
  var session = ui.Session.new((80, 24))
  frame = session.render((edit provider) => with ui.View = edit provider { show(edit state) })
  expect frame.text().contains("The door is 400 mm above")
}
