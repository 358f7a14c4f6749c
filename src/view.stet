// What the screen shows, and what each key does.
import extra/term_ui as ui
import ./app { App }
import ./geometry { Point }
import ./ground

pub fn show(edit state: App) {
  door = state.document.plan.door
  step = door.height - ground.height_at(state.document.plan.spots, Point { x: door.x, y: 0 })
  ui.label("The door is {step} mm above the ground.")
  if ui.is_pressed(:char('q'), help: "quit") { ui.quit() }
  ui.key_help()
}
