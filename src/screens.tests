// Runs the interface with no terminal, for tests that press keys and read what's shown.
import extra/term_ui as ui
import extra/tui { Frame }
import ./app { App, Zoom }
import ./document { Document }
import ./plan { Plan }
import ./view

pub const right = "\x1b[C"
pub const left = "\x1b[D"
pub const shift_left = "\x1b[1;2D"
pub const ctrl_right = "\x1b[1;5C"
pub const back_tab = "\x1b[Z"

pub data Screen { state: App, session: ui.Session }

pub fn Screen.new(take state: App, size: (Int, Int) = (80, 24)) -> Screen {
  Screen { state, session: ui.Session.new(size) }
}

pub fn Screen.of(design: Plan, size: (Int, Int) = (80, 24)) -> Screen {
  Screen.new(App.new(design), size)
}

pub fn Screen.frame(edit self) -> Frame {
  @session.render((edit provider) => with ui.View = edit provider { view.show(edit @state) })
}

pub fn Screen.text(edit self) -> Text { @frame().text() }

// Returns what's shown after the keys.
pub fn Screen.press(edit self, keys: Str) -> Text {
  @session.send_keys(keys)
  @text()
}

// Presses one of the keys that do something on the screen as it was last shown.
pub fn Screen.press_any(edit self, choice: u8) {
  events = @session.active_events()
  @session.send_event(events[choice % events.size])
  _ = @frame()
}

pub fn screen_after(design: Plan, keys: Str) -> Text {
  var screen = Screen.of(design)
  screen.press(keys)
}

pub fn small_frame() -> Frame { Frame.new((32, 10)) }

// Returns just the plan's drawing, with its ground heights.
pub fn drawing(current: Document, zoom: Zoom = 0) -> Text {
  var frame = small_frame()
  view.draw_plan(edit frame, App { document: current, zoom })
  frame.text()
}
