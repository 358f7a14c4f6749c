// The state of the interface, and what the user can do to it. It knows nothing about the screen.
import ./plan { Plan }

pub type App { pub readonly plan: Plan }

pub fn App.new(take start: Plan) -> App { App { plan: start } }
