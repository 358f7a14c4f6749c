// ramp [FILE] [--example]
//
// Plans a wheelchair ramp on the terminal, and saves the plan in FILE as it changes. With no FILE,
// a plan that has changed is printed at the end.
import cli
import io
import screen_io { ScreenIo }
import terminal
import extra/term_ui as ui
import ./app { App }
import ./example
import ./plan { Plan }
import ./storage { PlanFile }
import ./view

// Plans a wheelchair ramp beside an entrance, and keeps the plan in FILE.
data Options {
  file: cli.File?,
  example: Bool,  // start from a finished ramp, unless FILE has a plan
}

Options is cli.Cli { file as "FILE" }

// How long the program has to finish after a signal such as SIGTERM.
const time_to_stop = 5s
const save_interval = 300ms

data State { app: App, file: PlanFile? }

fn save_changes(edit state: State) {
  if edit state.file is some(file) and not file.holds(state.app.document.plan) {
    file.save(state.app.document.plan)
  }
}

// Work goes on after a failure, and the save is tried again.
fn autosave(edit state: State) {
  file = state.file else return
  if file.holds(state.app.document.plan) {
    state.app.saving = :automatic
  } else if ui.every("save", save_interval) {
    save_changes(edit state) catch e { state.app.saving = :failed("{e}") }
  }
}

// Takes over the terminal, runs the view until it ends, and then puts the terminal back.
fn run_on_screen(edit state: State) -> ui.Ending {
  // With the mouse left to the terminal, the lists can be selected and copied.
  options = ui.Options { uses_mouse: false }
  (ending, received) = terminal.full_screen(time_to_stop, screen => with ScreenIo = screen.io() {
    ui.run(edit state, options, (edit draft, edit provider) => with ui.View = edit provider {
      autosave(edit draft)
      view.show(edit draft.app)
    })
  })

  // If a signal stopped the program, it exits by that signal once main has returned.
  if received is some(signal) { Signals.exit_with_signal(signal) }
  ending
}

fn starting_state(options: Options) -> State {
  file: PlanFile? = if options.file is some(named) { PlanFile.open(named.path()) } else { none }
  var start = App.new(file?.saved else if options.example { example.clinic() } else { Plan {} })
  if file is not none { start.saving = :automatic }
  State { app: start, file }
}

fn main() -> u8 {
  options = cli.read<Options>("ramp") catch e { return cli.report(e) }
  var state = starting_state(options) catch e {
    return io.report(1, "ramp: can't read the plan: {e}")
  }

  first_plan = copy state.app.document.plan
  ending = run_on_screen(edit state) catch e {
    return io.report(1, "ramp: can't use the terminal: {e}")
  }

  save_changes(edit state) catch e {
    Console.print(storage.to_json(state.app.document.plan))
    return io.report(1, "ramp: can't save the plan, so it's printed above: {e}")
  }

  if state.file is none and state.app.document.plan != first_plan {
    Console.print(storage.to_json(state.app.document.plan))
    Log.line("ramp: the plan above isn't saved. To keep it, copy it into a file and open that.")
  }

  match ending {
    :quit => 0
    :interrupted => 130  // as a shell reports Ctrl-C
  }
}
