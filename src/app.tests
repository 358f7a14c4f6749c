import ./samples { switchback }

test "the verdict follows each move, and undo brings it back" {
  var state = App.new(switchback())
  state.apply(:select_next(1))
  state.apply(:nudge(:west, 10))
  expect not state.document.review.passes()
  state.apply(:undo)
  expect state.document.review.passes() and state.document.selected == :piece(1)
  state.apply(:redo)
  expect state.document.plan.pieces[1].length == 3590
}

test "a refused command says why, and changes nothing" {
  var state = App.new(switchback())
  state.apply(:nudge(:north, 5000))
  expect state.notice == "It can't go any further." and state.document.plan == switchback()
  state.apply(:undo)
  expect state.notice == "There's nothing to undo."
}

test "a new ground height is offered at the foot, and added only when it's submitted" {
  var state = App.new(switchback())
  state.apply(:add_spot)
  expect state.document.plan.spots.is_empty()
  state.submit_form()
  expect state.document.plan.spots == [Spot { x: 3000, y: 3100, height: 0 }]
  expect state.document.selected == :spot(0) and state.draft is none
}

test "a new ground height starts at the estimate, so keeping it leaves the climb alone" {
  var state = App.new(Plan { ..switchback(), spots: [Spot { x: 0, y: 0, height: -70 }] })
  state.apply(:add_spot)
  state.submit_form()
  expect state.document.plan.spots.size == 2 and state.document.review.ramp.climb == 520
}

test "a change after an undo can't be lost to a redo" {
  var state = App.new(switchback())
  for command in [Command.widen(100), :undo, :widen(200), :redo] { state.apply(command) }
  expect state.notice == "There's nothing to redo." and state.document.plan.pieces[0].width == 1700
}

test "a form that changed nothing isn't a step to undo" {
  var state = App.new(switchback())
  state.apply(:open(:door))
  state.submit_form()
  expect not state.document.undo()
}

test "any commands can be undone, and leave something selected" (commands: List<Command>) {
  var state = App.new(switchback())
  for command in commands.first_items(30) {
    state.apply(as_from_a_key(command, state.document.selected))
    state.submit_form()
    expect editing.items_of(state.document.plan).has(state.document.selected)
  }

  while state.document.undo() {}
  expect state.document.plan == switchback()
}

// Keys only give small steps, and only open items that exist.
fn as_from_a_key(command: Command, selected: Item) -> Command {
  match command {
    :select_next(steps) => :select_next(steps.sign())
    :nudge(toward, step) => :nudge(toward, step % 1001)
    :widen(step) => :widen(step % 1001)
    :zoom(levels) => :zoom(levels.sign())
    :open(_) => :open(selected)
    else => command
  }
}

type Station = Int where 0 <= it <= 2
data Reading { x: Station, y: Station, height: i16, is_new: Bool }

// Each reading is typed as a new height, or else over the one that's selected.
test "the survey has just the last height that was typed for each place" (readings: List<Reading>) {
  var state = App.new(Plan {}), expected = List<Spot>()
  for reading in readings.first_items(20) {
    if not reading.is_new and state.document.selected is :spot(i) {
      expected.retain(spot => spot != state.document.plan.spots[i])
      state.apply(:open(:spot(i)))
    } else {
      state.apply(:add_spot)
    }

    typed = Spot { x: reading.x, y: reading.y, height: reading.height }
    type_in(edit state, [typed.height, typed.x, typed.y])
    expected = expected.filter(spot => spot.point() != typed.point()) + [typed]

    spots = state.document.plan.spots
    expect spots.size == expected.size and expected.all(spot => spots.has(spot))
    expect state.document.selected is :spot(i) and spots[i] == typed
  }
}

fn type_in(edit state: App, figures: [Int]) {
  edit draft = state.draft else panic("a form is open")
  for figure in figures {
    for char in "{figure}".chars { draft.form.type_char(char) }
    draft.form.move(1)
  }

  state.submit_form()
}
