import ./plan { Door, Piece, Spot, Yard }
import ./samples { behind_the_door, landing, run, switchback }
import ./example
import ./layout

test "the verdict follows each move, and undo brings it back" {
  var state = App.new(switchback())
  state.apply(:select_next(1))
  state.apply(:nudge(:west, 10))
  expect not state.document.review.passes()
  state.apply(:undo)
  expect state.document.review.passes() and state.document.selected == :piece(1)
  state.apply(:redo)
  expect state.document.plan.pieces[1].length == 3590
}

test "a refused command says why, and changes nothing" {
  var state = App.new(switchback())
  state.apply(:nudge(:north, 5000))
  expect state.notice == "It can't go any further." and state.document.plan == switchback()
  state.apply(:undo)
  expect state.notice == "There's nothing to undo."
}

test "a new ground height is offered at the foot, and added only when it's submitted" {
  var state = App.new(switchback())
  state.apply(:add_spot)
  expect state.document.plan.spots.is_empty()
  state.submit_form()
  expect state.document.plan.spots == [Spot { x: 3000, y: 3100, height: 0 }]
  expect state.document.selected == :spot(0) and state.draft is none
}

test "a new ground height starts at the estimate, so keeping it leaves the climb alone" {
  var state = App.new(Plan { ..switchback(), spots: [Spot { x: 0, y: 0, height: -70 }] })
  state.apply(:add_spot)
  state.submit_form()
  expect state.document.plan.spots.size == 2 and state.document.review.ramp.climb == 520
}

test "a change after an undo can't be lost to a redo" {
  var state = App.new(switchback())
  for command in [Command.widen(100), :undo, :widen(200), :redo] { state.apply(command) }
  expect state.notice == "There's nothing to redo." and state.document.plan.pieces[0].width == 1700
}

test "a form that changed nothing isn't a step to undo" {
  var state = App.new(switchback())
  state.apply(:open(:door))
  state.submit_form()
  expect not state.document.undo()
}

test "any commands can be undone, and leave something selected" (commands: List<Command>) {
  var state = App.new(switchback())
  for command in commands.first_items(30) {
    state.apply(as_from_a_key(command, state.document.selected))
    state.submit_form()
    expect editing.items_of(state.document.plan).has(state.document.selected)
  }

  while state.document.undo() {}
  expect state.document.plan == switchback()
}

// Keys only give small steps, and only open items that exist.
fn as_from_a_key(command: Command, selected: Item) -> Command {
  match command {
    :select_next(steps) => :select_next(steps.sign())
    :nudge(toward, step) => :nudge(toward, step % 1001)
    :widen(step) => :widen(step % 1001)
    :zoom(levels) => :zoom(levels.sign())
    :open(_) => :open(selected)
    else => command
  }
}

type Station = Int where 0 <= it <= 2
data Reading { x: Station, y: Station, height: i16, is_new: Bool }

// Each reading is typed as a new height, or else over the one that's selected.
test "the survey has just the last height that was typed for each place" (readings: List<Reading>) {
  var state = App.new(Plan {}), expected = List<Spot>()
  for reading in readings.first_items(20) {
    if not reading.is_new and state.document.selected is :spot(i) {
      expected.retain(spot => spot != state.document.plan.spots[i])
      state.apply(:open(:spot(i)))
    } else {
      state.apply(:add_spot)
    }

    typed = Spot { x: reading.x, y: reading.y, height: reading.height }
    type_in(edit state, [typed.height, typed.x, typed.y])
    expected = expected.filter(spot => spot.point() != typed.point()) + [typed]

    spots = state.document.plan.spots
    expect spots.size == expected.size and expected.all(spot => spots.has(spot))
    expect state.document.selected is :spot(i) and spots[i] == typed
  }
}

// There are few places and heights, so that they often come again. An arrow can move one height
// onto another.
type Step = add(x: Station, height: Station) | retype(x: Station, height: Station) | press(Command)

fn survey_of(state: App) -> List<Spot> {
  state.document.plan.spots.sorted_by(spot => (spot.x, spot.y, spot.height))
}

fn after_undo(take state: App) -> Plan {
  state.apply(:undo)
  state.document.plan
}

test "u is only offered for a height that's gone, and undoes the last real change" (
  steps: List<Step>,
) {
  var state = App.new(Plan {})
  for step in steps.first_items(30) {
    before = copy state
    var typed_at: Int? = none
    match step {
      :add(x, height) | :retype(x, height) => {
        item = state.document.selected
        state.apply(
          if step is :retype(_, _) and item is :spot(_) { :open(item) } else { :add_spot }
        )
        type_in(edit state, [height, x, 0])
        typed_at = x
      }
      :press(:nudge(toward, _)) => state.apply(:nudge(toward, 1))
      :press(command) => state.apply(as_from_a_key(command, state.document.selected))
    }

    if state.notice.contains("Press u") {
      gone = survey_of(before).filter(spot => not survey_of(state).has(spot))
      expect gone.any(spot => typed_at == some(spot.x))
      expect after_undo(state) == before.document.plan
    }

    if typed_at is not none and survey_of(state) == survey_of(before) {
      expect state.document.plan == before.document.plan and after_undo(state) == after_undo(before)
    }
  }
}

fn type_in(edit state: App, figures: [Int]) {
  edit draft = state.draft else panic("a form is open")
  for figure in figures {
    for char in "{figure}".chars { draft.form.type_char(char) }
    draft.form.move(1)
  }

  state.submit_form()
}

// Returns what it says when the search is over.
fn suggest(edit state: App) -> Text {
  state.apply(:suggest)
  while state.is_searching() { state.continue_search() }
  state.notice
}

fn with_selected(design: Plan, item: Item) -> App {
  var state = App.new(design)
  state.document.select(item)
  state
}

test "suggestions come round in turn, and each is one step to undo" {
  var state = App.new(Plan {}), drawn = List<Plan>()
  for number in [1, 2, 3, 4, 5, 1] {
    expect suggest(edit state) == "Suggestion {number} of 5"
    expect state.document.selected == :piece(0) and state.document.review.passes()
    drawn.push(state.document.plan)
  }

  expect drawn[5] == drawn[0]
  for i in reverse 0..5 {
    state.apply(:undo)
    expect state.document.plan == drawn[i]
  }

  state.apply(:undo)
  expect state.document.plan == Plan {} and not state.document.undo()
}

test "the pieces down to the selected landing stay where they are" {
  before = example.clinic()
  var state = with_selected(before, :piece(2))
  expect suggest(edit state) == "Suggestion 1 of 2" and state.document.selected == :piece(2)

  after = state.document.plan
  expect after.pieces[3].length == 2500 and Plan { ..after, pieces: before.pieces } == before
  expect layout.place_all(after)[..3] == layout.place_all(before)[..3]
}

test "with no piece selected, it starts afresh" {
  var design = example.clinic()
  design.pieces[0].length = 2500
  var state = with_selected(design, each(Item.door, :yard, :limits, :obstacle(0), :spot(0)))
  expect suggest(edit state) == "Suggestion 1 of 5" and state.document.selected == :piece(0)
  expect state.document.plan.pieces.map(piece => piece.length) == [2400, 3500, 1500, 3400, 1500]
}

test "a ramp that passes is its own suggestion, and a run can't be gone on from" {
  (i, notice) = each(
    (4, "Suggestion 1 of 1"),
    (1, "Select a landing to go on from, or else the door to start afresh."),
  )

  var state = with_selected(example.clinic(), :piece(i))
  expect suggest(edit state) == notice and state.document.selected == :piece(i)
  expect state.document.plan == example.clinic() and not state.document.undo()
}

test "a door at the ground only gets its landing" {
  var state = App.new(Plan { door: Door { height: 0 } })
  expect suggest(edit state) == "Suggestion 1 of 1"
  expect state.document.plan.pieces == [landing(2400)]
}

test "a suggestion that was drawn by hand is followed by the next" {
  // The run is slid across the fold, to where the fourth suggestion has it.
  var state = App.new(Plan {
    pieces: [
      landing(2400),
      run(3000),
      Piece { ..landing(1500, 2550), shift: 675 },
      Piece { ..run(2400, :back_left), shift: -1350 },
      landing(1500, 1200),
    ],
  })

  expect suggest(edit state) == "Suggestion 5 of 5"
}

test "suggestions are only remembered while the site and the kept pieces are the same" {
  var state = App.new(Plan {})
  _ = suggest(edit state)
  state.apply(:suggest)
  expect not state.is_searching() and state.notice == "Suggestion 2 of 5"

  state.apply(:open(:door))
  type_in(edit state, [300])
  expect suggest(edit state) == "Suggestion 1 of 5" and state.document.plan.pieces[1].length == 3600

  state.apply(:widen(100))
  expect suggest(edit state) == "Suggestion 2 of 5" and state.document.plan.pieces[0].width == 1600
}

test "if none is found, it says why and changes nothing" {
  none_found = "No ramp to suggest: none was found that passes. One drawn by hand may."
  (design, notice) = each(
    (Plan { yard: Yard { width: 10_799, depth: 2400 } }, none_found),
    (Plan { door: Door { width: 100_000 } }, none_found),
    (Plan { pieces: [landing(2399), run(5400)] }, none_found),
    (behind_the_door(), none_found),
    (Plan { yard: Yard { depth: 2399 } }, "Landing 1 goes outside the yard."),
    (
      Plan { obstacles: [Obstacle { x: 2000, y: 1000, width: 500, depth: 500 }] },
      "Landing 1 runs into Obstacle 1.",
    ),
  )

  var state = App.new(design)
  selected = state.document.selected
  expect suggest(edit state) == "{notice}" and state.document.selected == selected
  expect state.document.plan == design and not state.document.undo()
}

test "a door too near a corner has no suggestion until its landing is placed by hand" {
  var state = App.new(Plan { door: Door { x: 299 } })
  expect suggest(edit state) == "Landing 1 goes outside the yard."
  expect state.document.plan.pieces.is_empty()

  state = App.new(Plan { door: Door { x: 300 } })
  expect suggest(edit state) == "Suggestion 1 of 5"

  state = App.new(Plan { door: Door { x: 200 } })
  state.apply(:add_landing)
  state.apply(:open(:piece(0)))
  type_in(edit state, [2400, 1500, -100])
  expect suggest(edit state) == "Suggestion 1 of 5" and state.document.review.passes()
}

test "kept pieces that overlap each other are the problem that's given" {
  design = Plan { pieces: [landing(2400), landing(), Piece { ..landing(), turn: :back_left }] }
  var state = with_selected(design, :piece(2))
  expect suggest(edit state) == "Landing 3 overlaps Landing 1."
}
