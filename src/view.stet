// What the screen shows, and what each key does.
import extra/term_ui as ui
import extra/tui { Frame, Key, Mods, Run, Style }
import ./app { App, Command }
import ./document { Document }
import ./editing
import ./form_view
import ./geometry { Heading }
import ./plan_scale { Scale }
import ./plan_view
import ./side_view
import ./styles { bad, faint }
import ./survey_view
import ./wording

pub const list_width = 33
const list_gap = 1
const message_rows = 2

// A search lets the screen and the keys have their turn this often.
const search_slice = 100ms

const first_steps: List<Text> = [
  "Enter the door (d), yard (y), limits (i), ground heights (g) and obstacles (o).",
  "Then have a ramp suggested (s), or draw a landing (l), a run (r) and a landing.",
]

const no_file = "This plan isn't being saved. To keep one, start with the name of a file."

const main_keys: List<(Text, Text)> = [
  ("s", "suggest"),
  ("r", "run"),
  ("l", "landing"),
  ("←↑↓→", "move"),
  ("Tab", "next"),
  ("Enter", "edit"),
  ("p", "posts"),
  ("?", "keys"),
  ("q", "quit"),
]

const help_text: Str = embed "help.txt"
const help_lines: List<Text> = help_text.lines().map(line => "{line}")

const letter_commands: List<(Char, Command)> = [
  ('s', :suggest),
  ('r', :add_run),
  ('l', :add_landing),
  ('f', :fold),
  ('t', :turn),
  ('m', :mirror),
  ('w', :widen(100)),
  ('n', :widen(-100)),
  ('x', :remove),
  ('g', :add_spot),
  ('o', :add_obstacle),
  ('d', :open(:door)),
  ('y', :open(:yard)),
  ('i', :open(:limits)),
  ('+', :zoom(1)),
  ('-', :zoom(-1)),
  ('p', :show_schedule),
  ('?', :show_help),
  ('u', :undo),
  ('U', :redo),
]

const arrows: List<(Key, Heading)> = [
  (:up, :north),
  (:right, :east),
  (:down, :south),
  (:left, :west),
]

const steps: List<(Mods, Int)> = [(:plain, 100), (:shift, 10), (:ctrl, 1000)]

pub fn show(edit state: App) {
  match state.page {
    :drawing => drawing(edit state)
    :schedule(lines) => {
      if reader("schedule", lines, "i switch units (mm, inches)  ") { state.show(:drawing) }
      if ui.is_pressed(:char('i')) { state.switch_units() }
    }
    :help => if reader("help", help_lines) { state.show(:drawing) }
  }

  if ui.is_pressed(:char('q')) { ui.quit() }
}

// Shows lines that scroll. Returns true when the user goes back.
fn reader(name: Str, lines: [Text], own_keys: Str = "") -> Bool {
  ui.scroll_list(name, lines.size, i => ui.label(lines[i]))
  ui.label("↑↓ PgUp PgDn scroll  {own_keys}Esc back  q quit", style: faint)
  ui.is_pressed(:escape) or ui.is_pressed(:char('p')) or ui.is_pressed(:char('?'))
}

fn drawing(edit state: App) {
  heading(state.document)
  ui.row(gap: list_gap, () => {
    ui.canvas((edit frame) => draw_plan(edit frame, state))
    ui.canvas(width: :fixed(list_width), (edit frame) => draw_items(edit frame, state.document))
  })

  ui.canvas(height: :percent(30), (edit frame) => side_view.draw(edit frame, state.document))
  messages(state)
  if state.saving is :off { ui.label(no_file, style: faint) }
  if state.is_searching() { return search_line(edit state) }

  line_of_keys()
  handle_keys(edit state)
  form_view.show(edit state)
}

pub fn draw_plan(edit frame: Frame, state: App) {
  scale = Scale.of(frame, state.document, state.zoom) else return
  labels = plan_view.draw(edit frame, scale, state.document)
  form_sides = form_view.sides(state, frame.columns + list_gap + list_width)
  survey_view.draw(edit frame, scale, state.document, labels, form_sides)
}

// There's only room for single spaces, so the keys are told from their names by being brighter.
fn line_of_keys() {
  runs =
    main_keys.flat_map(((key, name)) => [Run { text: key }, Run { text: " {name} ", style: faint }])
  ui.styled_text(runs, wraps: false)
}

fn search_line(edit state: App) {
  count = state.suggester.search?.found.plans.size else return
  ui.spinner(title: "Searching for ramps, with {count} found so far.  Esc cancel  q quit")
  if ui.is_pressed(:escape) { state.cancel_search() }
  if ui.every("search", 1ms) { search_for_a_while(edit state) }
}

fn search_for_a_while(edit state: App) {
  end = Clock.monotonic() + search_slice
  while state.is_searching() and Clock.monotonic() < end { state.continue_search() }
}

fn handle_keys(edit state: App) {
  for (letter, command) in letter_commands {
    if ui.is_pressed(:char(letter)) {
      state.apply(command)

      // Most searches end at once, and then no key that was typed ahead is lost.
      search_for_a_while(edit state)
    }
  }

  for (arrow, toward) in arrows {
    for (mods, step) in steps {
      if ui.is_pressed(arrow, mods: mods) { state.apply(:nudge(toward, step)) }
    }
  }

  if ui.is_pressed(:tab) { state.apply(:select_next(1)) }
  if ui.is_pressed(:tab, mods: :shift) { state.apply(:select_next(-1)) }
  if ui.is_pressed(:enter) { state.apply(:open(state.document.selected)) }
}

fn heading(current: Document) {
  judged = current.review
  color: tui.Color = if judged.passes() {
    :green
  } else if judged.problem_count() > 0 {
    :red
  } else {
    :usual
  }

  ui.row(gap: 1, () => {
    ui.label(" {wording.verdict(judged)} ", style: Style { color, reverse: true, bold: true })
    ui.label(wording.climb(current.plan, judged.ramp, :millimetres), width: :fill)
    ui.label(wording.length_needed(current.plan, judged.ramp))
  })
}

// The list scrolls to keep the selected item near its middle.
fn draw_items(edit frame: Frame, current: Document) {
  items = editing.items_of(current.plan)
  selected = items.find(current.selected) else panic("the selected item is in the plan")
  first = max(min(selected - frame.rows / 2, items.size - frame.rows), 0)
  for row, item in items[first..].first_items(frame.rows) {
    has_problem = item is :piece(i) and not current.review.problems[i].is_empty()
    mark = if has_problem { "!" } else { " " }
    name = wording.name(current.plan, item).pad_end(10)
    line = "{mark}{name} {wording.figures(current.plan, current.review.ramp, item)}"
    style = Style {
      color: if has_problem { :red } else { :usual },
      reverse: item == current.selected,
    }

    frame.put(0, row, tui.truncate(line, frame.columns).pad_end(frame.columns), style)
  }
}

// There's only room for the most pressing messages.
fn messages(state: App) {
  var lines = List<Run>()
  if state.saving is :failed(reason) { lines.push(Run { text: "Not saved: {reason}", style: bad }) }
  if not state.notice.is_empty() {
    lines.push(Run { text: state.notice, style: Style { color: :yellow } })
  }

  if state.document.plan.pieces.is_empty() { lines.append(first_steps.map(text => Run { text })) }
  lines.append(problem_lines(state.document).map(text => Run { text, style: bad }))

  ui.column(height: :fixed(message_rows), () => {
    for line in lines.first_items(message_rows) { ui.label(line.text, style: line.style) }
  })
}

// The selected piece's problems come first.
fn problem_lines(current: Document) -> List<Text> {
  List
    .filled_by(current.plan.pieces.size, i => i)
    .sorted_by(i => current.selected != :piece(i))
    .flat_map(i => wording.problems_of(current.plan, current.review, i))
}
