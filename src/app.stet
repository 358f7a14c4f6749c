// The state of the interface, and what the user can do to it. It knows nothing about the screen.
import ./document { Document }
import ./editing { Item }
import ./form { Form }
import ./geometry { Heading }
import ./plan { Obstacle, Plan }
import ./schedule
import ./suggester { Suggester, is_good_suggestion }
import ./survey
import ./units { Units }

// Each level of zoom doubles the size of the plan's drawing.
pub type Zoom = Int where 0 <= it <= 6

// An open form. `plan` already has any item that it adds, which is dropped if it's cancelled.
pub data Draft { form: Form, plan: Plan }

// A schedule is worked out when it's opened or its units are switched, since the plan can't change
// while it's being read.
pub type Page = drawing | schedule(Frozen<List<Text>>) | help

pub type Saving = off | automatic | failed(reason: Text)

pub data App {
  document: Document,
  page: Page = :drawing,
  draft: Draft? = none,
  zoom: Zoom = 0,
  // Only the schedule is given in these.
  units: Units = :millimetres,
  saving: Saving = :off,
  // Why the last command did nothing, or what else it did.
  notice: Text = "",
  suggester: Suggester = Suggester.new(),
}

pub type Command =
  | select_next(Int)
  | nudge(Heading, step: Int)
  | widen(Int)
  | turn
  | mirror
  | fold
  | remove
  | add_run
  | add_landing
  | add_obstacle
  | add_spot
  | suggest
  | open(Item)
  | zoom(Int)
  | show_schedule
  | show_help
  | undo
  | redo

pub fn App.new(start: Plan) -> App { App { document: Document.new(start) } }

pub fn App.apply(edit self, command: Command) {
  @notice.clear()
  @carry_out(command) catch refusal { @notice = refusal.message }
}

fn App.carry_out(edit self, command: Command) {
  var design = copy @document.plan, item = @document.selected
  match command {
    :select_next(steps) => return @document.select_next(steps)
    :zoom(levels) => return @zoom_by(levels)
    :show_schedule => return @show_schedule()
    :show_help => return @show(:help)
    :undo => return if not @document.undo() { @notice = "There's nothing to undo." }
    :redo => return if not @document.redo() { @notice = "There's nothing to redo." }
    :suggest => return @suggest()
    :open(subject) => return @open(design, subject)
    :add_obstacle => {
      design.obstacles.push(new_obstacle(design))
      return @open(design, :obstacle(design.obstacles.size - 1))
    }
    :add_spot => {
      design.spots.push(survey.new_spot(@document.review.ramp))
      return @open(design, :spot(design.spots.size - 1))
    }
    :nudge(toward, step) => editing.nudge(edit design, item, toward, step)
    :widen(step) => editing.widen(edit design, item, step)
    :turn => editing.turn(edit design, item)
    :mirror => editing.mirror(edit design, item)
    :fold => item = editing.fold(edit design, item)
    :remove => item = editing.remove(edit design, item)
    :add_run => item = editing.add_run(edit design, item)
    :add_landing => item = editing.add_landing(edit design, item)
  }

  @document.change_to(design, item)
}

fn App.suggest(edit self) {
  claim @document.plan == old @document.plan or is_good_suggestion(@document, old @document)

  @notice = @suggester.suggest(edit @document)
}

pub fn App.is_searching(self) -> Bool { @suggester.search is not none }

// Takes one short step. The plan only changes after the last.
pub fn App.continue_search(edit self) {
  claim @document.plan == old @document.plan or is_good_suggestion(@document, old @document)
  claim not @is_searching() or @document.plan == old @document.plan

  if @suggester.continue_search(edit @document) is some(notice) { @notice = notice }
}

pub fn App.cancel_search(edit self) { @notice = @suggester.cancel_search() }

pub fn App.show(edit self, take page: Page) { @page = page }

fn App.show_schedule(edit self) {
  @page = :schedule(Frozen.of(schedule.lines(@document.plan, @document.review, @units)))
}

pub fn App.switch_units(edit self) {
  // The page depends only on the units and what's left alone, so switching back restores it.
  claim @document == old @document and @units != old @units
  claim @page is :schedule(lines)
    and lines == schedule.lines(@document.plan, @document.review, @units)

  @units = @units.other()
  @show_schedule()
}

fn App.zoom_by(edit self, levels: Int) {
  @zoom = Zoom.of(@zoom + levels) else fail editing.Refusal.out_of_range
}

fn App.open(edit self, design: Plan, item: Item) {
  @draft = Draft { form: Form.of(design, item), plan: design }
}

// The form stays open if one of its figures isn't valid.
pub fn App.submit_form(edit self) {
  edit draft = @draft else return
  var design = draft.form.submit(draft.plan) else return
  var item = draft.form.item
  if item is :spot(i) {
    outcome = survey.keep_typed(edit design, i)
    item = :spot(outcome.at)
    if outcome.has_replaced {
      @notice = "This replaces the height that was there. Press u to get that back."
    }
  }

  @document.change_to(design, item)
  @draft = none
}

fn new_obstacle(design: Plan) -> Obstacle {
  Obstacle { x: design.yard.width / 2, y: design.yard.depth / 2, width: 1000, depth: 1000 }
}
