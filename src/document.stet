// A plan with its verdict, and the changes that can be undone.
import ./editing { Item }
import ./plan { Plan }
import ./review { Review }

// Versions are frozen because the interface copies its whole state for each key.
data Version { plan: Frozen<Plan>, selected: Item }

pub type Document {
  pub readonly plan: Plan,
  pub readonly review: Review,
  pub readonly selected: Item,
  past: List<Version> = [],
  future: List<Version> = [],
}
  // The verdict is always that of the plan as it is now.
  claim @review == Review.of(@plan)

pub fn Document.new(design: Plan) -> Document {
  Document { plan: design, review: Review.of(design), selected: editing.items_of(design)[0] }
}

pub fn Document.select(edit self, item: Item) { @selected = item }

pub fn Document.select_next(edit self, steps: Int) {
  items = editing.items_of(@plan)
  at = items.find(@selected) else panic("the selected item is in the plan")
  @selected = items[(at + steps).floor_mod(items.size)]
}

pub fn Document.change_to(edit self, design: Plan, selected: Item) {
  if design == @plan { return @select(selected) }

  @past.push(@version())
  @future.clear()
  @show(design, selected)
}

// Returns false if there's nothing to undo.
pub fn Document.undo(edit self) -> Bool {
  version = @past.pop() else return false
  @future.push(@version())
  @show(version.plan, version.selected)
  true
}

pub fn Document.redo(edit self) -> Bool {
  version = @future.pop() else return false
  @past.push(@version())
  @show(version.plan, version.selected)
  true
}

fn Document.version(self) -> Version { Version { plan: Frozen.of(@plan), selected: @selected } }

fn Document.show(edit self, design: Plan, selected: Item) {
  (@plan, @review, @selected) = (design, Review.of(design), selected)
}
