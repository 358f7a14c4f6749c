// What `s` does: it searches for suggestions, remembers them, and draws each in turn. Whatever
// comes of that is returned as a notice for the user.
import ./document { Document }
import ./editing { Item }
import ./landings
import ./plan { Plan }
import ./review { Review }
import ./search { Search }
import ./suggestions { Suggestions }
import ./wording

const not_a_landing = "Select a landing to go on from, or else the door to start afresh."
const none_found = "No ramp to suggest: none was found that passes. One drawn by hand may."

pub type Suggester {
  // A search that's under way.
  pub readonly search: Search? = none,
  // What the last search found, so that it isn't repeated for each suggestion.
  found: Frozen<Suggestions>? = none,
}

pub fn Suggester.new() -> Suggester { Suggester {} }

// Draws the next suggestion if they're known. Otherwise it starts a search, and says nothing yet.
pub fn Suggester.suggest(edit self, edit current: Document) -> Text {
  if current.selected is :piece(i) and current.plan.pieces[i].kind is :run { return not_a_landing }

  kept = kept_part(current.plan, current.selected) else return none_found
  if @found is some(found) and found.kept == kept { return draw_next(edit current, found) }

  @search = Search.new(kept)
  ""
}

// It passes, on the same site, and has the same pieces down to the one that was selected.
pub spec fn is_good_suggestion(after: Document, before: Document) -> Bool {
  after.review.passes()
    and suggestions.has_site_of(after.plan, before.plan)
    and every i, piece in before.plan.pieces {
      if before.selected is :piece(last_kept) and i <= last_kept {
        after.plan.pieces.get(i) == some(piece)
      }
    }
}

// Takes one short step. Only the last one changes the plan, or has a notice.
pub fn Suggester.continue_search(edit self, edit current: Document) -> Text? {
  edit under_way = @search else return none
  under_way.step()
  if not under_way.is_done() { return none }

  @found = Frozen.of(under_way.found)
  @search = none

  // Now that they're known, the first is drawn as the later ones are. That also checks that they
  // were found for the plan as it now stands.
  @suggest(edit current)
}

pub fn Suggester.cancel_search(edit self) -> Text {
  @search = none
  "The search was cancelled."
}

// Returns the plan with just the pieces that a suggestion keeps. Starting afresh keeps a new
// landing at the door, so it's none if that would be too large.
fn kept_part(design: Plan, selected: Item) -> Plan? {
  var kept = copy design
  if selected is :piece(i) {
    kept.pieces.truncate(i + 1)
  } else {
    kept.pieces = [try landings.at_door(design.door, design.limits)]
  }

  kept
}

fn draw_next(edit current: Document, found: Suggestions) -> Text {
  at = found.next_after(current.plan) else return why_none(found.kept)
  current.change_to(found.plans[at], :piece(found.kept.pieces.size - 1))
  "Suggestion {at + 1} of {found.plans.size}"
}

fn why_none(kept: Plan) -> Text { wording.first_overlap(kept, Review.of(kept)) else none_found }
