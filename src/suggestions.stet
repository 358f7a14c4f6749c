// The ramps that are offered. However they were found, only the real verdict lets one in.
import ./plan { Piece, Plan }
import ./review { Review }
import ./layout

// `kept` has the site, the limits and the pieces that stay.
pub type Suggestions { pub readonly kept: Plan, pub readonly plans: List<Plan> }
  // **Every suggestion passes,** and only adds pieces to what's kept.
  claim every design in @plans { Review.of(design).passes() and extends(design, @kept) }

pub spec fn extends(design: Plan, kept: Plan) -> Bool {
  has_site_of(design, kept)
    and kept.pieces.size <= design.pieces.size
    and every i, piece in kept.pieces { design.pieces[i] == piece }
}

pub spec fn has_site_of(design: Plan, other: Plan) -> Bool {
  design == Plan { ..other, pieces: design.pieces }
}

pub fn Suggestions.new(kept: Plan) -> Suggestions { Suggestions { kept, plans: [] } }

// Returns false if the ramp doesn't pass with these pieces added.
pub fn Suggestions.offer(edit self, added: [Piece]) -> Bool {
  var design = copy @kept
  design.pieces.extend(added)
  if not Review.of(design).passes() { return false }

  @plans.push(design)
  true
}

// Returns the position of the one that follows this ramp, or of the first if it's none of them.
pub fn Suggestions.next_after(self, design: Plan) -> Size? {
  if @plans.is_empty() { return none }

  at = @plans.find_where(offered => is_same_ramp(offered, design)) else return 0
  (at + 1) % @plans.size
}

// Different turns and shifts can put a piece in the same place.
fn is_same_ramp(a: Plan, b: Plan) -> Bool {
  a.pieces.map(piece => piece.kind) == b.pieces.map(piece => piece.kind)
    and layout.place_all(a) == layout.place_all(b)
}
