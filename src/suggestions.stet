// The ramps that are offered. However they were found, only the real verdict lets one in.
import ./plan { Piece, Plan }
import ./review { Review }

// `kept` has the site, the limits and the pieces that stay.
pub type Suggestions { pub readonly kept: Plan, pub readonly plans: List<Plan> }
  // **Every suggestion passes,** and only adds pieces to what's kept.
  claim every design in @plans { Review.of(design).passes() and extends(design, @kept) }

pub spec fn extends(design: Plan, kept: Plan) -> Bool {
  has_site_of(design, kept)
    and kept.pieces.size <= design.pieces.size
    and every i, piece in kept.pieces { design.pieces[i] == piece }
}

pub spec fn has_site_of(design: Plan, other: Plan) -> Bool {
  design == Plan { ..other, pieces: design.pieces }
}

pub fn Suggestions.new(kept: Plan) -> Suggestions { Suggestions { kept, plans: [] } }

// Returns false if the ramp doesn't pass with these pieces added.
pub fn Suggestions.offer(edit self, added: [Piece]) -> Bool {
  var design = copy @kept
  design.pieces.extend(added)
  if not Review.of(design).passes() { return false }

  @plans.push(design)
  true
}
