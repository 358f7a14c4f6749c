// The verdict on a plan, in the forms that tests compare.
import ./plan { Plan }
import ./problem { Problem }
import ./review { Review }
import ./wording

// Returns each problem with the position of its piece.
pub fn problems(design: Plan) -> List<(Int, Problem)> {
  var all = List<(Int, Problem)>()
  for i, found in Review.of(design).problems { all.append(found.map(each => (Int(i), each))) }
  all
}

pub fn messages(design: Plan) -> List<Text> {
  judged = Review.of(design)
  List.filled_by(design.pieces.size, i => wording.problems_of(design, judged, i)).join([])
}
