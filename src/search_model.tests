// A slow, plain search, written from README.md and NOTES.md. It lists every ramp, sorts them and
// judges them in turn. It only shares the verdict with the real one.
import ./plan { Length, Limits, Piece, Plan, Turn }
import ./review { Review }

data Ramp { turns: List<Turn>, lengths: List<Length>, is_near: Bool }

const ways: [Turn] = [:straight, :right, :back_right, :back_left, :left]

pub fn suggestions(kept: Plan) -> List<Plan> {
  if Review.of(kept).passes() { return [copy kept] }

  var plans = List<Plan>(), shapes = List<List<Turn>>()
  for ramp in all_ramps(kept.limits).sorted_by(ramp => rank(ramp, kept)) {
    shape = [ramp.turns[0]] + ramp.turns[1..].filter(turn => turn != :straight)
    if plans.size == 5 or shapes.has(shape) { continue }

    design = Plan { ..kept, pieces: kept.pieces + pieces_of(ramp, kept) }
    if Review.of(design).passes() {
      plans.push(design)
      shapes.push(shape)
    }
  }

  plans
}

fn all_ramps(limits: Limits) -> List<Ramp> {
  one = with_another_run([Ramp { turns: [], lengths: [], is_near: false }], limits)
  two = with_another_run(one, limits)
  far = one + two + with_another_run(two, limits)
  far + far
    .filter(ramp => ramp.turns[0] is :left | :right)
    .map(ramp => Ramp { ..ramp, is_near: true })
}

fn with_another_run(ramps: [Ramp], limits: Limits) -> List<Ramp> {
  var longer = List<Ramp>()
  for ramp in ramps {
    for turn in ways {
      for length in 1000..=limits.max_run by 100 {
        longer.push(Ramp { ..ramp, turns: ramp.turns + [turn], lengths: ramp.lengths + [length] })
      }
    }
  }

  longer
}

fn rank(ramp: Ramp, kept: Plan) -> List<Int> {
  [pieces_of(ramp, kept).sum(piece => piece.length * piece.width), ramp.turns.size]
    + ramp.turns.map(turn => Int(ways.find(turn) else panic("it's one of the five")))
    + [if ramp.is_near { 0 } else { 1 }, Int(ramp.lengths.max() else 0)]
    + ramp.lengths.map(length => -length)
}

fn pieces_of(ramp: Ramp, kept: Plan) -> List<Piece> {
  var pieces = List<Piece>()
  for i, turn in ramp.turns {
    pieces.push(Piece { kind: :run, length: ramp.lengths[i], width: kept.limits.min_width, turn })
    pieces.push(landing_left_by(ramp.turns.get(i + 1), kept.limits))
  }

  if ramp.is_near {
    toward_start = kept.pieces[kept.pieces.size - 1].length - kept.limits.min_width
    pieces[0].shift = if ramp.turns[0] is :right { toward_start } else { -toward_start }
  }

  pieces
}

fn landing_left_by(turn: Turn?, limits: Limits) -> Piece {
  run = limits.min_width
  if turn is none | some(:straight) {
    return Piece { kind: :landing, length: limits.min_landing, width: run }
  }

  side = max(run, max(limits.min_landing, limits.turning_room))
  width = if turn is some(:left | :right) {
    side
  } else {
    max(side, 2 * run + max(100, (side - run + 1) / 2))
  }

  // A centred landing has any odd millimetre on its right.
  (on_left, on_right) = ((width - run) / 2, (width - run + 1) / 2)
  shift = if turn is some(:right | :back_right) { on_left } else { -on_right }
  Piece { kind: :landing, length: side, width, shift }
}
