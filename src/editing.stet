// The changes that one key makes to a plan. One that's refused may leave the plan half changed, so
// make them to a copy.
import ./geometry { Heading }
import ./landings
import ./layout
import ./plan { Distance, Length, Piece, Plan, Shift }
import ./review { Review }

// Something in a plan that can be selected.
pub type Item = piece(Size) | door | yard | limits | obstacle(Size) | spot(Size)

pub fn items_of(design: Plan) -> List<Item> {
  List.filled_by(design.pieces.size, i => Item.piece(i))
    + [Item.door, Item.yard, Item.limits]
    + List.filled_by(design.obstacles.size, i => Item.obstacle(i))
    + List.filled_by(design.spots.size, i => Item.spot(i))
}

pub table Refusal | message: Str {
  out_of_range    | "It can't go any further."
  fixed           | "Press Enter to change this."
  permanent       | "This can't be removed."
  not_a_piece     | "Select a run or a landing first."
  not_a_run       | "Select a run to fold."
  no_landing      | "Only a piece that leaves a landing can turn."
}

const new_run_length = 3000

fn length(value: Int) -> Length { Length.of(value) else fail Refusal.out_of_range }
fn distance(value: Int) -> Distance { Distance.of(value) else fail Refusal.out_of_range }
fn shift(value: Int) -> Shift { Shift.of(value) else fail Refusal.out_of_range }

fn piece_index(item: Item) -> Size {
  :piece(index) = item else fail Refusal.not_a_piece
  index
}

fn width_above(design: Plan, i: Size) -> Length {
  design.pieces.get(i - 1)?.width else design.door.width
}

// Moves an item across the plan. It's a piece's far end that moves, so going along a piece
// stretches it, and going across slides it.
pub fn nudge(edit design: Plan, item: Item, toward: Heading, step: Int) {
  (dx, dy) = (toward.dx * step, toward.dy * step)
  match item {
    :piece(i) => {
      ahead = layout.lay_out(design).decks[i].place.heading
      right = ahead.turned_clockwise(1)
      edit piece = design.pieces[i]
      piece.length = length(piece.length + ahead.dx * dx + ahead.dy * dy)
      piece.shift = shift(piece.shift + right.dx * dx + right.dy * dy)
    }
    :obstacle(i) => {
      edit obstacle = design.obstacles[i]
      (obstacle.x, obstacle.y) = (distance(obstacle.x + dx), distance(obstacle.y + dy))
    }
    :spot(i) => {
      edit spot = design.spots[i]
      (spot.x, spot.y) = (distance(spot.x + dx), distance(spot.y + dy))
    }
    :door => design.door.x = distance(design.door.x + dx)
    :yard | :limits => fail Refusal.fixed
  }
}

pub fn widen(edit design: Plan, item: Item, step: Int) {
  edit piece = design.pieces[piece_index(item)]
  piece.width = length(piece.width + step)
}

// Gives a piece the next way of leaving the landing above it. One that has lost its landing can
// still be straightened.
pub fn turn(edit design: Plan, item: Item) {
  i = piece_index(item)
  leaves_landing = design.pieces.get(i - 1)?.kind == some(:landing)
  edit piece = design.pieces[i]
  if not leaves_landing and piece.turn is :straight { fail Refusal.no_landing }

  piece.turn = if leaves_landing { piece.turn.next() } else { :straight }
  piece.shift = 0
}

// Swaps left and right, from this piece down.
pub fn mirror(edit design: Plan, item: Item) {
  for i in piece_index(item)..design.pieces.size {
    design.pieces[i] =
      design.pieces[i].mirrored(width_above(design, i)) else fail Refusal.out_of_range
  }
}

// Returns what to select in its place.
pub fn remove(edit design: Plan, item: Item) -> Item {
  (before, was_only) = match item {
    :piece(i) => {
      _ = design.pieces.remove(i)
      (Item.piece(max(i - 1, 0)), design.pieces.is_empty())
    }
    :obstacle(i) => {
      _ = design.obstacles.remove(i)
      (Item.obstacle(max(i - 1, 0)), design.obstacles.is_empty())
    }
    :spot(i) => {
      _ = design.spots.remove(i)
      (Item.spot(max(i - 1, 0)), design.spots.is_empty())
    }
    :door | :yard | :limits => fail Refusal.permanent
  }

  if was_only { :door } else { before }
}

pub fn add_run(edit design: Plan, selected: Item) -> Item {
  at = insertion_point(design, selected)
  limits = design.limits
  run = Piece { kind: :run, length: min(new_run_length, limits.max_run), width: limits.min_width }
  design.pieces.insert(at, run)
  :piece(at)
}

pub fn add_landing(edit design: Plan, selected: Item) -> Item {
  at = insertion_point(design, selected)
  landing = if at == 0 {
    landings.at_door(design.door, design.limits) else fail Refusal.out_of_range
  } else {
    landings.below(width_above(design, at), design.limits)
  }

  design.pieces.insert(at, landing)
  :piece(at)
}

// A new piece goes below the selected one, or else at the bottom.
fn insertion_point(design: Plan, selected: Item) -> Size {
  if selected is :piece(i) { i + 1 } else { design.pieces.size }
}

// Folds a run in half around a new landing, to whichever side leaves fewer problems.
pub fn fold(edit design: Plan, item: Item) -> Item {
  :piece(i) = item else fail Refusal.not_a_run
  if design.pieces[i].kind is :landing { fail Refusal.not_a_run }

  right = folded_right(design, i)
  var left = copy right
  mirror(edit left, :piece(i + 1))
  design = if Review.of(left).problem_count() < Review.of(right).problem_count() {
    left
  } else {
    right
  }

  :piece(i + 2)
}

fn folded_right(design: Plan, i: Size) -> Plan {
  run = design.pieces[i]
  landing = landings.for_right_fold(run.width, design.limits) else fail Refusal.out_of_range
  half = length(run.length / 2)

  var folded = copy design
  folded.pieces[i].length = length(run.length - half)
  folded.pieces.insert(i + 1, landing)
  folded.pieces.insert(i + 2, Piece {
    kind: :run,
    length: half,
    width: run.width,
    turn: :back_right,
  })

  folded
}
