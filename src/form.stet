// The form in which an item's exact figures are typed.
import ./editing { Item }
import ./plan {
  Door, Gradient, Hundredths, Limits, Obstacle, Plan, Spot, Swing, Yard, max_height, max_length,
}

// What a field takes. Its value is in millimetres, in hundredths for a gradient, and a position in
// the list of choices for a swing.
pub table Entry | low: Int    | high: Int {
  length        | 1           | max_length
  distance      | 0           | max_length
  shift         | -max_length | max_length
  spacing       | 100         | max_length
  height        | -max_height | max_height
  gradient      | 100         | 100_000
  swing         | 0           | 4
}

fn Entry.text_of(self, value: Int) -> Text {
  match self {
    :gradient => gradient(value).text().without_trailing_zeros()
    :swing => Swing.all[value].title
    else => "{value}"
  }
}

fn Entry.value_of(self, text: Str) -> Int? {
  value = match self {
    :gradient => (try Hundredths.read(text)).units
    :swing => try Swing.all.find_where(swing => swing.title == text)
    else => try text.to_int()
  }

  if @low <= value <= @high { value } else { none }
}

fn gradient(hundredths: Int) -> Gradient { Hundredths.units(hundredths) }

pub data Field { label: Text, entry: Entry, text: Text }

fn field(label: Str, entry: Entry, value: Int) -> Field {
  Field { label, entry, text: entry.text_of(value) }
}

pub type Form {
  pub readonly item: Item,
  pub readonly fields: List<Field>,
  pub readonly at: Size = 0,
  // Until something is typed in a field, typing replaces what it has.
  pub readonly is_untouched: Bool = true,
  pub readonly complaint: Text = "",
}
  claim @at < @fields.size

pub fn Form.of(design: Plan, item: Item) -> Form { Form { item, fields: fields_of(design, item) } }

pub fn Form.move(edit self, steps: Int) {
  @at = (@at + steps).floor_mod(@fields.size)
  @is_untouched = true
}

// Any character is taken, and judged on submission. Skipping some would turn 1:12 into 112.
pub fn Form.type_char(edit self, char: Char) {
  edit current = @fields[@at]
  if current.entry is :swing { return }
  if @is_untouched { current.text.clear() }
  current.text.push_char(char)
  @is_untouched = false
}

pub fn Form.erase_char(edit self) {
  if @fields[@at].entry is :swing { return }
  _ = @fields[@at].text.pop()
  @is_untouched = false
}

pub fn Form.choose(edit self, steps: Int) {
  edit current = @fields[@at]
  if current.entry is :swing and current.entry.value_of(current.text) is some(choice) {
    current.text = current.entry.text_of((choice + steps).floor_mod(Swing.all.size))
  }
}

// Returns the plan with these figures in it. If one isn't valid, it goes to that field instead.
pub fn Form.submit(edit self, design: Plan) -> Plan? {
  var values = List<Int>()
  for i in 0..@fields.size {
    entry = @fields[i].entry
    value = entry.value_of(@fields[i].text) else {
      wanted = if entry is :gradient {
        "a number with up to 2 decimals"
      } else {
        "whole millimetres"
      }

      @complaint = "Enter {wanted}, {entry.text_of(entry.low)} to {entry.text_of(entry.high)}."
      (@at, @is_untouched) = (i, true)
      return none
    }

    values.push(value)
  }

  with_values(design, @item, values)
}

fn fields_of(design: Plan, item: Item) -> List<Field> {
  claim result.size > 0

  match item {
    :piece(i) => [
      field("Length", :length, design.pieces[i].length),
      field("Clear width", :length, design.pieces[i].width),
      field("Shift right, going down", :shift, design.pieces[i].shift),
    ]
    :door => [
      field("Threshold height", :height, design.door.height),
      field("From the yard's left", :distance, design.door.x),
      field("Width", :length, design.door.width),
      field("Opens", :swing, Int(design.door.swing)),
    ]
    :yard => [
      field("Along the wall", :length, design.yard.width),
      field("Out from the wall", :length, design.yard.depth),
    ]
    :limits => [
      field("Steepest slope, 1 in", :gradient, design.limits.steepest.units),
      field("Greatest rise of a run", :length, design.limits.max_rise),
      field("Longest run", :length, design.limits.max_run),
      field("Least clear width", :length, design.limits.min_width),
      field("Shortest landing", :length, design.limits.min_landing),
      field("Turning square", :length, design.limits.turning_room),
      field("Deepest dig into ground", :distance, design.limits.max_dig),
      field("Handrail height", :length, design.limits.rail_height),
      field("Widest post spacing", :spacing, design.limits.post_spacing),
      field("Greatest lip at the foot", :distance, design.limits.max_lip),
    ]
    :obstacle(i) => [
      field("From the yard's left", :distance, design.obstacles[i].x),
      field("From the wall", :distance, design.obstacles[i].y),
      field("Width", :length, design.obstacles[i].width),
      field("Depth", :length, design.obstacles[i].depth),
    ]
    :spot(i) => [
      field("Ground height", :height, design.spots[i].height),
      field("From the yard's left", :distance, design.spots[i].x),
      field("From the wall", :distance, design.spots[i].y),
    ]
  }
}

// The values are in the order of `fields_of`.
fn with_values(take design: Plan, item: Item, values: [Int]) -> Plan {
  match item {
    :piece(i) => {
      edit piece = design.pieces[i]
      (piece.length, piece.width, piece.shift) = (values[0], values[1], values[2])
    }
    :door => design.door = Door {
      height: values[0],
      x: values[1],
      width: values[2],
      swing: Swing.all[values[3]],
    }
    :yard => design.yard = Yard { width: values[0], depth: values[1] }
    :limits => design.limits = Limits {
      steepest: gradient(values[0]),
      max_rise: values[1],
      max_run: values[2],
      min_width: values[3],
      min_landing: values[4],
      turning_room: values[5],
      max_dig: values[6],
      rail_height: values[7],
      post_spacing: values[8],
      max_lip: values[9],
    }
    :obstacle(i) => design.obstacles[i] = Obstacle {
      x: values[0],
      y: values[1],
      width: values[2],
      depth: values[3],
    }
    :spot(i) => design.spots[i] = Spot { height: values[0], x: values[1], y: values[2] }
  }

  design
}
