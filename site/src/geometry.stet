// Where things go in a drawing, in its own pixels.
import ../../share/courses { Course, Point, course_of }
import ../../share/system { Junction, Spot, System, Valve, column_count, row_count }

pub const column_width = 130
pub const row_height = 130

pub fn x_of(point: Point) -> Int { point.x * column_width / 2 }
pub fn y_of(point: Point) -> Int { point.y * row_height / 2 }

// An SVG transform that moves a symbol to this point.
pub fn placed_at(point: Point) -> Text { "translate({x_of(point)} {y_of(point)})" }

// The two halves of a pipe, from its first junction to its valve and from there to its second.
pub fn halves(course: Course) -> (List<Point>, List<Point>) {
  valve = course.valve_point()
  if course.is_valve_upright() {
    ([course.start, course.corner, valve], [valve, course.end])
  } else {
    ([course.start, valve], [valve, course.corner, course.end])
  }
}

pub fn polyline(points: [Point]) -> Text { points.map(it => "{x_of(it)},{y_of(it)}").join(" ") }

// ## View boxes

// The editor shows the part of the grid that's in use, and room to grow. This is its last spot.
pub fn far_corner(system: System) -> Spot {
  column = system.junctions.map(it => it.spot.column + 1).max() else 0
  row = system.junctions.map(it => it.spot.row + 1).max() else 0
  Spot { column: column.clamp(6, column_count - 1), row: row.clamp(3, row_count - 1) }
}

pub fn grid_up_to(corner: Spot, writing: [Span]) -> Text {
  view_box(0, 0, corner.column, corner.row, writing)
}

// Fits the system, with empty room round a small one so that its symbols don't become huge.
pub fn fitted_to(system: System, writing: [Span]) -> Text {
  (columns, rows) =
    (system.junctions.map(it => it.spot.column), system.junctions.map(it => it.spot.row))
  view_box(
    columns.min() else 0,
    rows.min() else 0,
    columns.max() else 0,
    rows.max() else 0,
    writing,
  )
}

// It's widened for any writing that would stick out. Its height always has room for two lines.
fn view_box(left: Int, top: Int, right: Int, bottom: Int, writing: [Span]) -> Text {
  width = max(right - left, 5) * column_width + 170
  height = max(bottom - top, 1) * row_height + 150
  (middle_x, middle_y) = ((left + right) * column_width / 2, (top + bottom) * row_height / 2)
  var from = middle_x - width / 2, to = middle_x + width / 2
  for span in writing { (from, to) = (min(from, span.left), max(to, span.right)) }
  "{from} {middle_y - height / 2} {to - from} {height}"
}

// ## Room for writing

// How far to the right of its symbol's middle a line begins, or for a tag, ends.
pub const beside_name_x = 14
pub const upright_tag_x = -24
pub const upright_remark_x = 19

pub const stuck_remark = "stuck open"

// The largest that drawing.css makes them.
const name_size = 16
const tag_size = 22
const remark_size = 14

// The most that a line of writing can take up across the drawing.
pub data Span { left: Int, right: Int }

pub fn writing_of(system: System) -> List<Span> {
  system.junctions.flat_map(it => name_spans(system, it))
    + system.valves.flat_map(it => valve_spans(system, it))
}

fn name_spans(system: System, junction: Junction) -> List<Span> {
  (x, side) = (x_of(Point.of(junction.spot)), free_side(system, junction))
  name_lines(junction.name).map(line => {
    width = room_for(line, name_size)
    if side == :beside { starting_at(x + beside_name_x, width) } else { centered_on(x, width) }
  })
}

fn valve_spans(system: System, valve: Valve) -> List<Span> {
  course = course_of(system, valve) else return []
  (x, tag) = (x_of(course.valve_point()), room_for(valve.tag, tag_size))
  remark = if valve.is_stuck_open { room_for(stuck_remark, remark_size) } else { 0 }
  if not course.is_valve_upright() { return [centered_on(x, tag), centered_on(x, remark)] }
  [starting_at(x + upright_tag_x - tag, tag), starting_at(x + upright_remark_x, remark)]
}

fn starting_at(left: Int, width: Int) -> Span { Span { left, right: left + width } }
fn centered_on(x: Int, width: Int) -> Span { starting_at(x - width / 2, width) }

// The font is the reader's own, and markup can't measure it. So this allows for a very wide one,
// and a little space besides.
fn room_for(line: Str, font_size: Int) -> Int {
  var hundredths = 50
  for letter in line.chars { hundredths += most_width(letter) }
  (hundredths * font_size).ceil_div(100)
}

// In hundredths of the font's size, as measured in DejaVu Sans Bold.
table most_width(letter: Char) -> Int {
  ' ' or '-' or 'I' or 'f' or 'i' or 'j' or 'l' or 'r' or 't' => 50
  'M' or 'W' or 'm' or 'w' or '%' or '@' => 111
  'a'..='z' or '0'..='9'                 => 72
  '!'..='~'                              => 88
  '\u{80}'..='\u{52F}'                   => 160  // the rest of Latin, Greek and Cyrillic
  else                                   => 210
}

// ## Names

pub type Side = below | above | beside

// A junction's name goes where no pipe runs through it, and the junction above won't have its own.
pub fn free_side(system: System, junction: Junction) -> Side {
  here = Point.of(junction.spot)
  taken = system.valves
    .filter(valve => valve.other_end(junction.id) is not none)
    .filter_map(valve => course_of(system, valve))
    .flat_map(course => course.inner_points())
  if not taken.has(Point { x: here.x, y: here.y + 1 }) { return :below }
  is_under_another =
    system.junctions.any(it => Point.of(it.spot) == Point { x: here.x, y: here.y - 2 })
  if is_under_another or taken.has(Point { x: here.x, y: here.y - 1 }) { :beside } else { :above }
}

// Breaks a long name at the space that's nearest to its middle.
pub fn name_lines(name: Str) -> List<Text> {
  words = name.split(' ').list()
  if name.char_count() <= 12 or words.size == 1 { return [name] }
  var ways = List<List<Text>>()
  for i in 1..words.size { ways.push([words[..i].join(" "), words[i..].join(" ")]) }
  ways.min_by(lines => max(lines[0].char_count(), lines[1].char_count())) else never
}

expect name_lines("Deck wash") == ["Deck wash"]
expect name_lines("Fire pump engine") == ["Fire pump", "engine"]
