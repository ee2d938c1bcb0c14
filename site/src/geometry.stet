// Where things go in a drawing, in its own pixels.
import ../../share/courses { Course, Point, course_of }
import ../../share/system { Junction, Spot, System, column_count, row_count }

pub const column_width = 130
pub const row_height = 130

pub fn x_of(point: Point) -> Int { point.x * column_width / 2 }
pub fn y_of(point: Point) -> Int { point.y * row_height / 2 }

// An SVG transform that moves a symbol to this point.
pub fn placed_at(point: Point) -> Text { "translate({x_of(point)} {y_of(point)})" }

// The two halves of a pipe, from its first junction to its valve and from there to its second.
pub fn halves(course: Course) -> (List<Point>, List<Point>) {
  valve = course.valve_point()
  if course.is_valve_upright() {
    ([course.start, course.corner, valve], [valve, course.end])
  } else {
    ([course.start, valve], [valve, course.corner, course.end])
  }
}

pub fn polyline(points: [Point]) -> Text { points.map(it => "{x_of(it)},{y_of(it)}").join(" ") }

// ## View boxes

// The editor shows the part of the grid that's in use, and room to grow. This is its last spot.
pub fn far_corner(system: System) -> Spot {
  column = system.junctions.map(it => it.spot.column + 1).max() else 0
  row = system.junctions.map(it => it.spot.row + 1).max() else 0
  Spot { column: column.clamp(6, column_count - 1), row: row.clamp(3, row_count - 1) }
}

pub fn grid_up_to(corner: Spot) -> Text { view_box(0, 0, corner.column, corner.row) }

// Fits the system, with empty room round a small one so that its symbols don't become huge.
pub fn fitted_to(system: System) -> Text {
  (columns, rows) =
    (system.junctions.map(it => it.spot.column), system.junctions.map(it => it.spot.row))
  view_box(columns.min() else 0, rows.min() else 0, columns.max() else 0, rows.max() else 0)
}

fn view_box(left: Int, top: Int, right: Int, bottom: Int) -> Text {
  width = max(right - left, 5) * column_width + 170
  height = max(bottom - top, 1) * row_height + 150
  (middle_x, middle_y) = ((left + right) * column_width / 2, (top + bottom) * row_height / 2)
  "{middle_x - width / 2} {middle_y - height / 2} {width} {height}"
}

// ## Names

pub type Side = below | above | beside

// A junction's name goes where no pipe runs through it, and the junction above won't have its own.
pub fn free_side(system: System, junction: Junction) -> Side {
  here = Point.of(junction.spot)
  taken = system.valves
    .filter(valve => valve.other_end(junction.id) is not none)
    .filter_map(valve => course_of(system, valve))
    .flat_map(course => course.inner_points())
  if not taken.has(Point { x: here.x, y: here.y + 1 }) { return :below }
  is_under_another =
    system.junctions.any(it => Point.of(it.spot) == Point { x: here.x, y: here.y - 2 })
  if is_under_another or taken.has(Point { x: here.x, y: here.y - 1 }) { :beside } else { :above }
}

// Breaks a long name at the space that's nearest to its middle.
pub fn name_lines(name: Str) -> List<Text> {
  words = name.split(' ').list()
  if name.char_count() <= 12 or words.size == 1 { return [name] }
  var ways = List<List<Text>>()
  for i in 1..words.size { ways.push([words[..i].join(" "), words[i..].join(" ")]) }
  ways.min_by(lines => max(lines[0].char_count(), lines[1].char_count())) else never
}

expect name_lines("Deck wash") == ["Deck wash"]
expect name_lines("Fire pump engine") == ["Fire pump", "engine"]
