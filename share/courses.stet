// Where each valve's pipe runs on the grid. It goes across from its first junction, and then up or
// down to its second, so swapping those flips the bend.
import ./system { Spot, System, Valve }

// These count half steps of the grid, so that a valve can sit between two neighboring spots.
pub data Point { x: Int, y: Int }

pub fn Point.of(spot: Spot) -> Point { Point { x: spot.column * 2, y: spot.row * 2 } }

// On a straight pipe, the corner is one of its ends.
pub data Course { start: Point, corner: Point, end: Point }

// Returns none if one of the valve's junctions is missing.
pub fn course_of(system: System, valve: Valve) -> Course? {
  start = Point.of((try system.junction(valve.from)).spot)
  end = Point.of((try system.junction(valve.to)).spot)
  Course { start, corner: Point { x: end.x, y: start.y }, end }
}

// The valve goes in the middle of the longer leg.
pub fn Course.is_valve_upright(self) -> Bool {
  (@end.y - @start.y).abs() > (@end.x - @start.x).abs()
}

pub fn Course.valve_point(self) -> Point {
  far = if @is_valve_upright() { @end } else { @start }
  Point { x: (@corner.x + far.x) / 2, y: (@corner.y + far.y) / 2 }
}

// Every point along the pipe, apart from its two ends.
pub fn Course.inner_points(self) -> List<Point> {
  var points = List<Point>()
  for x in min(@start.x, @end.x)..=max(@start.x, @end.x) { points.push(Point { x, y: @start.y }) }
  for y in min(@start.y, @end.y)..=max(@start.y, @end.y) {
    if y != @start.y { points.push(Point { x: @end.x, y }) }
  }

  points.filter(point => point != @start and point != @end)
}

// Two pipes may cross, but they'd look joined if they ran together, or met at a bend or a valve.
pub fn Course.clashes_with(self, other: Course) -> Bool {
  theirs = other.inner_points()
  landmarks = [@corner, @valve_point(), other.corner, other.valve_point()]
  @inner_points().any(point => {
    theirs.has(point) and (point.x % 2 == 1 or point.y % 2 == 1 or landmarks.has(point))
  })
}
