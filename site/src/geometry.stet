// Points in the picture, and where the city's corners and streets go in it.
import ./city { Corner }

pub const width = 1000.0
pub const height = 740.0
const margin = 40.0
const widest_block = 70.0

pub data Point { x: F64, y: F64 }

pub fn Point.moved(self, x: F64, y: F64) -> Point { Point { x: @x + x, y: @y + y } }

pub fn Point.toward(self, other: Point, share: F64) -> Point {
  @moved((other.x - @x) * share, (other.y - @y) * share)
}

pub fn Point.text(self) -> Text { "{@x.to_fixed(1)} {@y.to_fixed(1)}" }

// `origin` is where the corner at 0, 0 is drawn, and `block` is the length of a block.
pub data Grid { origin: Point, block: F64 }

// Centers these corners in a picture of that size, as large as they fit.
pub fn Grid.around(corners: [Corner], across: F64 = width, down: F64 = height) -> Grid {
  (left, right) = extent(corners.map(corner => F64(corner.x)))
  (top, bottom) = extent(corners.map(corner => F64(corner.y)))
  fit = min(
    (across - 2.0 * margin) / max(right - left, 1.0),
    (down - 2.0 * margin) / max(bottom - top, 1.0),
  )
  block = min(fit, widest_block)
  origin = Point {
    x: (across - (left + right) * block) / 2.0,
    y: (down - (top + bottom) * block) / 2.0,
  }

  Grid { origin, block }
}

fn extent(values: [F64]) -> (F64, F64) {
  var low = values.first() else 0.0, high = low
  for value in values { (low, high) = (min(low, value), max(high, value)) }
  (low, high)
}

pub fn Grid.point(self, corner: Corner) -> Point {
  @origin.moved(F64(corner.x) * @block, F64(corner.y) * @block)
}

// An SVG path that turns at `bend`, with the turn rounded off.
pub fn bent_path(from: Point, bend: Point, to: Point) -> Text {
  (enter, leave) = (step_from(bend, from), step_from(bend, to))
  "M{from.text()} L{enter.text()} Q{bend.text()} {leave.text()} L{to.text()}"
}

fn step_from(start: Point, goal: Point) -> Point {
  radius = 9.0
  (across, down) = (goal.x - start.x, goal.y - start.y)
  start.toward(goal, radius / max((across * across + down * down).sqrt(), radius))
}
