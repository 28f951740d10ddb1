// Generated lines and patterns. The lines are on a small grid, and have few widths, so repeats,
// reversals and jumps in width are all common.
import thick_lines { Cap, Join, Pattern, Point, Style }
import ./helpers { point }

pub type Coordinate = Int where 0 <= it <= 6
pub type Width = Int where 0 <= it <= 5
pub type Steps = u16 where 2 <= it <= 9

// The shapes of a line's corners and ends.
pub data Shapes { join: Join, caps: (Cap, Cap), steps: Steps }

pub fn Shapes.style(self, miter_limit: F64) -> Style {
  (start_cap, end_cap) = @caps
  Style { join: @join, start_cap, end_cap, miter_limit, round_steps: @steps }
}

// No corner on the grid is exactly at one of these limits.
pub table Limit | value: F64 {
  tight         | 1.21
  usual         | 4.03
  loose         | 50.1
}

pub type Move = to(Coordinate, Coordinate, Width) | stay(Width) | back(Width)
pub type Moves = List<Move> where it.size <= 10

// A short line that a model can follow, since rounding decides none of its corners.
pub data Sketch { moves: Moves, shapes: Shapes, limit: Limit }

pub fn Sketch.style(self) -> Style { @shapes.style(@limit.value) }

// With widths in steps of this, no trim is exactly half of a segment.
const width_step = 0.73

pub fn Sketch.points(self) -> List<Point> {
  var points: List<Point> = [point(3.0, 3.0, 1.46)]
  for move in @moves {
    (last, earlier) = (points[points.size - 1], points[max(points.size - 2, 0)])
    points.push(match move {
      :to(x, y, width) => point(F64(x), F64(y), width_step * F64(width))
      :stay(width) => Point { ..last, width: width_step * F64(width) }
      :back(width) => Point { ..earlier, width: width_step * F64(width) }
    })
  }

  points
}

// No width is 0, so only a body's ends are on the center line, and only a crack or a corner can
// bring the outline there.
pub fn Sketch.widened_points(self) -> List<Point> {
  @points().map(at => Point { ..at, width: at.width + width_step })
}

// The line moves along one axis at a time, even to close, so its distances are whole numbers, and
// dashes often end exactly on corners.
pub fn Sketch.staircase(self) -> List<Point> {
  var points = List<Point>()
  for at in @widened_points() {
    if points.last() is some(last) and last.x != at.x and last.y != at.y {
      points.push(point(at.x, last.y, at.width))
    }

    points.push(at)
  }

  points + [Point { ..points[points.size - 1], x: points[0].x }]
}

pub type Small = Int where 0 <= it <= 8

// A line of any number of points, or none, each with an x, a y and a width. Unlike a sketch, it may
// start anywhere, and have a trim that's exactly half of a segment.
pub data Scatter { spots: List<(Small, Small, Small)>, shapes: Shapes }

pub fn Scatter.points(self) -> List<Point> {
  @spots.map(((x, y, width)) => point(F64(x), F64(y), F64(width) / 2.0))
}

pub type Length = Int where 0 <= it <= 7

// A pattern of only zeros is refused.
pub type Lengths = List<Length> where it.size <= 6 and it.any(length => length > 0)
pub data Dashing { lengths: Lengths, offset: i8 }

pub fn Dashing.pattern(self, scale: F64 = 1.0) -> Pattern {
  Pattern { lengths: @lengths.map(length => F64(length) * scale), offset: F64(@offset) * scale }
}

// Without a dashing, the pattern is solid.
pub fn pattern_of(dashing: Dashing?, scale: F64 = 1.0) -> Pattern {
  dashing?.pattern(scale) else Pattern {}
}

// A ring goes on to its first point.
pub fn path_of(points: [Point], is_closed: Bool) -> List<Point> {
  if is_closed { points + [points[0]] } else { points }
}

// A segment that has a length. `along` is the length of the line before it.
pub data Stretch { segment: Size, from: Point, to: Point, heading: F64, length: F64, along: F64 }

pub fn stretches(points: [Point]) -> List<Stretch> {
  var all = List<Stretch>(), along = 0.0
  for i in 1..points.size {
    (from, to) = (points[i - 1], points[i])
    if (from.x, from.y) == (to.x, to.y) { continue }
    (dx, dy) = (to.x - from.x, to.y - from.y)
    all.push(Stretch {
      segment: i - 1,
      from,
      to,
      heading: dy.atan2(dx),
      length: dx.hypot(dy),
      along,
    })

    along += dx.hypot(dy)
  }

  all
}

// The samples spiral out from each point, at angles that miss every edge.
pub fn samples_around(points: [Point]) -> List<(F64, F64)> {
  points.flat_map(center => List.filled_by(24, i => {
    distance = 0.0131 * F64((i + 2) * (i + 2)).pow(0.85)
    angle = F64(i + 1) * 2.39996
    (center.x + distance * angle.cos(), center.y + distance * angle.sin())
  }))
}
