// Makes an exact repeat of each point that nearly repeats, since the direction of so short a step
// is only rounding.

part of thick_lines

// A step is too short to count if this many of it are shorter than both the width and the line.
const repeat_ratio = 1e9

// The points that a line goes through.
spec fn path_of(points: [Point], style: Style) -> [Point] {
  require every point in points { point.is_valid() }

  if amended(points, style.is_closed) is some(path) { path } else { points }
}

// Makes near repeats exact, and gives a closed line its first point again at the end. Returns none
// if there's neither to do, which saves a copy.
inline fn amended(points: [Point], is_closed: Bool) -> List<Point>? {
  proved require every point in points { point.is_valid() }

  // Only a line with a step that's tiny beside its width is changed, and then only slightly.
  spec given = if is_closed and not points.is_empty() { points + [points[0]] } else { points }
  spec widest = widest_of(points)
  claim if result is none { not is_closed }
  claim if result is some(path) and not has_tiny_step(given) { identical(path, given) }
  claim if result is some(path) { is_nudged(path, given, 4.0 * widest + 1e-21) }

  prove 0.0 <= widest <= 1e19 and widest <= 4.0 * widest + 1e-21

  if not is_closed {
    // A single step is the whole line, so it's never a repeat.
    if points.size <= 2 or not may_nearly_repeat(points) { return none }
    return with_exact_repeats(points, length_through(points))
  }

  around = points + points.first_items(1)
  if not may_nearly_repeat(around) { return around }
  length = length_through(around)
  open = with_exact_repeats(points, length)

  // The points that close a ring are then as if given there, so they may repeat one before them.
  closed = with_end_on_start(open, length)
  ring = with_exact_repeats(closed, length)
  prove widest_of(open) <= widest and widest_of(closed) <= widest
  prove every i in 0..points.size { ring[i].is_beside(points[i], 4.0 * widest + 1e-21) } by {
    nudges_add_up(ring[i].x, closed[i].x, open[i].x, points[i].x, widest)
    nudges_add_up(ring[i].y, closed[i].y, open[i].y, points[i].y, widest)
  }

  ring + points.first_items(1)
}

fn length_through(points: [Point]) -> F64 {
  var length = 0.0
  for i in 1..points.size {
    length += (points[i].x - points[i - 1].x).hypot(points[i].y - points[i - 1].y)
  }

  length
}

// Most lines have no step that's tiny beside their width, and those needn't be measured.
fn may_nearly_repeat(points: [Point]) -> Bool {
  proved require every point in points { point.is_valid() }
  claim if result { has_tiny_step(points) }

  var kept = points.first() else return false
  for i, point in points {
    invariant kept.is_at(points[max(i - 1, 0)]) and 0.0 <= kept.width <= widest_of(points)

    if point.is_at(kept) { continue }
    if kept.is_near(point, max_magnitude) {
      prove i > 0 and points[i - 1].is_beside(points[i], widest_of(points))
      return true
    }

    kept = point
  }

  false
}

fn with_exact_repeats(points: [Point], length: F64) -> List<Point> {
  proved require every point in points { point.is_valid() }
  claim is_nudged(result, points, widest_of(points))

  var moved = List<Point>(), kept = points.first() else return []
  moved.reserve(points.size)
  for i, point in points {
    invariant kept.is_valid() and kept.width <= widest_of(points)
    invariant is_nudged(moved, points[..i], widest_of(points)) and (i > 0 or kept.is_at(points[0]))

    if not point.is_at(kept) and not kept.is_near(point, length) { kept = point }
    moved.push(point.moved_to(kept))
  }

  moved
}

// Moves the last point kept onto the first if it's near, along with its repeats. If every point
// that's then there repeats the one kept before them, that one is now the last, and moves too.
fn with_end_on_start(points: [Point], length: F64) -> List<Point> {
  proved require every point in points { point.is_valid() }
  claim is_nudged(result, points, widest_of(points))

  first = points.first() else return []
  var end = points.size, narrowest = copy first
  for i in reverse 1..points.size {
    invariant i <= end <= points.size
    invariant narrowest.is_at(first) and 0.0 <= narrowest.width <= first.width
    invariant every j in i..end { points[j].is_at(points[i - 1]) }
    invariant every j in end..points.size { first.is_beside(points[j], widest_of(points)) }

    if points[i].is_at(points[i - 1]) { continue }
    if not narrowest.is_near(points[i], length) { break }
    for point in points[i..end] { narrowest.width = min(narrowest.width, point.width) }
    end = i
  }

  List.filled_by(points.size, i => if i < end { points[i] } else { points[i].moved_to(first) })
}

fn Point.is_near(self, other: Point, line_length: F64) -> Bool {
  claim if result and @is_valid() and other.is_valid() {
    @is_beside(other, max(@width, other.width))
  }

  // Every step of every line comes here, so the cheapest tests are first.
  width = if @width > other.width { @width } else { other.width }
  (x, y) = ((@x - other.x).abs() * repeat_ratio, (@y - other.y).abs() * repeat_ratio)
  x < width and y < width and x.hypot(y) < min(width, line_length)
}

fn Point.is_at(self, other: Point) -> Bool { @x == other.x and @y == other.y }

fn Point.moved_to(self, other: Point) -> Point { Point { ..other, width: @width } }

// The two are within a billionth of `width`, in x and in y.
spec fn Point.is_beside(self, other: Point, width: F64) -> Bool {
  (@x - other.x).abs() * 1e9 <= width and (@y - other.y).abs() * 1e9 <= width
}

spec fn widest_of(points: [Point]) -> F64 { points.map(point => point.width).max() else 0.0 }

spec fn has_tiny_step(points: [Point]) -> Bool {
  any i in 1..points.size {
    not points[i].is_at(points[i - 1]) and points[i - 1].is_beside(points[i], widest_of(points))
  }
}

// Each point keeps its number, and the first stays put.
spec fn is_nudged(moved: [Point], given: [Point], width: F64) -> Bool {
  moved.size == given.size
    and (given.is_empty() or moved[0].is_at(given[0]))
    and every i, point in moved { point.is_nudge_of(given[i], width) }
}

spec fn Point.is_nudge_of(self, given: Point, width: F64) -> Bool {
  @is_valid() and @width == given.width and @is_beside(given, width)
}

proof fn nudges_add_up(a: F64, b: F64, c: F64, d: F64, width: F64) {
  require a.abs() <= 1e19, b.abs() <= 1e19, c.abs() <= 1e19, d.abs() <= 1e19, width <= 1e19
  require (a - b).abs() * 1e9 <= width, (b - c).abs() * 1e9 <= width, (c - d).abs() * 1e9 <= width
  claim (a - d).abs() * 1e9 <= 4.0 * width + 1e-21
}
