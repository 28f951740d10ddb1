// Makes an exact repeat of each point that nearly repeats, since the direction of so short a step
// is only rounding.

part of thick_lines

// A step is too short to count if this many of it are shorter than both the width and the line.
const repeat_ratio = 1e9

// The points that a line goes through: its own with near repeats made exact, and on a ring the
// first again.
spec fn path_of(points: [Point], is_closed: Bool) -> [Point] {
  require every point in points { point.is_valid() }

  // Only a line with a step that's tiny beside its width is changed, and then only slightly.
  spec given = if is_closed { around(points) } else { points }
  claim has_tiny_step(given) or identical(result, given)
  claim is_nudged(result, given, three_nudges(widest_of(points)))

  if is_closed { return ring_path(points) }
  if may_nearly_repeat(points) { open_path(points) } else { points }
}

fn open_path(points: [Point]) -> List<Point> {
  proved require every point in points { point.is_valid() }
  claim is_nudged(result, points, three_nudges(widest_of(points)))

  with_exact_repeats(points, length_through(points))
}

inline fn ring_path(points: [Point]) -> List<Point> {
  proved require every point in points { point.is_valid() }

  spec widest = widest_of(points)
  claim has_tiny_step(around(points)) or identical(result, around(points))
  claim is_nudged(result, around(points), three_nudges(widest))

  prove 0.0 <= widest <= 1e19 and widest <= three_nudges(widest)

  given = points + points.first_items(1)
  if not may_nearly_repeat(given) { return given }
  length = length_through(given)

  // The first pass finds which points are one with the ring's end, so that they can move together.
  grouped = with_exact_repeats(points, length)

  // The second moves them onto the first point if they nearly repeat it, since that one stays put.
  closed = with_end_on_start(grouped, length)

  // The ring has to come out as if its end had been given there. The first pass would then have
  // measured the step to the end from its new place, so the third does that.
  ring = with_exact_repeats(closed, length)
  prove widest_of(grouped) <= widest and widest_of(closed) <= widest
  prove every i in 0..points.size { ring[i].is_beside(points[i], three_nudges(widest)) } by {
    nudges_add_up(ring[i].x, closed[i].x, grouped[i].x, points[i].x, widest)
    nudges_add_up(ring[i].y, closed[i].y, grouped[i].y, points[i].y, widest)
  }

  ring + points.first_items(1)
}

fn length_through(points: [Point]) -> F64 {
  var length = 0.0
  for i in 1..points.size {
    length += (points[i].x - points[i - 1].x).hypot(points[i].y - points[i - 1].y)
  }

  length
}

// Whether any step is tiny beside its width. A near repeat also has to be tiny beside the whole
// line, but most lines are ruled out here, without being measured or copied.
inline fn may_nearly_repeat(points: [Point]) -> Bool {
  proved require every point in points { point.is_valid() }
  claim if result { has_tiny_step(points) }

  // A single step is the whole line, so it's never a repeat.
  if points.size <= 2 { return false }
  var kept = points[0]
  for i in 1..points.size {
    invariant kept.is_at(points[i - 1]) and 0.0 <= kept.width <= widest_of(points)

    point = points[i]
    if point.is_at(kept) { continue }
    if is_tiny_step(kept, point, wider(kept.width, point.width)) {
      prove points[i - 1].is_beside(points[i], widest_of(points))
      return true
    }

    kept = point
  }

  false
}

fn with_exact_repeats(points: [Point], length: F64) -> List<Point> {
  proved require every point in points { point.is_valid() }
  claim is_nudged(result, points, widest_of(points))

  var moved = List<Point>(), kept = points.first() else return []
  moved.reserve(points.size)
  for i, point in points {
    invariant kept.is_valid() and kept.width <= widest_of(points)
    invariant is_nudged(moved, points[..i], widest_of(points)) and (i > 0 or kept.is_at(points[0]))

    width = wider(kept.width, point.width)
    if not point.is_at(kept) and not is_near_repeat(kept, point, width, length) { kept = point }
    moved.push(point.moved_to(kept))
  }

  moved
}

// Moves the last point kept onto the first if it's near, along with its repeats. If every point
// that's then there repeats the one kept before them, that one is now the last, and moves too.
fn with_end_on_start(points: [Point], length: F64) -> List<Point> {
  proved require every point in points { point.is_valid() }
  claim is_nudged(result, points, widest_of(points))

  first = points.first() else return []

  // The points from `end` on join the first. All of them repeat a point if the narrowest does.
  var end = points.size, least_width = first.width
  for i in reverse 1..points.size {
    invariant i <= end <= points.size and 0.0 <= least_width <= first.width
    invariant every j in i..end { points[j].is_at(points[i - 1]) }
    invariant every j in end..points.size { first.is_beside(points[j], widest_of(points)) }

    if points[i].is_at(points[i - 1]) { continue }
    if not is_near_repeat(first, points[i], wider(least_width, points[i].width), length) { break }
    for point in points[i..end] { least_width = min(least_width, point.width) }
    end = i
  }

  List.filled_by(points.size, i => if i < end { points[i] } else { points[i].moved_to(first) })
}

// The step has to be tiny beside the width and beside the line. As in `wider`, an `if` is quickest.
fn is_near_repeat(from: Point, to: Point, width: F64, line_length: F64) -> Bool {
  claim if result { from.is_beside(to, width) }

  is_tiny_step(from, to, if line_length < width { line_length } else { width })
}

// Whether the step is shorter than a billionth of `size`.
fn is_tiny_step(from: Point, to: Point, size: F64) -> Bool {
  claim if result { from.is_beside(to, size) }

  // Every step of every line comes here, so the cheapest tests are first.
  (x, y) = ((from.x - to.x).abs() * repeat_ratio, (from.y - to.y).abs() * repeat_ratio)
  x < size and y < size and x.hypot(y) < size
}

// This is quicker than `max`, which has to allow for NaN.
fn wider(a: F64, b: F64) -> F64 {
  if a > b { a } else { b }
}

fn Point.is_at(self, other: Point) -> Bool { @x == other.x and @y == other.y }

fn Point.moved_to(self, other: Point) -> Point { Point { ..other, width: @width } }

// The two are within a billionth of `width`, in x and in y.
spec fn Point.is_beside(self, other: Point, width: F64) -> Bool {
  (@x - other.x).abs() * 1e9 <= width and (@y - other.y).abs() * 1e9 <= width
}

spec fn around(points: [Point]) -> [Point] {
  if points.is_empty() { points } else { points + [points[0]] }
}

spec fn widest_of(points: [Point]) -> F64 { points.map(point => point.width).max() else 0.0 }

spec fn has_tiny_step(points: [Point]) -> Bool {
  any i in 1..points.size {
    not points[i].is_at(points[i - 1]) and points[i - 1].is_beside(points[i], widest_of(points))
  }
}

// Each point keeps its number, and the first stays put.
spec fn is_nudged(moved: [Point], given: [Point], width: F64) -> Bool {
  moved.size == given.size
    and (given.is_empty() or moved[0].is_at(given[0]))
    and every i, point in moved { point.is_nudge_of(given[i], width) }
}

spec fn Point.is_nudge_of(self, given: Point, width: F64) -> Bool {
  @is_valid() and @width == given.width and @is_beside(given, width)
}

// Each of a ring's three passes may move a point by a billionth of the greatest width, so in all it
// moves by no more than a billionth of this. The fourth width allows for rounding. A billionth of
// 1e-21 is the 1e-30 that every proof here allows for rounding near 0.
spec fn three_nudges(widest: F64) -> F64 { 4.0 * widest + 1e-21 }

proof fn nudges_add_up(a: F64, b: F64, c: F64, d: F64, width: F64) {
  require a.abs() <= 1e19, b.abs() <= 1e19, c.abs() <= 1e19, d.abs() <= 1e19, width <= 1e19
  require (a - b).abs() * 1e9 <= width, (b - c).abs() * 1e9 <= width, (c - d).abs() * 1e9 <= width
  claim (a - d).abs() * 1e9 <= three_nudges(width)
}
