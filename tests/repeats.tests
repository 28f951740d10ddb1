// Points that repeat, exactly or as nearly as ordinary arithmetic makes them.
import thick_lines { Measure, Pattern, Point, Ribbon, Style }
import ./helpers {
  capped, closed, counts, distance, expect_exact_limit, extent, has_vertex_at, is_same, line, parts,
  point, square,
}
import ./sketches { Dashing, Sketch, path_of, pattern_of, stretches }

fn segment_numbers(ribbon: Ribbon) -> List<Int> { parts(ribbon).map(drawn => drawn.0) }

test "a repeated point adds nothing, and segments keep the caller's numbers" {
  mesh = Ribbon.new(line([(0.0, 0.0), (0.0, 0.0), (3.0, 4.0), (3.0, 4.0), (6.0, 8.0)])).mesh()
  centers = mesh.vertices.filter(vertex => vertex.across == 0.0)
  expect centers.map(vertex => (vertex.segment, vertex.along))
    == [(1, 0.0), (1, 5.0), (3, 5.0), (3, 10.0)]
}

test "a ring that ends a hair from its start has its closing tip" {
  points =
    line([(10.0, 0.0), (-5.0, 8.660254037844387), (-5.0, -8.660254037844387), (10.0, -2.4e-15)])
  ribbon = Ribbon.new(points, closed)
  expect counts(ribbon) == (18, 12) and segment_numbers(ribbon) == [0, 1, 2]
  expect has_vertex_at(ribbon.mesh(), 12.0, 0.0)
}

test "a last point that nearly repeats doesn't turn the cap around" {
  ribbon = Ribbon.new(line([(0.0, 0.0), (10.0, 0.0), (10.0 - 2e-15, 0.0)]), capped(:round))
  expect counts(ribbon) == (36, 36) and has_vertex_at(ribbon.mesh(), 11.0, 0.0)
}

test "a corner's point that nearly repeats keeps its own width" {
  (width, expected) = each((2.0, (12, 8)), (4.0, (13, 9)))
  rest = [point(10.0 + 1e-12, -1e-12, width), point(10.0, 10.0, width)]
  ribbon = Ribbon.new(line([(0.0, 0.0), (10.0, 0.0)]) + rest)
  expect counts(ribbon) == expected and segment_numbers(ribbon) == [0, 2]
  expect has_vertex_at(ribbon.mesh(), 11.0, -1.0) == (width == 2.0)
  expect ribbon.mesh().vertices.all(vertex => vertex.y >= -1.0)
}

test "a repeated point's width isn't drawn if it belongs to no segment" {
  points = line([(0.0, 0.0), (10.0, 0.0)]) + [point(10.0, 0.0, 20.0)]
  ribbon = Ribbon.new(points, Style { ..capped(:round), join: :round })
  expect counts(ribbon) == (36, 36)
  expect extent(ribbon.mesh(), vertex => vertex.x) == (-1.0, 11.0)
  expect extent(ribbon.mesh(), vertex => vertex.y) == (-1.0, 1.0)
}

test "between points of width 0, only an exact repeat is skipped" {
  points = line([(0.0, 0.0), (10.0, 0.0), (10.0, 1e-15), (10.0, 10.0)])
  wide = Ribbon.new(points)
  expect counts(wide) == (12, 8) and segment_numbers(wide) == [0, 2]

  thin = Ribbon.new(points.map(at => Point { ..at, width: 0.0 }))
  expect counts(thin) == (18, 12)
  expect Set.of(thin.mesh().vertices.map(vertex => Int(vertex.segment))).keys() == [0, 1, 2]
}

test "a step that's tiny beside only the width, or only the line, is a segment" {
  points =
    each(line([(0.0, 0.0), (10.0, 0.0), (10.0, 1e-6)]), line([(0.0, 0.0), (1.0, 0.0), (1.0, 1e19)]))
  expect counts(Ribbon.new(points)) == (12, 8) and segment_numbers(Ribbon.new(points)) == [0, 1]

  speck = Ribbon.new(line([(0.0, 0.0), (1e-30, 1e-30)]), capped(:square))
  expect has_vertex_at(speck.mesh(), 2.0.sqrt(), 0.0)
}

test "tiny steps add up to a segment, since each is measured from the last point kept" {
  points = line([(-10.0, 0.0)] + List.filled_by(7, i => (0.0, 0.9e-9 * F64(i))))
  expect segment_numbers(Ribbon.new(points)) == [0, 3, 6]
}

test "a dashed ring that ends a hair from its start has the same mesh, and the same limit" {
  (points, pattern) =
    (square() + line([(1e-15, -1e-15)]), Pattern { lengths: [6.0, 4.0], offset: 3.0 })
  ribbon = Ribbon.dashed(points, pattern, closed)
  expect counts(ribbon) == (48, 32) and is_same(ribbon, Ribbon.dashed(square(), pattern, closed))
  expect_exact_limit(points, pattern, closed)
}

test "a ring that ends on both sides of its start closes once" {
  points = square() + line([(-1.5e-9, 0.0), (1.5e-9, 0.0)])
  expect is_same(Ribbon.new(points, closed), Ribbon.new(square(), closed))

  // If those two are thin, the first isn't repeated by the second, wherever that is.
  thin = square() + [point(-1.5e-9, 0.0, 0.1), point(each(0.0, 1.5e-9), 0.0, 0.1)]
  expect segment_numbers(Ribbon.new(thin, closed)) == [0, 1, 2, 3, 4]
}

test "a ring's wide end, once it's on the first point, may repeat the point before it" {
  corners = square().map(at => Point { ..at, width: 0.1 })
  ending = [point(-1.5e-9, 0.0, 0.1), point(each(0.0, 1.5e-9), 0.0, 2.0)]
  exact = ending.map(at => Point { ..at, x: -1.5e-9 })
  expect is_same(Ribbon.new(corners + ending, closed), Ribbon.new(corners + exact, closed))
}

type Hairs = Int where -4 <= it <= 4
data Nudge { x: Hairs, y: Hairs }
type Nudges = List<Nudge> where 1 <= it.size <= 5

fn nudged(at: Point, nudge: Nudge, hair: F64) -> Point {
  point(at.x + F64(nudge.x) * hair, at.y + F64(nudge.y) * hair, at.width)
}

test "nudging any line's repeats changes nothing in its mesh" (
  sketch: Sketch,
  nudges: Nudges,
  dashing: Dashing?,
  is_closed: Bool,
  along: Measure,
) {
  open = sketch.widened_points()
  exact = open + [open[if is_closed { 0 } else { open.size - 1 }]]
  last_move = stretches(exact).last() else return
  near = List.filled_by(exact.size, i => {
    repeats = i > 0 and distance(exact[i - 1], exact[i]) == 0.0
    closes = is_closed and i > last_move.segment
    if repeats or closes { nudged(exact[i], nudges[i % nudges.size], 1e-12) } else { exact[i] }
  })

  style = Style { ..sketch.style(), is_closed, along }
  pattern = pattern_of(dashing)
  expect is_same(Ribbon.dashed(near, pattern, style), Ribbon.dashed(exact, pattern, style))
}

// The broad pen is wider than its line is long.
table Pen | width: F64 {
  lifted  | 0.0
  thin    | 1.0
  medium  | 2.0
  broad   | 1000.0
}

// A few points around one place, whose steps are on both sides of each threshold.
type Cluster = List<(Nudge, Pen)> where 1 <= it.size <= 5

// No step is within 1% of a threshold, where rounding may decide.
fn clustered(clusters: (Cluster, Cluster, Cluster), scale: F64) -> List<Point> {
  [(0.0, clusters.0), (1.5, clusters.1), (0.0, clusters.2)].flat_map(((x, cluster)) => {
    cluster.map(((nudge, pen)) => {
      nudged(point(x * scale, 0.0, pen.width * scale), nudge, 0.61e-9 * scale)
    })
  })
}

fn is_repeat(kept: Point, next: Point, path: [Point]) -> Bool {
  (step, length) = (distance(kept, next), stretches(path).sum(stretch => stretch.length))
  step == 0.0 or (step < 1e-9 * max(kept.width, next.width) and step < 1e-9 * length)
}

// The indexes, below `end`, of the points that don't repeat the last one kept.
fn kept_before(end: Size, path: [Point]) -> List<Int> {
  var kept: List<Int> = [0]
  for i in 1..end {
    if not is_repeat(path[kept[kept.size - 1]], path[i], path) { kept.push(i) }
  }

  kept
}

test "a line goes through just the points that don't repeat the last one kept" (
  clusters: (Cluster, Cluster, Cluster),
) {
  points = clustered(clusters, each(1.0, 1e-200, 1e15))
  kept = kept_before(points.size, points)
  mesh = Ribbon.new(points, Style { across: :fraction }).mesh()
  centers = mesh.vertices.filter(vertex => vertex.across == 0.0)
  expect centers.size == 2 * (kept.size - 1)
  for i, center in centers {
    at = points[kept[(i + 1) / 2]]
    expect (center.x, center.y, center.segment) == (at.x, at.y, kept[i / 2 + 1] - 1)
  }
}

test "a ring's end moves onto its first point just if it repeats it" (
  clusters: (Cluster, Cluster, Cluster),
) {
  points = clustered(clusters, each(1.0, 1e-200, 1e15))
  (first, path) = (points[0], path_of(points, is_closed: true))
  end = kept_before(points.size, path).last() else panic("the first point is kept")
  style = Style { ..closed, across: :fraction }
  ribbon = Ribbon.new(points, style)
  start = ribbon.mesh().vertices[1]
  expect (start.x, start.y) == (first.x, first.y)
  if is_repeat(points[end], first, path) {
    exact = points[..end] + points[end..].map(at => Point { ..first, width: at.width })
    expect is_same(ribbon, Ribbon.new(exact, style))
  } else {
    expect segment_numbers(ribbon) == kept_before(path.size, path)[1..].map(i => i - 1)
  }
}
