// The rules in NOTES.md, tried on lines whose width changes.
import thick_lines { Join, Measure, Pattern, Point, Ribbon, Style, Vertex, max_magnitude }
import ./helpers {
  counts, distance, expect_exact_limit, has_clockwise_triangle, layers_at, outline, point,
  vertices_of,
}
import ./sketches { Scatter, Small }

fn moves(points: [Point]) -> Bool { points.any(at => (at.x, at.y) != (points[0].x, points[0].y)) }

// Where a vertex is in its own segment's frame: ahead of its first point, and to its left.
fn offset_in_segment(points: [Point], vertex: Vertex) -> (F64, F64) {
  (from, to) = (points[vertex.segment], points[vertex.segment + 1])
  (dx, dy) = ((to.x - from.x) / distance(from, to), (to.y - from.y) / distance(from, to))
  (x, y) = (vertex.x - from.x, vertex.y - from.y)
  (x * dx + y * dy, y * dx - x * dy)
}

test "every vertex has its true distances" (scatter: Scatter) {
  points = scatter.points()
  if not moves(points) { return }
  mesh = Ribbon.new(points, scatter.shapes.style(4.0)).mesh()
  for vertex in mesh.vertices {
    var before = 0.0
    for i in 0..vertex.segment { before += distance(points[i], points[i + 1]) }
    segment_length = distance(points[vertex.segment], points[vertex.segment + 1])
    (ahead, left) = offset_in_segment(points, vertex)

    // A bevel's or a round join's vertex is measured from the corner, and any other from its
    // segment.
    is_in_fan = vertex.along.is_near(before + segment_length, 1e-9)
      and vertex.across.abs().is_near((ahead - segment_length).hypot(left), 1e-9)
    expect is_in_fan
      or (vertex.along.is_near(before + ahead, 1e-9) and vertex.across.is_near(left, 1e-9))
  }

  for triangle in mesh.triangles {
    (a, b, c) = vertices_of(mesh, triangle)
    expect a.segment == b.segment and b.segment == c.segment
  }
}

test "no spike goes further from the line than the limit allows" (
  scatter: Scatter,
  quarters: Small,
) {
  points = scatter.points()
  if not moves(points) { return }
  limit = 1.0 + F64(quarters) / 4.0
  style = Style { ..scatter.shapes.style(limit), start_cap: :round, end_cap: :round }
  radius = (points.map(at => at.width).max() else 0.0) / 2.0
  for vertex in Ribbon.new(points, style).mesh().vertices {
    (ahead, left) = offset_in_segment(points, vertex)
    nearest = ahead.clamp(0.0, distance(points[vertex.segment], points[vertex.segment + 1]))
    expect (ahead - nearest).hypot(left) <= limit * radius + 1e-9
  }
}

test "a tapered line covers its center, and no triangle is folded over" (scatter: Scatter) {
  points = scatter.points()
  mesh = Ribbon.new(points, scatter.shapes.style(20.0)).mesh()
  expect not has_clockwise_triangle(mesh)
  for i in 1..points.size {
    (from, to) = (points[i - 1], points[i])
    if distance(from, to) == 0.0 or from.width + to.width == 0.0 { continue }
    for share in [0.03, 0.51, 0.97] {
      for side in [1e-5, -1e-5] {
        (dx, dy) = (to.x - from.x, to.y - from.y)
        expect layers_at(mesh, from.x + dx * share - dy * side, from.y + dy * share + dx * side) > 0
      }
    }
  }
}

test "a winding line has no crack for a pixel to fall through" {
  points =
    List.filled_by(12, i => point(F64(i) * 7.1, 5.3 * F64(i * i).sin(), 1.0 + F64(i % 3) / 3.0))
  mesh =
    Ribbon.new(points, Style { join: each(Join.all), start_cap: :round, end_cap: :square }).mesh()

  // A crack would reach the center line, which the caps keep away from the outline.
  expect outline(mesh).all(((a, b)) => a.across != 0.0 and b.across != 0.0)
}

type Degrees = Int where -120 <= it <= 120
type Strides = List<(Degrees, Small, Small)> where 1 <= it.size <= 8

test "no line with room for its trims has a crack, wherever it is" (
  strides: Strides,
  origin: (i32, i32),
  join: Join,
  limit: Small,
) {
  var points: List<Point> = [point(F64(origin.0) / 7.0, F64(origin.1) / 7.0, 1.0)], heading = 0.3
  for (turn, length_step, width_step) in strides {
    heading += F64(turn).to_radians()
    (last, stride) = (points[points.size - 1], 6.1 + F64(length_step))
    width = 0.3 + F64(width_step) / 3.0
    points.push(point(last.x + stride * heading.cos(), last.y + stride * heading.sin(), width))
  }

  style = Style { join, start_cap: :square, end_cap: :round, miter_limit: 1.0 + F64(limit) / 8.0 }
  mesh = Ribbon.new(points, style).mesh()
  expect outline(mesh).all(((a, b)) => a.across != 0.0 and b.across != 0.0)
}

const extremes = [0.0, 5e-324, 1e-200, 1e-19, 1.0, 1.0000000000000002, 1e10, 9.9e18, max_magnitude]

fn extreme_points(scatter: Scatter) -> List<Point> {
  scatter.spots.map(((x, y, width)) => {
    point(extremes[x] * if y % 2 == 0 { 1.0 } else { -1.0 }, extremes[y], extremes[width])
  })
}

fn expect_finite_and_counted(ribbon: Ribbon) {
  _ = counts(ribbon)
  for vertex in ribbon.mesh().vertices {
    expect [vertex.x, vertex.y, vertex.along, vertex.across].all(number => F32(number).is_finite())
  }
}

test "extreme numbers give a finite mesh of the quoted size" (
  scatter: Scatter,
  limit: Small,
  is_closed: Bool,
) {
  style = Style { ..scatter.shapes.style(max(extremes[limit], 1.0)), is_closed }
  expect_finite_and_counted(Ribbon.new(extreme_points(scatter), style))
}

test "extreme numbers give finite fractions" (
  scatter: Scatter,
  limit: Small,
  is_closed: Bool,
  across: Measure,
) {
  style = Style {
    ..scatter.shapes.style(max(extremes[limit], 1.0)),
    is_closed,
    along: :fraction,
    across,
  }

  expect_finite_and_counted(Ribbon.new(extreme_points(scatter), style))
}

test "extreme dashes give a finite mesh of the quoted size" (
  scatter: Scatter,
  limit: Small,
  is_closed: Bool,
  picks: List<Small>,
  offset: (Small, Bool),
) {
  // One long length keeps the mesh small enough to build.
  pattern = Pattern {
    lengths: picks.map(pick => extremes[pick]) + [7e18],
    offset: extremes[offset.0] * if offset.1 { 1.0 } else { -1.0 },
  }

  style = Style { ..scatter.shapes.style(max(extremes[limit], 1.0)), is_closed }
  expect_finite_and_counted(Ribbon.dashed(extreme_points(scatter), pattern, style))
  expect_exact_limit(extreme_points(scatter), pattern, style)
}
