// Lines that double back.
import math { pi }
import thick_lines { Join, Point, Ribbon, Style, max_magnitude }
import ./helpers { area, has_vertex_at, line, point, vertices_of }

test "a complete reversal ends flat" {
  style = Style { join: each(Join.miter, :bevel), miter_limit: max_magnitude }
  mesh = Ribbon.new(line([(-10.0, 0.0), (0.0, 0.0), (-4.0, 0.0)]), style).mesh()
  expect mesh.vertices.all(vertex => -10.0 <= vertex.x <= 0.0 and vertex.y.abs() <= 1.0)
  expect area(mesh) == 28.0
}

test "a slanted reversal has no miter either, whatever the limit" {
  back_to = F64(each(-9..7))
  points = line([(0.0, 0.0), (21.0, 49.0), (3.0 * back_to, 7.0 * back_to)])
  expect Ribbon.new(points, Style { miter_limit: max_magnitude }).triangle_count == 9
}

test "a reversal counts as a left turn, so its join is on the right" {
  (x, y) = each((1.0, 0.0), (0.0, -2.0), (-3.0, 7.0))
  style = Style { join: each(Join.all) }
  mesh = Ribbon.new(line([(x, y), (0.0, 0.0), (x, y)]), style).mesh()

  // Each of the two bodies has four triangles, and the join is between them.
  for triangle in mesh.triangles[4..mesh.triangles.size - 4] {
    (a, b, c) = vertices_of(mesh, triangle)
    expect [a.across, b.across, c.across].sorted() == [-1.0, -1.0, 0.0]
  }
}

test "a round join makes half a circle at a reversal" {
  points = line([(-10.0, 0.0), (0.0, 0.0), (-4.0, 0.0)])
  mesh = Ribbon.new(points, Style { join: :round, round_steps: 1000 }).mesh()
  expect has_vertex_at(mesh, 1.0, 0.0) and area(mesh).is_near(28.0 + pi / 2.0, 1e-5)
  expect mesh.triangles.size == 8 + 1000
}

// Doubling a float is exact, so these are on one straight line, though their differences round.
fn rounded_reversal() -> List<Point> { line([(0.1, 0.3), (0.4, 1.2), (0.2, 0.6)]) }

test "a reversal ends flat even if its segments' directions round differently" {
  mesh = Ribbon.new(rounded_reversal(), Style { miter_limit: max_magnitude }).mesh()
  expect mesh.vertices.all(vertex => vertex.y < 1.52)
}

test "a reversal's join is on the right even if its segments' directions round differently" {
  mesh = Ribbon.new(rounded_reversal(), Style { join: each(Join.all) }).mesh()

  // The first body has six vertices, and the join's come next.
  expect mesh.vertices[6].across == -1.0
}

type Tenths = Int where -9999 <= it <= 9999
type Exponent = Int where -30 <= it <= 30
data Stop { exponent: Exponent, is_negative: Bool }

fn Stop.factor(self) -> F64 {
  2.0.powi(@exponent) * if @is_negative { -1.0 } else { 1.0 }
}

// These lines go in any direction, at any scale. Their points are one vector times powers of two,
// so they're on a straight line even as floats, though their differences round.
test "every reversal has a join on the right, which is flat or half a circle" (
  vector: (Tenths, Tenths),
  stops: (Stop, Stop, Stop),
  join: Join,
) {
  (x, y) = (F64(vector.0) / 10.0, F64(vector.1) / 10.0)
  factors = [stops.0, stops.1, stops.2].map(stop => stop.factor()).sorted()
  if vector == (0, 0) or factors[1] == factors[2] { return }

  // The line goes out to the furthest stop, and back to another. It's as wide as it's long, unless
  // that would make the step back a repeat.
  width = min(factors[2] - factors[0], 9e8 * (factors[2] - factors[1])) * x.hypot(y)
  points = [0, 2, 1].map(i => point(x * factors[i], y * factors[i], width))
  style = Style { join, miter_limit: each(1.0, 4.0, 1e9, 1e16, max_magnitude) }
  mesh = Ribbon.new(each(points, points.reversed()), style).mesh()

  (turn, overhang) = (points[1], if join is :round { width / 2.0 } else { 0.0 })
  for vertex in mesh.vertices {
    past_turn = ((vertex.x - turn.x) * x + (vertex.y - turn.y) * y) / x.hypot(y)
    expect past_turn <= overhang + 1e-12 * width
  }

  // Each of the two bodies has four triangles, and the join is between them.
  joint = mesh.triangles[4..mesh.triangles.size - 4]
  expect joint.size == if join is :round { 16 } else { 1 }
  for triangle in joint {
    (a, b, c) = vertices_of(mesh, triangle)
    expect [a.across, b.across, c.across].sorted() == [-width / 2.0, -width / 2.0, 0.0]
  }
}
