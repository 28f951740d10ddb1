// Lines that double back exactly, in any direction and at any scale. Their points are one vector
// times powers of two, so they're on a straight line even as floats, though their differences
// round.
import thick_lines { Join, Point, Ribbon, Style, max_magnitude }
import ./helpers { point, vertices_of }

type Tenths = Int where -9999 <= it <= 9999
type Exponent = Int where -30 <= it <= 30
data Stop { exponent: Exponent, is_negative: Bool }

fn Stop.factor(self) -> F64 {
  2.0.powi(@exponent) * if @is_negative { -1.0 } else { 1.0 }
}

test "every reversal has a join on the right, which is flat or half a circle" (
  vector: (Tenths, Tenths),
  stops: (Stop, Stop, Stop),
  join: Join,
) {
  (x, y) = (F64(vector.0) / 10.0, F64(vector.1) / 10.0)
  factors = [stops.0, stops.1, stops.2].map(stop => stop.factor()).sorted()
  if vector == (0, 0) or factors[1] == factors[2] { return }

  // The line goes out to the furthest stop, and back to another. It's as wide as it's long, unless
  // that would make the step back a repeat.
  width = min(factors[2] - factors[0], 9e8 * (factors[2] - factors[1])) * x.hypot(y)
  points = [0, 2, 1].map(i => point(x * factors[i], y * factors[i], width))
  style = Style { join, miter_limit: each(1.0, 4.0, 1e9, 1e16, max_magnitude) }
  mesh = Ribbon.new(each(points, points.reversed()), style).mesh()

  (turn, overhang) = (points[1], if join is :round { width / 2.0 } else { 0.0 })
  for vertex in mesh.vertices {
    past_turn = ((vertex.x - turn.x) * x + (vertex.y - turn.y) * y) / x.hypot(y)
    expect past_turn <= overhang + 1e-12 * width
  }

  // Each of the two bodies has four triangles, and the join is between them.
  joint = mesh.triangles[4..mesh.triangles.size - 4]
  expect joint.size == if join is :round { 16 } else { 1 }
  for triangle in joint {
    (a, b, c) = vertices_of(mesh, triangle)
    expect [a.across, b.across, c.across].sorted() == [-width / 2.0, -width / 2.0, 0.0]
  }
}
