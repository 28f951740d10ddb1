// The two sides of a seam have to match bit for bit, or a pixel could fall between them.
import thick_lines { Join, Point, Ribbon, Style }
import ./helpers { closed, line, outline, point }
import ./sketches { Small }

test "a winding line has no crack for a pixel to fall through" {
  points =
    List.filled_by(12, i => point(F64(i) * 7.1, 5.3 * F64(i * i).sin(), 1.0 + F64(i % 3) / 3.0))
  mesh =
    Ribbon.new(points, Style { join: each(Join.all), start_cap: :round, end_cap: :square }).mesh()

  // A crack would reach the center line, which the caps keep away from the outline.
  expect outline(mesh).all(((a, b)) => a.across != 0.0 and b.across != 0.0)
}

test "a ring has no crack where it closes" {
  points = line([(0.1, 0.7), (31.3, 2.9), (17.7, 23.1)])
  mesh = Ribbon.new(points, Style { ..closed, join: each(Join.all) }).mesh()
  expect outline(mesh).all(((a, b)) => a.across != 0.0 and b.across != 0.0)
}

type Degrees = Int where -120 <= it <= 120
type Strides = List<(Degrees, Small, Small)> where 1 <= it.size <= 8

test "no line with room for its trims has a crack, wherever it is" (
  strides: Strides,
  origin: (i32, i32),
  join: Join,
  limit: Small,
) {
  var points: List<Point> = [point(F64(origin.0) / 7.0, F64(origin.1) / 7.0, 1.0)], heading = 0.3
  for (turn, length_step, width_step) in strides {
    heading += F64(turn).to_radians()
    (last, stride) = (points[points.size - 1], 6.1 + F64(length_step))
    width = 0.3 + F64(width_step) / 3.0
    points.push(point(last.x + stride * heading.cos(), last.y + stride * heading.sin(), width))
  }

  style = Style { join, start_cap: :square, end_cap: :round, miter_limit: 1.0 + F64(limit) / 8.0 }
  mesh = Ribbon.new(points, style).mesh()
  expect outline(mesh).all(((a, b)) => a.across != 0.0 and b.across != 0.0)
}
