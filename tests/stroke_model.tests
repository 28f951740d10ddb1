// Compares meshes with a model that says which places a stroke of one width covers. It works with
// angles, and calls none of the package's code. The lines are on a small grid, so repeats and
// reversals are common.
import math { pi }
import thick_lines { Cap, Join, Point, Ribbon, Style }
import ./helpers { has_clockwise_triangle, layers_at, point }
import ./sketches { Coordinate, Limit, Stretch, stretches }

type Path = List<(Coordinate, Coordinate)> where it.size <= 7
type Eighths = Int where 1 <= it <= 12

// How far (x, y) is from a point, in the direction of a heading.
fn past(origin: Point, heading: F64, x: F64, y: F64) -> F64 {
  (x - origin.x) * heading.cos() + (y - origin.y) * heading.sin()
}

fn is_in_body(stretch: Stretch, x: F64, y: F64) -> Bool {
  past(stretch.from, stretch.heading, x, y) > 0.0
    and past(stretch.to, stretch.heading, x, y) < 0.0
    and past(stretch.from, stretch.heading + pi / 2.0, x, y).abs() < stretch.from.width / 2.0
}

// `roundness` scales each circle, since a mesh only has a polygon.
fn is_in_cap(cap: Cap, end: Point, heading: F64, roundness: F64, x: F64, y: F64) -> Bool {
  radius = end.width / 2.0
  (ahead, aside) = (past(end, heading, x, y), past(end, heading + pi / 2.0, x, y))
  match cap {
    :butt => false
    :square => 0.0 < ahead < radius and aside.abs() < radius
    :round => ahead > 0.0 and ahead.hypot(aside) < radius * roundness
  }
}

fn is_in_join(style: Style, a: Stretch, b: Stretch, roundness: F64, x: F64, y: F64) -> Bool {
  (corner, radius) = (a.to, a.to.width / 2.0)
  if past(corner, a.heading, x, y) < 0.0 or past(corner, b.heading, x, y) > 0.0 { return false }
  if style.join is :round {
    return (x - corner.x).hypot(y - corner.y) < radius * roundness
  }

  turn = (b.heading - a.heading + pi).floor_mod(2.0 * pi) - pi
  outward = -turn.sign() * pi / 2.0
  if style.join is :miter and 1.0 / (turn / 2.0).cos().abs() <= style.miter_limit {
    [a, b].all(stretch => past(corner, stretch.heading + outward, x, y) < radius)
  } else {
    past(corner, a.heading + turn / 2.0 + outward, x, y) < radius * (turn / 2.0).cos()
  }
}

fn is_in_stroke(all: [Stretch], style: Style, roundness: F64, x: F64, y: F64) -> Bool {
  (first, last) = (all[0], all[all.size - 1])
  all.any(stretch => is_in_body(stretch, x, y))
    or any i in 1..all.size { is_in_join(style, all[i - 1], all[i], roundness, x, y) }
    or is_in_cap(style.start_cap, first.from, first.heading + pi, roundness, x, y)
    or is_in_cap(style.end_cap, last.to, last.heading, roundness, x, y)
}

test "a line of one width covers its stroke and nothing else" (
  path: Path,
  radius: Eighths,
  join: Join,
  caps: (Cap, Cap),
  limit: Limit,
) {
  style = Style { join, start_cap: caps.0, end_cap: caps.1, miter_limit: limit.value }
  points = path.map(((x, y)) => point(F64(x), F64(y), F64(radius) / 4.0))
  all = stretches(points)
  if all.is_empty() { return }
  mesh = Ribbon.new(points, style).mesh()
  expect not has_clockwise_triangle(mesh)

  // The samples spiral out from each point, at angles that miss every edge.
  least_roundness = (pi / F64(style.round_steps) / 2.0).cos()
  for center in points {
    for sample in 1..40 {
      distance = center.width * (F64(sample) * 0.0191 + F64(sample).powi(6) * 1e-9)
      angle = F64(sample) * 2.39996
      (x, y) = (center.x + distance * angle.cos(), center.y + distance * angle.sin())
      if layers_at(mesh, x, y) > 0 {
        expect is_in_stroke(all, style, 1.0, x, y)
      } else {
        expect not is_in_stroke(all, style, least_roundness, x, y)
      }
    }
  }
}
