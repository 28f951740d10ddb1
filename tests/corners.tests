import thick_lines { Join, Ribbon, Style, Vertex }
import ./helpers {
  area, distance, ever_moves, has_clockwise_triangle, has_vertex_at, layers_at, line,
  offset_in_segment, point, right_angle,
}
import ./sketches { Scatter, Small }

test "a bevel cuts the outside of a corner flat" {
  turn = each(1.0, -1.0)
  ribbon = Ribbon.new(right_angle(turn), Style { join: :bevel })
  mesh = ribbon.mesh()
  expect layers_at(mesh, 0.49, -0.49 * turn) == 1 and layers_at(mesh, 0.51, -0.51 * turn) == 0
  expect mesh.vertices.has(Vertex { x: 1.0, y: 0.0, segment: 0, along: 10.0, across: -turn })
  expect (ribbon.vertex_count, ribbon.triangle_count) == (13, 9)
  expect (mesh.vertices.size, mesh.triangles.size) == (13, 9)
}

test "a line that goes straight on needs no joint" {
  style = Style { join: each(Join.all), miter_limit: 1.0 }
  mesh = Ribbon.new(line([(0.0, 0.0), (3.0, 4.0), (9.0, 12.0)]), style).mesh()
  expect mesh.triangles.size == 8 and area(mesh).is_near(30.0, 1e-9)
}

test "a miter extends both edges to the same tip" {
  turn = each(1.0, -1.0)
  mesh = Ribbon.new(right_angle(turn)).mesh()
  expect mesh.vertices.has(Vertex { x: 1.0, y: -turn, segment: 0, along: 11.0, across: -turn })
  expect mesh.vertices.has(Vertex { x: 1.0, y: -turn, segment: 1, along: 9.0, across: -turn })
  expect layers_at(mesh, 0.99, -0.98 * turn) == 1 and layers_at(mesh, 0.98, -0.99 * turn) == 1
}

test "a miter is kept up to the limit, and beveled beyond it" {
  // A right angle's miter is the square root of 2.
  kept = Ribbon.new(right_angle(1.0), Style { miter_limit: 2.0.sqrt() }).mesh()
  cut = Ribbon.new(right_angle(1.0), Style { miter_limit: 1.414213562373 }).mesh()
  expect has_vertex_at(kept, 1.0, -1.0)
  expect cut.vertices == Ribbon.new(right_angle(1.0), Style { join: :bevel }).mesh().vertices
}

test "a needle-sharp miter has its true length, and is cut as soon as the limit is less" {
  // The tip of this corner is `length` half widths from its point.
  (length, radius) = (each(1.001, 30.0, 1e4, 1e9, 1e15), each(1e-12, 1.0, 1e12))
  opening = 2.0 * (1.0 / length).asin() * each(1.0, -1.0)
  points = [(1.0, 0.0), (0.0, 0.0), (opening.cos(), opening.sin())].map(
    ((x, y)) => point(x, y, 2.0 * radius)
  )
  (limit, expected) = each((length * 1.000001, length), (length * 0.999999, 1.0))

  // Vertices 3 to 5 end the first segment.
  end = Ribbon.new(points, Style { miter_limit: limit }).mesh().vertices[3..6]
  outer = if opening > 0.0 { end[0] } else { end[2] }
  expect (outer.x.hypot(outer.y) / radius / expected).is_near(1.0, 1e-9)
}

test "no spike goes further from the line than the limit allows" (
  scatter: Scatter,
  quarters: Small,
) {
  points = scatter.points()
  if not ever_moves(points) { return }
  limit = 1.0 + F64(quarters) / 4.0
  style = Style { ..scatter.shapes.style(limit), start_cap: :round, end_cap: :round }
  radius = (points.map(at => at.width).max() else 0.0) / 2.0
  for vertex in Ribbon.new(points, style).mesh().vertices {
    (ahead, left) = offset_in_segment(points, vertex)
    nearest = ahead.clamp(0.0, distance(points[vertex.segment], points[vertex.segment + 1]))
    expect (ahead - nearest).hypot(left) <= limit * radius + 1e-9
  }
}

test "the default style is SVG's, with 16 steps in half a circle" {
  expect Style {}
    == Style { join: :miter, start_cap: :butt, end_cap: :butt, miter_limit: 4.0, round_steps: 16 }
}

test "a corner where the width jumps is beveled" {
  points = [point(-9.0, 0.0, 2.0), point(0.0, 0.0, 2.0), point(0.0, 0.0, 6.0), point(0.0, 9.0, 6.0)]
  mesh = Ribbon.new(points).mesh()
  expect has_vertex_at(mesh, 0.0, -1.0) and has_vertex_at(mesh, 3.0, 0.0)
  expect area(mesh) == 18.0 + 54.0 + 1.5
}

test "the inside of a corner is covered once" {
  turn = each(1.0, -1.0)
  mesh = Ribbon.new(right_angle(turn)).mesh()
  expect has_vertex_at(mesh, -1.0, turn) and layers_at(mesh, -0.3, 0.6 * turn) == 1
  expect area(mesh) == 40.0
  expect area(Ribbon.new(right_angle(turn), Style { join: :bevel }).mesh()) == 39.5
}

test "a trim may take half of the shorter segment, and no more" {
  // This corner's trim is 1 long.
  (length, layers) = each((2.0, 1), (1.999999, 2))
  points = line([(-10.0, 0.0), (0.0, 0.0), (0.0, length)])
  mesh = Ribbon.new(each(points, points.reversed()), Style { join: each(Join.all) }).mesh()
  expect layers_at(mesh, -0.3, 0.7) == layers
}

test "even a very slight turn is trimmed and joined" {
  rise = each(1e-2, 1e-5, 1e-12)
  points = line([(-10.0, 0.0), (0.0, 0.0), (1.0, rise)])
  mesh = Ribbon.new(points, Style { join: each(Join.bevel, :round) }).mesh()
  trim = (rise.atan() / 2.0).tan()
  expect mesh.vertices.count(vertex => vertex.y == 1.0 and (vertex.x / trim).is_near(-1.0, 1e-9))
    == 2
  expect mesh.triangles.size == 8 + 1
}

test "segments that are too short to trim overlap, and leave no gap" {
  mesh = Ribbon.new(line([(-10.0, 0.0), (0.0, 0.0), (0.0, 0.5)])).mesh()
  expect layers_at(mesh, -0.3, 0.2) == 2 and layers_at(mesh, -0.3, 0.9) == 1
  expect not has_clockwise_triangle(mesh)
}

test "a steep taper from a sharp corner doesn't fold over" {
  points = [point(20.0, 5.0, 2.0), point(0.0, 0.0, 2.0), point(20.0, 0.0, 40.0)]
  mesh = Ribbon.new(each(points, points.reversed())).mesh()
  expect not has_clockwise_triangle(mesh)
}

test "a round join is an arc around the corner" {
  turn = each(1.0, -1.0)
  mesh = Ribbon.new(right_angle(turn), Style { join: :round, round_steps: 6 }).mesh()
  expect has_vertex_at(mesh, 0.5, -turn * 0.75.sqrt())
  expect has_vertex_at(mesh, 0.75.sqrt(), -0.5 * turn)
  expect mesh.triangles.size == 8 + 3 and area(mesh).is_near(39.0 + 3.0 * 0.25, 1e-9)

  rim = mesh.vertices.filter(vertex => vertex.segment == 0 and vertex.x > 0.0)
  expect rim.size == 3 and rim.all(vertex => vertex.along == 10.0 and vertex.across == -turn)
}

test "a round join has the fewest steps that are no coarser than half a circle's" {
  // With 6 steps in half a circle, none may be over 30 degrees.
  (degrees, steps) = each((1.0, 1), (29.9, 1), (30.1, 2), (59.9, 2), (60.1, 3), (150.1, 6))
  turn = (degrees * each(1.0, -1.0)).to_radians()
  points = line([(-10.0, 0.0), (0.0, 0.0), (turn.cos(), turn.sin())])
  expect Ribbon.new(points, Style { join: :round, round_steps: 6 }).mesh().triangles.size
    == 8 + steps
}

test "a turn of a whole number of steps takes no extra one, whichever way it faces" {
  // These turn by 135 and 45 degrees, and their angles aren't exact as floats.
  (positions, steps) =
    each(([(3.0, 3.0), (0.0, 1.0), (5.0, 0.0)], 3), ([(-2.0, -1.0), (0.0, 0.0), (1.0, 3.0)], 1))
  ribbon = Ribbon.new(line(positions), Style { join: :round, round_steps: 4 })
  expect ribbon.triangle_count == 8 + steps
}

test "a round join blends the widths on each side of a jump" {
  points = [point(-9.0, 0.0, 2.0), point(0.0, 0.0, 2.0), point(0.0, 0.0, 6.0), point(0.0, 9.0, 6.0)]
  mesh = Ribbon.new(points, Style { join: :round }).mesh()
  expect has_vertex_at(mesh, 2.0.sqrt(), -(2.0.sqrt()))
}

test "the rim of a join keeps to its side as it widens across a jump" {
  turn = each(1.0, -1.0)
  points = [
    point(-9.0, 0.0, 2.0),
    point(0.0, 0.0, 2.0),
    point(0.0, 0.0, 10.0),
    point(0.0, 9.0 * turn, 10.0),
  ]
  mesh = Ribbon.new(points, Style { join: :round, round_steps: 8 }).mesh()
  rim = mesh.vertices.filter(vertex => vertex.segment == 0 and vertex.x > 0.0)
  expect rim.map(vertex => vertex.across * -turn) == [2.0, 3.0, 4.0, 5.0]
  expect rim.all(vertex => vertex.x.hypot(vertex.y).is_near(vertex.across.abs(), 1e-9))
}
