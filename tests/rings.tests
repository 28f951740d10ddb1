import math { pi }
import thick_lines { Cap, Pattern, Ribbon, Style, Vertex }
import ./helpers {
  area, closed, counts, has_vertex_at, is_same, layers_at, line, parts, point, round_ring, square,
}

test "a square ring covers its border once, and runs from 0 to its perimeter" {
  ribbon = Ribbon.new(square(), closed)
  mesh = ribbon.mesh()
  expect counts(ribbon) == (24, 16) and area(mesh) == 80.0
  for column in -2..12 {
    for row in -2..12 {
      (x, y) = (F64(column) + 0.31, F64(row) + 0.57)
      from_middle = max((x - 5.0).abs(), (y - 5.0).abs())
      expect layers_at(mesh, x, y) == if 4.0 < from_middle < 6.0 { 1 } else { 0 }
    }
  }

  centers = mesh.vertices.filter(vertex => vertex.segment == 3 and vertex.across == 0.0)
  expect centers.map(vertex => vertex.along) == [30.0, 40.0]
}

test "neither caps nor the first point given again change a ring" {
  points = square() + line([(0.0, 0.0)]).repeat(each(0, 1, 2))
  style = Style { ..closed, start_cap: each(Cap.all), end_cap: each(Cap.all) }
  expect is_same(Ribbon.new(points, style), Ribbon.new(square(), closed))
}

test "the closing join belongs to the last segment" {
  ribbon = Ribbon.new(square(), Style { ..closed, miter_limit: 1.4 })
  expect counts(ribbon) == (28, 20) and area(ribbon.mesh()) == 78.0
  (x, y) = each((-1.0, 0.0), (0.0, -1.0))
  expect ribbon.mesh().vertices.has(Vertex { x, y, segment: 3, along: 40.0, across: -1.0 })
}

test "a ring of two points goes out and back" {
  points = line([(0.0, 0.0), (10.0, 0.0)])
  flat = Ribbon.new(points, closed)
  expect counts(flat) == (14, 10)
  expect flat.mesh().vertices.all(vertex => vertex.x == 0.0 or vertex.x == 10.0)

  round = Ribbon.new(points, Style { ..closed, join: :round })
  expect counts(round) == (44, 40)
  expect has_vertex_at(round.mesh(), -1.0, 0.0) and has_vertex_at(round.mesh(), 11.0, 0.0)
  expect area(round.mesh()).is_near(40.0 + 16.0 * (pi / 16.0).sin(), 1e-9)
}

test "a jump in width where a ring closes is beveled" {
  ribbon = Ribbon.new(square() + [point(0.0, 0.0, 4.0)], closed)
  expect counts(ribbon) == (25, 17)
  expect has_vertex_at(ribbon.mesh(), -2.0, 0.0) and has_vertex_at(ribbon.mesh(), 0.0, -1.0)
}

test "a closed line that never moves is the same dot as an open one" {
  points = [point(5.0, 7.0, 1.0), point(5.0, 7.0, 4.0)].first_items(each(0, 1, 2))
  open = Style { start_cap: each(Cap.all), end_cap: each(Cap.all) }
  expect is_same(Ribbon.new(points, Style { ..open, is_closed: true }), Ribbon.new(points, open))
}

test "a dash that reaches a ring's end is joined to one that leaves its start" {
  ribbon = Ribbon.dashed(square(), Pattern { lengths: [6.0, 4.0], offset: 3.0 }, closed)
  expect counts(ribbon) == (48, 32) and area(ribbon.mesh()) == 48.0
  expect has_vertex_at(ribbon.mesh(), each(-1.0, 11.0), each(-1.0, 11.0))
  expect parts(ribbon).has((3, 37.0, 40.0)) and parts(ribbon).has((0, 0.0, 3.0))
}

test "a ring that one dash covers is solid" {
  ribbon =
    Ribbon.dashed(square(), Pattern { lengths: [each(50.0, 40.0), 5.0] }, each(closed, round_ring))
  expect is_same(ribbon, Ribbon.new(square(), closed))
}

test "of a dot at each end of a ring, only the first is drawn" {
  ribbon = Ribbon.dashed(square(), Pattern { lengths: [0.0, 10.0] }, round_ring)
  expect counts(ribbon) == (144, 144)
  expect parts(ribbon) == [(0, 0.0, 0.0), (1, 10.0, 10.0), (2, 20.0, 20.0), (3, 30.0, 30.0)]
}

test "a dot isn't joined to a dash where a ring closes" {
  first = Ribbon.dashed(square(), Pattern { lengths: [0.0, 35.0, 9.0, 1.0] }, round_ring)
  expect parts(first) == [(0, 0.0, 0.0), (3, 35.0, 40.0)] and counts(first) == (72, 72)

  last = Ribbon.dashed(square(), Pattern { lengths: [5.0, 35.0, 0.0, 1.0] }, round_ring)
  expect parts(last) == [(0, 0.0, 5.0), (3, 40.0, 40.0)] and counts(last) == (72, 72)
}
