import thick_lines { Problem, Ribbon, Style, Vertex, max_magnitude }
import ./helpers {
  area, distance, ever_moves, has_clockwise_triangle, has_vertex_at, layers_at, line,
  offset_in_segment, point, vertices_of,
}
import ./sketches { Scatter }

test "a segment has each point's width, and knows its distances" {
  ribbon = Ribbon.new([point(1.0, 1.0, 2.0), point(1.0, 11.0, 6.0)])
  mesh = ribbon.mesh()
  expect mesh.vertices == [
    Vertex { x: 0.0, y: 1.0, segment: 0, along: 0.0, across: 1.0 },
    Vertex { x: 1.0, y: 1.0, segment: 0, along: 0.0, across: 0.0 },
    Vertex { x: 2.0, y: 1.0, segment: 0, along: 0.0, across: -1.0 },
    Vertex { x: -2.0, y: 11.0, segment: 0, along: 10.0, across: 3.0 },
    Vertex { x: 1.0, y: 11.0, segment: 0, along: 10.0, across: 0.0 },
    Vertex { x: 4.0, y: 11.0, segment: 0, along: 10.0, across: -3.0 },
  ]

  expect area(mesh) == 40.0
  expect (ribbon.vertex_count, ribbon.triangle_count) == (6, 4) and mesh.triangles.size == 4
}

test "a repeated point adds nothing, and segments keep the caller's numbers" {
  mesh = Ribbon.new(line([(0.0, 0.0), (0.0, 0.0), (3.0, 4.0), (3.0, 4.0), (6.0, 8.0)])).mesh()
  centers = mesh.vertices.filter(vertex => vertex.across == 0.0)
  expect centers.map(vertex => (vertex.segment, vertex.along))
    == [(1, 0.0), (1, 5.0), (3, 5.0), (3, 10.0)]
}

test "a line with no length and no caps has an empty mesh" {
  ribbon = Ribbon.new(line([(1.0, 2.0)]).repeat(each(0, 1, 3)))
  expect ribbon.vertex_count == 0 and ribbon.triangle_count == 0
  expect ribbon.mesh().vertices.is_empty() and ribbon.mesh().triangles.is_empty()
}

test "even the shortest segment has a direction" {
  mesh = Ribbon.new(line([(0.0, 0.0), (0.0, each(5e-324, 1e-200))])).mesh()
  expect has_vertex_at(mesh, -1.0, 0.0) and has_vertex_at(mesh, 1.0, 0.0)
}

test "a number that's out of range is refused, with its point's index" {
  good = point(-max_magnitude, max_magnitude, max_magnitude)
  bad = each(F64.nan(), F64.infinity(), -F64.infinity(), 1.1e19, -1.1e19)
  expect Ribbon.new([good, point(0.0, 0.0, 0.0)]) succeeds
  expect Ribbon.new([good, point(bad, 0.0, 1.0)]) fails :bad_position(1)
  expect Ribbon.new([point(0.0, bad, 1.0), good]) fails :bad_position(0)
  expect Ribbon.new([good, good, point(0.0, 0.0, bad)]) fails :bad_width(2)
  expect Ribbon.new([point(0.0, 0.0, -0.5)]) fails :bad_width(0)
}

test "a problem names the first thing that's wrong" {
  (good, far, thin) = (point(0.0, 0.0, 1.0), point(2e19, 0.0, 1.0), point(0.0, 0.0, -1.0))
  expect Ribbon.new([good, far, thin, far]) fails :bad_position(1)
  expect Ribbon.new([good, thin, far, thin]) fails :bad_width(1)
  expect Ribbon.new([point(2e19, 0.0, -1.0)]) fails :bad_position(0)

  // The style comes first, even where it has no use for the field that's wrong.
  bevel = Style { join: :bevel }
  expect Ribbon.new([far], Style { ..bevel, round_steps: 1 }) fails :bad_round_steps
  expect Ribbon.new([far], Style {
    ..bevel,
    miter_limit: 0.0,
    round_steps: 1,
  }) fails :bad_miter_limit
}

test "a problem says what to change" {
  expect "{Problem.bad_position(3)}" == "point 3 needs coordinates from -1e19 to 1e19"
  expect "{Problem.bad_width(0)}" == "point 0 needs a width from 0 to 1e19"
  expect "{Problem.bad_miter_limit}" == "the miter limit has to be from 1 to 1e19"
  expect "{Problem.bad_round_steps}" == "half a circle needs at least 2 steps"
  expect "{Problem.too_many_vertices}"
    == "there are too many vertices for the style's vertex_limit, or for a mesh"
}

test "every vertex has its true distances" (scatter: Scatter) {
  points = scatter.points()
  if not ever_moves(points) { return }
  mesh = Ribbon.new(points, scatter.shapes.style(4.0)).mesh()
  for vertex in mesh.vertices {
    var before = 0.0
    for i in 0..vertex.segment { before += distance(points[i], points[i + 1]) }
    segment_length = distance(points[vertex.segment], points[vertex.segment + 1])
    (ahead, left) = offset_in_segment(points, vertex)

    // A bevel's or a round join's vertex is measured from the corner, and any other from its
    // segment.
    is_in_fan = vertex.along.is_near(before + segment_length, 1e-9)
      and vertex.across.abs().is_near((ahead - segment_length).hypot(left), 1e-9)
    expect is_in_fan
      or (vertex.along.is_near(before + ahead, 1e-9) and vertex.across.is_near(left, 1e-9))
  }

  for triangle in mesh.triangles {
    (a, b, c) = vertices_of(mesh, triangle)
    expect a.segment == b.segment and b.segment == c.segment
  }
}

test "a tapered line covers its center, and no triangle is folded over" (scatter: Scatter) {
  points = scatter.points()
  mesh = Ribbon.new(points, scatter.shapes.style(20.0)).mesh()
  expect not has_clockwise_triangle(mesh)
  for i in 1..points.size {
    (from, to) = (points[i - 1], points[i])
    if distance(from, to) == 0.0 or from.width + to.width == 0.0 { continue }
    for share in [0.03, 0.51, 0.97] {
      for side in [1e-5, -1e-5] {
        (dx, dy) = (to.x - from.x, to.y - from.y)
        expect layers_at(mesh, from.x + dx * share - dy * side, from.y + dy * share + dx * side) > 0
      }
    }
  }
}
