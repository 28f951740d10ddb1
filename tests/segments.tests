import thick_lines { Ribbon, Vertex }
import ./helpers {
  area, distance, ever_moves, has_clockwise_triangle, has_vertex_at, layers_at, line,
  offset_in_segment, point, vertices_of,
}
import ./sketches { Scatter }

test "a segment has each point's width, and knows its distances" {
  ribbon = Ribbon.new([point(1.0, 1.0, 2.0), point(1.0, 11.0, 6.0)])
  mesh = ribbon.mesh()
  expect mesh.vertices == [
    Vertex { x: 0.0, y: 1.0, segment: 0, along: 0.0, across: 1.0 },
    Vertex { x: 1.0, y: 1.0, segment: 0, along: 0.0, across: 0.0 },
    Vertex { x: 2.0, y: 1.0, segment: 0, along: 0.0, across: -1.0 },
    Vertex { x: -2.0, y: 11.0, segment: 0, along: 10.0, across: 3.0 },
    Vertex { x: 1.0, y: 11.0, segment: 0, along: 10.0, across: 0.0 },
    Vertex { x: 4.0, y: 11.0, segment: 0, along: 10.0, across: -3.0 },
  ]

  expect area(mesh) == 40.0
  expect (ribbon.vertex_count, ribbon.triangle_count) == (6, 4) and mesh.triangles.size == 4
}

test "a line with no length and no caps has an empty mesh" {
  ribbon = Ribbon.new(line([(1.0, 2.0)]).repeat(each(0, 1, 3)))
  expect ribbon.vertex_count == 0 and ribbon.triangle_count == 0
  expect ribbon.mesh().vertices.is_empty() and ribbon.mesh().triangles.is_empty()
}

test "even the shortest segment has a direction" {
  mesh = Ribbon.new(line([(0.0, 0.0), (0.0, each(5e-324, 1e-200))])).mesh()
  expect has_vertex_at(mesh, -1.0, 0.0) and has_vertex_at(mesh, 1.0, 0.0)
}

test "every vertex has its true distances" (scatter: Scatter) {
  points = scatter.points()
  if not ever_moves(points) { return }
  mesh = Ribbon.new(points, scatter.shapes.style(4.0)).mesh()
  for vertex in mesh.vertices {
    var before = 0.0
    for i in 0..vertex.segment { before += distance(points[i], points[i + 1]) }
    segment_length = distance(points[vertex.segment], points[vertex.segment + 1])
    (ahead, left) = offset_in_segment(points, vertex)

    // A bevel's or a round join's vertex is measured from the corner, and any other from its
    // segment.
    is_in_fan = vertex.along.is_near(before + segment_length, 1e-9)
      and vertex.across.abs().is_near((ahead - segment_length).hypot(left), 1e-9)
    expect is_in_fan
      or (vertex.along.is_near(before + ahead, 1e-9) and vertex.across.is_near(left, 1e-9))
  }

  for triangle in mesh.triangles {
    (a, b, c) = vertices_of(mesh, triangle)
    expect a.segment == b.segment and b.segment == c.segment
  }
}

test "a tapered line covers its center, and no triangle is folded over" (scatter: Scatter) {
  points = scatter.points()
  mesh = Ribbon.new(points, scatter.shapes.style(20.0)).mesh()
  expect not has_clockwise_triangle(mesh)
  for i in 1..points.size {
    (from, to) = (points[i - 1], points[i])
    if distance(from, to) == 0.0 or from.width + to.width == 0.0 { continue }
    for share in [0.03, 0.51, 0.97] {
      for side in [1e-5, -1e-5] {
        (dx, dy) = (to.x - from.x, to.y - from.y)
        expect layers_at(mesh, from.x + dx * share - dy * side, from.y + dy * share + dx * side) > 0
      }
    }
  }
}
