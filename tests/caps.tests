import math { pi }
import thick_lines { Cap, Ribbon, Style, Vertex }
import ./helpers {
  area, capped, counts, extent, has_clockwise_triangle, has_vertex_at, line, point,
}

test "a square cap extends an end by half of its width" {
  points = [point(0.0, 0.0, 2.0), point(10.0, 0.0, 6.0)]
  mesh = Ribbon.new(points, Style { start_cap: :square, end_cap: :square }).mesh()
  side = each(1.0, -1.0)
  expect mesh.vertices.has(Vertex { x: -1.0, y: side, segment: 0, along: -1.0, across: side })
  expect mesh.vertices.has(Vertex {
    x: 13.0,
    y: 3.0 * side,
    segment: 0,
    along: 13.0,
    across: 3.0 * side,
  })

  expect area(mesh) == 2.0 + 40.0 + 18.0
}

test "a round cap is half a circle, at just the end that asks for it" {
  points = line([(0.0, 0.0), (0.0, 10.0)])
  start = Ribbon.new(points, Style { start_cap: :round, round_steps: 1000 }).mesh()
  end = Ribbon.new(points, Style { end_cap: :round, round_steps: 1000 }).mesh()
  expect has_vertex_at(start, 0.0, -1.0) and not has_vertex_at(start, 0.0, 11.0)
  expect has_vertex_at(end, 0.0, 11.0) and not has_vertex_at(end, 0.0, -1.0)
  expect [start, end].all(mesh => area(mesh).is_near(20.0 + pi / 2.0, 1e-5))
}

test "a round stroke that swells quickly has a flat face" {
  points = [point(0.0, 0.0, 1.0), point(1.0, 0.0, 20.0), point(20.0, 0.0, 20.0)]
  ribbon = Ribbon.new(points, Style { ..capped(:round), join: :round })
  expect counts(ribbon) == (42, 40)
  expect extent(ribbon.mesh(), vertex => vertex.x) == (-0.5, 30.0)
}

test "the quoted counts include the caps" {
  style = Style { start_cap: each(Cap.all), end_cap: each(Cap.all), round_steps: each(2, 3, 16) }
  ribbon = Ribbon.new(line([(0.0, 0.0), (5.0, 0.0), (5.0, 5.0)]), style)
  mesh = ribbon.mesh()
  expect (mesh.vertices.size, mesh.triangles.size) == (ribbon.vertex_count, ribbon.triangle_count)
  expect not has_clockwise_triangle(mesh)
}

test "a line that never moves is a dot of its greatest width" {
  points = [point(5.0, 7.0, 4.0), point(5.0, 7.0, 1.0)].first_items(each(1, 2)).reversed()
  square = Ribbon.new(points, Style { start_cap: :square, end_cap: :square }).mesh()
  expect area(square) == 16.0
    and has_vertex_at(square, 3.0, 5.0)
    and has_vertex_at(square, 7.0, 9.0)

  round = Ribbon.new(points, Style { start_cap: :round, end_cap: :round, round_steps: 1000 }).mesh()
  expect area(round).is_near(4.0 * pi, 1e-4)
}

test "a dot faces along the x axis, and is segment 0" {
  points = [point(5.0, 7.0, 4.0)].repeat(each(1, 3))
  (style, far_x) = each((Style { start_cap: :square }, 3.0), (Style { end_cap: :square }, 7.0))
  mesh = Ribbon.new(points, style).mesh()
  expect area(mesh) == 8.0 and has_vertex_at(mesh, far_x, 5.0) and has_vertex_at(mesh, far_x, 9.0)
  for vertex in mesh.vertices {
    expect (vertex.segment, vertex.along, vertex.across) == (0, vertex.x - 5.0, vertex.y - 7.0)
  }
}

test "a line with no points has no caps" {
  ribbon = Ribbon.new([], Style { start_cap: each(Cap.all), end_cap: each(Cap.all) })
  expect ribbon.vertex_count == 0 and ribbon.triangle_count == 0
  expect ribbon.mesh().vertices.is_empty()
}
