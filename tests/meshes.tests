import thick_lines { Mesh, Ribbon, Style, Vertex }
import ./helpers { area, line, point, vertices_of }
import ./sketches { Sketch }

test "several ribbons share a mesh, and each keeps its own triangles" {
  first = Ribbon.new(line([(0.0, 0.0), (5.0, 0.0), (5.0, 5.0)]), Style { join: :round })
  second = Ribbon.new(line([(20.0, 0.0), (20.0, 9.0)]), Style { end_cap: :square })
  var mesh = Mesh.new()
  mesh.add(first)
  mesh.add(second)

  parts = [first.mesh(), second.mesh()]
  expect mesh.vertices == parts[0].vertices + parts[1].vertices
  expect mesh.triangles.map(triangle => vertices_of(mesh, triangle))
    == parts.flat_map(alone => alone.triangles.map(triangle => vertices_of(alone, triangle)))
}

test "adding any ribbons keeps what the mesh had, and adds what each would build" (
  sketches: List<Sketch>,
) {
  var mesh = Mesh.new(), vertices = List<Vertex>(), drawn = List<(Vertex, Vertex, Vertex)>()
  for sketch in sketches {
    ribbon = Ribbon.new(sketch.points(), sketch.style())
    mesh.reserve(ribbon.vertex_count, 0)
    mesh.add(ribbon)

    alone = ribbon.mesh()
    vertices.extend(alone.vertices)
    drawn.extend(alone.triangles.map(triangle => vertices_of(alone, triangle)))
  }

  expect mesh.vertices == vertices
  expect mesh.triangles.map(triangle => vertices_of(mesh, triangle)) == drawn
}

test "a cleared mesh starts again" {
  var mesh = Ribbon.new(line([(0.0, 0.0), (5.0, 0.0), (5.0, 5.0)])).mesh()
  mesh.clear()
  mesh.add(Ribbon.new(line([(0.0, 0.0), (3.0, 0.0)])))
  expect mesh.vertices.size == 6 and area(mesh) == 6.0
}

test "a ribbon that would overflow a mesh's indexes leaves it unchanged" {
  style = Style { join: :round, round_steps: 65_530 }
  points = List.filled_by(65_537, i => point(F64(i % 2), 0.0, 1.0))
  huge = Ribbon.new(points, style)
  var mesh = Ribbon.new(points[..3], style).mesh()
  before = mesh.vertices.size
  expect mesh.add(huge) fails :too_many_vertices
  expect mesh.vertices.size == before
}
