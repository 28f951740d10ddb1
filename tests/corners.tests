import thick_lines { Point, Ribbon, Vertex }
import ./helpers { area, layers_at, line }

// Runs along the x axis to the origin, and then turns left if `turn` is 1, or right if it's -1.
fn right_angle(turn: F64) -> List<Point> { line([(-10.0, 0.0), (0.0, 0.0), (0.0, 10.0 * turn)]) }

test "a bevel cuts the outside of a corner flat" {
  turn = each(1.0, -1.0)
  ribbon = Ribbon.new(right_angle(turn))
  mesh = ribbon.mesh()
  expect layers_at(mesh, 0.49, -0.49 * turn) == 1 and layers_at(mesh, 0.51, -0.51 * turn) == 0
  expect mesh.vertices.has(Vertex { x: 1.0, y: 0.0, segment: 0, along: 10.0, across: -turn })
  expect (ribbon.vertex_count, ribbon.triangle_count) == (13, 9)
  expect (mesh.vertices.size, mesh.triangles.size) == (13, 9)
}

test "a line that goes straight on needs no joint" {
  mesh = Ribbon.new(line([(0.0, 0.0), (3.0, 4.0), (9.0, 12.0)])).mesh()
  expect mesh.triangles.size == 8 and area(mesh).is_near(30.0, 1e-9)
}

test "a complete reversal ends flat" {
  mesh = Ribbon.new(line([(-10.0, 0.0), (0.0, 0.0), (-4.0, 0.0)])).mesh()
  expect mesh.vertices.all(vertex => -10.0 <= vertex.x <= 0.0 and vertex.y.abs() <= 1.0)
  expect area(mesh) == 28.0
}
