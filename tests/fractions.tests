import thick_lines { Cap, Join, Mesh, Pattern, Point, Ribbon, Style, Vertex }
import ./helpers { capped, counts, point }
import ./sketches { Dashing, Sketch }

fn taper() -> List<Point> { [point(0.0, 0.0, 2.0), point(10.0, 0.0, 12.0)] }

// There's a vertex at this place, and each one there has these numbers.
fn expect_at(vertices: [Vertex], place: (F64, F64), along: F64, across: F64) {
  found =
    vertices.filter(vertex => vertex.x.is_near(place.0, 1e-9) and vertex.y.is_near(place.1, 1e-9))
  expect not found.is_empty()
  for vertex in found {
    expect vertex.along.is_near(along, 1e-12) and vertex.across.is_near(across, 1e-12)
  }
}

test "`across` can be a fraction alone" {
  expect_at(
    Ribbon.new(taper(), Style { across: :fraction }).mesh().vertices,
    (10.0, -6.0),
    10.0,
    -1.0,
  )
}

test "a stroke that tapers to nothing still has its edges at 1 and -1" {
  width = each(0.0, 5e-324, 1e-323, 49.0, 1e19)
  points = [point(0.0, 0.0, width), point(10.0, 0.0, 3.0)]
  mesh = Ribbon.new(points, Style { across: :fraction }).mesh()
  expect mesh.vertices.map(vertex => vertex.across) == [1.0, 0.0, -1.0, 1.0, 0.0, -1.0]
}

fn acrosses(width: F64, style: Style) -> List<F64> {
  points = [point(0.0, 0.0, width), point(10.0, 0.0, width), point(10.0, 10.0, width)]
  Ribbon.new(points, style).mesh().vertices.map(vertex => vertex.across)
}

test "joins and caps have the same fractions at any width" {
  style = Style { ..capped(each(Cap.all)), join: each(Join.all) }

  // At a width of 2, each distance is its own fraction.
  expect acrosses(each(0.0, 1e-323, 0.3, 1e19), Style { ..style, across: :fraction })
    == acrosses(2.0, style)
}

test "asking for a fraction changes that one number alone" (
  sketch: Sketch,
  dashing: Dashing?,
  is_closed: Bool,
) {
  (points, pattern) = (sketch.points(), dashing?.pattern() else Pattern {})
  style = Style { ..sketch.style(), is_closed }
  plain = Ribbon.dashed(points, pattern, style)
  asked = Ribbon.dashed(points, pattern, Style { ..style, across: :fraction })
  expect counts(asked) == counts(plain)

  (before, after) = (plain.mesh(), asked.mesh())
  expect after.triangles == before.triangles
  for i, vertex in after.vertices {
    expect Vertex { ..vertex, across: before.vertices[i].across } == before.vertices[i]
  }
}
