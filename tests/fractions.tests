import thick_lines { Cap, Join, Measure, Mesh, Pattern, Point, Ribbon, Style, Vertex }
import ./helpers { capped, counts, line, parts, point, square }
import ./sketches { Dashing, Sketch, pattern_of }

const both = Style { along: :fraction, across: :fraction }

fn taper() -> List<Point> { [point(0.0, 0.0, 2.0), point(10.0, 0.0, 12.0)] }

fn elbow() -> List<Point> {
  [point(0.0, 0.0, 4.0), point(10.0, 0.0, 4.0), point(10.0, 10.0, 4.0)]
}

fn in_segment(mesh: Mesh, segment: Size) -> List<Vertex> {
  mesh.vertices.filter(vertex => vertex.segment == segment)
}

// There's a vertex at this place, and each one there has these numbers.
fn expect_at(vertices: [Vertex], place: (F64, F64), along: F64, across: F64) {
  found =
    vertices.filter(vertex => vertex.x.is_near(place.0, 1e-9) and vertex.y.is_near(place.1, 1e-9))
  expect not found.is_empty()
  for vertex in found {
    expect vertex.along.is_near(along, 1e-12) and vertex.across.is_near(across, 1e-12)
  }
}

test "a taper runs from 0 to 1 along, and from 1 to -1 across" {
  vertices = Ribbon.new(taper(), both).mesh().vertices
  expect vertices.size == 6
  expect_at(vertices, (0.0, 1.0), 0.0, 1.0)
  expect_at(vertices, (10.0, 0.0), 1.0, 0.0)
  expect_at(vertices, (10.0, -6.0), 1.0, -1.0)
}

test "either can be a fraction alone" {
  (style, along, across) =
    each((Style { across: :fraction }, 10.0, -1.0), (Style { along: :fraction }, 1.0, -6.0))
  expect_at(Ribbon.new(taper(), style).mesh().vertices, (10.0, -6.0), along, across)
}

test "a tip and a trim are on their edges" {
  mesh = Ribbon.new(elbow(), both).mesh()
  expect_at(in_segment(mesh, 0), (12.0, -2.0), 0.6, -1.0)
  expect_at(in_segment(mesh, 1), (12.0, -2.0), 0.4, -1.0)
  expect_at(in_segment(mesh, 0), (8.0, 2.0), 0.4, 1.0)
  expect_at(in_segment(mesh, 1), (8.0, 2.0), 0.6, 1.0)
}

test "caps reach past 0 and 1, and a round one passes between the edges" {
  style = Style { ..both, start_cap: :square, end_cap: :round, round_steps: 4 }
  vertices = Ribbon.new([point(0.0, 0.0, 4.0), point(8.0, 0.0, 4.0)], style).mesh().vertices
  root = (2.0).sqrt()
  expect_at(vertices, (-2.0, 2.0), -0.25, 1.0)
  expect_at(vertices, (10.0, 0.0), 1.25, 0.0)
  expect_at(vertices, (8.0 + root, -root), 1.0 + root / 8.0, -root / 2.0)
}

test "a ring is measured by its perimeter" {
  points = square().map(at => Point { ..at, width: 4.0 })
  last = in_segment(Ribbon.new(points, Style { ..both, join: :bevel, is_closed: true }).mesh(), 3)
  expect_at(last, (0.0, 10.0), 0.75, 0.0)
  expect_at(last, (0.0, 0.0), 1.0, 0.0)
  expect_at(last, (-2.0, 0.0), 1.0, -1.0)
  expect_at(last, (0.0, -2.0), 1.0, -1.0)
}

test "a dashed line is measured whole, even if it ends in a gap" {
  ribbon = Ribbon.dashed(taper(), Pattern { lengths: [2.0, 4.0] }, both)
  expect parts(ribbon) == [(0, 0.0, 0.2), (0, 0.6, 0.8)]
  expect_at(ribbon.mesh().vertices, (6.0, 4.0), 0.6, 1.0)
  expect_at(ribbon.mesh().vertices, (8.0, -5.0), 0.8, -1.0)
}

test "a round join's whole rim is on its edge, even where the width jumps" {
  points = [
    point(0.0, 0.0, 4.0),
    point(10.0, 0.0, 4.0),
    point(10.0, 0.0, 8.0),
    point(10.0, 10.0, 8.0),
  ]
  mesh = Ribbon.new(points, Style { ..both, join: :round, round_steps: 4 }).mesh()
  middle = 3.0 / (2.0).sqrt()
  expect_at(mesh.vertices, each((10.0, -2.0), (10.0 + middle, -middle), (14.0, 0.0)), 0.5, -1.0)
}

test "each line in a mesh goes by its own length and style" {
  var mesh = Mesh.new()
  for (ribbon, end, along) in [
    (Ribbon.new(taper(), both), (10.0, 0.0), 1.0),
    (Ribbon.new(elbow(), both), (10.0, 10.0), 1.0),
    (Ribbon.new(taper()), (10.0, 0.0), 10.0),
  ] {
    first = mesh.vertices.size
    mesh.add(ribbon)
    expect_at(mesh.vertices[first..], end, along, 0.0)
  }

  expect_at(mesh.vertices[..6], (10.0, -6.0), 1.0, -1.0)
  expect_at(mesh.vertices[18..], (10.0, -6.0), 10.0, -6.0)
}

test "the center runs from exactly 0 to exactly 1, whatever the length" {
  // 49 times its reciprocal isn't 1.
  length = each(5e-324, 1e-200, 0.1, 49.0, 1e19)
  points = line([(0.0, 0.0), (0.0, 0.0), (length, 0.0), (length, 0.0)])
  expect parts(Ribbon.new(points, both)) == [(1, 0.0, 1.0)]
  expect parts(Ribbon.dashed(points, Pattern { lengths: [1e19, 1.0] }, both)) == [(1, 0.0, 1.0)]
}

test "a line that never moves is 0 along all over" {
  style = Style {
    ..capped(each(Cap.square, Cap.round)),
    along: :fraction,
    is_closed: each(false, true),
  }

  mesh =
    Ribbon.dashed(line([(3.0, 4.0)]), each(Pattern {}, Pattern { lengths: [1.0] }), style).mesh()
  expect mesh.vertices.size > 6 and mesh.vertices.all(vertex => vertex.along == 0.0)
}

test "a fraction stops short only where it's too large for a 32-bit float" {
  (length, reach) = each((5e-324, 3e38), (1e-39, 3e38), (1e-38, 1e38))
  style = Style { ..capped(:square), along: :fraction }
  alongs = Ribbon.new(line([(0.0, 0.0), (length, 0.0)]), style).mesh().vertices.map(at => at.along)
  expect alongs[..6] == [0.0, 0.0, 0.0, 1.0, 1.0, 1.0]
  expect alongs[6..].map(along => (along / reach * 1e9).round()) == [-1e9, -1e9, 1e9, 1e9]
}

test "a stroke that tapers to nothing still has its edges at 1 and -1" {
  width = each(0.0, 5e-324, 1e-323, 49.0, 1e19)
  points = [point(0.0, 0.0, width), point(10.0, 0.0, 3.0)]
  mesh = Ribbon.new(points, Style { across: :fraction }).mesh()
  expect mesh.vertices.map(vertex => vertex.across) == [1.0, 0.0, -1.0, 1.0, 0.0, -1.0]
}

fn acrosses(width: F64, style: Style) -> List<F64> {
  points = [point(0.0, 0.0, width), point(10.0, 0.0, width), point(10.0, 10.0, width)]
  Ribbon.new(points, style).mesh().vertices.map(vertex => vertex.across)
}

test "joins and caps have the same fractions at any width" {
  style = Style { ..capped(each(Cap.all)), join: each(Join.all) }

  // At a width of 2, each distance is its own fraction.
  expect acrosses(each(0.0, 1e-323, 0.3, 1e19), Style { ..style, across: :fraction })
    == acrosses(2.0, style)
}

test "asking for a fraction changes that one number alone" (
  sketch: Sketch,
  dashing: Dashing?,
  is_closed: Bool,
  along: Measure,
  across: Measure,
) {
  (points, pattern) = (sketch.points(), pattern_of(dashing))
  style = Style { ..sketch.style(), is_closed }
  plain = Ribbon.dashed(points, pattern, style)
  asked = Ribbon.dashed(points, pattern, Style { ..style, along, across })
  expect counts(asked) == counts(plain)

  (before, after) = (plain.mesh(), asked.mesh())
  expect after.triangles == before.triangles
  for i, vertex in after.vertices {
    was = before.vertices[i]
    expect (vertex.x, vertex.y, vertex.segment) == (was.x, was.y, was.segment)
    expect along is :fraction or vertex.along == was.along
    expect across is :fraction or vertex.across == was.across
  }
}

test "asking for a fraction changes no refusal" {
  style = Style { along: each(Measure.all), across: each(Measure.all) }
  expect Ribbon.new([point(2e19, 0.0, 1.0)], style) fails :bad_position(0)
  expect Ribbon.new([point(0.0, 0.0, -1.0)], style) fails :bad_width(0)
  expect Ribbon.new(taper(), Style { ..style, miter_limit: 0.0 }) fails :bad_miter_limit
  expect Ribbon.new(taper(), Style { ..style, round_steps: 1 }) fails :bad_round_steps
  expect Ribbon.dashed(taper(), Pattern { lengths: [0.0] }, style) fails :only_zeros
  expect Ribbon.dashed(taper(), Pattern { lengths: [1e-9] }, style) fails :too_many_vertices
  expect counts(Ribbon.new([], style)) == (0, 0)
}
