// Ways to write a line and to measure its mesh.
import thick_lines { Cap, Mesh, Pattern, Point, Ribbon, Style, Triangle, Vertex }

pub fn point(x: F64, y: F64, width: F64) -> Point { Point { x, y, width } }

// A line that's 2 wide, so that its edges are 1 from its center.
pub fn line(positions: [(F64, F64)]) -> List<Point> { positions.map(((x, y)) => point(x, y, 2.0)) }

pub fn straight(length: F64) -> List<Point> { line([(0.0, 0.0), (length, 0.0)]) }

pub fn square() -> List<Point> { line([(0.0, 0.0), (10.0, 0.0), (10.0, 10.0), (0.0, 10.0)]) }

// Runs along the x axis to the origin, and then turns left if `turn` is 1, or right if it's -1.
pub fn right_angle(turn: F64) -> List<Point> {
  line([(-10.0, 0.0), (0.0, 0.0), (0.0, 10.0 * turn)])
}

pub fn distance(a: Point, b: Point) -> F64 { (a.x - b.x).hypot(a.y - b.y) }

pub fn ever_moves(points: [Point]) -> Bool {
  points.any(at => (at.x, at.y) != (points[0].x, points[0].y))
}

// The quoted counts, once they're seen to be those of the mesh.
pub fn counts(ribbon: Ribbon) -> (Int, Int) {
  mesh = ribbon.mesh()
  expect (mesh.vertices.size, mesh.triangles.size) == (ribbon.vertex_count, ribbon.triangle_count)
  (ribbon.vertex_count, ribbon.triangle_count)
}

pub fn capped(cap: Cap) -> Style { Style { start_cap: cap, end_cap: cap } }

pub const closed = Style { is_closed: true }
pub const round_ring = Style { is_closed: true, start_cap: :round, end_cap: :round }

pub fn is_same(a: Ribbon, b: Ribbon) -> Bool {
  a.mesh().vertices == b.mesh().vertices and a.mesh().triangles == b.mesh().triangles
}

// A limit of just the line's vertices changes nothing, and one fewer is refused.
pub fn expect_exact_limit(points: [Point], pattern: Pattern, style: Style) {
  free = Ribbon.dashed(points, pattern, style)
  (enough, short) = (free.vertex_count, free.vertex_count - 1)
  expect is_same(Ribbon.dashed(points, pattern, Style { ..style, vertex_limit: enough }), free)
  expect Ribbon.dashed(points, pattern, Style {
    ..style,
    vertex_limit: short,
  }) fails :too_many_vertices
}

// The stretches of the center line that are drawn: each one's segment, and its two ends' `along`.
// Only the ends of a body are exactly on the center line, so long as no width is 0.
pub fn parts(ribbon: Ribbon) -> List<(Int, F64, F64)> {
  centers = ribbon.mesh().vertices.filter(vertex => vertex.across == 0.0)
  centers.chunks(2).map(ends => (Int(ends[0].segment), ends[0].along, ends[1].along))
}

// Where a vertex is in its own segment's frame: ahead of its first point, and to its left.
pub fn offset_in_segment(points: [Point], vertex: Vertex) -> (F64, F64) {
  (from, to) = (points[vertex.segment], points[vertex.segment + 1])
  (dx, dy) = ((to.x - from.x) / distance(from, to), (to.y - from.y) / distance(from, to))
  (x, y) = (vertex.x - from.x, vertex.y - from.y)
  (x * dx + y * dy, y * dx - x * dy)
}

// This is positive if a, b and (x, y) run counterclockwise.
pub fn signed_area(a: Vertex, b: Vertex, x: F64, y: F64) -> F64 {
  ((b.x - a.x) * (y - a.y) - (b.y - a.y) * (x - a.x)) / 2.0
}

pub fn vertices_of(mesh: Mesh, triangle: Triangle) -> (Vertex, Vertex, Vertex) {
  (mesh.vertices[triangle.a], mesh.vertices[triangle.b], mesh.vertices[triangle.c])
}

// An overlap counts twice, and a clockwise triangle counts against the total.
pub fn area(mesh: Mesh) -> F64 {
  var total = 0.0
  for triangle in mesh.triangles {
    (a, b, c) = vertices_of(mesh, triangle)
    total += signed_area(a, b, c.x, c.y)
  }

  total
}

pub fn has_vertex_at(mesh: Mesh, x: F64, y: F64) -> Bool {
  mesh.vertices.any(vertex => vertex.x.is_near(x, 1e-9) and vertex.y.is_near(y, 1e-9))
}

// Counts the triangles that have (x, y) strictly inside.
pub fn layers_at(mesh: Mesh, x: F64, y: F64) -> Int {
  mesh.triangles.count(triangle => {
    (a, b, c) = vertices_of(mesh, triangle)
    signed_area(a, b, x, y) > 0.0
      and signed_area(b, c, x, y) > 0.0
      and signed_area(c, a, x, y) > 0.0
  })
}

pub fn has_clockwise_triangle(mesh: Mesh) -> Bool {
  mesh.triangles.any(triangle => {
    (a, b, c) = vertices_of(mesh, triangle)
    signed_area(a, b, c.x, c.y) < -1e-9
  })
}

// The edges that no other triangle shares, bit for bit.
pub fn outline(mesh: Mesh) -> List<(Vertex, Vertex)> {
  var edges = List<(Vertex, Vertex)>()
  for triangle in mesh.triangles {
    (a, b, c) = vertices_of(mesh, triangle)
    edges.extend([(a, b), (b, c), (c, a)])
  }

  edges.filter(((a, b)) => not edges.any(((c, d)) => (a.x, a.y, b.x, b.y) == (d.x, d.y, c.x, c.y)))
}

// The least and the greatest of one number, over a mesh's vertices.
pub fn extent(mesh: Mesh, number_of: fn(Vertex) -> F64) -> (F64?, F64?) {
  numbers = mesh.vertices.map(number_of)
  (numbers.min(), numbers.max())
}
