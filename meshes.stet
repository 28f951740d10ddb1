// The triangles that a ribbon becomes.

part of thick_lines

// A style may ask for `along`, `across` or both as fractions.
pub data Vertex {
  x: F64,
  y: F64,
  segment: Size,  // Segment i runs from point i to point i + 1, or to point 0 if it closes a ring.
  along: F64,     // The distance along the center line from its first point.
  across: F64,    // The distance from the center line, which is positive on the left.
}

// Three indexes into a mesh's vertices, in counterclockwise order.
pub data Triangle { a: u32, b: u32, c: u32 }

// The triangles of any number of ribbons.
pub type Mesh { pub readonly vertices: List<Vertex>, pub readonly triangles: List<Triangle> }
  claim @vertices.size <= max_vertices
  claim every vertex in @vertices { vertex.fits_f32() }
  claim every triangle in @triangles {
    max(triangle.a, max(triangle.b, triangle.c)) < @vertices.size
  }

pub fn Mesh.new() -> Mesh { Mesh { vertices: [], triangles: [] } }

// Makes room for this many more vertices and triangles.
pub fn Mesh.reserve(edit self, vertex_count: Size, triangle_count: Size) {
  claim identical(self, old self)

  @vertices.reserve(vertex_count)
  @triangles.reserve(triangle_count)
}

// Empties the mesh, and keeps its memory for the next frame.
pub fn Mesh.clear(edit self) {
  claim @vertices.is_empty() and @triangles.is_empty()

  @triangles.clear()
  @vertices.clear()
}

// Returns the new vertex's index.
fn Mesh.add_vertex(edit self, vertex: Vertex) -> u32 {
  proved require @has_room(1) and vertex.fits_f32()
  claim result == old @vertices.size and @has_grown(old self, 1, 0)
  claim @has_added(old self, [vertex], [])

  index = u32(@vertices.size)
  @vertices.push(vertex)
  index
}

fn Mesh.add_triangle(edit self, a: u32, b: u32, c: u32) {
  proved require a < @vertices.size and b < @vertices.size and c < @vertices.size
  claim @has_grown(old self, 0, 1)
  claim @has_added(old self, [], [face(a, b, c)])

  @triangles.push(Triangle { a, b, c })
}

// The largest F32 is about 3.4e38. This is false for an infinity or a NaN.
pub spec fn Vertex.fits_f32(self) -> Bool {
  @x.abs() <= 3e38 and @y.abs() <= 3e38 and @along.abs() <= 3e38 and @across.abs() <= 3e38
}

spec fn row_fits_f32(row: Row<Vertex>) -> Bool {
  row.left.fits_f32() and row.center.fits_f32() and row.right.fits_f32()
}

spec fn Mesh.has_room(self, vertex_count: Int) -> Bool {
  @vertices.size + vertex_count <= max_vertices
}

spec fn Mesh.has_row(self, row: Row<u32>) -> Bool {
  row.left < @vertices.size and row.center < @vertices.size and row.right < @vertices.size
}

pub spec fn Mesh.has_grown(self, before: Mesh, vertex_count: Int, triangle_count: Int) -> Bool {
  @vertices.size == before.vertices.size + vertex_count
    and @triangles.size == before.triangles.size + triangle_count
}

// The mesh has all of `first` unchanged, and then all of `second`, whose triangles are renumbered
// to keep their own vertices.
pub spec fn Mesh.is_made_of(self, first: Mesh, second: Mesh) -> Bool {
  shift = first.vertices.size
  identical(@vertices, first.vertices + second.vertices)
    and @triangles.size == first.triangles.size + second.triangles.size
    and every i, triangle in first.triangles { @triangles[i] == triangle }
    and every i, triangle in second.triangles {
      moved = @triangles[first.triangles.size + i]
      moved.a == triangle.a + shift
        and moved.b == triangle.b + shift
        and moved.c == triangle.c + shift
    }
}
