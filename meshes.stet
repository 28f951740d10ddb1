// The triangles that a ribbon becomes.

part of thick_lines

pub data Vertex {
  x: F64,
  y: F64,
  segment: Size,  // Segment i runs from point i to point i + 1.
  along: F64,     // The distance along the center line from its first point.
  across: F64,    // The distance from the center line, which is positive on the left.
}

// Three indexes into a mesh's vertices, in counterclockwise order.
pub data Triangle { a: u32, b: u32, c: u32 }

pub type Mesh { pub readonly vertices: List<Vertex>, pub readonly triangles: List<Triangle> }

pub fn Mesh.new() -> Mesh { Mesh { vertices: [], triangles: [] } }

// Makes room for this many more vertices and triangles.
pub fn Mesh.reserve(edit self, vertex_count: Size, triangle_count: Size) {
  @vertices.reserve(vertex_count)
  @triangles.reserve(triangle_count)
}

// Empties the mesh, and keeps its memory for the next frame.
pub fn Mesh.clear(edit self) {
  @triangles.clear()
  @vertices.clear()
}

// Returns the new vertex's index.
fn Mesh.add_vertex(edit self, vertex: Vertex) -> u32 {
  index = u32(@vertices.size)
  @vertices.push(vertex)
  index
}

fn Mesh.add_triangle(edit self, a: u32, b: u32, c: u32) { @triangles.push(Triangle { a, b, c }) }
