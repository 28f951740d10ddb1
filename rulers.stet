// The numbers that a vertex carries for texturing. A shape is worked out in distances, and a
// fraction takes a distance's place only as the vertex is added, so it can't change the shape.

part of thick_lines

type Ruler { across: Measure }

// `side` is the vertex's place from the left edge, at 1, to the right edge, at -1. It can't be
// found by dividing, since a width may be 0.
fn Ruler.measured(self, vertex: Vertex, side: F64) -> Vertex {
  claim if vertex.fits_f32() and side.abs() <= 1.0 { result.fits_f32() }

  Vertex { ..vertex, across: if @across is :fraction { side } else { vertex.across } }
}
