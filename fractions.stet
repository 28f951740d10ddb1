// The numbers that a vertex carries for texturing. A shape is worked out in distances, and a
// fraction takes a distance's place only as the vertex is added, so it can't change the shape.

part of thick_lines

// A little under the largest F32.
const max_fraction = 3e38

type Ruler { along: Measure, across: Measure, length: F64 }

// `side` is the vertex's place from the left edge, at 1, to the right edge, at -1. It can't be
// found by dividing, since a width may be 0.
fn Ruler.measured(self, vertex: Vertex, side: F64) -> Vertex {
  claim if vertex.fits_f32() and side.abs() <= 1.0 { result.fits_f32() }

  Vertex {
    ..vertex,
    along: if @along is :fraction { fraction_of(vertex.along, @length) } else { vertex.along },
    across: if @across is :fraction { side } else { vertex.across },
  }
}

// A mesh has to be finite even if its line has no length, or is tiny beside its caps. Multiplying
// by a reciprocal wouldn't always give exactly 1 at the end.
fn fraction_of(along: F64, length: F64) -> F64 {
  claim if length == 0.0 { result == 0.0 }
  claim if length > 0.0 and (along / length).abs() <= 3e38 { result == along / length }

  if length > 0.0 { (along / length).clamp(-max_fraction, max_fraction) } else { 0.0 }
}
