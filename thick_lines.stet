// Turns a polyline with a width at each point into triangles.
//
// `Ribbon.new` decides a line's shape, and `Ribbon.mesh` or `Mesh.add` builds it. `Ribbon.dashed`
// is in dashes.stet, `Pattern` in patterns.stet, and the `Mesh` type in meshes.stet.
//
// Left, right and counterclockwise are as seen with the y axis pointing up.

pub module

must only panic explicitly

// From a caller's points to a ribbon.
part checks, repeats, segments, corners, caps, counts

// From a pattern to the parts of its dashes.
part dashes, patterns, landings, runs, parts

// From a ribbon to a mesh.
part building, fractions, meshes

// These have only what the claims need, and none of them is compiled.
part solid_proofs, layout_proofs, corner_proofs, fraction_proofs, rounding_proofs

import math { ExactSum, pi }
import vectors { Vec2, vec2 }

// The largest coordinate, width or miter limit. Within it, a mesh is finite even as the 32-bit
// floats that a GPU takes.
pub const max_magnitude = 1e19

// A mesh can't have more vertices than a u32 can number.
pub const max_vertices = 1 << 32

// A point on the center line, and the full width of the line there.
pub data Point { x: F64, y: F64, width: F64 }

// The shape of the outside of a corner.
pub type Join = miter | bevel | round

// The shape of an end. A butt stops at the point, and the others go half a width past it.
pub type Cap = butt | square | round

// A vertex's `along` or `across` is either in the units of the points, or a fraction.
pub type Measure = distance | fraction

pub data Style {
  join: Join = :miter,
  start_cap: Cap = :butt,
  end_cap: Cap = :butt,
  // How far a miter's tip may be from its point, in half widths, as in SVG. A corner that would
  // exceed it is beveled.
  miter_limit: F64 = 4.0,
  // The number of triangles in half a circle, which is at least 2.
  round_steps: u16 = 16,
  // A closed line runs on to its first point, and has a corner there in place of its caps.
  is_closed: Bool = false,
  // As a fraction, this runs from 0 at the start of the whole line to 1 at its end.
  along: Measure = :distance,
  // As a fraction, this runs from 1 on the left edge to -1 on the right, whatever the width.
  across: Measure = :distance,
  // A line with more vertices than this is refused, before any of its dashes is made. A number
  // above `max_vertices` acts as that.
  vertex_limit: Int = max_vertices,
}

// The number in a case is the index of the first point that's at fault.
pub type Problem =
  | bad_position(Size)
  | bad_width(Size)
  | bad_miter_limit
  | bad_round_steps
  | too_many_vertices

Problem is Shown {
  fn text(self) -> Text {
    match self {
      :bad_position(index) => "point {index} needs coordinates from -1e19 to 1e19"
      :bad_width(index) => "point {index} needs a width from 0 to 1e19"
      :bad_miter_limit => "the miter limit has to be from 1 to 1e19"
      :bad_round_steps => "half a circle needs at least 2 steps"
      :too_many_vertices =>
        "there are too many vertices for the style's vertex_limit, or for a mesh"
    }
  }
}

// A line whose shape has been decided, so that the size of its mesh is known before it's built.
pub type Ribbon {
  style: Style,
  // The stretches that are drawn, in order. On a dashed line they're the parts of its dashes, so an
  // index here needn't be the caller's number for a segment. Each section holds that.
  segments: List<Segment>,
  // Corner i joins segment i to the next, and the last joins it to the first. Where there's none,
  // the one has an end cap and the other a start cap.
  corners: List<Corner?>,
  length: F64,  // The whole center line's, with any gaps.
  pub readonly vertex_count: Size,
  pub readonly triangle_count: Size,
}
  claim @style.is_valid()
  claim are_corners_of(@corners, @segments, @style)
  claim are_within(@segments, @length)
  claim @vertex_count <= @style.most_vertices()
  claim @has_true_counts()

// Checks a line, and decides each of its corners.
pub fn Ribbon.new(points: [Point], style: Style = Style {}) -> Ribbon fails Problem {
  // Bad input is always refused, for the first thing that's wrong. A line with room never is.
  spec is_valid = style.is_valid() and every point in points { point.is_valid() }
  claim if not is_valid { fails }
  claim if fails problem { problem.is_first_in(points, style) }
  claim if is_valid and style.has_room_for(points) { succeeds }
  claim if succeeds {
    identical(result.style, style) and result.is_solid_line_of(points)
  }

  style.check()
  check_points(points)
  var segments = center_line(points, style.is_closed)
  is_ring = style.is_closed and not segments.is_empty()
  if segments.is_empty()
      and style.has_cap()
      and points.max_by(point => point.width) is some(widest) {
    segments.push(widest.empty_segment())
  }

  corners = List<Corner?>.filled_by(segments.size, i => {
    if is_ring or i + 1 < segments.size { corner_after(segments, i, style) } else { none }
  })

  proof solid_line_is_limited(corners, style)
  Ribbon.counted(style, length_of(segments), segments, corners)
}

// Builds the triangles, in a mesh of their own.
pub fn Ribbon.mesh(self) -> Mesh {
  claim result.vertices.size == @vertex_count and result.triangles.size == @triangle_count
  claim identical(result.vertices, @vertices_until(@segments.size))
  claim result.faces() == @faces_until(@segments.size, 0)
  claim every i in 0..@corners.size { @is_corner_drawn(i, result.vertices, result.faces()) } by {
    corner_is_drawn(self, i)
  }

  claim every i in 0..@corners.size { @is_inside_drawn(i, result.vertices) } by {
    inside_is_drawn(self, i)
  }

  claim every i in 0..@segments.size { @has_true_fractions(i, result.vertices) } by {
    fractions_are_true(self, i)
  }

  var mesh = Mesh.new()
  mesh.add_ribbon(self)
  mesh
}

// Adds a ribbon after what the mesh already has, so that many lines can be drawn together. If it
// fails, the mesh is unchanged.
pub fn Mesh.add(edit self, ribbon: Ribbon) fails Problem {
  claim fails == (old @vertices.size + ribbon.vertex_count > max_vertices)
  claim if fails { identical(self, old self) }
  claim if succeeds {
    @has_grown(old self, ribbon.vertex_count, ribbon.triangle_count)
  }

  claim if succeeds and ribbon.mesh() returns alone { @is_made_of(old self, alone) }

  proof faces_move_with_vertices(ribbon, ribbon.segments.size, @vertices.size)

  if @vertices.size + ribbon.vertex_count > max_vertices { fail :too_many_vertices }
  @add_ribbon(ribbon)
}
