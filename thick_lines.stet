// Turns a polyline with a width at each point into triangles.
//
// Left, right and counterclockwise are as seen with the y axis pointing up.

pub module

must only panic explicitly

part repeats, segments, corners, caps, rulers, meshes
part dashes, patterns, landings, runs, parts
part layout, miters, fractions, rounding

import math { ExactSum, pi }
import vectors { Vec2, vec2 }

// The largest coordinate, width or miter limit. Within it, a mesh is finite even as the 32-bit
// floats that a GPU takes.
pub const max_magnitude = 1e19

// A mesh can't have more vertices than a u32 can number.
pub const max_vertices = 1 << 32

// A point on the center line, and the full width of the line there.
pub data Point { x: F64, y: F64, width: F64 }

// The shape of the outside of a corner.
pub type Join = miter | bevel | round

// The shape of an end. A butt stops at the point, and the others go half a width past it.
pub type Cap = butt | square | round

// A vertex's `along` or `across` is either in the units of the points, or a fraction.
pub type Measure = distance | fraction

pub data Style {
  join: Join = :miter,
  start_cap: Cap = :butt,
  end_cap: Cap = :butt,
  // How far a miter's tip may be from its point, in half widths, as in SVG. A corner that would
  // exceed it is beveled.
  miter_limit: F64 = 4.0,
  // The number of triangles in half a circle, which is at least 2.
  round_steps: u16 = 16,
  // A closed line runs on to its first point, and has a corner there in place of its caps.
  is_closed: Bool = false,
  // As a fraction, this runs from 0 at the start of the whole line to 1 at its end.
  along: Measure = :distance,
  // As a fraction, this runs from 1 on the left edge to -1 on the right, whatever the width.
  across: Measure = :distance,
  // A line with more vertices than this is refused, before any of its dashes is made. A number
  // above `max_vertices` acts as that.
  vertex_limit: Int = max_vertices,
}

// The number in a case is the index of the first point that's at fault.
pub type Problem =
  | bad_position(Size)
  | bad_width(Size)
  | bad_miter_limit
  | bad_round_steps
  | too_many_vertices

Problem is Shown {
  fn text(self) -> Text {
    match self {
      :bad_position(index) => "point {index} needs coordinates from -1e19 to 1e19"
      :bad_width(index) => "point {index} needs a width from 0 to 1e19"
      :bad_miter_limit => "the miter limit has to be from 1 to 1e19"
      :bad_round_steps => "half a circle needs at least 2 steps"
      :too_many_vertices =>
        "there are too many vertices for the style's vertex_limit, or for a mesh"
    }
  }
}

// A line whose shape has been decided, so that the size of its mesh is known before it's built.
pub type Ribbon {
  style: Style,
  segments: List<Segment>,
  // Corner i joins segment i to the next, and the last joins it to the first. Where there's none,
  // the one has an end cap and the other a start cap.
  corners: List<Corner?>,
  length: F64,  // The whole center line's, with any gaps.
  pub readonly vertex_count: Size,
  pub readonly triangle_count: Size,
}
  claim @style.is_valid()
  claim are_corners_of(@corners, @segments, @style)
  claim are_within(@segments, @length)
  claim @vertex_count <= max_vertices and @vertex_count <= @style.vertex_limit
  claim @has_true_counts()

// Checks a line, and decides each of its corners.
pub fn Ribbon.new(points: [Point], style: Style = Style {}) -> Ribbon fails Problem {
  // Bad input is always refused. A good line never is, if there's room for a body and half a circle
  // at each point, and for one more.
  spec is_valid = style.is_valid() and every point in points { point.is_valid() }
  claim if not is_valid { fails }
  spec room = min(style.vertex_limit, 1 << 32)
  claim if is_valid and (points.size + 1) * (Int(style.round_steps) + 6) <= room { succeeds }
  claim if is_valid and points.size <= 65_000 and room == 1 << 32 { succeeds }
  claim if succeeds { identical(result.style, style) }
  claim if fails problem { problem.is_first_in(points, style) }

  // The ribbon follows the points, and is joined everywhere but at the end of an open line. If they
  // never move, it has no corners.
  spec path = path_of(points, style.is_closed)
  spec moves = not moves_before(path.size - 1, path).is_empty()
  claim if succeeds {
    if moves { are_segments_of(result.segments, path) } else { result.segments.size <= 1 }
  }

  claim if succeeds {
    every i, corner in result.corners {
      (corner is not none) == (i + 1 < result.corners.size or (style.is_closed and moves))
    }
  }

  // Its length is where its last segment ends, which is past 0 just if it moves.
  claim if succeeds {
    result.length == length_of(result.segments) and (result.length > 0.0) == moves
  }

  claim if succeeds {
    result.length == length_of(segments_of(points, style.is_closed))
  }

  style.check()
  var segments = checked_segments(points, style)
  is_ring = style.is_closed and not segments.is_empty()
  if segments.is_empty()
      and style.has_cap()
      and points.max_by(point => point.width) is some(widest) {
    segments.push(widest.empty_segment())
  }

  corners = List<Corner?>.filled_by(segments.size, i => {
    if is_ring or i + 1 < segments.size { corner_after(segments, i, style) } else { none }
  })

  proof solid_line_is_limited(corners, style)
  Ribbon.counted(style, length_of(segments), segments, corners)
}

fn Style.check(self) fails Problem {
  if not @has_valid_miter_limit() { fail :bad_miter_limit }
  if @round_steps < 2 { fail :bad_round_steps }
}

fn Style.allows(self, vertex_count: Int) -> Bool {
  vertex_count <= @vertex_limit and vertex_count <= max_vertices
}

fn checked_segments(points: [Point], style: Style) -> List<Segment> fails Problem {
  proved require style.is_valid()
  claim succeeds == every point in points { point.is_valid() }
  claim if fails problem { problem.is_first_in(points, style) }
  claim if succeeds {
    identical(result, segments_of(points, style.is_closed)) and has_true_length(result)
  }

  claim if succeeds {
    result.size <= points.size and are_segments_of(result, path_of(points, style.is_closed))
  }

  for index, point in points {
    if not point.has_valid_position() { fail :bad_position(index) }
    if not point.has_valid_width() { fail :bad_width(index) }
  }

  segments_of(points, style.is_closed)
}

fn segments_of(points: [Point], is_closed: Bool) -> List<Segment> {
  proved require every point in points { point.is_valid() }

  if is_closed { return segments_between(ring_path(points)) }
  if may_nearly_repeat(points) { return segments_between(open_path(points)) }
  segments_between(points)
}

fn Ribbon.counted(
  style: Style,
  length: F64,
  take segments: List<Segment>,
  take corners: List<Corner?>,
) -> Ribbon fails Problem {
  proved require style.is_valid() and are_corners_of(corners, segments, style)
  proved require are_within(segments, length)
  claim fails == (vertices_for(corners, style) > min(style.vertex_limit, max_vertices))
  claim if fails problem { problem is :too_many_vertices }
  claim if succeeds {
    identical(result.style, style)
      and identical(result.length, length)
      and identical(result.segments, segments)
      and identical(result.corners, corners)
  }

  // Refusing this early also keeps the sums below from overflowing.
  if segments.size > max_vertices { fail :too_many_vertices }
  var vertex_count = 0, triangle_count = 0
  for i, corner in corners {
    // A body and two caps add less than 2^18 to either count.
    invariant vertex_count == vertices_for(corners[..i], style)
      and 0 <= vertex_count <= i * (1 << 18)
    invariant triangle_count == triangles_for(corners[..i], style)
      and 0 <= triangle_count <= i * (1 << 18)

    vertex_count += style.segment_vertices(corner)
    triangle_count += style.segment_triangles(corner)
  }

  if not style.allows(vertex_count) { fail :too_many_vertices }
  Ribbon { style, segments, corners, length, vertex_count, triangle_count }
}

// Counts a segment's body, and what comes between it and the next: a joint, or else two caps.
fn Style.segment_vertices(self, corner: Corner?) -> Int {
  body_vertices + match corner {
    some(joined) => Int(joined.joint.steps())
    none => @cap_vertices(:start) + @cap_vertices(:finish)
  }
}

fn Style.segment_triangles(self, corner: Corner?) -> Int {
  body_triangles + match corner {
    some(joined) => Int(joined.joint.steps())
    none => @cap_triangles(:start) + @cap_triangles(:finish)
  }
}

// Builds the triangles, in a mesh of their own.
pub fn Ribbon.mesh(self) -> Mesh {
  claim result.vertices.size == @vertex_count and result.triangles.size == @triangle_count
  claim identical(result.vertices, @vertices_until(@segments.size))
  claim result.faces() == @faces_until(@segments.size, 0)
  claim every i in 0..@corners.size { @is_corner_drawn(i, result.vertices, result.faces()) } by {
    corner_is_drawn(self, i)
  }

  claim every i in 0..@corners.size { @is_inside_drawn(i, result.vertices) } by {
    inside_is_drawn(self, i)
  }

  claim every i in 0..@segments.size { @has_true_fractions(i, result.vertices) } by {
    fractions_are_true(self, i)
  }

  var mesh = Mesh.new()
  mesh.add_ribbon(self)
  mesh
}

// Adds a ribbon after what the mesh already has, so that many lines can be drawn together. If it
// fails, the mesh is unchanged.
pub fn Mesh.add(edit self, ribbon: Ribbon) fails Problem {
  claim fails == (old @vertices.size + ribbon.vertex_count > max_vertices)
  claim if fails { identical(self, old self) }
  claim if succeeds {
    @has_grown(old self, ribbon.vertex_count, ribbon.triangle_count)
  }

  claim if succeeds and ribbon.mesh() returns alone { @is_made_of(old self, alone) }

  proof faces_move_with_vertices(ribbon, ribbon.segments.size, @vertices.size)

  if @vertices.size + ribbon.vertex_count > max_vertices { fail :too_many_vertices }
  @add_ribbon(ribbon)
}

fn Mesh.add_ribbon(edit self, ribbon: Ribbon) {
  proved require @has_room(ribbon.vertex_count)
  claim @has_grown(old self, ribbon.vertex_count, ribbon.triangle_count)
  spec first = old @vertices.size
  spec count = ribbon.segments.size
  claim @has_added(old self, ribbon.vertices_until(count), ribbon.faces_until(count, first))

  @reserve(ribbon.vertex_count, ribbon.triangle_count)

  // A constant ruler gives a plain line its own copy of the loop, with no test at each vertex.
  if ribbon.style.along is :distance and ribbon.style.across is :distance {
    @add_segments(ribbon, Ruler { along: :distance, across: :distance, length: ribbon.length })
  } else {
    @add_segments(ribbon, ribbon.ruler())
  }
}

inline fn Mesh.add_segments(edit self, ribbon: Ribbon, ruler: Ruler) {
  proved require @has_room(ribbon.vertex_count) and identical(ruler, ribbon.ruler())
  claim @has_grown(old self, ribbon.vertex_count, ribbon.triangle_count)
  spec first = old @vertices.size
  spec count = ribbon.segments.size
  claim @has_added(old self, ribbon.vertices_until(count), ribbon.faces_until(count, first))

  for i, segment in ribbon.segments {
    invariant @has_grown(old self, ribbon.vertices_before(i), ribbon.triangles_before(i))
    invariant @has_added(old self, ribbon.vertices_until(i), ribbon.faces_until(i, first))

    // There's room for all that this segment adds. The proof is slow without this.
    prove ribbon.vertices_before(i + 1) <= ribbon.vertex_count

    (start, end) = @add_body(ribbon.start_row(i), ribbon.end_row(i), ruler)
    if ribbon.corner_before(i) is none {
      @add_cap(:start, segment.start, start, ribbon.style, ruler)
    }

    if ribbon.corners[i] is some(corner) {
      @add_joint(
        corner,
        segment.end,
        ribbon.segments[index_after(i, ribbon.segments.size)].start,
        end,
        ruler,
      )
    } else {
      @add_cap(:finish, segment.end, end, ribbon.style, ruler)
    }
  }
}

fn Ribbon.ruler(self) -> Ruler {
  Ruler { along: @style.along, across: @style.across, length: @length }
}

fn Ribbon.corner_before(self, i: Size) -> Corner? {
  require i < @segments.size

  @corners[index_before(i, @segments.size)]
}

fn Ribbon.start_row(self, i: Size) -> Row<Vertex> {
  require i < @segments.size

  start = @segments[i].start
  corner = @corner_before(i) else return start.square_row()
  corner.row_after(@segments[index_before(i, @segments.size)].end, start)
}

fn Ribbon.end_row(self, i: Size) -> Row<Vertex> {
  require i < @segments.size

  end = @segments[i].end
  if @corners[i] is some(corner) { corner.row_before(end) } else { end.square_row() }
}

// Any comparison with NaN is false, so these refuse it too.
fn Point.has_valid_position(self) -> Bool {
  @x.abs() <= max_magnitude and @y.abs() <= max_magnitude
}

fn Point.has_valid_width(self) -> Bool { 0.0 <= @width <= max_magnitude }

fn Style.has_valid_miter_limit(self) -> Bool { 1.0 <= @miter_limit <= max_magnitude }

spec fn Point.is_in_range(self) -> Bool { -1e19 <= @x <= 1e19 and -1e19 <= @y <= 1e19 }

spec fn Point.is_valid(self) -> Bool { @is_in_range() and 0.0 <= @width <= 1e19 }

spec fn Style.is_valid(self) -> Bool { 1.0 <= @miter_limit <= 1e19 and @round_steps >= 2 }

// What the problem names is wrong, and nothing before it is.
spec fn Problem.is_first_in(self, points: [Point], style: Style) -> Bool {
  match self {
    :bad_miter_limit => not (1.0 <= style.miter_limit <= 1e19)
    :bad_round_steps => 1.0 <= style.miter_limit <= 1e19 and style.round_steps < 2
    :bad_position(i) => is_first_bad_point(points, style, i) and not points[i].is_in_range()
    :bad_width(i) => is_first_bad_point(points, style, i) and points[i].is_in_range()
    :too_many_vertices => style.is_valid() and every point in points { point.is_valid() }
  }
}

spec fn is_first_bad_point(points: [Point], style: Style, index: Int) -> Bool {
  style.is_valid() and points.find_where(point => not point.is_valid()) == index
}

spec fn Ribbon.has_true_counts(self) -> Bool {
  @vertex_count == vertices_for(@corners, @style)
    and @triangle_count == triangles_for(@corners, @style)
}

spec fn vertices_for(corners: [Corner?], style: Style) -> Int {
  corners.sum(corner => style.segment_vertices(corner))
}

spec fn triangles_for(corners: [Corner?], style: Style) -> Int {
  corners.sum(corner => style.segment_triangles(corner))
}

// A joint is at most half a circle, and only the last segment can have two caps in place of one.
proof fn solid_line_is_limited(corners: [Corner?], style: Style) {
  require style.is_valid()
  require every i, corner in corners {
    if corner is some(joined) {
      joined.joint.steps() <= style.round_steps
    } else {
      i + 1 == corners.size
    }
  }

  decreases corners.size

  spec most = Int(style.round_steps) + body_vertices
  spec is_open = not corners.is_empty() and corners[corners.size - 1] is none
  claim vertices_for(corners, style) <= corners.size * most + if is_open { most } else { 0 }

  if not corners.is_empty() { solid_line_is_limited(corners[..corners.size - 1], style) }
}

// What the first `done` segments add to a mesh, with their joints and caps. A start cap is counted
// with the segment before it, but built with its own.
spec fn Ribbon.vertices_before(self, done: Int) -> Int {
  if done >= @segments.size { return @vertex_count }
  if done <= 0 { return 0 }
  @head_vertices(0) + vertices_for(@corners[..done], @style) - @head_vertices(done)
}

spec fn Ribbon.triangles_before(self, done: Int) -> Int {
  if done >= @segments.size { return @triangle_count }
  if done <= 0 { return 0 }
  @head_triangles(0) + triangles_for(@corners[..done], @style) - @head_triangles(done)
}

// The size of segment i's start cap, if it has one.
spec fn Ribbon.head_vertices(self, i: Int) -> Int {
  require 0 <= i < @segments.size

  if @corner_before(i) is none { @style.cap_vertices(:start) } else { 0 }
}

spec fn Ribbon.head_triangles(self, i: Int) -> Int {
  require 0 <= i < @segments.size

  if @corner_before(i) is none { @style.cap_triangles(:start) } else { 0 }
}

spec fn Ribbon.next(self, i: Int) -> Int {
  if i + 1 == @segments.size { 0 } else { i + 1 }
}
