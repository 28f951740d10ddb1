// What happens where two segments meet.

part of thick_lines

// What fills the gap on the outside of a corner. A miter holds its reach, which is how far it
// extends each segment's outer edge.
type Joint = straight | miter(F64) | bevel | round(Arc)

// An angle in radians, and the number of triangles that it's divided into.
type Arc { angle: F64, steps: u16 } where steps >= 1

// `trim` is how far both inner edges are cut back, to the place where they cross. Without it, the
// segments overlap on the inside.
type Corner { outside: Side, joint: Joint, trim: F64? = none }
  claim if @joint is :miter(reach) { 0.0 <= reach <= max_reach }
  claim if @trim is some(trim) { 0.0 <= trim <= max_reach }

// Segments are numbered around a circle, so that the first follows the last.
fn index_after(i: Size, count: Size) -> Size {
  require i < count

  if i + 1 < count { i + 1 } else { 0 }
}

fn index_before(i: Size, count: Size) -> Size {
  require i < count

  if i > 0 { i - 1 } else { count - 1 }
}

fn corner_after(segments: [Segment], i: Size, style: Style) -> Corner {
  proved require i < segments.size and style.is_valid()

  corner_between(segments[i], segments[index_after(i, segments.size)], style)
}

// Which segment follows segment i, as every claim states it. It doesn't call `index_after`, since
// it's what checks that.
spec fn next_in(segments: [Segment], i: Int) -> Int {
  if i + 1 == segments.size { 0 } else { i + 1 }
}

spec fn Ribbon.next(self, i: Int) -> Int { next_in(@segments, i) }

spec fn are_corners_of(corners: [Corner?], segments: [Segment], style: Style) -> Bool {
  corners.size == segments.size and every i in 0..corners.size {
    next = next_in(segments, i)
    if corners[i] is some(corner) { corner.suits(segments[i], segments[next], style) } else { true }
  }
}

spec fn Corner.suits(self, incoming: Segment, outgoing: Segment, style: Style) -> Bool {
  @follows_style(incoming.end, outgoing.start, style)
    and @outside == outside_of(incoming.end, outgoing.start)
    and @has_room_in(incoming, outgoing)
    and @has_no_spike(incoming.end.radius, style.miter_limit)
}

fn corner_between(incoming: Segment, outgoing: Segment, style: Style) -> Corner {
  proved require style.is_valid()
  claim result.follows_style(incoming.end, outgoing.start, style)
  claim result.outside == outside_of(incoming.end, outgoing.start)
  claim result.has_room_in(incoming, outgoing)
  claim result.has_no_spike(incoming.end.radius, style.miter_limit)
  claim result.joint.steps() <= style.round_steps

  (before, after) = (incoming.end, outgoing.start)

  // A complete reversal turns neither way, and is taken as a left turn.
  turns_left = is_reversal(before, after) or before.direction.cross(after.direction) >= 0.0
  outside: Side = if turns_left { :right } else { :left }
  if before.direction == after.direction { return Corner { outside, joint: :straight } }

  slant = slant_between(before, after)
  if slant is some(ratio) {
    proof limit_tests_agree(ratio, before.direction.dot(after.direction), style.miter_limit)
    proof tip_is_limited(ratio, before.radius, style.miter_limit)
  }

  joint: Joint = match style.join {
    :miter if slant is some(ratio) and is_within_limit(ratio, style.miter_limit) =>
      :miter(ratio * before.radius)
    :miter | :bevel => :bevel
    :round => :round(arc_between(before, after, style.round_steps))
  }

  // A trim may use half of a segment, which leaves the other half for its other end.
  room = min(incoming.length, outgoing.length) / 2.0
  if slant is some(ratio) and ratio * before.radius <= room {
    Corner { outside, joint, trim: ratio * before.radius }
  } else {
    Corner { outside, joint }
  }
}

// Even if three points are exactly in line, rounding can leave a sine of up to 7e-16 between their
// directions. Its sign and its size then say nothing about the line.
fn is_reversal(before: Section, after: Section) -> Bool {
  before.direction.dot(after.direction) < 0.0
    and before.direction.cross(after.direction).abs() < 1e-15
}

// Within rounding of the miter limit, either joint will do.
spec fn Corner.follows_style(self, before: Section, after: Section, style: Style) -> Bool {
  if before.direction == after.direction { return @joint is :straight }
  if style.join is :round { return @joint is :round(_) }
  if style.join is :bevel or before.radius != after.radius { return @joint is :bevel }
  match @joint {
    :miter(_) => not exceeds_limit(before, after, style.miter_limit)
    :bevel => not is_under_limit(before, after, style.miter_limit)
    :straight | :round(_) => false
  }
}

// A miter's tip is no further from its point than the limit times the radius, apart from rounding.
spec fn Corner.has_no_spike(self, radius: F64, miter_limit: F64) -> Bool {
  if @joint is :miter(reach) { is_short(reach, radius, miter_limit * radius) } else { true }
}

spec fn Corner.has_room_in(self, incoming: Segment, outgoing: Segment) -> Bool {
  if @trim is some(trim) {
    trim <= incoming.length / 2.0 and trim <= outgoing.length / 2.0
  } else {
    true
  }
}

// How far past a corner its outer edges meet, in radii, which is the tangent of half of the turn.
// The inner edges meet as far before it. Returns none if the width jumps, or if the line doubles
// back.
fn slant_between(before: Section, after: Section) -> F64? {
  spec turn_cosine = before.direction.dot(after.direction)
  claim turn_cosine.abs() <= 1.001
  claim match result {
    some(slant) => 0.0 <= slant <= 4e19 and is_slant_of(slant, turn_cosine)
    none => before.radius != after.radius or 1.0 + turn_cosine <= 5e-14
  }

  claim if before.radius != after.radius or doubles_back(before, after) { result is none }

  proof turn_is_on_circle(before.direction, after.direction)

  if before.radius != after.radius or is_reversal(before, after) { return none }
  cosine = before.direction.dot(after.direction)
  sine = before.direction.cross(after.direction).abs()

  proof slant_formulas_hold(cosine, sine)

  // The two formulas are equal, and each is used where its sum doesn't cancel.
  if cosine >= 0.0 { sine / (1.0 + cosine) } else { (1.0 - cosine) / sine }
}

// A miter's tip is one radius across from its point, and `slant` radii ahead.
fn is_within_limit(slant: F64, miter_limit: F64) -> Bool {
  1.0 + slant * slant <= miter_limit * miter_limit
}

// Uses the fewest steps that are no coarser than those of half a circle.
fn arc_between(before: Section, after: Section, round_steps: u16) -> Arc {
  claim result.steps <= max(round_steps, 1)

  sine = before.direction.cross(after.direction).abs()
  angle = sine.atan2(before.direction.dot(after.direction))

  // The allowance keeps rounding from adding a step to a turn that's a whole number of them.
  steps = (angle / pi * F64(round_steps) - 1e-9).ceil().to_int(0, round_steps)
    else panic("a turn is at most half a circle")

  // Even a turn that rounds to nothing needs a triangle, to close its crack.
  Arc { angle, steps: u16(max(steps, 1)) }
}

// Returns the point after this many steps around a circle of radius 1 that starts at (1, 0).
fn Arc.point(self, step: Int) -> Vec2<F64> {
  claim result.x.abs() <= 1.0 and result.y.abs() <= 1.0

  angle = @angle * F64(step) / F64(@steps)
  (x, y) = (angle.cos(), angle.sin())

  // The prover can't follow trigonometry, so this is checked on every call.
  if not (x.abs() <= 1.0 and y.abs() <= 1.0) { panic("a sine or a cosine is from -1 to 1") }
  vec2(x, y)
}

// How far past the corner the edges on one side meet. If they don't, each of them ends square.
fn Corner.reach(self, side: Side) -> F64? {
  if side != @outside { return @trim.map(trim => -trim) }
  if @joint is :miter(reach) { reach } else { none }
}

// The row that ends the segment before a corner.
fn Corner.row_before(self, before: Section) -> Row<Vertex> {
  claim row_fits_f32(result)

  before.row(side => before.edge_vertex(side, @reach(side) else 0.0))
}

// The row that starts the segment after a corner. Where two edges meet, it takes the position from
// the segment before, since rounding it in two ways could leave a crack.
fn Corner.row_after(self, before: Section, after: Section) -> Row<Vertex> {
  claim row_fits_f32(result)

  after.row(side => {
    reach = @reach(side) else return after.edge_vertex(side, 0.0)
    meeting = before.edge_vertex(side, reach)
    Vertex { ..meeting, segment: after.segment, along: after.along - reach }
  })
}

// The number of triangles that a joint adds, which is also its number of vertices.
fn Joint.steps(self) -> u16 {
  match self {
    :straight | :miter(_) => 0
    :bevel => 1
    :round(arc) => arc.steps
  }
}

// Fills the outside of a corner with a fan around its center. `end` is the row that ends the
// segment before it, which the fan belongs to.
fn Mesh.add_joint(
  edit self,
  corner: Corner,
  before: Section,
  after: Section,
  end: Row<u32>,
  ruler: Ruler,
) {
  proved require @has_room(corner.joint.steps()) and @has_row(end)
  proved require is_row_around(end, end.center)
  claim @has_grown(old self, corner.joint.steps(), corner.joint.steps())
  spec first = old @vertices.size
  spec rim = corner.rim(before, after, ruler)
  claim @has_added(old self, rim, corner.faces(end.center, first))

  if corner.joint.steps() == 0 { return }
  side = corner.outside
  var from = end.on(side)
  if corner.joint is :round(arc) {
    for step in 1..Int(arc.steps) {
      invariant @has_grown(old self, step - 1, step - 1)
      invariant from == if step == 1 { end.on(side) } else { first + step - 2 }
      invariant @has_added(
        old self,
        rim[..step - 1],
        fan(side, end.center, end.on(side), first, step - 1),
      )

      to = @add_vertex(ruler.measured(rim_vertex(before, after, side, arc, step), side.sign))
      @add_fan_triangle(side, end.center, from, to)
      from = to
    }
  }

  last = Vertex { ..after.edge_vertex(side, 0.0), segment: before.segment, along: before.along }
  @add_fan_triangle(side, end.center, from, @add_vertex(ruler.measured(last, side.sign)))
}

// The nearest place on the center line is the corner itself, so distances are measured from there.
// If the width jumps, the rim spirals from one radius to the other.
fn rim_vertex(before: Section, after: Section, side: Side, arc: Arc, step: Int) -> Vertex {
  proved require 0 < step < arc.steps
  claim result.fits_f32()

  share = F64(step) / F64(arc.steps)
  radius = before.radius + (after.radius - before.radius) * share
  prove radius.abs() <= 1.1e19
  offset = arc.point(step) * radius
  on_rim = before.vertex(offset.y, side.sign * offset.x)
  Vertex { ..on_rim, along: before.along, across: side.sign * radius }
}

// A fan that starts on the right sweeps counterclockwise, and one on the left sweeps clockwise.
fn Mesh.add_fan_triangle(edit self, side: Side, center: u32, from: u32, to: u32) {
  proved require center < @vertices.size and from < @vertices.size and to < @vertices.size
  claim @has_grown(old self, 0, 1)
  claim @has_added(old self, [], [fan_face(side, center, from, to)])

  match side {
    :left => @add_triangle(center, to, from)
    :right => @add_triangle(center, from, to)
  }
}
