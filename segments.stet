// The straight stretches of a line, and the triangles of their bodies.

part of thick_lines

const body_vertices = 6
const body_triangles = 4

// These bounds are for the proof that a mesh is finite. A distance can't pass `max_along`, since
// a segment is too short to change a float of that size.
const max_radius = max_magnitude / 2.0
const max_length = 3.0 * max_magnitude
const max_along = 1e37
const max_reach = 6e37

// A cut straight across the line, at one end of a segment or of a dash's part of one. `segment` is
// the caller's number for the whole segment, and the radius is half of the width.
type Section { segment: Size, center: Vec2<F64>, direction: Vec2<F64>, radius: F64, along: F64 }
  claim @center.x.abs() <= max_magnitude and @center.y.abs() <= max_magnitude
  claim is_unit(@direction)
  claim 0.0 <= @radius <= max_radius and 0.0 <= @along <= max_along

// A straight stretch: either the whole move from one point to the next, or a dash's part of that.
// A dot is one with no length.
type Segment { start: Section, end: Section, length: F64 }
  claim 0.0 <= @length <= max_length and @start.along <= @end.along

spec fn is_unit(vector: Vec2<F64>) -> Bool {
  vector.x.abs() <= 1.001
    and vector.y.abs() <= 1.001
    and (vector.x * vector.x + vector.y * vector.y - 1.0).abs() <= 2e-15
}

table Side | sign: F64 {
  left     | 1.0
  right    | -1.0
}

// The three vertices at one end of a body, or their indexes.
type Row<T> { left: T, center: T, right: T }

fn Row.on<T: Copy>(self, side: Side) -> T {
  match side {
    :left => @left
    :right => @right
  }
}

fn Row.turned_around<T: Copy>(self) -> Row<T> {
  Row { left: @right, center: @center, right: @left }
}

// There's one segment for each move from a point to the next, in order.
spec fn are_segments_of(segments: [Segment], points: [Point]) -> Bool {
  indexes_of(segments) == moves_before(points.size - 1, points) and is_chain_on(segments, points)
}

spec fn indexes_of(segments: [Segment]) -> [Int] {
  segments.map(segment => Int(segment.start.segment))
}

// The indexes, below `end`, of the points that aren't where the next one is.
spec fn moves_before(end: Int, points: [Point]) -> [Int] {
  if end <= 0 or end >= points.size { return [] }
  (from, to) = (points[end - 1], points[end])
  moves_before(end - 1, points) + if from.x == to.x and from.y == to.y { [] } else { [end - 1] }
}

spec fn has_move(points: [Point]) -> Bool { not moves_before(points.size - 1, points).is_empty() }

// Each segment joins its own two points, and starts where the one before it ended.
spec fn is_chain_on(segments: [Segment], points: [Point]) -> Bool {
  every segment in segments { segment.is_move_in(points) }
    and (segments.is_empty() or segments[0].start.along == 0.0)
    and every i in 1..segments.size {
      (before, after) = (segments[i - 1].end, segments[i].start)
      before.center == after.center and before.along == after.along
    }
}

// The segment leads from the point that has its number to the next.
spec fn Segment.is_move_in(self, points: [Point]) -> Bool {
  index = @start.segment
  if index + 1 >= points.size { return false }
  (from, to) = (points[index], points[index + 1])
  @start.is_at(from)
    and @end.is_at(to)
    and @end.segment == index
    and @end.direction == @start.direction
    and spans(@start.direction, @length, vec2(to.x - from.x, to.y - from.y))
    and @end.along == @start.along + @length
}

spec fn Section.is_at(self, point: Point) -> Bool {
  @center.x == point.x and @center.y == point.y and @radius == point.width / 2.0
}

// Going this far in this direction covers the offset, apart from rounding.
spec fn spans(direction: Vec2<F64>, length: F64, offset: Vec2<F64>) -> Bool {
  (direction.x * length - offset.x).abs() <= 1e-14 * length + 1e-30
    and (direction.y * length - offset.y).abs() <= 1e-14 * length + 1e-30
}

// The segments of a whole line, once its near repeats are exact and any ring is closed.
inline fn center_line(points: [Point], is_closed: Bool) -> List<Segment> {
  proved require every point in points { point.is_valid() }
  claim result.size <= points.size and has_true_length(result)
  claim are_segments_of(result, path_of(points, is_closed))

  if is_closed { return segments_between(ring_path(points)) }
  if may_nearly_repeat(points) { return segments_between(open_path(points)) }
  segments_between(points)
}

// A point that repeats the one before it has no direction, so it makes no segment.
fn segments_between(points: [Point]) -> List<Segment> {
  proved require every point in points { point.is_valid() }
  claim result.size <= max(points.size - 1, 0)
  claim are_segments_of(result, points) and has_true_length(result)

  var segments = List<Segment>(), along = 0.0
  segments.reserve(max(points.size - 1, 0))
  for next in 1..points.size {
    invariant 0.0 <= along <= max_along and segments.size < next
    invariant indexes_of(segments) == moves_before(next - 1, points)
    invariant is_chain_on(segments, points) and has_true_length(segments)
    invariant if segments.last() is some(last) {
      last.end.center == points[next - 1].position() and last.end.along == along
    } else {
      along == 0.0
    }

    index = next - 1
    (from, to) = (points[index], points[next])
    proof difference_is_kept(to.x, from.x)
    proof difference_is_kept(to.y, from.y)
    (direction, length) = direction_and_length(to.position() - from.position()) else continue
    start = from.section(index, direction, along)
    along += length
    segments.push(Segment { start, end: to.section(index, direction, along), length })
  }

  segments
}

fn length_of(segments: [Segment]) -> F64 {
  if segments.last() is some(last) { last.end.along } else { 0.0 }
}

spec fn are_within(segments: [Segment], length: F64) -> Bool {
  0.0 <= length <= max_along and every segment in segments { segment.end.along <= length }
}

// No segment ends past the last, and that one ends past 0.
spec fn has_true_length(segments: [Segment]) -> Bool {
  last = segments.last() else return true
  last.end.along > 0.0 and are_within(segments, last.end.along)
}

// Returns none only for a zero offset. The offset is scaled before it's squared, since the square
// of a tiny one would round to 0.
fn direction_and_length(offset: Vec2<F64>) -> (Vec2<F64>, F64)? {
  proved require offset.x.abs() <= 2.001e19 and offset.y.abs() <= 2.001e19
  claim if result is some((direction, length)) {
    is_unit(direction) and 0.0 < length <= max_length and spans(direction, length, offset)
  }

  claim (result is none) == (offset.x == 0.0 and offset.y == 0.0)

  (width, height) = (offset.x.abs(), offset.y.abs())
  longer = max(width, height)
  if longer == 0.0 { return none }
  scaled = if width >= height {
    vec2(offset.x.sign(), offset.y / width)
  } else {
    vec2(offset.x / height, offset.y.sign())
  }

  prove scaled.x.abs() <= 1.0001 and scaled.y.abs() <= 1.0001
  prove scaled.x.abs() == 1.0 or scaled.y.abs() == 1.0
  scaled_length = scaled.length()
  prove 0.9999 <= scaled_length <= 1.42
  proof scaling_is_undone(offset.x, longer, scaled.x, scaled_length)
  proof scaling_is_undone(offset.y, longer, scaled.y, scaled_length)
  (scaled / scaled_length, longer * scaled_length)
}

fn Point.position(self) -> Vec2<F64> { vec2(@x, @y) }

fn Point.section(self, segment: Size, direction: Vec2<F64>, along: F64) -> Section {
  proved require @is_valid() and is_unit(direction) and 0.0 <= along <= max_along

  Section { segment, center: @position(), direction, radius: @width / 2.0, along }
}

// This stands in for a line that never moves, so that its caps can make a dot.
fn Point.empty_segment(self) -> Segment {
  proved require @is_valid()

  section = @section(0, vec2(1.0, 0.0), 0.0)
  Segment { start: section, end: section, length: 0.0 }
}

// The vertex that's `ahead` of the center in the segment's direction, and `across` to its left.
fn Section.vertex(self, ahead: F64, across: F64) -> Vertex {
  proved require ahead.abs() <= max_reach and across.abs() <= max_reach
  claim result.fits_f32()

  position = @center + (@direction * ahead + @direction.perpendicular() * across)
  Vertex { x: position.x, y: position.y, segment: @segment, along: @along + ahead, across }
}

fn Section.edge_vertex(self, side: Side, ahead: F64) -> Vertex {
  proved require ahead.abs() <= max_reach
  claim result.fits_f32()

  @vertex(ahead, side.sign * @radius)
}

fn Section.row(self, edge_on: fn(Side) -> Vertex) -> Row<Vertex> {
  Row { left: edge_on(:left), center: @vertex(0.0, 0.0), right: edge_on(:right) }
}

fn Section.square_row(self) -> Row<Vertex> {
  claim row_fits_f32(result)

  @row(side => @edge_vertex(side, 0.0))
}

// A body is two quadrilaterals, one on each side of the center line. Returns the indexes of
// its two rows.
fn Mesh.add_body(
  edit self,
  start_row: Row<Vertex>,
  end_row: Row<Vertex>,
  ruler: Ruler,
) -> (Row<u32>, Row<u32>) {
  proved require @has_room(body_vertices) and row_fits_f32(start_row) and row_fits_f32(end_row)
  claim @has_grown(old self, body_vertices, body_triangles)
  spec first = old @vertices.size
  claim is_row_around(result.0, first + 1) and is_row_around(result.1, first + 4)
  claim @has_added(
    old self,
    row_vertices(start_row, ruler) + row_vertices(end_row, ruler),
    body_faces(start_row, end_row, first),
  )

  start = @add_row(start_row, ruler)
  end = @add_row(end_row, ruler)

  // A trim can make a tapered quadrilateral concave. The diagonal that starts at the center of the
  // wider end always stays inside it.
  if start_row.left.across >= end_row.left.across {
    @add_taper(start, end)
  } else {
    @add_taper(end.turned_around(), start.turned_around())
  }

  (start, end)
}

fn Mesh.add_taper(edit self, wide: Row<u32>, narrow: Row<u32>) {
  proved require @has_row(wide) and @has_row(narrow)
  spec right = wide.right - wide.center
  proved require wide.left == wide.center - right
  proved require narrow.left == narrow.center - right and narrow.right == narrow.center + right
  claim @has_grown(old self, 0, body_triangles)
  claim @has_added(old self, [], taper_faces(wide.center, narrow.center, right))

  @add_triangle(wide.center, narrow.center, narrow.left)
  @add_triangle(wide.center, narrow.left, wide.left)
  @add_triangle(wide.center, narrow.right, narrow.center)
  @add_triangle(wide.center, wide.right, narrow.right)
}

fn Mesh.add_row(edit self, row: Row<Vertex>, ruler: Ruler) -> Row<u32> {
  proved require @has_room(3) and row_fits_f32(row)
  claim @has_grown(old self, 3, 0) and is_row_around(result, old @vertices.size + 1)
  claim @has_added(old self, row_vertices(row, ruler), [])

  Row {
    left: @add_vertex(ruler.measured(row.left, 1.0)),
    center: @add_vertex(ruler.measured(row.center, 0.0)),
    right: @add_vertex(ruler.measured(row.right, -1.0)),
  }
}
