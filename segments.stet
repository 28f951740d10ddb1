// The straight stretches of a line, and the triangles of their bodies.

part of thick_lines

const body_vertices = 6
const body_triangles = 4

// A cut straight across a segment, at one of its ends. The radius is half of the width.
type Section { segment: Size, center: Vec2<F64>, direction: Vec2<F64>, radius: F64, along: F64 }

type Segment { start: Section, end: Section, length: F64 }

table Side | sign: F64 {
  left     | 1.0
  right    | -1.0
}

// The three vertices at one end of a body, or their indexes.
type Row<T> { left: T, center: T, right: T }

fn Row.on<T: Copy>(self, side: Side) -> T {
  match side {
    :left => @left
    :right => @right
  }
}

fn Row.turned_around<T: Copy>(self) -> Row<T> {
  Row { left: @right, center: @center, right: @left }
}

// A point that repeats the one before it has no direction, so it makes no segment.
fn segments_between(points: [Point]) -> List<Segment> {
  var segments = List<Segment>(), along = 0.0
  for next in 1..points.size {
    index = next - 1
    (from, to) = (points[index], points[next])
    (direction, length) = direction_and_length(to.position() - from.position()) else continue
    start = from.section(index, direction, along)
    along += length
    segments.push(Segment { start, end: to.section(index, direction, along), length })
  }

  segments
}

// Returns none only for a zero offset. The offset is scaled before it's squared, since the square
// of a tiny one would round to 0. That also gives exactly opposite directions to a reversal.
fn direction_and_length(offset: Vec2<F64>) -> (Vec2<F64>, F64)? {
  (width, height) = (offset.x.abs(), offset.y.abs())
  longer = max(width, height)
  if longer == 0.0 { return none }
  scaled = if width >= height {
    vec2(offset.x.sign(), offset.y / width)
  } else {
    vec2(offset.x / height, offset.y.sign())
  }

  scaled_length = scaled.length()
  (scaled / scaled_length, longer * scaled_length)
}

fn Point.position(self) -> Vec2<F64> { vec2(@x, @y) }

fn Point.section(self, segment: Size, direction: Vec2<F64>, along: F64) -> Section {
  Section { segment, center: @position(), direction, radius: @width / 2.0, along }
}

// A segment of no length, for a line that never moves, so that its caps can show where it is.
fn Point.dot(self) -> Segment {
  section = @section(0, vec2(1.0, 0.0), 0.0)
  Segment { start: section, end: section, length: 0.0 }
}

// The vertex that's `ahead` of the center in the segment's direction, and `across` to its left.
fn Section.vertex(self, ahead: F64, across: F64) -> Vertex {
  position = @center + (@direction * ahead + @direction.perpendicular() * across)
  Vertex { x: position.x, y: position.y, segment: @segment, along: @along + ahead, across }
}

fn Section.edge_vertex(self, side: Side, ahead: F64) -> Vertex {
  @vertex(ahead, side.sign * @radius)
}

fn Section.row(self, edge_on: fn(Side) -> Vertex) -> Row<Vertex> {
  Row { left: edge_on(:left), center: @vertex(0.0, 0.0), right: edge_on(:right) }
}

fn Section.square_row(self) -> Row<Vertex> { @row(side => @edge_vertex(side, 0.0)) }

// A body is two quadrilaterals, one on each side of the center line. Returns the indexes of
// its two rows.
fn Mesh.add_body(edit self, start_row: Row<Vertex>, end_row: Row<Vertex>) -> (Row<u32>, Row<u32>) {
  proved require @has_room(body_vertices)
  claim @has_grown(old self, body_vertices, body_triangles)
  claim @has_row(result.0) and @has_row(result.1)

  start = @add_row(start_row)
  end = @add_row(end_row)

  // A trim can make a tapered quadrilateral concave. The diagonal that starts at the center of the
  // wider end always stays inside it.
  if start_row.left.across >= end_row.left.across {
    @add_taper(start, end)
  } else {
    @add_taper(end.turned_around(), start.turned_around())
  }

  (start, end)
}

fn Mesh.add_taper(edit self, wide: Row<u32>, narrow: Row<u32>) {
  proved require @has_row(wide) and @has_row(narrow)
  claim @has_grown(old self, 0, body_triangles)

  @add_triangle(wide.center, narrow.center, narrow.left)
  @add_triangle(wide.center, narrow.left, wide.left)
  @add_triangle(wide.center, narrow.right, narrow.center)
  @add_triangle(wide.center, wide.right, narrow.right)
}

fn Mesh.add_row(edit self, row: Row<Vertex>) -> Row<u32> {
  proved require @has_room(3)
  claim @has_grown(old self, 3, 0) and @has_row(result)

  Row {
    left: @add_vertex(row.left),
    center: @add_vertex(row.center),
    right: @add_vertex(row.right),
  }
}
