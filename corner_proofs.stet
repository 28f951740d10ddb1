// What the rules for corners mean for the vertices and triangles of a finished mesh: every kind of
// join on the outside, and the trim on the inside. None of this is compiled.

part of thick_lines

// The rules for corner i of a ribbon, in a mesh that has only that ribbon.
spec fn Ribbon.is_corner_drawn(self, i: Int, vertices: [Vertex], faces: [Face]) -> Bool {
  require 0 <= i < @corners.size

  if vertices.size != @vertex_count or faces.size != @triangle_count { return false }
  if @corners[i] is none { return true }
  (before, after, limit) = (@segments[i].end, @segments[@next(i)].start, @style.miter_limit)
  outside = outside_of(before, after)

  // `end` and `start` are the indexes of the two segments' outer vertices at this corner.
  (center, next) = (@vertices_before(i) + 4, @vertices_before(i + 1))
  (end, start) = (outside.index_from(center), outside.index_from(@vertices_before(@next(i)) + 1))

  ends_square =
    vertices[end].is_square_to(before, outside) and vertices[start].is_square_to(after, outside)

  // One triangle goes straight across from one edge to the other.
  is_beveled = ends_square
    and @faces_after_body(i) == 1
    and faces[@triangles_before(i + 1) - 1] == fan_face(outside, center, end, next - 1)
    and vertices[next - 1].is_with(vertices[start])

  // Both edges end at one tip that's within the limit, and nothing else is added.
  is_mitered = vertices[end].is_with(vertices[start])
    and vertices[end].is_within(limit * before.radius, before.center)
    and @faces_after_body(i) == 0

  if before.direction == after.direction { return ends_square and @faces_after_body(i) == 0 }
  match @style.join {
    :round => ends_square and @faces_after_body(i) >= 1
    :bevel => is_beveled
    :miter if exceeds_limit(before, after, limit) or before.radius != after.radius => is_beveled
    :miter if is_under_limit(before, after, limit) => is_mitered
    :miter => is_beveled or is_mitered
  }
}

// The inside of a corner has no spike either. Its edges end square, or are both cut back to one
// place on the first one's side, by no more than half of either segment.
spec fn Ribbon.is_inside_drawn(self, i: Int, vertices: [Vertex]) -> Bool {
  require 0 <= i < @corners.size

  if vertices.size != @vertex_count { return false }
  corner = @corners[i] else return true
  (incoming, outgoing) = (@segments[i], @segments[@next(i)])
  inside: Side = if outside_of(incoming.end, outgoing.start) is :left { :right } else { :left }
  end = vertices[inside.index_from(@vertices_before(i) + 4)]
  start = vertices[inside.index_from(@vertices_before(@next(i)) + 1)]
  match corner.trim {
    none => end.is_square_to(incoming.end, inside) and start.is_square_to(outgoing.start, inside)
    some(trim) => 0.0 <= trim <= min(incoming.length, outgoing.length) / 2.0
      and end.is_with(incoming.end.edge_vertex(inside, -trim))
      and start.is_with(end)
  }
}

// The number of triangles that segment i has besides its body and a start cap.
spec fn Ribbon.faces_after_body(self, i: Int) -> Int {
  @triangles_before(i + 1) - @triangles_before(i) - body_triangles - @head_triangles(i)
}

spec fn outside_of(before: Section, after: Section) -> Side {
  (a, b) = (before.direction, after.direction)
  if a.x * b.y - a.y * b.x < 0.0 and not doubles_back(before, after) { :left } else { :right }
}

// The directions are opposite, to within 1e-15 radians.
spec fn doubles_back(before: Section, after: Section) -> Bool {
  (a, b) = (before.direction, after.direction)
  a.x * b.x + a.y * b.y < 0.0 and -1e-15 < a.x * b.y - a.y * b.x < 1e-15
}

// SVG's rule, which the code doesn't use in this form: a miter is 1 / cos(turn / 2) radii long, and
// the square of that is 2 / (1 + cos(turn)). Within rounding of the limit, neither of these holds,
// except that a reversal exceeds any limit.
spec fn exceeds_limit(before: Section, after: Section, limit: F64) -> Bool {
  doubles_back(before, after)
    or (1.0 + before.direction.dot(after.direction) + 1e-13) * (limit * limit) < 2.0
}

spec fn is_under_limit(before: Section, after: Section, limit: F64) -> Bool {
  (1.0 + before.direction.dot(after.direction) - 1e-13) * (limit * limit) > 2.0
}

spec fn Vertex.is_with(self, other: Vertex) -> Bool { @x == other.x and @y == other.y }

spec fn Vertex.is_square_to(self, section: Section, side: Side) -> Bool {
  @is_with(section.edge_vertex(side, 0.0)) and @is_within(section.radius, section.center)
}

// Measures from the vertex's own coordinates, and allows a billionth of the distance for rounding.
spec fn Vertex.is_within(self, distance: F64, center: Vec2<F64>) -> Bool {
  squared_ratio(gap(@x, center.x), gap(@y, center.y), distance) <= 1.000000001
}

// How far a coordinate is from the center's, beyond what rounding to a float of that size explains.
spec fn gap(coordinate: F64, center: F64) -> F64 {
  max((coordinate - center).abs() - 1e-15 * center.abs(), 0.0)
}

// The square of the length of (x, y), in units of a distance that may be 0.
spec fn squared_ratio(x: F64, y: F64, distance: F64) -> F64 {
  unit = distance + 1e-30
  (x / unit) * (x / unit) + (y / unit) * (y / unit)
}

proof fn corner_is_drawn(ribbon: Ribbon, i: Int) {
  require 0 <= i < ribbon.corners.size

  spec count = ribbon.segments.size
  spec vertices = ribbon.vertices_until(count)
  spec faces = ribbon.faces_until(count, 0)
  claim ribbon.is_corner_drawn(i, vertices, faces)

  segment_is_in_place(ribbon, i, count)
  segment_is_in_place(ribbon, ribbon.next(i), count)
  corner = ribbon.corners[i] else return
  ruler = ribbon.ruler()
  (before, after) = (ribbon.segments[i].end, ribbon.segments[ribbon.next(i)].start)
  (center, start) = (ribbon.vertices_before(i) + 4, ribbon.vertices_before(ribbon.next(i)) + 1)
  (side, next) = (corner.outside, ribbon.vertices_before(i + 1))

  // The two outer vertices are the ones that the corner's rows were built with.
  prove identical(
    vertices[side.index_from(center)],
    ruler.measured(corner.row_before(before).on(side), side.sign),
  )
  prove identical(
    vertices[side.index_from(start)],
    ruler.measured(corner.row_after(before, after).on(side), side.sign),
  )
  prove ribbon.faces_after_body(i) == corner.joint.steps()
  prove if corner.joint is :bevel {
    vertices[next - 1].is_with(after.edge_vertex(side, 0.0))
      and faces[ribbon.triangles_before(i + 1) - 1]
        == fan_face(side, center, side.index_from(center), next - 1)
  }

  outer_vertices_are_limited(corner, before, after, ribbon.style)
}

proof fn inside_is_drawn(ribbon: Ribbon, i: Int) {
  require 0 <= i < ribbon.corners.size

  spec count = ribbon.segments.size
  spec vertices = ribbon.vertices_until(count)
  claim ribbon.is_inside_drawn(i, vertices)

  segment_is_in_place(ribbon, i, count)
  segment_is_in_place(ribbon, ribbon.next(i), count)
  corner = ribbon.corners[i] else return
  ruler = ribbon.ruler()
  (before, after) = (ribbon.segments[i].end, ribbon.segments[ribbon.next(i)].start)
  (center, start) = (ribbon.vertices_before(i) + 4, ribbon.vertices_before(ribbon.next(i)) + 1)
  side: Side = if corner.outside is :left { :right } else { :left }
  prove identical(
    vertices[side.index_from(center)],
    ruler.measured(corner.row_before(before).on(side), side.sign),
  )
  prove identical(
    vertices[side.index_from(start)],
    ruler.measured(corner.row_after(before, after).on(side), side.sign),
  )
  square_end_is_within(before, side)
  square_end_is_within(after, side)

  // This picks out one corner's part of the ribbon's claim. The proof is slow without it.
  prove corner.suits(ribbon.segments[i], ribbon.segments[ribbon.next(i)], ribbon.style)
}

proof fn outer_vertices_are_limited(corner: Corner, before: Section, after: Section, style: Style) {
  require style.is_valid()
  require corner.follows_style(before, after, style),
    corner.has_no_spike(before.radius, style.miter_limit)

  spec side = corner.outside
  spec limit = style.miter_limit
  spec end = corner.row_before(before).on(side)
  spec start = corner.row_after(before, after).on(side)
  claim if corner.joint is :miter(_) {
    end.is_with(start) and end.is_within(limit * before.radius, before.center)
  } else {
    end.is_square_to(before, side) and start.is_square_to(after, side)
  }

  if corner.joint is :miter(reach) {
    edge_vertex_is_within(before, side, reach, limit * before.radius)
  } else {
    square_end_is_within(before, side)
    square_end_is_within(after, side)
  }
}

proof fn square_end_is_within(section: Section, side: Side) {
  claim section.edge_vertex(side, 0.0).is_within(section.radius, section.center)

  // A square end is one radius across from its point, and no distance ahead.
  radius_is_short(section.radius, section.radius)
  edge_vertex_is_within(section, side, 0.0, section.radius)
}
