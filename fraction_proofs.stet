// What fractions mean for the vertices of a finished mesh. None of this is compiled.

part of thick_lines

// Segment i's rows run from exactly 1 to exactly -1, its join's rim is on the outer edge, and none
// of its vertices is past an edge. `own` has just that segment's vertices.
spec fn Ribbon.is_edge_to_edge(self, i: Int, own: [Vertex]) -> Bool {
  require 0 <= i < @segments.size

  rim = if @corners[i] is some(corner) { Int(corner.joint.steps()) } else { 0 }
  outer = if outside_of(@segments[i].end, @segments[@next(i)].start) is :left { 1.0 } else { -1.0 }
  own.size >= body_vertices + rim
    and (own[0].across, own[1].across, own[2].across) == (1.0, 0.0, -1.0)
    and (own[3].across, own[4].across, own[5].across) == (1.0, 0.0, -1.0)
    and every j in own.size - rim..own.size { own[j].across == outer }
    and every vertex in own { -1.0 <= vertex.across <= 1.0 }
}

// Segment i's two centers are at their shares of the line's length.
spec fn Ribbon.is_end_to_end(self, i: Int, own: [Vertex]) -> Bool {
  require 0 <= i < @segments.size

  own.size >= body_vertices
    and is_share(own[1].along, @segments[i].start.along, @length)
    and is_share(own[4].along, @segments[i].end.along, @length)
}

spec fn is_share(fraction: F64, along: F64, length: F64) -> Bool {
  0.0 <= fraction <= 1.0
    and (along != 0.0 or fraction == 0.0)
    and (length == 0.0 or fraction == along / length)
    and (length == 0.0 or along != length or fraction == 1.0)
}

// The rules for segment i, in a mesh that has only this ribbon.
spec fn Ribbon.has_true_fractions(self, i: Int, vertices: [Vertex]) -> Bool {
  require 0 <= i < @segments.size

  (first, next) = (@vertices_before(i), @vertices_before(i + 1))
  0 <= first <= next <= vertices.size
    and (@style.across is :distance or @is_edge_to_edge(i, vertices[first..next]))
    and (@style.along is :distance or @is_end_to_end(i, vertices[first..next]))
}

proof fn fractions_are_true(ribbon: Ribbon, i: Int) {
  require 0 <= i < ribbon.segments.size
  claim ribbon.has_true_fractions(i, ribbon.vertices_until(ribbon.segments.size))

  segment_is_in_place(ribbon, i, ribbon.segments.size)
  if ribbon.style.across is :fraction { edges_are_measured(ribbon, i) }
  if ribbon.style.along is :fraction { centers_are_measured(ribbon, i) }
}

proof fn edges_are_measured(ribbon: Ribbon, i: Int) {
  require 0 <= i < ribbon.segments.size, ribbon.style.across is :fraction
  claim ribbon.is_edge_to_edge(i, ribbon.vertices_at(i))

  (segment, style, ruler) = (ribbon.segments[i], ribbon.style, ribbon.ruler())

  // After its body, a segment has only caps and a join.
  cap_is_between_edges(style, :start, segment.start, ruler)
  cap_is_between_edges(style, :finish, segment.end, ruler)  // This mirrors the start.
  if ribbon.corners[i] is some(corner) {
    rim_is_on_edge(corner, segment.end, ribbon.segments[ribbon.next(i)].start, ruler)
  }
}

proof fn cap_is_between_edges(style: Style, end: End, section: Section, ruler: Ruler) {
  require style.round_steps >= 2, ruler.across is :fraction
  claim every vertex in style.cap_rim(end, section, ruler) { -1.0 <= vertex.across <= 1.0 }
}

proof fn rim_is_on_edge(corner: Corner, before: Section, after: Section, ruler: Ruler) {
  require ruler.across is :fraction
  claim corner.rim(before, after, ruler).size == corner.joint.steps()
  claim every vertex in corner.rim(before, after, ruler) { vertex.across == corner.outside.sign }
}

proof fn centers_are_measured(ribbon: Ribbon, i: Int) {
  require 0 <= i < ribbon.segments.size, ribbon.style.along is :fraction
  claim ribbon.is_end_to_end(i, ribbon.vertices_at(i))

  center_has_its_share(ribbon.segments[i].start, ribbon.length)
  center_has_its_share(ribbon.segments[i].end, ribbon.length)
}

proof fn center_has_its_share(section: Section, length: F64) {
  require section.along <= length <= max_along
  claim is_share(fraction_of(section.vertex(0.0, 0.0).along, length), section.along, length)

  prove section.vertex(0.0, 0.0).along == section.along

  if length > 0.0 {
    prove 0.0 <= section.along / length <= 1.0
    whole_is_one(length)
  }
}

proof fn whole_is_one(length: F64) {
  require 0.0 < length <= max_along
  claim length / length == 1.0
}

// A fraction changes that one number alone, in the mesh of any segments and corners. That
// `Ribbon.new` and `Ribbon.dashed` choose the same ones with or without it is only tested.
pub proof fn fractions_change_nothing_else(asked: Ribbon, plain: Ribbon) {
  require asked.has_shape_of(plain)
  claim asked.vertex_count == plain.vertex_count and asked.triangle_count == plain.triangle_count
  claim if asked.mesh() returns after and plain.mesh() returns before {
    asked.remeasures(after.vertices, before.vertices) and after.faces() == before.faces()
  }

  shape_is_kept(asked, plain, asked.segments.size)
}

spec fn Style.with_distances(self) -> Style {
  Style { ..self, along: :distance, across: :distance }
}

spec fn Ribbon.has_shape_of(self, plain: Ribbon) -> Bool {
  identical(plain.style, @style.with_distances())
    and identical(@segments, plain.segments)
    and identical(@corners, plain.corners)
}

spec fn Ribbon.remeasures(self, vertices: [Vertex], plain: [Vertex]) -> Bool {
  vertices.size == plain.size and every j, vertex in vertices { @is_remeasured(vertex, plain[j]) }
}

spec fn Ribbon.is_remeasured(self, vertex: Vertex, plain: Vertex) -> Bool {
  identical((vertex.x, vertex.y, vertex.segment), (plain.x, plain.y, plain.segment))
    and (@style.across is :fraction or identical(vertex.across, plain.across))
    and match @style.along {
      :distance => identical(vertex.along, plain.along)
      :fraction => identical(vertex.along, fraction_of(plain.along, @length))
    }
}

proof fn shape_is_kept(asked: Ribbon, plain: Ribbon, done: Int) {
  require asked.has_shape_of(plain), 0 <= done <= asked.segments.size
  decreases done
  claim asked.remeasures(asked.vertices_until(done), plain.vertices_until(done))
  claim asked.faces_until(done, 0) == plain.faces_until(done, 0)

  if done == 0 { return }
  shape_is_kept(asked, plain, done - 1)
  segment_is_kept(asked, plain, done - 1, asked.vertices_before(done - 1))
}

proof fn segment_is_kept(asked: Ribbon, plain: Ribbon, i: Int, first: Int) {
  require asked.has_shape_of(plain), 0 <= i < asked.segments.size
  claim asked.remeasures(asked.vertices_at(i), plain.vertices_at(i))
  claim asked.faces_at(i, first) == plain.faces_at(i, first)
}
