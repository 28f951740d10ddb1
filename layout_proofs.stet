// Which vertex and triangle goes where in a mesh, as plain lists. The code is proved to build just
// these, so a claim about a finished mesh can be proved of them. None of this is compiled.

part of thick_lines

// A triangle whose indexes can be added to without overflow.
spec data Face { a: Int, b: Int, c: Int }

spec fn face(a: Int, b: Int, c: Int) -> Face { Face { a, b, c } }

spec fn Mesh.faces(self) -> [Face] {
  @triangles.map(triangle => face(triangle.a, triangle.b, triangle.c))
}

spec fn Mesh.has_added(self, before: Mesh, vertices: [Vertex], faces: [Face]) -> Bool {
  identical(@vertices, before.vertices + vertices) and @faces() == before.faces() + faces
}

// What the first `done` segments add to a mesh, with their joints and caps. A start cap is counted
// with the segment before it, but built with its own.
spec fn Ribbon.vertices_before(self, done: Int) -> Int {
  if done >= @segments.size { return @vertex_count }
  if done <= 0 { return 0 }
  @head_vertices(0) + vertices_for(@corners[..done], @style) - @head_vertices(done)
}

spec fn Ribbon.triangles_before(self, done: Int) -> Int {
  if done >= @segments.size { return @triangle_count }
  if done <= 0 { return 0 }
  @head_triangles(0) + triangles_for(@corners[..done], @style) - @head_triangles(done)
}

// The size of segment i's start cap, if it has one.
spec fn Ribbon.head_vertices(self, i: Int) -> Int {
  require 0 <= i < @segments.size

  if @corner_before(i) is none { @style.cap_vertices(:start) } else { 0 }
}

spec fn Ribbon.head_triangles(self, i: Int) -> Int {
  require 0 <= i < @segments.size

  if @corner_before(i) is none { @style.cap_triangles(:start) } else { 0 }
}

// The vertices of the first `done` segments, with their joints and caps.
spec fn Ribbon.vertices_until(self, done: Int) -> [Vertex] {
  if done <= 0 or done > @segments.size { return [] }
  @vertices_until(done - 1) + @vertices_at(done - 1)
}

// Their triangles, if the ribbon's vertices are numbered from `first`.
spec fn Ribbon.faces_until(self, done: Int, first: Int) -> [Face] {
  if done <= 0 or done > @segments.size { return [] }
  @faces_until(done - 1, first) + @faces_at(done - 1, first + @vertices_before(done - 1))
}

// A segment's body comes first, then any start cap, and then its joint or the end cap.
spec fn Ribbon.vertices_at(self, i: Int) -> [Vertex] {
  require 0 <= i < @segments.size

  (segment, ruler) = (@segments[i], @ruler())
  head = if @corner_before(i) is none { @style.cap_rim(:start, segment.start, ruler) } else { [] }
  tail = if @corners[i] is some(corner) {
    corner.rim(segment.end, @segments[@next(i)].start, ruler)
  } else {
    @style.cap_rim(:finish, segment.end, ruler)
  }

  row_vertices(@start_row(i), ruler) + row_vertices(@end_row(i), ruler) + head + tail
}

spec fn Ribbon.faces_at(self, i: Int, first: Int) -> [Face] {
  require 0 <= i < @segments.size

  (start, end, next) = (first + 1, first + 4, first + body_vertices)
  head = if @corner_before(i) is none { @style.cap_faces(:start, start, next) } else { [] }
  last = next + @head_vertices(i)
  tail = if @corners[i] is some(corner) {
    corner.faces(end, last)
  } else {
    @style.cap_faces(:finish, end, last)
  }

  body_faces(@start_row(i), @end_row(i), first) + head + tail
}

spec fn row_vertices(row: Row<Vertex>, ruler: Ruler) -> [Vertex] {
  [ruler.measured(row.left, 1.0), ruler.measured(row.center, 0.0), ruler.measured(row.right, -1.0)]
}

// A row's indexes are its center's, and the one on each side of that.
spec fn is_row_around(row: Row<u32>, center: Int) -> Bool {
  row.left == center - 1 and row.center == center and row.right == center + 1
}

spec fn Side.index_from(self, center: Int) -> Int {
  if self is :left { center - 1 } else { center + 1 }
}

spec fn body_faces(start_row: Row<Vertex>, end_row: Row<Vertex>, first: Int) -> [Face] {
  if start_row.left.across >= end_row.left.across {
    taper_faces(first + 1, first + 4, 1)
  } else {
    taper_faces(first + 4, first + 1, -1)
  }
}

// Adding `right` to the index of either center gives the vertex on its right, seen from the wide
// end.
spec fn taper_faces(wide: Int, narrow: Int, right: Int) -> [Face] {
  [
    face(wide, narrow, narrow - right),
    face(wide, narrow - right, wide - right),
    face(wide, narrow + right, narrow),
    face(wide, wide + right, narrow + right),
  ]
}

// The new vertices of a cap, from one edge to the other.
spec fn Style.cap_rim(self, end: End, section: Section, ruler: Ruler) -> [Vertex] {
  require @round_steps >= 2

  range_list(1, @cap_vertices(end) + 1).map(step => {
    known_cap_vertex(self, end, section, step, ruler)
      else ruler.measured(section.vertex(0.0, 0.0), 0.0)
  })
}

// A cap's triangles, where `first` is the index of its first new vertex.
spec fn Style.cap_faces(self, end: End, center: Int, first: Int) -> [Face] {
  if @cap_at(end) is :butt { return [] }
  (from, to) = if end is :start { (center - 1, center + 1) } else { (center + 1, center - 1) }
  count = @cap_vertices(end)
  fan(:right, center, from, first, count) + [face(center, first + count - 1, to)]
}

spec fn Corner.rim(self, before: Section, after: Section, ruler: Ruler) -> [Vertex] {
  last = Vertex { ..after.edge_vertex(@outside, 0.0), segment: before.segment, along: before.along }
  match @joint {
    :straight | :miter(_) => []
    :bevel => [ruler.measured(last, @outside.sign)]
    :round(arc) => range_list(1, arc.steps).map(step => {
      ruler.measured(known_rim_vertex(before, after, @outside, arc, step) else last, @outside.sign)
    }) + [ruler.measured(last, @outside.sign)]
  }
}

spec fn Corner.faces(self, center: Int, first: Int) -> [Face] {
  fan(@outside, center, @outside.index_from(center), first, @joint.steps())
}

// The triangles that sweep from the vertex `from` through `count` vertices that start at `first`.
spec fn fan(side: Side, center: Int, from: Int, first: Int, count: Int) -> [Face] {
  range_list(0, count)
    .map(k => fan_face(side, center, if k == 0 { from } else { first + k - 1 }, first + k))
}

spec fn fan_face(side: Side, center: Int, from: Int, to: Int) -> Face {
  if side is :left { face(center, to, from) } else { face(center, from, to) }
}

spec fn shifted(faces: [Face], shift: Int) -> [Face] {
  faces.map(old_face => face(old_face.a + shift, old_face.b + shift, old_face.c + shift))
}

// Where a ribbon starts in a mesh changes nothing about its triangles but their numbering.
proof fn faces_move_with_vertices(ribbon: Ribbon, done: Int, first: Int) {
  require 0 <= done <= ribbon.segments.size
  decreases done
  claim ribbon.faces_until(done, first) == shifted(ribbon.faces_until(done, 0), first)

  if done == 0 { return }
  faces_move_with_vertices(ribbon, done - 1, first)
  at = ribbon.vertices_before(done - 1)
  prove ribbon.faces_at(done - 1, first + at) == shifted(ribbon.faces_at(done - 1, at), first)
}

// Segment i's vertices and triangles are where the quoted counts put them.
proof fn segment_is_in_place(ribbon: Ribbon, i: Int, done: Int) {
  require 0 <= i < done <= ribbon.segments.size
  decreases done

  spec vertices = ribbon.vertices_until(done)
  spec faces = ribbon.faces_until(done, 0)
  spec first = ribbon.vertices_before(i)
  claim vertices.size == ribbon.vertices_before(done)
    and faces.size == ribbon.triangles_before(done)
  claim 0 <= first <= ribbon.vertices_before(i + 1) <= vertices.size
  claim 0 <= ribbon.triangles_before(i) <= ribbon.triangles_before(i + 1) <= faces.size
  claim identical(vertices[first..ribbon.vertices_before(i + 1)], ribbon.vertices_at(i))
  claim faces[ribbon.triangles_before(i)..ribbon.triangles_before(i + 1)]
    == ribbon.faces_at(i, first)

  segment_has_its_counts(ribbon, done - 1)
  if done > 1 { segment_is_in_place(ribbon, min(i, done - 2), done - 1) }
}

proof fn segment_has_its_counts(ribbon: Ribbon, i: Int) {
  require 0 <= i < ribbon.segments.size

  spec first = ribbon.vertices_before(i)
  claim ribbon.vertices_at(i).size == ribbon.vertices_before(i + 1) - first
  claim ribbon.faces_at(i, first).size
    == ribbon.triangles_before(i + 1) - ribbon.triangles_before(i)
}

// The check on sines and cosines could panic, and a spec needs a value even then. To a proof, these
// are none in that case, when no mesh is built, so it doesn't matter what takes their place.
fn known_cap_vertex(style: Style, end: End, section: Section, step: Int, ruler: Ruler) -> Vertex? {
  proved require style.round_steps >= 2

  style.cap_vertex(end, section, step, ruler)
}

fn known_rim_vertex(before: Section, after: Section, side: Side, arc: Arc, step: Int) -> Vertex? {
  proved require 0 < step < arc.steps

  rim_vertex(before, after, side, arc, step)
}
