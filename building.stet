// The loop that builds a ribbon's mesh, a segment at a time.

part of thick_lines

fn Mesh.add_ribbon(edit self, ribbon: Ribbon) {
  proved require @has_room(ribbon.vertex_count)
  claim @has_grown(old self, ribbon.vertex_count, ribbon.triangle_count)
  spec first = old @vertices.size
  spec count = ribbon.segments.size
  claim @has_added(old self, ribbon.vertices_until(count), ribbon.faces_until(count, first))

  @reserve(ribbon.vertex_count, ribbon.triangle_count)

  // A constant ruler gives a plain line its own copy of the loop, with no test at each vertex.
  if ribbon.style.along is :distance and ribbon.style.across is :distance {
    @add_segments(ribbon, Ruler { along: :distance, across: :distance, length: ribbon.length })
  } else {
    @add_segments(ribbon, ribbon.ruler())
  }
}

inline fn Mesh.add_segments(edit self, ribbon: Ribbon, ruler: Ruler) {
  proved require @has_room(ribbon.vertex_count) and identical(ruler, ribbon.ruler())
  claim @has_grown(old self, ribbon.vertex_count, ribbon.triangle_count)
  spec first = old @vertices.size
  spec count = ribbon.segments.size
  claim @has_added(old self, ribbon.vertices_until(count), ribbon.faces_until(count, first))

  for i, segment in ribbon.segments {
    invariant @has_grown(old self, ribbon.vertices_before(i), ribbon.triangles_before(i))
    invariant @has_added(old self, ribbon.vertices_until(i), ribbon.faces_until(i, first))

    // There's room for all that this segment adds. The proof is slow without this.
    prove ribbon.vertices_before(i + 1) <= ribbon.vertex_count

    (start, end) = @add_body(ribbon.start_row(i), ribbon.end_row(i), ruler)
    if ribbon.corner_before(i) is none {
      @add_cap(:start, segment.start, start, ribbon.style, ruler)
    }

    if ribbon.corners[i] is some(corner) {
      @add_joint(
        corner,
        segment.end,
        ribbon.segments[index_after(i, ribbon.segments.size)].start,
        end,
        ruler,
      )
    } else {
      @add_cap(:finish, segment.end, end, ribbon.style, ruler)
    }
  }
}

fn Ribbon.ruler(self) -> Ruler {
  Ruler { along: @style.along, across: @style.across, length: @length }
}

fn Ribbon.corner_before(self, i: Size) -> Corner? {
  require i < @segments.size

  @corners[index_before(i, @segments.size)]
}

fn Ribbon.start_row(self, i: Size) -> Row<Vertex> {
  require i < @segments.size

  start = @segments[i].start
  corner = @corner_before(i) else return start.square_row()
  corner.row_after(@segments[index_before(i, @segments.size)].end, start)
}

fn Ribbon.end_row(self, i: Size) -> Row<Vertex> {
  require i < @segments.size

  end = @segments[i].end
  if @corners[i] is some(corner) { corner.row_before(end) } else { end.square_row() }
}
