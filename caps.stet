// The two ends of a line or a dash.

part of thick_lines

// `outward` is the way that a cap extends, along its segment's direction.
table End | outward: F64 {
  start   | -1.0
  finish  | 1.0
}

fn Style.has_cap(self) -> Bool { @start_cap is not :butt or @end_cap is not :butt }

// A cap is a fan from one edge of the line to the other. This counts the vertices between them.
fn Style.cap_vertices(self, end: End) -> Int {
  match @cap_at(end) {
    :butt => 0
    :square => 2
    :round => Int(@round_steps) - 1
  }
}

fn Style.cap_triangles(self, end: End) -> Int {
  if @cap_at(end) is :butt { 0 } else { @cap_vertices(end) + 1 }
}

inline fn Mesh.add_cap(
  edit self,
  end: End,
  section: Section,
  row: Row<u32>,
  style: Style,
  ruler: Ruler,
) {
  proved require style.round_steps >= 2 and @has_room(style.cap_vertices(end)) and @has_row(row)
  proved require is_row_around(row, row.center)
  claim @has_grown(old self, style.cap_vertices(end), style.cap_triangles(end))
  spec first = old @vertices.size
  spec rim = style.cap_rim(end, section, ruler)
  claim @has_added(old self, rim, style.cap_faces(end, row.center, first))

  if style.cap_at(end) is :butt { return }
  edges = if end is :start { row.turned_around() } else { row }
  var from = edges.right
  for step in 1..style.cap_triangles(end) {
    invariant @has_grown(old self, step - 1, step - 1)
    invariant from == if step == 1 { edges.right } else { first + step - 2 }
    invariant @has_added(
      old self,
      rim[..step - 1],
      fan(:right, row.center, edges.right, first, step - 1),
    )

    to = @add_vertex(style.cap_vertex(end, section, step, ruler))
    @add_triangle(edges.center, from, to)
    from = to
  }

  @add_triangle(edges.center, from, edges.left)
}

fn Style.cap_vertex(self, end: End, section: Section, step: Int, ruler: Ruler) -> Vertex {
  proved require @round_steps >= 2
  claim result.fits_f32()

  // The rim runs from (1, 0) to (-1, 0), where y points out of the line.
  on_rim = if @cap_at(end) is :round {
    Arc { angle: pi, steps: @round_steps }.point(step)
  } else {
    vec2(if step == 1 { 1.0 } else { -1.0 }, 1.0)
  }

  offset = on_rim * (end.outward * section.radius)
  ruler.measured(section.vertex(offset.y, -offset.x), -end.outward * on_rim.x)
}

fn Style.cap_at(self, end: End) -> Cap {
  match end {
    :start => @start_cap
    :finish => @end_cap
  }
}
