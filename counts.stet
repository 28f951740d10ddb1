// Counts a ribbon's vertices and triangles, and holds it to its style's limit.

part of thick_lines

fn Ribbon.counted(
  style: Style,
  length: F64,
  take segments: List<Segment>,
  take corners: List<Corner?>,
) -> Ribbon fails Problem {
  proved require style.is_valid() and are_corners_of(corners, segments, style)
  proved require are_within(segments, length)
  claim fails == (vertices_for(corners, style) > style.most_vertices())
  claim if fails problem { problem is :too_many_vertices }
  claim if succeeds {
    identical(result.style, style)
      and identical(result.length, length)
      and identical(result.segments, segments)
      and identical(result.corners, corners)
  }

  // Refusing this early also keeps the sums below from overflowing.
  if segments.size > max_vertices { fail :too_many_vertices }
  var vertex_count = 0, triangle_count = 0
  for i, corner in corners {
    // A body and two caps add less than 2^18 to either count.
    invariant vertex_count == vertices_for(corners[..i], style)
      and 0 <= vertex_count <= i * (1 << 18)
    invariant triangle_count == triangles_for(corners[..i], style)
      and 0 <= triangle_count <= i * (1 << 18)

    vertex_count += style.segment_vertices(corner)
    triangle_count += style.segment_triangles(corner)
  }

  if not style.allows(vertex_count) { fail :too_many_vertices }
  Ribbon { style, segments, corners, length, vertex_count, triangle_count }
}

fn Style.allows(self, vertex_count: Int) -> Bool {
  vertex_count <= @vertex_limit and vertex_count <= max_vertices
}

// The vertex limit, as every claim states it. It doesn't call `allows`, since it's what checks
// that.
spec fn Style.most_vertices(self) -> Int { min(@vertex_limit, 1 << 32) }

// Counts a segment's body, and what comes between it and the next: a joint, or else two caps.
fn Style.segment_vertices(self, corner: Corner?) -> Int {
  body_vertices + match corner {
    some(joined) => Int(joined.joint.steps())
    none => @cap_vertices(:start) + @cap_vertices(:finish)
  }
}

fn Style.segment_triangles(self, corner: Corner?) -> Int {
  body_triangles + match corner {
    some(joined) => Int(joined.joint.steps())
    none => @cap_triangles(:start) + @cap_triangles(:finish)
  }
}

spec fn Ribbon.has_true_counts(self) -> Bool {
  @vertex_count == vertices_for(@corners, @style)
    and @triangle_count == triangles_for(@corners, @style)
}

spec fn vertices_for(corners: [Corner?], style: Style) -> Int {
  corners.sum(corner => style.segment_vertices(corner))
}

spec fn triangles_for(corners: [Corner?], style: Style) -> Int {
  corners.sum(corner => style.segment_triangles(corner))
}
