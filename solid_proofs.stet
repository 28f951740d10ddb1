// What `Ribbon.new` promises of a solid line. None of this is compiled.

part of thick_lines

// The limit has room for a body and half a circle at each point, and at one more.
spec fn Style.has_room_for(self, points: [Point]) -> Bool {
  (points.size + 1) * (Int(@round_steps) + 6) <= @most_vertices()
}

spec fn Ribbon.is_solid_line_of(self, points: [Point]) -> Bool {
  require every point in points { point.is_valid() }

  path = path_of(points, @style.is_closed)
  @follows(path)
    and @is_joined_along(path)
    and @ends_at_its_length(path)
    and @length == length_of(center_line(points, @style.is_closed))
}

// There's a segment for each move. A line that never moves has at most the one for its dot.
spec fn Ribbon.follows(self, path: [Point]) -> Bool {
  if has_move(path) { are_segments_of(@segments, path) } else { @segments.size <= 1 }
}

// It's joined everywhere but at the end of an open line. If it never moves, it has no corners.
spec fn Ribbon.is_joined_along(self, path: [Point]) -> Bool {
  is_ring = @style.is_closed and has_move(path)
  every i, corner in @corners { (corner is not none) == (i + 1 < @corners.size or is_ring) }
}

// Its length is where its last segment ends, which is past 0 just if it moves.
spec fn Ribbon.ends_at_its_length(self, path: [Point]) -> Bool {
  @length == length_of(@segments) and (@length > 0.0) == has_move(path)
}

// A joint is at most half a circle, and only the last segment can have two caps in place of one.
proof fn solid_line_is_limited(corners: [Corner?], style: Style) {
  require style.is_valid()
  require every i, corner in corners {
    if corner is some(joined) {
      joined.joint.steps() <= style.round_steps
    } else {
      i + 1 == corners.size
    }
  }

  decreases corners.size

  spec most = Int(style.round_steps) + body_vertices
  spec is_open = not corners.is_empty() and corners[corners.size - 1] is none
  claim vertices_for(corners, style) <= corners.size * most + if is_open { most } else { 0 }

  if not corners.is_empty() { solid_line_is_limited(corners[..corners.size - 1], style) }
}
