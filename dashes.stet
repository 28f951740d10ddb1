// Makes the ribbon of a dashed line. patterns.stet says where the dashes fall, runs.stet plans and
// counts them, and parts.stet cuts them from the segments.

part of thick_lines

// Checks a line and a pattern, and decides each dash and each corner that's in one.
pub fn Ribbon.dashed(points: [Point], pattern: Pattern, style: Style = Style {}) -> Ribbon
    fails Problem | PatternProblem {
  // Bad input is always refused, for the first thing that's wrong.
  claim if succeeds {
    style.is_valid() and pattern.is_valid() and every point in points { point.is_valid() }
  }

  claim if fails refusal {
    match refusal {
      PatternProblem(problem) => style.is_valid() and problem.is_first_in(pattern)
      Problem(problem) =>
        problem.is_first_in(points, style) and (pattern.is_valid() or not style.is_valid())
    }
  }

  claim if succeeds { identical(result.style, style) }

  // Whatever the pattern, no stretch is drawn twice, and every part keeps to its own segment.
  claim if succeeds { are_in_order(result.segments) }
  spec path = path_of(points, style.is_closed)
  claim if succeeds and has_move(path) {
    every part in result.segments { part.keeps_to(path) }
  }

  // Its length is the whole line's, with the gaps.
  claim if succeeds {
    result.length == length_of(center_line(points, style.is_closed))
  }

  // Parts are what could fill memory, so no more are made than the limit has room for.
  claim before cut(_, planned, _) { parts_in(planned) * body_vertices <= style.most_vertices() }

  style.check()
  pattern.check()
  pairs = pattern.pairs()
  if pairs.all(((_, gap)) => gap == 0.0) { return Ribbon.new(points, style) }
  check_points(points)
  segments = center_line(points, style.is_closed)
  if segments.is_empty() { return Ribbon.new(points, style) }
  length = length_of(segments)
  dashes = Dashes.of(pairs, pattern.offset, style.has_cap())
    else return Ribbon.counted(style, length, [], [])

  runs = runs_on(segments, dashes, style.is_closed)
  if not style.allows(planned_vertices(segments, runs, style)) { fail Problem.too_many_vertices }
  (parts, joins) = cut(segments, runs, dashes)
  corners = List<Corner?>.filled_by(parts.size, i => {
    if joins[i] { corner_after(parts, i, style) } else { none }
  })

  Ribbon.counted(style, length, parts, corners)
}
