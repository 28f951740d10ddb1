// Checks a caller's style and points. A pattern is checked in patterns.stet.

part of thick_lines

fn Style.check(self) fails Problem {
  if not @has_valid_miter_limit() { fail :bad_miter_limit }
  if @round_steps < 2 { fail :bad_round_steps }
}

fn check_points(points: [Point]) fails Problem {
  claim succeeds == every point in points { point.is_valid() }
  claim if fails problem { problem.names_first_bad_point(points) }

  for index, point in points {
    if not point.has_valid_position() { fail :bad_position(index) }
    if not point.has_valid_width() { fail :bad_width(index) }
  }
}

// Any comparison with NaN is false, so these refuse it too.
fn Point.has_valid_position(self) -> Bool {
  @x.abs() <= max_magnitude and @y.abs() <= max_magnitude
}

fn Point.has_valid_width(self) -> Bool { 0.0 <= @width <= max_magnitude }

fn Style.has_valid_miter_limit(self) -> Bool { 1.0 <= @miter_limit <= max_magnitude }

spec fn Point.is_in_range(self) -> Bool { -1e19 <= @x <= 1e19 and -1e19 <= @y <= 1e19 }

spec fn Point.is_valid(self) -> Bool { @is_in_range() and 0.0 <= @width <= 1e19 }

spec fn Style.is_valid(self) -> Bool { 1.0 <= @miter_limit <= 1e19 and @round_steps >= 2 }

// What the problem names is wrong, and nothing before it is.
spec fn Problem.is_first_in(self, points: [Point], style: Style) -> Bool {
  match self {
    :bad_miter_limit => not (1.0 <= style.miter_limit <= 1e19)
    :bad_round_steps => 1.0 <= style.miter_limit <= 1e19 and style.round_steps < 2
    :bad_position(_) | :bad_width(_) => style.is_valid() and @names_first_bad_point(points)
    :too_many_vertices => style.is_valid() and every point in points { point.is_valid() }
  }
}

spec fn Problem.names_first_bad_point(self, points: [Point]) -> Bool {
  first = points.find_where(point => not point.is_valid())
  match self {
    :bad_position(i) => first == i and not points[i].is_in_range()
    :bad_width(i) => first == i and points[i].is_in_range()
    :bad_miter_limit | :bad_round_steps | :too_many_vertices => false
  }
}
