// Bad input, and what a caller is told about it. limits.tests has the lines that are too large.
import thick_lines { Pattern, PatternProblem, Problem, Ribbon, Style, max_magnitude }
import ./helpers { point, right_angle }

test "a number that's out of range is refused, with its point's index" {
  good = point(-max_magnitude, max_magnitude, max_magnitude)
  bad = each(F64.nan(), F64.infinity(), -F64.infinity(), 1.1e19, -1.1e19)
  expect Ribbon.new([good, point(0.0, 0.0, 0.0)]) succeeds
  expect Ribbon.new([good, point(bad, 0.0, 1.0)]) fails :bad_position(1)
  expect Ribbon.new([point(0.0, bad, 1.0), good]) fails :bad_position(0)
  expect Ribbon.new([good, good, point(0.0, 0.0, bad)]) fails :bad_width(2)
  expect Ribbon.new([point(0.0, 0.0, -0.5)]) fails :bad_width(0)
}

test "a miter limit that's out of range is refused" {
  style = Style { miter_limit: each(0.99, -4.0, 1.1e19, F64.infinity(), F64.nan()) }
  expect Ribbon.new(right_angle(1.0), style) fails :bad_miter_limit
}

test "half a circle needs two steps" {
  expect Ribbon.new(right_angle(1.0), Style { round_steps: each(0, 1) }) fails :bad_round_steps
  expect Ribbon.new(right_angle(1.0), Style { round_steps: 2 }) succeeds
}

test "a problem names the first thing that's wrong" {
  (good, far, thin) = (point(0.0, 0.0, 1.0), point(2e19, 0.0, 1.0), point(0.0, 0.0, -1.0))
  expect Ribbon.new([good, far, thin, far]) fails :bad_position(1)
  expect Ribbon.new([good, thin, far, thin]) fails :bad_width(1)
  expect Ribbon.new([point(2e19, 0.0, -1.0)]) fails :bad_position(0)

  // The style comes first, even where it has no use for the field that's wrong.
  bevel = Style { join: :bevel }
  expect Ribbon.new([far], Style { ..bevel, round_steps: 1 }) fails :bad_round_steps
  expect Ribbon.new([far], Style {
    ..bevel,
    miter_limit: 0.0,
    round_steps: 1,
  }) fails :bad_miter_limit
}

test "a bad pattern is refused after the style, and before the points" {
  far = [point(2e19, 0.0, 1.0)]
  bad = each(F64.nan(), F64.infinity(), -F64.infinity(), 1.1e19, -1.1e19)
  negative = Pattern { lengths: [3.0, -1.0, F64.nan()], offset: bad }
  zeros = Pattern { lengths: [0.0, 0.0], offset: bad }
  expect Ribbon.dashed(far, negative) fails :bad_length(1)
  expect Ribbon.dashed(far, Pattern { lengths: [bad] }) fails :bad_length(0)
  expect Ribbon.dashed(far, zeros) fails :only_zeros
  expect Ribbon.dashed(far, Pattern { offset: bad }) fails :bad_offset
  expect Ribbon.dashed(far, Pattern { lengths: [0.0, 1e19], offset: -1e19 }) fails :bad_position(0)

  for pattern in [negative, zeros, Pattern { offset: bad }] {
    expect Ribbon.dashed(far, pattern, Style { miter_limit: 0.0 }) fails :bad_miter_limit
    expect Ribbon.dashed(far, pattern, Style { round_steps: 1 }) fails :bad_round_steps
  }
}

test "a problem says what to change" {
  expect "{Problem.bad_position(3)}" == "point 3 needs coordinates from -1e19 to 1e19"
  expect "{Problem.bad_width(0)}" == "point 0 needs a width from 0 to 1e19"
  expect "{Problem.bad_miter_limit}" == "the miter limit has to be from 1 to 1e19"
  expect "{Problem.bad_round_steps}" == "half a circle needs at least 2 steps"
  expect "{Problem.too_many_vertices}"
    == "there are too many vertices for the style's vertex_limit, or for a mesh"
}

test "a pattern's problem says what to change" {
  expect "{PatternProblem.bad_length(1)}" == "length 1 of the pattern has to be from 0 to 1e19"
  expect "{PatternProblem.only_zeros}" == "the pattern needs a length that isn't 0"
  expect "{PatternProblem.bad_offset}" == "the pattern's offset has to be from -1e19 to 1e19"
}
