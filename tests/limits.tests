// The most vertices that a line may have: its style's limit, and never more than 2^32. A test here
// that made each dash of a fine pattern before refusing it would run out of time or memory.
import thick_lines { Join, Mesh, Pattern, Ribbon, Style, max_vertices }
import ./helpers { capped, counts, expect_exact_limit, is_same, line, point, straight }
import ./sketches { Dashing, Sketch, pattern_of }

fn at_most(vertex_limit: Int) -> Style { Style { vertex_limit } }

test "a dashed line may have exactly as many vertices as its limit" {
  pattern = Pattern { lengths: [3.0, 1.0] }
  expect counts(Ribbon.dashed(straight(10.0), pattern, at_most(18))) == (18, 12)
  expect Ribbon.dashed(straight(10.0), pattern, at_most(17)) fails :too_many_vertices
}

test "so may a solid line" {
  expect counts(Ribbon.new(straight(10.0), at_most(6))) == (6, 4)
  expect Ribbon.new(straight(10.0), at_most(5)) fails :too_many_vertices
}

test "an empty mesh fits a limit of 0, and none fits a negative one" {
  expect counts(Ribbon.new([], at_most(0))) == (0, 0)
  expect Ribbon.new([], at_most(-1)) fails :too_many_vertices
}

test "dots that don't show fit a limit of 0, but not a negative one" {
  dotted = Pattern { lengths: [0.0, 1.0] }
  expect counts(Ribbon.dashed(straight(10.0), dotted, at_most(0))) == (0, 0)
  expect Ribbon.dashed(straight(10.0), dotted, at_most(-1)) fails :too_many_vertices
}

test "a single point's dot counts toward the limit, with or without a pattern" {
  (points, pattern) = ([point(5.0, 7.0, 2.0)], Pattern { lengths: [1.0, 1.0] })
  enough = Style { ..capped(:round), vertex_limit: 36 }
  short = Style { ..enough, vertex_limit: 35 }
  expect counts(Ribbon.new(points, enough)) == (36, 36)
  expect counts(Ribbon.dashed(points, pattern, enough)) == (36, 36)
  expect Ribbon.new(points, short) fails :too_many_vertices
  expect Ribbon.dashed(points, pattern, short) fails :too_many_vertices
}

test "the limit is checked last" {
  (thin, style) = ([point(0.0, 0.0, -1.0), point(10.0, 0.0, -1.0)], at_most(5))
  expect Ribbon.new(thin, style) fails :bad_width(0)
  expect Ribbon.dashed(thin, Pattern { lengths: [3.0, 1.0] }, style) fails :bad_width(0)
  expect Ribbon.dashed(straight(10.0), Pattern { lengths: [0.0] }, style) fails :only_zeros
  expect Ribbon.new(straight(10.0), Style { ..style, round_steps: 1 }) fails :bad_round_steps
}

test "a line's limit isn't its mesh's" {
  var mesh = Mesh.new()
  for _ in 0..2 { mesh.add(Ribbon.new(straight(10.0), at_most(6))) }
  expect mesh.vertices.size == 12
}

test "a mesh that a u32 can't number is refused before it's built" {
  // With these, each reversal takes 65,536 vertices, counting the body before it.
  style = Style { join: :round, round_steps: 65_530 }
  points = List.filled_by(65_538, i => point(F64(i % 2), 0.0, 1.0))
  expect Ribbon.new(points[1..], style).vertex_count == (1 << 32) - 65_530
  expect Ribbon.new(points, style) fails :too_many_vertices
}

// A straight dash has 32,768 vertices.
const finely_round = Style { ..capped(:round), join: :round, round_steps: 16_382 }

test "a pattern of just 2^32 vertices fits the default limit, and a larger limit acts as that" {
  vertex_limit = each(Style {}.vertex_limit, max_vertices + 1, Int.max_value())
  style = Style { ..finely_round, join: each(Join.miter, :round), vertex_limit }
  pattern = Pattern { lengths: [1.0] }
  expect Ribbon.dashed(straight(262_144.0), pattern, style).vertex_count == max_vertices
  expect Ribbon.dashed(straight(262_144.5), pattern, style) fails :too_many_vertices
}

test "two corners fit in the room of one dash, since they have no caps" {
  bent = line([(0.25, 0.25), (0.0, 0.25)]) + straight(262_141.0)
  expect Ribbon.dashed(bent, Pattern { lengths: [1.0] }, finely_round).vertex_count
    == max_vertices - 32_768 + 2 * (6 + 8191)
}

test "corners in a gap don't count toward the limit" {
  style = Style { join: :round, round_steps: 65_535 }
  points = List.filled_by(70_000, i => point(F64(i % 2), 0.0, 1.0))
  expect Ribbon.new(points, style) fails :too_many_vertices
  expect counts(Ribbon.dashed(points, Pattern { lengths: [1.0, 1e6] }, style)) == (6, 4)
}

test "a pattern that's too fine is refused, unless it draws nothing or everything" {
  (points, fine) = (straight(2e6), each(1e-3, 1e-9, 5e-324))
  expect Ribbon.dashed(points, Pattern { lengths: [fine, fine] }) fails :too_many_vertices
  expect Ribbon.dashed(
    points,
    Pattern { lengths: [0.0, fine] },
    capped(:round),
  ) fails :too_many_vertices
  expect counts(Ribbon.dashed(points, Pattern { lengths: [0.0, fine] })) == (0, 0)
  expect is_same(Ribbon.dashed(points, Pattern { lengths: [fine, 0.0] }), Ribbon.new(points))
}

test "a pattern is refused promptly when only its joins take it over the limit" {
  // The bodies leave room for 4 more vertices, and the join needs 8.
  bodies = max_vertices / 6
  points = line([(0.0, 0.5), (0.0, 0.0), (2.0 * F64(bodies - 1) - 1.0, 0.0)])
  expect Ribbon.dashed(
    points,
    Pattern { lengths: [1.0] },
    Style { join: :round },
  ) fails :too_many_vertices
}

test "a fine pattern is turned down before its dashes fill memory" {
  pattern = Pattern { lengths: [1.0, 1.0] }
  expect Ribbon.dashed(straight(4e7), pattern, at_most(1_000_000)) fails :too_many_vertices
}

test "any line is refused just when it has more vertices than its limit" (
  sketch: Sketch,
  dashing: Dashing?,
  is_closed: Bool,
) {
  // The other two scales put dashes a hair from corners, on each side.
  scale = each(1.0, 1.0 - 1e-13, 1.0 + 1e-13)
  pattern = pattern_of(dashing, scale)
  expect_exact_limit(sketch.points(), pattern, Style { ..sketch.style(), is_closed })
}
