// The most vertices that a caller will accept for a line.
import thick_lines { Mesh, Pattern, Ribbon, Style, max_vertices }
import ./helpers { capped, counts, expect_exact_limit, point, straight }
import ./sketches { Dashing, Sketch, pattern_of }

fn at_most(vertex_limit: Int) -> Style { Style { vertex_limit } }

test "a dashed line may have exactly as many vertices as its limit" {
  pattern = Pattern { lengths: [3.0, 1.0] }
  expect counts(Ribbon.dashed(straight(10.0), pattern, at_most(18))) == (18, 12)
  expect Ribbon.dashed(straight(10.0), pattern, at_most(17)) fails :too_many_vertices
}

test "so may a solid line" {
  expect counts(Ribbon.new(straight(10.0), at_most(6))) == (6, 4)
  expect Ribbon.new(straight(10.0), at_most(5)) fails :too_many_vertices
}

test "an empty mesh fits a limit of 0, and none fits a negative one" {
  expect counts(Ribbon.new([], at_most(0))) == (0, 0)
  expect Ribbon.new([], at_most(-1)) fails :too_many_vertices
}

test "dots that don't show fit a limit of 0, but not a negative one" {
  dotted = Pattern { lengths: [0.0, 1.0] }
  expect counts(Ribbon.dashed(straight(10.0), dotted, at_most(0))) == (0, 0)
  expect Ribbon.dashed(straight(10.0), dotted, at_most(-1)) fails :too_many_vertices
}

test "a single point's dot counts toward the limit, with or without a pattern" {
  (points, pattern) = ([point(5.0, 7.0, 2.0)], Pattern { lengths: [1.0, 1.0] })
  enough = Style { ..capped(:round), vertex_limit: 36 }
  short = Style { ..enough, vertex_limit: 35 }
  expect counts(Ribbon.new(points, enough)) == (36, 36)
  expect counts(Ribbon.dashed(points, pattern, enough)) == (36, 36)
  expect Ribbon.new(points, short) fails :too_many_vertices
  expect Ribbon.dashed(points, pattern, short) fails :too_many_vertices
}

test "the limit is checked last" {
  (thin, style) = ([point(0.0, 0.0, -1.0), point(10.0, 0.0, -1.0)], at_most(5))
  expect Ribbon.new(thin, style) fails :bad_width(0)
  expect Ribbon.dashed(thin, Pattern { lengths: [3.0, 1.0] }, style) fails :bad_width(0)
  expect Ribbon.dashed(straight(10.0), Pattern { lengths: [0.0] }, style) fails :only_zeros
  expect Ribbon.new(straight(10.0), Style { ..style, round_steps: 1 }) fails :bad_round_steps
}

test "a line's limit isn't its mesh's" {
  var mesh = Mesh.new()
  for _ in 0..2 { mesh.add(Ribbon.new(straight(10.0), at_most(6))) }
  expect mesh.vertices.size == 12
}

test "a larger limit acts as 2^32" {
  // A straight dash has 32,768 vertices.
  vertex_limit = each(max_vertices + 1, Int.max_value())
  style = Style { ..capped(:round), round_steps: 16_382, vertex_limit }
  pattern = Pattern { lengths: [1.0] }
  expect Ribbon.dashed(straight(262_144.0), pattern, style).vertex_count == max_vertices
  expect Ribbon.dashed(straight(262_144.5), pattern, style) fails :too_many_vertices
}

test "a fine pattern is turned down before its dashes fill memory" {
  pattern = Pattern { lengths: [1.0, 1.0] }
  expect Ribbon.dashed(straight(4e7), pattern, at_most(1_000_000)) fails :too_many_vertices
}

test "any line is refused just when it has more vertices than its limit" (
  sketch: Sketch,
  dashing: Dashing?,
  is_closed: Bool,
) {
  // The other two scales put dashes a hair from corners, on each side.
  scale = each(1.0, 1.0 - 1e-13, 1.0 + 1e-13)
  pattern = pattern_of(dashing, scale)
  expect_exact_limit(sketch.points(), pattern, Style { ..sketch.style(), is_closed })
}
