// Numbers that are very large or very small, and patterns that are very long or very uneven. A test
// here that took a step for each repeat of its pattern would run out of time.
import thick_lines { Cap, Measure, Pattern, Point, Ribbon, Style, max_magnitude }
import ./helpers { capped, counts, expect_exact_limit, is_same, parts, point, square, straight }
import ./sketches { Scatter, Small }

test "a million dashes don't drift" {
  ribbon = Ribbon.dashed(straight(2e6), Pattern { lengths: [1.0, 1.0] })
  expect counts(ribbon) == (6_000_000, 4_000_000)
  expect parts(ribbon).last() == (0, 1_999_998.0, 1_999_999.0)
}

test "lengths that round don't drift either" {
  found = parts(Ribbon.dashed(straight(29_999.9), Pattern { lengths: [0.1, 0.2] }))
  expect found.size == 100_000
  for i, (_, from, to) in found {
    expect from.is_near(F64(3 * i) / 10.0, 2e-11) and to.is_near(F64(3 * i + 1) / 10.0, 2e-11)
  }
}

test "dots that don't show, and gaps of 0, cost nothing on each repeat" {
  lengths = each([0.0, 1.0], [1.0, 0.0]).repeat(99_998) + [1.0, 1.0]
  points = List.filled_by(100_001, i => point(1e5 * F64(i), 0.0, 2.0))
  expect Ribbon.dashed(points, Pattern { lengths }).vertex_count == 600_000
}

test "a huge offset is taken exactly" {
  // 1e19 is 1 more than a multiple of 3.
  (huge, small) = each((1e19, 1.0), (-1e19, -1.0))
  expect is_same(
    Ribbon.dashed(square(), Pattern { lengths: [2.0, 1.0], offset: huge }),
    Ribbon.dashed(square(), Pattern { lengths: [2.0, 1.0], offset: small }),
  )

  // So is the number of times that the least float goes into it.
  tiny = Pattern { lengths: [1e-323, 5e-324], offset: 1e19 }
  expect parts(Ribbon.dashed(straight(2e-323), tiny)) == [(0, 0.0, 5e-324), (0, 1e-323, 2e-323)]
}

test "short lengths aren't lost beside a huge one" {
  (pattern, expected): (Pattern, List<(Int, F64, F64)>) = each(
    (Pattern { lengths: [1.0, 1e19], offset: -1.0 }, [(0, 1.0, 2.0)]),
    (Pattern { lengths: [1e19, 5.0], offset: -5.0 }, [(0, 5.0, 10.0)]),
    (Pattern { lengths: [1e19, 1.0, 2.0, 3.0], offset: 1e19 }, [(0, 1.0, 3.0), (0, 6.0, 10.0)]),
  )

  expect parts(Ribbon.dashed(straight(10.0), pattern, capped(each(Cap.all)))) == expected
}

test "a tiny gap never becomes an overlap, and is never lost" {
  found = parts(Ribbon.dashed(straight(99.95), Pattern { lengths: [0.1, 1e-30] }))
  expect found.size == 1000
  for i in 1..found.size { expect found[i - 1].2 <= found[i].1 }
}

const extremes = [0.0, 5e-324, 1e-200, 1e-19, 1.0, 1.0000000000000002, 1e10, 9.9e18, max_magnitude]

fn extreme_points(scatter: Scatter) -> List<Point> {
  scatter.spots.map(((x, y, width)) => {
    point(extremes[x] * if y % 2 == 0 { 1.0 } else { -1.0 }, extremes[y], extremes[width])
  })
}

fn expect_finite_and_counted(ribbon: Ribbon) {
  _ = counts(ribbon)
  for vertex in ribbon.mesh().vertices {
    expect [vertex.x, vertex.y, vertex.along, vertex.across].all(number => F32(number).is_finite())
  }
}

test "extreme numbers give a finite mesh of the quoted size" (
  scatter: Scatter,
  limit: Small,
  is_closed: Bool,
) {
  style = Style { ..scatter.shapes.style(max(extremes[limit], 1.0)), is_closed }
  expect_finite_and_counted(Ribbon.new(extreme_points(scatter), style))
}

test "extreme numbers give finite fractions" (
  scatter: Scatter,
  limit: Small,
  is_closed: Bool,
  across: Measure,
) {
  style = Style {
    ..scatter.shapes.style(max(extremes[limit], 1.0)),
    is_closed,
    along: :fraction,
    across,
  }

  expect_finite_and_counted(Ribbon.new(extreme_points(scatter), style))
}

test "extreme dashes give a finite mesh of the quoted size" (
  scatter: Scatter,
  limit: Small,
  is_closed: Bool,
  picks: List<Small>,
  offset: (Small, Bool),
) {
  // One long length keeps the mesh small enough to build.
  pattern = Pattern {
    lengths: picks.map(pick => extremes[pick]) + [7e18],
    offset: extremes[offset.0] * if offset.1 { 1.0 } else { -1.0 },
  }

  style = Style { ..scatter.shapes.style(max(extremes[limit], 1.0)), is_closed }
  expect_finite_and_counted(Ribbon.dashed(extreme_points(scatter), pattern, style))
  expect_exact_limit(extreme_points(scatter), pattern, style)
}
