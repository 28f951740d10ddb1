import thick_lines { Cap, Pattern, Ribbon, Style, Vertex }
import ./helpers { area, capped, counts, has_vertex_at, is_same, line, parts, point, square }

test "dashes follow the pattern and its offset, and take the width where they're cut" {
  points = [point(0.0, 0.0, 2.0), point(10.0, 0.0, 12.0)]
  ribbon = Ribbon.dashed(points, Pattern { lengths: [3.0, 1.0] })
  expect parts(ribbon) == [(0, 0.0, 3.0), (0, 4.0, 7.0), (0, 8.0, 10.0)]
  expect counts(ribbon) == (18, 12)
  expect has_vertex_at(ribbon.mesh(), 4.0, 3.0) and has_vertex_at(ribbon.mesh(), 7.0, 4.5)

  late = Ribbon.dashed(points, Pattern { lengths: [3.0, 1.0], offset: -1.0 }, capped(each(Cap.all)))
  expect parts(late) == [(0, 1.0, 4.0), (0, 5.0, 8.0), (0, 9.0, 10.0)]

  odd = Ribbon.dashed(points, Pattern { lengths: [3.0], offset: 3.0 })
  expect parts(odd) == [(0, 3.0, 6.0), (0, 9.0, 10.0)]
}

test "a dash is joined where it goes around a corner" {
  ribbon = Ribbon.dashed(square()[..3], Pattern { lengths: [14.0, 2.0] })
  expect counts(ribbon) == (18, 12)
  expect has_vertex_at(ribbon.mesh(), 11.0, -1.0) and has_vertex_at(ribbon.mesh(), 10.0, 4.0)
  expect parts(ribbon) == [(0, 0.0, 10.0), (1, 10.0, 14.0), (1, 16.0, 20.0)]
}

test "a dash that ends on a corner has a cap there, and no join" {
  ribbon = Ribbon.dashed(square()[..3], Pattern { lengths: [10.0, 4.0] }, capped(:square))
  expect counts(ribbon) == (20, 20) and area(ribbon.mesh()) == 24.0 + 16.0
  (x, y) = each((-1.0, -1.0), (11.0, 1.0), (9.0, 3.0), (11.0, 11.0))
  expect has_vertex_at(ribbon.mesh(), x, y)
}

test "a dash or a dot on a corner takes its own segment's width" {
  points = line([(0.0, 0.0), (10.0, 0.0)]) + [point(10.0, 0.0, 6.0), point(10.0, 10.0, 6.0)]
  expect area(Ribbon.dashed(points, Pattern { lengths: [10.0] }).mesh()) == 20.0
  expect area(Ribbon.dashed(points, Pattern { lengths: [10.0], offset: 10.0 }).mesh()) == 60.0

  dot = Ribbon.dashed(points, Pattern { lengths: [0.0, 50.0], offset: -10.0 }, capped(:square))
  expect parts(dot) == [(2, 10.0, 10.0)] and area(dot.mesh()) == 36.0
}

test "a trim may take half of a dash's part of a segment" {
  (length, is_trimmed) = each((12.0, true), (11.9, false))
  mesh = Ribbon.dashed(square()[..3], Pattern { lengths: [length, 50.0] }).mesh()
  expect has_vertex_at(mesh, 9.0, 1.0) == is_trimmed
}

test "a dash of length 0 is a dot made of its caps" {
  dotted = Pattern { lengths: [0.0, 5.0] }
  ribbon = Ribbon.dashed(square()[..3], dotted, capped(:round))
  expect parts(ribbon)
    == [(0, 0.0, 0.0), (0, 5.0, 5.0), (1, 10.0, 10.0), (1, 15.0, 15.0), (1, 20.0, 20.0)]
  expect counts(ribbon) == (180, 180)
  expect counts(Ribbon.dashed(square()[..3], dotted)) == (0, 0)
}

test "a pattern with no gap is the solid line" {
  pattern = each(
    Pattern { lengths: [5.0, 0.0] },
    Pattern { lengths: [0.0, 0.0, 3.0, 0.0] },
    Pattern { offset: 3.0 },
  )
  ribbon = Ribbon.dashed(square()[..3], pattern)
  expect counts(ribbon) == (12, 8) and is_same(ribbon, Ribbon.new(square()[..3]))
}

test "even the shortest dash keeps its segment's direction" {
  pattern = Pattern { lengths: [1e-30, 50.0], offset: -5.0 }
  ribbon = Ribbon.dashed(line([(0.0, 0.0), (0.0, 10.0)]), pattern)
  expect counts(ribbon) == (6, 4)
  expect ribbon.mesh().vertices.has(Vertex { x: -1.0, y: 5.0, segment: 0, along: 5.0, across: 1.0 })
}

test "a dash keeps a segment that's too short to change the distance along" {
  points = line([(1000.0, 0.0), (0.0, 0.0)]) + [point(0.0, 1e-20, 4.0), point(9.0, 9.0, 4.0)]
  expect is_same(Ribbon.dashed(points, Pattern { lengths: [5000.0] }), Ribbon.new(points))
}

test "a line that never moves is the same dot, whatever the pattern" {
  points = [point(5.0, 7.0, 1.0), point(5.0, 7.0, 4.0)].first_items(each(0, 1, 2))
  style = Style { ..capped(each(Cap.all)), is_closed: each(false, true) }
  in_gap = Pattern { lengths: [1.0, 5.0], offset: 2.0 }
  expect is_same(Ribbon.dashed(points, in_gap, style), Ribbon.new(points, style))
}
