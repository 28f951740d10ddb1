// Dots and dashes that miss a corner or the line's end only by rounding.
import thick_lines { Pattern, Ribbon, Style, Vertex }
import ./helpers { capped, counts, is_same, line, parts, point, round_ring, square, straight }
import ./sketches { Dashing, Sketch }

fn from_origin(x: F64, y: F64, lengths: [F64]) -> Ribbon {
  Ribbon.dashed(line([(0.0, 0.0), (x, y)]), Pattern { lengths }, capped(:round))
}

test "a dash that only touches the end leaves no dot there" {
  (x, y) = each((250.0, 0.0), (70.0, 240.0))
  ribbon = from_origin(x, y, [5.0, 5.0])
  expect parts(ribbon).size == 25 and counts(ribbon) == (900, 900)
}

test "evenly spaced dots have their last, exactly on the end" {
  slanted = from_origin(20.0, 99.0, [0.0, 1.0])
  expect parts(slanted).size == 102 and counts(slanted) == (3672, 3672)

  divided = from_origin(100.0, 0.0, [0.0, 100.0 / 11.0])
  expect parts(divided).size == 12 and counts(divided) == (432, 432)
  expect divided.mesh().vertices
    .has(Vertex { x: 100.0, y: 0.0, segment: 0, along: 100.0, across: 0.0 })
}

test "as fractions, evenly spaced dots run from exactly 0 to exactly 1" {
  style = Style { ..capped(:round), along: :fraction }
  ribbon = Ribbon.dashed(line([(0.0, 0.0), (20.0, 99.0)]), Pattern { lengths: [0.0, 1.0] }, style)
  expect counts(ribbon) == (3672, 3672)
  expect parts(ribbon).first() == (0, 0.0, 0.0) and parts(ribbon).last() == (0, 1.0, 1.0)
  expect ribbon.mesh().vertices
    .has(Vertex { x: 20.0, y: 99.0, segment: 0, along: 1.0, across: 0.0 })
}

test "a line's start has no allowance, so an offset that rounds can leave a dot there" {
  pattern = Pattern { lengths: [0.1, 0.2], offset: 0.7 }
  stray = Ribbon.dashed(straight(1.0), pattern, capped(:round))
  (_, from, to) = parts(stray)[0]
  expect parts(stray).size == 4 and counts(stray) == (144, 144)
  expect from == 0.0 and to < 1e-16

  clean = Ribbon.dashed(straight(1.0), Pattern { ..pattern, offset: 0.1 }, capped(:round))
  expect parts(clean).size == 3 and counts(clean) == (108, 108)
}

test "a dash that stops on a corner sprouts no join" {
  points = line([(0.0, 0.0), (20.0, 99.0), (120.0, 99.0)])
  expect counts(Ribbon.dashed(points, Pattern { lengths: [101.0, 200.0] })) == (6, 4)
}

test "a dash that starts on a corner sprouts no join" {
  points = line([(0.0, 0.0), (70.0, 240.0), (170.0, 240.0)])
  ribbon = Ribbon.dashed(points, Pattern { lengths: [100.0, 150.0] })
  expect counts(ribbon) == (12, 8) and parts(ribbon).map(drawn => drawn.0) == [0, 1]
}

test "a miss of a millionth is a miss" {
  short = from_origin(99.999999, 0.0, [0.0, 10.0])
  expect parts(short).size == 10 and counts(short) == (360, 360)

  long = from_origin(100.000001, 0.0, [5.0, 5.0])
  expect parts(long).size == 11 and counts(long) == (396, 396)
}

test "two dots that are both on the end are both drawn" {
  ribbon = from_origin(10.0, 0.0, [0.0, 10.0 - 1e-13, 0.0, 1e-13, 0.0, 5.0])
  expect parts(ribbon) == [(0, 0.0, 0.0), (0, 10.0, 10.0), (0, 10.0, 10.0)]
}

test "a dash that all but reaches a ring's end closes it" {
  ribbon = Ribbon.dashed(square(), Pattern { lengths: [40.0 - 1e-13, 5.0] }, round_ring)
  expect is_same(ribbon, Ribbon.new(square(), round_ring))
}

test "a ring has one dot where it closes, whichever side of it the dots fall" {
  pattern = Pattern { lengths: [0.0, 10.0], offset: each(-1e-13, 0.0, 1e-13) }
  expect counts(Ribbon.dashed(square(), pattern, round_ring)) == (144, 144)
}

test "turning a line, and changing its units, changes none of its dashes or dots" (
  sketch: Sketch,
  dashing: Dashing,
  is_closed: Bool,
  degrees: u8,
) {
  (points, style) = (sketch.staircase(), Style { ..sketch.style(), is_closed })
  (unit, angle) = (each(1.0, 0.1, 1e-200, 1e15), F64(degrees).to_radians())
  turned = points.map(at => {
    (x, y) = (at.x * unit, at.y * unit)
    point(x * angle.cos() - y * angle.sin(), x * angle.sin() + y * angle.cos(), at.width * unit)
  })

  // An offset that rounds could miss the line's start, where there's no allowance.
  unshifted = Dashing { ..dashing, offset: 0 }
  expected = parts(Ribbon.dashed(points, unshifted.pattern(), style))
  found = parts(Ribbon.dashed(turned, unshifted.pattern(unit), style))
  expect found.map(drawn => drawn.0) == expected.map(drawn => drawn.0)
  for i, (_, from, to) in found {
    expect (from / unit).is_near(expected[i].1, 1e-12) and (to / unit).is_near(expected[i].2, 1e-12)
  }
}
