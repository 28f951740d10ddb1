// Points that nearly repeat, as ordinary arithmetic makes them.
import thick_lines { Ribbon, Style }
import ./helpers { capped, counts, has_vertex_at, line, parts, point }

const closed = Style { is_closed: true }

fn segment_numbers(ribbon: Ribbon) -> List<Int> { parts(ribbon).map(drawn => drawn.0) }

test "a ring that ends a hair from its start has its closing tip" {
  points =
    line([(10.0, 0.0), (-5.0, 8.660254037844387), (-5.0, -8.660254037844387), (10.0, -2.4e-15)])
  ribbon = Ribbon.new(points, closed)
  expect counts(ribbon) == (18, 12) and segment_numbers(ribbon) == [0, 1, 2]
  expect has_vertex_at(ribbon.mesh(), 12.0, 0.0)
}

test "a last point that nearly repeats doesn't turn the cap around" {
  ribbon = Ribbon.new(line([(0.0, 0.0), (10.0, 0.0), (10.0 - 2e-15, 0.0)]), capped(:round))
  expect counts(ribbon) == (36, 36) and has_vertex_at(ribbon.mesh(), 11.0, 0.0)
}

test "a corner's point that nearly repeats keeps its own width" {
  (width, expected) = each((2.0, (12, 8)), (4.0, (13, 9)))
  rest = [point(10.0 + 1e-12, -1e-12, width), point(10.0, 10.0, width)]
  ribbon = Ribbon.new(line([(0.0, 0.0), (10.0, 0.0)]) + rest)
  expect counts(ribbon) == expected and segment_numbers(ribbon) == [0, 2]
  expect has_vertex_at(ribbon.mesh(), 11.0, -1.0) == (width == 2.0)
  expect ribbon.mesh().vertices.all(vertex => vertex.y >= -1.0)
}

test "a step that's tiny beside only the width, or only the line, is a segment" {
  points =
    each(line([(0.0, 0.0), (10.0, 0.0), (10.0, 1e-6)]), line([(0.0, 0.0), (1.0, 0.0), (1.0, 1e19)]))
  expect counts(Ribbon.new(points)) == (12, 8) and segment_numbers(Ribbon.new(points)) == [0, 1]

  speck = Ribbon.new(line([(0.0, 0.0), (1e-30, 1e-30)]), capped(:square))
  expect has_vertex_at(speck.mesh(), 2.0.sqrt(), 0.0)
}
