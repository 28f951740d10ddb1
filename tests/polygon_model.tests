// Compares meshes with plain polygons: one for each segment, join and cap. The model follows
// README.md and NOTES.md, works with angles, and calls none of the package's code.
import math { pi }
import thick_lines { Cap, Join, Measure, Point, Ribbon, Style, Vertex }
import ./helpers { area, layers_at, outline, point }
import ./sketches { Limit, Sketch, Stretch, path_of, samples_around, stretches }

type Polygon = List<Vertex>

// Two stretches that meet. The turn is in radians, and is positive to the left.
data Bend { before: Stretch, after: Stretch, turn: F64, style: Style }

fn bend_between(before: Stretch, after: Stretch, style: Style) -> Bend {
  // These are exact on a grid, so a reversal is never mistaken for a sharp turn.
  (ax, ay) = (before.to.x - before.from.x, before.to.y - before.from.y)
  (bx, by) = (after.to.x - after.from.x, after.to.y - after.from.y)
  (cross, dot) = (ax * by - ay * bx, ax * bx + ay * by)
  Bend {
    before,
    after,
    turn: if cross == 0.0 and dot < 0.0 { pi } else { cross.atan2(dot) },
    style,
  }
}

// A side is 1 for the left, and -1 for the right.
fn Bend.outside(self) -> F64 {
  if @turn > 0.0 { -1.0 } else { 1.0 }
}

fn Bend.can_meet(self) -> Bool { @before.to.width == @after.from.width and @turn != pi }

fn Bend.is_mitered(self) -> Bool {
  @style.join is :miter and @can_meet() and 1.0 / (@turn / 2.0).cos() <= @style.miter_limit
}

// How much longer the edges on one side are than their segments. Only the corner's width counts.
fn Bend.overhang(self, side: F64) -> F64 {
  meeting = @before.to.width / 2.0 * (@turn.abs() / 2.0).tan()
  if side == @outside() {
    return if @is_mitered() { meeting } else { 0.0 }
  }

  has_room = 2.0 * meeting <= min(@before.length, @after.length)
  if @can_meet() and has_room { -meeting } else { 0.0 }
}

// Segments share no edge where they overlap, or where the line goes straight on at another width.
fn Bend.has_seam(self, side: F64) -> Bool {
  if @turn == 0.0 { @can_meet() } else { side == @outside() or @overhang(side) != 0.0 }
}

fn vertex_of(stretch: Stretch, ahead: F64, across: F64) -> Vertex {
  (cos, sin) = (stretch.heading.cos(), stretch.heading.sin())
  Vertex {
    x: stretch.from.x + ahead * cos - across * sin,
    y: stretch.from.y + ahead * sin + across * cos,
    segment: stretch.segment,
    along: stretch.along + ahead,
    across,
  }
}

// A vertex that's `side` half widths to the left of the center line.
fn vertex_beside(stretch: Stretch, ahead: F64, side: F64, width: F64, style: Style) -> Vertex {
  vertex = vertex_of(stretch, ahead, side * width / 2.0)
  if style.across is :fraction { Vertex { ..vertex, across: side } } else { vertex }
}

fn body(stretch: Stretch, start: Bend?, end: Bend?, style: Style) -> Polygon {
  at_start = [-1.0, 1.0].map(side => {
    overhang = start.map(bend => bend.overhang(side)) else 0.0
    vertex_beside(stretch, -overhang, side, stretch.from.width, style)
  })

  at_end = [-1.0, 1.0].map(side => {
    overhang = end.map(bend => bend.overhang(side)) else 0.0
    vertex_beside(stretch, stretch.length + overhang, side, stretch.to.width, style)
  })

  (from, to) = (vertex_of(stretch, 0.0, 0.0), vertex_of(stretch, stretch.length, 0.0))
  [from, at_start[0], at_end[0], to, at_end[1], at_start[1]]
}

fn join(bend: Bend) -> Polygon {
  if bend.turn == 0.0 or bend.is_mitered() { return [] }
  var steps = 1
  if bend.style.join is :round {
    while bend.turn.abs() / F64(steps) > pi / F64(bend.style.round_steps) + 1e-9 { steps += 1 }
  }

  center = vertex_of(bend.before, bend.before.length, 0.0)
  [center] + List.filled_by(steps + 1, step => {
    share = F64(step) / F64(steps)
    across =
      bend.outside() * (bend.before.to.width * (1.0 - share) + bend.after.from.width * share) / 2.0
    angle = bend.before.heading + pi / 2.0 + bend.turn * share
    Vertex {
      ..center,
      x: center.x + across * angle.cos(),
      y: center.y + across * angle.sin(),
      across: if bend.style.across is :fraction { bend.outside() } else { across },
    }
  })
}

// The cap extends from `ahead` on its stretch. `way` is -1 at the start, and 1 at the end.
fn cap(shape: Cap, stretch: Stretch, ahead: F64, way: F64, width: F64, style: Style) -> Polygon {
  rim: List<(F64, F64)> = match shape {
    :butt => []
    :square => [(0.0, 1.0), (1.0, 1.0), (1.0, -1.0), (0.0, -1.0)]
    :round => List.filled_by(Int(style.round_steps) + 1, step => {
      angle = pi * F64(step) / F64(style.round_steps)
      (angle.sin(), angle.cos())
    })
  }

  rim.map(((out, aside)) => {
    vertex_beside(stretch, ahead + way * out * width / 2.0, aside, width, style)
  })
}

fn bends_of(all: [Stretch], style: Style) -> List<Bend> {
  count = if style.is_closed { all.size } else { max(all.size - 1, 0) }
  List.filled_by(count, i => bend_between(all[i], all[(i + 1) % all.size], style))
}

fn polygons_of(all: [Stretch], style: Style) -> List<Polygon> {
  (first, last) = (all[0], all[all.size - 1])
  bends = bends_of(all, style)
  var polygons = bends.map(join)
  for i, stretch in all {
    polygons.push(body(stretch, bends.get((i - 1).floor_mod(all.size)), bends.get(i), style))
  }

  if style.is_closed { return polygons }
  polygons.push(cap(style.start_cap, first, 0.0, -1.0, first.from.width, style))
  polygons.push(cap(style.end_cap, last, last.length, 1.0, last.to.width, style))
  polygons
}

fn edges_of(polygon: Polygon) -> List<(Vertex, Vertex)> {
  List.filled_by(polygon.size, i => (polygon[i], polygon[(i + 1) % polygon.size]))
}

fn area_of(polygon: Polygon) -> F64 {
  edges_of(polygon).sum(((a, b)) => a.x * b.y - a.y * b.x).abs() / 2.0
}

// A place is inside if a ray from it crosses an odd number of edges.
fn is_inside(polygon: Polygon, x: F64, y: F64) -> Bool {
  crossings = edges_of(polygon).count(((a, b)) => {
    (a.y > y) != (b.y > y) and x < a.x + (b.x - a.x) * (y - a.y) / (b.y - a.y)
  })

  crossings % 2 == 1
}

fn is_among(vertex: Vertex, others: [Vertex]) -> Bool {
  others.any(other => {
    other.segment == vertex.segment
      and other.x.is_near(vertex.x, 1e-9)
      and other.y.is_near(vertex.y, 1e-9)
      and other.along.is_near(vertex.along, 1e-9)
      and other.across.is_near(vertex.across, 1e-9)
  })
}

// The mesh has the model's vertices, and covers each place as many times as the model does.
fn expect_model(points: [Point], style: Style) {
  all = stretches(path_of(points, style.is_closed))
  if all.is_empty() { return }
  mesh = Ribbon.new(points, style).mesh()
  polygons = polygons_of(all, style)

  unit = if style.along is :fraction { all.sum(stretch => stretch.length) } else { 1.0 }
  vertices =
    polygons.flat_map(polygon => polygon.map(at => Vertex { ..at, along: at.along / unit }))
  for vertex in mesh.vertices { expect is_among(vertex, vertices) }
  for vertex in vertices { expect is_among(vertex, mesh.vertices) }

  // The area would show a sliver that the samples miss.
  expect area(mesh).is_near(polygons.sum(area_of), 1e-9)
  for (x, y) in samples_around(points) {
    expect layers_at(mesh, x, y) == polygons.count(polygon => is_inside(polygon, x, y))
  }
}

test "a line that tapers matches the model" (sketch: Sketch) {
  expect_model(sketch.points(), sketch.style())
}

test "a line of one width matches the model" (sketch: Sketch) {
  expect_model(sketch.points().map(at => Point { ..at, width: 1.46 }), sketch.style())
}

test "a ring matches the model" (sketch: Sketch) {
  expect_model(sketch.points(), Style { ..sketch.style(), is_closed: true })
}

test "fractions match the model" (
  sketch: Sketch,
  is_closed: Bool,
  along: Measure,
  across: Measure,
) {
  expect_model(sketch.points(), Style { ..sketch.style(), is_closed, along, across })
}

test "every corner on a small grid matches the model, as it narrows, widens or jumps" {
  style = Style { join: each(Join.all), miter_limit: Limit.usual.value, round_steps: 4 }
  (start, before, after, end) =
    each((0.0, 1.46, 1.46, 4.38), (2.19, 0.73, 0.73, 0.0), (0.73, 0.73, 2.19, 1.46))
  for x in -3..=3 {
    for y in -3..=3 {
      corner = [point(0.0, 0.0, before), point(0.0, 0.0, after)]
      expect_model([point(-2.0, -1.0, start)] + corner + [point(F64(x), F64(y), end)], style)
    }
  }
}

test "every seam is closed, bit for bit" (sketch: Sketch) {
  points = sketch.widened_points()
  style = Style { ..sketch.style(), start_cap: :round, end_cap: :square }
  bends = bends_of(stretches(points), style)
  for (a, b) in outline(Ribbon.new(points, style).mesh()) {
    if a.across != 0.0 and b.across != 0.0 { continue }
    side = (a.across + b.across).sign()
    expect a.along == b.along
    expect bends.any(bend => bend.after.along.is_near(a.along, 1e-9) and not bend.has_seam(side))
  }
}

// This holds whatever the rule is for a tapered corner.
test "no trim or taper makes a line thinner than its narrowest point" (sketch: Sketch) {
  points = sketch.widened_points()
  mesh = Ribbon.new(points, sketch.style()).mesh()
  radius = (points.map(at => at.width).min() else panic("a sketch has a point")) / 2.0
  for stretch in stretches(points) {
    for share in [0.0013, 0.1371, 0.5023, 0.8617, 0.9989] {
      for side in [-0.9991, -0.4703, 0.4703, 0.9991] {
        sample = vertex_of(stretch, share * stretch.length, side * radius)
        expect layers_at(mesh, sample.x, sample.y) > 0
      }
    }
  }
}
