// Compares dashed lines with a model that follows README.md. It walks the pattern in whole
// numbers, and draws each dash as a solid line of its own.
import thick_lines { Measure, Mesh, Point, Ribbon, Style }
import ./helpers { area, counts, has_clockwise_triangle, parts, point }
import ./sketches { Dashing, Sketch, Stretch, path_of, stretches }

// A dash's part of one stretch, by its distances along the whole line.
data Part { stretch: Stretch, from: F64, to: F64 }

// The ends of every dash from before the line to past it.
fn spans_of(dashing: Dashing, total: F64) -> List<(F64, F64)> {
  lengths = dashing.lengths.repeat(2).map(length => Int(length))
  var spans = List<(F64, F64)>(), at = -Int(dashing.offset).floor_mod(lengths.sum()) - lengths.sum()
  while F64(at) <= total + 1.0 {
    for pair in lengths.chunks(2) {
      if edit spans.last() is some(last) and last.1 == F64(at) {
        last.1 = F64(at + pair[0])
      } else {
        spans.push((F64(at), F64(at + pair[0])))
      }

      at += pair[0] + pair[1]
    }
  }

  spans
}

// Where a dash's start or end is drawn.
fn landed(mark: F64, all: [Stretch]) -> F64 {
  places = all.map(stretch => stretch.along + stretch.length)
  places.first_where(place => (mark - place).abs() < 1e-12 * place) else mark
}

fn parts_between(all: [Stretch], start: F64, end: F64, total: F64) -> List<Part> {
  if start == end {
    stretch = all.last_where(later => later.along <= start) else return []
    return if start <= total { [Part { stretch, from: start, to: start }] } else { [] }
  }

  all
    .map(stretch => Part {
      stretch,
      from: max(start, stretch.along),
      to: min(end, stretch.along + stretch.length),
    })
    .filter(part => part.from < part.to)
}

fn point_at(stretch: Stretch, along: F64) -> Point {
  (a, b, share) = (stretch.from, stretch.to, (along - stretch.along) / stretch.length)
  if share == 1.0 { return b }
  point(a.x + (b.x - a.x) * share, a.y + (b.y - a.y) * share, a.width + (b.width - a.width) * share)
}

fn is_dot(dash: [Part]) -> Bool { dash[0].from == dash[0].to }

// The places of a dash's vertices, with their `across`, and its mesh. A dot is turned to face along
// its stretch.
fn drawn(dash: [Part], style: Style) -> (List<(F64, F64, F64)>, Mesh) {
  points = dash.flat_map(part => [part.from, part.to].map(along => point_at(part.stretch, along)))
  mesh = Ribbon.new(points, style).mesh()
  (center, turn) = (points[0], if is_dot(dash) { dash[0].stretch.heading } else { 0.0 })
  places = mesh.vertices.map(vertex => {
    (x, y) = (vertex.x - center.x, vertex.y - center.y)
    (
      center.x + x * turn.cos() - y * turn.sin(),
      center.y + x * turn.sin() + y * turn.cos(),
      vertex.across,
    )
  })

  (places, mesh)
}

// The pattern's lengths and offset are all multiplied by `scale`.
fn expect_model(points: [Point], dashing: Dashing, style: Style, scale: F64 = 1.0) {
  all = stretches(path_of(points, style.is_closed))
  total = all.sum(stretch => stretch.length)
  if all.is_empty() { return }
  shows_dots = (style.start_cap, style.end_cap) != (:butt, :butt)
  var dashes = spans_of(dashing, total)
    .map(((start, end)) => (landed(start * scale, all), landed(end * scale, all)))
    .map(((start, end)) => parts_between(all, start, end, total))
    .filter(dash => not dash.is_empty() and (shows_dots or not is_dot(dash)))

  var modeled = dashes.flat_map(dash => dash), is_solid = false
  if style.is_closed and modeled.first()?.from == 0.0 and modeled.last()?.to == total {
    match (is_dot(dashes[0]), is_dot(dashes[dashes.size - 1])) {
      (true, true) => {
        _ = dashes.pop()
        _ = modeled.pop()
      }
      (false, false) if dashes.size == 1 => is_solid = true
      (false, false) => {
        last = dashes.remove(dashes.size - 1)
        dashes[0] = last + dashes[0]
      }
      else => {}
    }
  }

  ribbon = Ribbon.dashed(points, dashing.pattern(scale), style)
  unit = if style.along is :fraction { total } else { 1.0 }
  expect parts(ribbon)
    == modeled.map(part => (Int(part.stretch.segment), part.from / unit, part.to / unit))

  // In a solid line, a sliver of a dash would be a near repeat, so the model can't draw one.
  if modeled.any(part => 0.0 < part.to - part.from < 1e-6) { return }
  alone = dashes.map(dash => drawn(dash, Style { ..style, is_closed: is_solid }))
  var places = alone.flat_map(one => one.0)
  expect counts(ribbon) == (places.size, alone.sum(one => Int(one.1.triangles.size)))
  expect area(ribbon.mesh()).is_near(alone.sum(one => area(one.1)), 1e-9)
  for vertex in ribbon.mesh().vertices {
    found = places.find_where(((x, y, across)) => {
      vertex.x.is_near(x, 1e-9)
        and vertex.y.is_near(y, 1e-9)
        and vertex.across.is_near(across, 1e-9)
    })

    _ = places.swap_remove(found else panic("the model has no {vertex}"))
  }
}

test "each dash is drawn as an open line of its own" (
  sketch: Sketch,
  dashing: Dashing,
  is_closed: Bool,
) {
  expect_model(sketch.staircase(), dashing, Style { ..sketch.style(), is_closed })
}

test "a dash's fractions are of the whole line, and of its own width" (
  sketch: Sketch,
  dashing: Dashing,
  is_closed: Bool,
  along: Measure,
  across: Measure,
) {
  expect_model(sketch.staircase(), dashing, Style { ..sketch.style(), is_closed, along, across })
}

// Each is about a ninth of a trillionth, and is a power of 2 so that the model doesn't round.
type Hairs = Int where -12 <= it <= 12

test "a dash that misses a corner or the end by under a trillionth is on it, and no other moves" (
  sketch: Sketch,
  dashing: Dashing,
  is_closed: Bool,
  hairs: Hairs,
) {
  scale = 1.0 + F64(hairs).ldexp(-43)
  expect_model(sketch.staircase(), dashing, Style { ..sketch.style(), is_closed }, scale)
}

test "every short pattern matches the model, at every offset" {
  points = [
    point(0.0, 0.0, 0.73),
    point(2.0, 0.0, 1.46),
    point(2.0, 1.0, 0.73),
    point(0.0, 1.0, 2.19),
  ]
  style = Style { end_cap: each(:butt, :square), is_closed: each(false, true) }
  for code in 1..81 {
    for offset in -4..=4 {
      dashing = Dashing {
        lengths: [code % 3, code / 3 % 3, code / 9 % 3, code / 27],
        offset: i8(offset),
      }

      expect_model(points, dashing, style)
    }
  }
}

// This line goes in any direction, so it's sampled away from where rounding could decide.
test "a place in a dash is drawn once, and one in a gap never" (
  sketch: Sketch,
  dashing: Dashing,
  is_closed: Bool,
) {
  points = sketch.widened_points()
  all = stretches(path_of(points, is_closed))
  ribbon = Ribbon.dashed(points, dashing.pattern(), Style { ..sketch.style(), is_closed })
  (found, spans) = (parts(ribbon), spans_of(dashing, all.sum(stretch => stretch.length)))
  for stretch in all {
    for step in 0..20 {
      along = stretch.along + stretch.length * (F64(step) + 0.4137) / 20.0
      layers = found.filter(((_, from, to)) => from < along < to)
      expect layers.size == spans.count(((start, end)) => start < along < end)
      expect layers.all(layer => layer.0 == stretch.segment)
    }

    for vertex in ribbon.mesh().vertices {
      if vertex.segment != stretch.segment or vertex.across != 0.0 { continue }
      place = point_at(stretch, vertex.along)
      expect vertex.x.is_near(place.x, 1e-9) and vertex.y.is_near(place.y, 1e-9)
    }
  }

  expect not has_clockwise_triangle(ribbon.mesh())
}
