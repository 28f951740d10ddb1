// Lemmas that carry the geometry of a line through floating-point rounding. None is compiled.

part of thick_lines

// A miter's squared length in radii is 1 + slant², which is also 2 / (1 + cosine).
spec fn is_slant_of(slant: F64, cosine: F64) -> Bool {
  (1.0 + cosine + 9e-14) * (1.0 + slant * slant) >= 2.00000000000001
    and (1.0 + cosine - 9e-14) * (1.0 + slant * slant) <= 1.99999999999999
}

spec fn is_on_circle(cosine: F64, sine: F64) -> Bool {
  cosine.abs() <= 1.001
    and 0.0 <= sine <= 1.001
    and (cosine * cosine + sine * sine - 1.0).abs() <= 1.5e-14
}

proof fn turn_is_on_circle(a: Vec2<F64>, b: Vec2<F64>) {
  require is_unit(a), is_unit(b)
  claim is_on_circle(a.dot(b), a.cross(b).abs())
}

proof fn slant_formulas_hold(cosine: F64, sine: F64) {
  require is_on_circle(cosine, sine)
  claim if cosine >= 0.0 { is_slant_of(sine / (1.0 + cosine), cosine) }
  claim if cosine < 0.0 and sine >= 1e-15 { is_slant_of((1.0 - cosine) / sine, cosine) }
}

// Testing the slant against the limit is the same as testing the cosine.
proof fn limit_tests_agree(slant: F64, cosine: F64, limit: F64) {
  require 0.0 <= slant <= 4e19, cosine.abs() <= 1.001, 1.0 <= limit <= 1e19
  require is_slant_of(slant, cosine)
  claim if is_within_limit(slant, limit) {
    (1.0 + cosine + 1e-13) * (limit * limit) >= 2.0
  } else {
    (1.0 + cosine - 1e-13) * (limit * limit) <= 2.0
  }
}

// An offset is no longer than the distance, with less allowed for rounding than a vertex gets.
spec fn is_short(ahead: F64, across: F64, distance: F64) -> Bool {
  unit = distance + 1e-30
  ahead.abs() <= 1.001 * unit
    and across.abs() <= 1.001 * unit
    and (ahead / unit).abs() <= 1.002
    and (across / unit).abs() <= 1.002
    and squared_ratio(ahead, across, distance) <= 1.00000000001
}

proof fn tip_is_limited(slant: F64, radius: F64, limit: F64) {
  require 0.0 <= slant <= 4e19, 0.0 <= radius <= max_radius, 1.0 <= limit <= 1e19
  claim if is_within_limit(slant, limit) { is_short(slant * radius, radius, limit * radius) }

  if not is_within_limit(slant, limit) { return }
  unit = limit * radius + 1e-30
  prove (slant / limit) * (slant / limit) + (1.0 / limit) * (1.0 / limit) <= 1.0000000000001
  prove 0.0 <= radius / unit <= 1.0 / limit + 1e-13
  prove 0.0 <= slant * radius / unit <= slant / limit + 1e-13
}

proof fn radius_is_short(radius: F64, distance: F64) {
  require 0.0 <= radius <= distance, distance <= max_reach
  claim is_short(0.0, radius, distance)
}

// Turning an offset to a segment's direction, and adding it to the center, doesn't lengthen it.
proof fn edge_vertex_is_within(section: Section, side: Side, ahead: F64, distance: F64) {
  require 0.0 <= distance <= 5.1e37, is_short(ahead, section.radius, distance)
  claim section.edge_vertex(side, ahead).is_within(distance, section.center)

  (direction, center, unit) = (section.direction, section.center, distance + 1e-30)
  across = side.sign * section.radius
  vertex = section.edge_vertex(side, ahead)
  gap_is_limited(center.x, direction.x, -direction.y, ahead, across, unit)
  gap_is_limited(center.y, direction.y, direction.x, ahead, across, unit)
  (x, y) = (gap(vertex.x, center.x) / unit, gap(vertex.y, center.y) / unit)
  prove squared_ratio(ahead, across, distance) <= 1.00000000002 by { cases side }
  turning_keeps_length(direction, ahead / unit, across / unit, x, y)
}

// One coordinate of a vertex is `center + (p * a + q * b)`.
proof fn gap_is_limited(center: F64, p: F64, q: F64, a: F64, b: F64, unit: F64) {
  require center.abs() <= max_magnitude, p.abs() <= 1.001, q.abs() <= 1.001
  require 1e-30 <= unit <= 5.2e37, a.abs() <= 1.002 * unit, b.abs() <= 1.002 * unit

  spec offset = p * a + q * b
  claim 0.0
    <= gap(center + offset, center) / unit
    <= (p * (a / unit) + q * (b / unit)).abs() + 2e-11

  prove offset.abs() <= 2.1 * unit
  prove (offset / unit - (p * (a / unit) + q * (b / unit))).abs() <= 1e-12
  prove 0.0 <= gap(center + offset, center) <= offset.abs() * 1.000000000001 + 1e-50
  prove 0.0 <= gap(center + offset, center) / unit <= (offset / unit).abs() + 1e-11 by {
    cases offset >= 0.0
  }
}

proof fn turning_keeps_length(direction: Vec2<F64>, a: F64, b: F64, x: F64, y: F64) {
  spec turned = vec2(direction.x * a + -direction.y * b, direction.y * a + direction.x * b)

  require is_unit(direction), a.abs() <= 1.002, b.abs() <= 1.002, a * a + b * b <= 1.00000000002
  require 0.0 <= x <= turned.x.abs() + 2e-11, 0.0 <= y <= turned.y.abs() + 2e-11

  claim x * x + y * y <= 1.000000001

  prove turned.x * turned.x + turned.y * turned.y <= 1.00000000003
  prove turned.x.abs() <= 1.001 and turned.y.abs() <= 1.001
  prove x * x <= turned.x * turned.x + 1e-10 by { cases turned.x >= 0.0 }
  prove y * y <= turned.y * turned.y + 1e-10 by { cases turned.y >= 0.0 }
}

// Only equal numbers have a difference of 0, however tiny they are.
proof fn difference_is_kept(a: F64, b: F64) {
  require a.abs() <= max_magnitude, b.abs() <= max_magnitude
  claim (a - b == 0.0) == (a == b)
}

// One part of an offset comes back from its direction and its length.
proof fn scaling_is_undone(part: F64, longer: F64, scaled: F64, scaled_length: F64) {
  require part.abs() <= longer, 0.0 < longer <= 2.001e19
  require scaled.abs() <= 1.0001, 0.9999 <= scaled_length <= 1.42
  require scaled == part / longer or (scaled == part.sign() and part.abs() == longer)

  spec length = longer * scaled_length
  claim (scaled / scaled_length * length - part).abs() <= 1e-14 * length + 1e-30

  prove (scaled / scaled_length * length - scaled * longer).abs() <= 2e-15 * longer + 1e-40 by {
    cases scaled >= 0.0
  }

  prove (scaled * longer - part).abs() <= 2e-15 * longer + 1e-31 by {
    cases part >= 0.0
    cases longer < 1e-32
  }
}
