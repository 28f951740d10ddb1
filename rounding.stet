// Lemmas that carry the geometry of a line through floating-point rounding. None is compiled.

part of thick_lines

// A miter's squared length in radii is 1 + slant², which is also 2 / (1 + cosine).
spec fn is_slant_of(slant: F64, cosine: F64) -> Bool {
  (1.0 + cosine + 9e-14) * (1.0 + slant * slant) >= 2.00000000000001
    and (1.0 + cosine - 9e-14) * (1.0 + slant * slant) <= 1.99999999999999
}

spec fn is_on_circle(cosine: F64, sine: F64) -> Bool {
  cosine.abs() <= 1.001
    and 0.0 <= sine <= 1.001
    and (cosine * cosine + sine * sine - 1.0).abs() <= 1.5e-14
}

proof fn turn_is_on_circle(a: Vec2<F64>, b: Vec2<F64>) {
  require is_unit(a), is_unit(b)
  claim is_on_circle(a.dot(b), a.cross(b).abs())
}

proof fn slant_formulas_hold(cosine: F64, sine: F64) {
  require is_on_circle(cosine, sine)
  claim if cosine >= 0.0 { is_slant_of(sine / (1.0 + cosine), cosine) }
  claim if cosine < 0.0 and sine >= 1e-19 { is_slant_of((1.0 - cosine) / sine, cosine) }
}

// Testing the slant against the limit is the same as testing the cosine.
proof fn limit_tests_agree(slant: F64, cosine: F64, limit: F64) {
  require 0.0 <= slant <= 4e19, cosine.abs() <= 1.001, 1.0 <= limit <= 1e19
  require is_slant_of(slant, cosine)
  claim if is_within_limit(slant, limit) {
    (1.0 + cosine + 1e-13) * (limit * limit) >= 2.0
  } else {
    (1.0 + cosine - 1e-13) * (limit * limit) <= 2.0
  }
}

proof fn reach_is_limited(slant: F64, radius: F64, limit: F64) {
  require 0.0 <= slant <= 4e19, 0.0 <= radius <= max_radius, 1.0 <= limit <= 1e19
  claim if is_within_limit(slant, limit) { slant * radius <= limit * radius * 1.000000001 + 1e-30 }

  if not is_within_limit(slant, limit) { return }
  prove (slant / limit) * (slant / limit) <= 1.00000000001
  prove slant / limit <= 1.00000000001
}

// Only equal numbers have a difference of 0, however tiny they are.
proof fn difference_is_kept(a: F64, b: F64) {
  require a.abs() <= max_magnitude, b.abs() <= max_magnitude
  claim (a - b == 0.0) == (a == b)
}

// One part of an offset comes back from its direction and its length.
proof fn scaling_is_undone(part: F64, longer: F64, scaled: F64, scaled_length: F64) {
  require part.abs() <= longer, 0.0 < longer <= 2.001e19
  require scaled.abs() <= 1.0001, 0.9999 <= scaled_length <= 1.42
  require scaled == part / longer or (scaled == part.sign() and part.abs() == longer)

  spec length = longer * scaled_length
  claim (scaled / scaled_length * length - part).abs() <= 1e-14 * length + 1e-30

  prove (scaled / scaled_length * length - scaled * longer).abs() <= 2e-15 * longer + 1e-40 by {
    cases scaled >= 0.0
  }

  prove (scaled * longer - part).abs() <= 2e-15 * longer + 1e-31 by {
    cases part >= 0.0
    cases longer < 1e-32
  }
}
