// The rule for near misses: a dot or a dash's end that all but meets a corner, or the line's end,
// lands exactly on it.

part of thick_lines

// A mark is a dot, or a dash's start or end, and a place is a corner or the line's end. A mark is
// on a place if it misses by less than this share of the distance along to there.
const max_miss = 1e-12

fn lands_before(mark: F64, place: F64) -> Bool { mark < place - place * max_miss }

fn lands_after(mark: F64, place: F64) -> Bool { mark > place + place * max_miss }

fn lands_on(mark: F64, place: F64) -> Bool {
  not lands_before(mark, place) and not lands_after(mark, place)
}

// Whether a mark near a ring's start would overlap one on its end. The start has no allowance of
// its own, being 0 along, so the mark is measured from the end, as if on a second lap.
fn lands_where_ring_closes(mark: F64, perimeter: F64) -> Bool {
  second_lap = perimeter + mark
  lands_on(second_lap, perimeter)
}

// Where a mark is drawn, as a distance along the line.
fn Segment.landing(self, mark: F64) -> F64 {
  if lands_on(mark, @end.along) { return @end.along }
  if lands_on(mark, @start.along) { @start.along } else { mark }
}
