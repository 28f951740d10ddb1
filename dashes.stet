// Cuts a line into the parts of its segments that a pattern draws.

part of thick_lines

// Checks a line and a pattern, and decides each dash and each corner that's in one.
pub fn Ribbon.dashed(points: [Point], pattern: Pattern, style: Style = Style {}) -> Ribbon
    fails Problem | PatternProblem {
  // Bad input is always refused, for the first thing that's wrong.
  claim if succeeds {
    style.is_valid() and pattern.is_valid() and every point in points { point.is_valid() }
  }

  claim if fails refusal {
    match refusal {
      PatternProblem(problem) => style.is_valid() and problem.is_first_in(pattern)
      Problem(problem) =>
        problem.is_first_in(points, style) and (pattern.is_valid() or not style.is_valid())
    }
  }

  claim if succeeds { identical(result.style, style) }

  // Whatever the pattern, no stretch is drawn twice, and every part keeps to its own segment.
  claim if succeeds { are_in_order(result.segments) }
  spec path = path_of(points, style.is_closed)
  claim if succeeds and not moves_before(path.size - 1, path).is_empty() {
    every piece in result.segments { piece.is_on(path) }
  }

  // Its length is the whole line's, with the gaps.
  claim if succeeds {
    result.length == length_of(segments_of(points, style.is_closed))
  }

  // Parts are what could fill memory, so no more are made than the limit has room for.
  claim before cut(_, planned, _) { parts_in(planned) * body_vertices <= style.vertex_limit }

  style.check()
  pattern.check()
  pairs = pattern.pairs()
  if pairs.all(((_, gap)) => gap == 0.0) { return Ribbon.new(points, style) }
  segments = checked_segments(points, style)
  if segments.is_empty() { return Ribbon.new(points, style) }
  length = length_of(segments)
  dashes = Dashes.of(pairs, pattern.offset, style.has_cap())
    else return Ribbon.counted(style, length, [], [])

  runs = runs_on(segments, dashes, style.is_closed)
  if not is_allowed(segments, runs, style) { fail Problem.too_many_vertices }
  (parts, joins) = cut(segments, runs, dashes)
  corners = List<Corner?>.filled_by(parts.size, i => {
    if joins[i] { corner_after(parts, i, style) } else { none }
  })

  Ribbon.counted(style, length, parts, corners)
}

spec fn are_in_order(parts: [Segment]) -> Bool {
  every i in 1..parts.size { parts[i - 1].end.along <= parts[i].start.along }
}

// Both ends have one segment's number and direction, and are between its points in x, y and width.
spec fn Segment.is_on(self, path: [Point]) -> Bool {
  any whole: Segment {
    whole.is_between(path) and whole.has_section(@start) and whole.has_section(@end)
  }
}

spec fn is_between(value: F64, a: F64, b: F64) -> Bool { a <= value <= b or b <= value <= a }

spec fn Segment.has_section(self, section: Section) -> Bool {
  (section.segment == @start.segment or section.segment == @end.segment)
    and (section.direction == @start.direction or section.direction == @end.direction)
    and is_between(section.center.x, @start.center.x, @end.center.x)
    and is_between(section.center.y, @start.center.y, @end.center.y)
    and is_between(section.radius, @start.radius, @end.radius)
}

// A mark is a dot, or a dash's start or end, and a place is a corner or the line's end. A mark is
// on a place if it misses by less than this share of the distance along to there.
const max_miss = 1e-12

fn is_before(mark: F64, place: F64) -> Bool { mark < place - place * max_miss }

fn is_after(mark: F64, place: F64) -> Bool { mark > place + place * max_miss }

fn is_on(mark: F64, place: F64) -> Bool { not is_before(mark, place) and not is_after(mark, place) }

// Where a mark is drawn, as a distance along the line.
fn Segment.landing(self, mark: F64) -> F64 {
  if is_on(mark, @end.along) { return @end.along }
  if is_on(mark, @start.along) { @start.along } else { mark }
}

// The dashes `first..end` have a part on one segment. If the last of them goes on around the
// corner, the run is joined.
type Run { first: Size, end: Size, is_joined: Bool } where first <= end <= max_vertices

spec fn parts_in(runs: [Run]) -> Int { runs.sum(run => run.end - run.first) }

fn runs_on(segments: [Segment], dashes: Dashes, is_closed: Bool) -> List<Run> {
  claim result.size == segments.size

  var runs = List<Run>(), started: Size = 1, is_joined = dashes.first.end > 0.0
  for i, segment in segments {
    first = if is_joined { started - 1 } else { started }
    started = dashes.count_while(started, start => is_before(start, segment.end.along))
    is_joined = is_after(dashes.at(started - 1).end, segment.end.along)
    run = Run { first, end: started, is_joined }
    runs.push(
      if i + 1 < segments.size { run } else { run.ending_at(segment.end.along, dashes, is_closed) }
    )
  }

  runs
}

// The last segment's run is joined only where a ring closes. It also takes a dot at its very end,
// which any other would leave for the later segment.
fn Run.ending_at(self, total: F64, dashes: Dashes, is_closed: Bool) -> Run {
  proved require 1 <= @end <= max_vertices

  opening = dashes.at(1)
  leaves_start = dashes.first.end > 0.0 or (opening.start == 0.0 and not opening.is_dot)
  reaches_end = @first < @end and not is_before(dashes.at(@end - 1).end, total)
  if is_closed and reaches_end and leaves_start { return Run { ..self, is_joined: true } }

  // A ring's first dot is the only one where it closes, even if that dot is a hair late.
  if is_closed and opening.is_dot and is_on(total + opening.start, total) {
    return Run { ..self, is_joined: false }
  }

  // Several may start on the end, if they and their gaps are tiny. Only the last can be longer.
  end = dashes.count_while(@end, start => not is_after(start, total))
  only_touches = end > @end and not dashes.at(end - 1).is_dot
  Run { first: @first, end: if only_touches { end - 1 } else { end }, is_joined: false }
}

// Counts the vertices before any part is cut, since the parts of a fine pattern could fill memory.
// The count is exact, because a joint doesn't depend on the lengths beside it.
fn is_allowed(segments: [Segment], runs: [Run], style: Style) -> Bool {
  proved require runs.size == segments.size and style.is_valid()
  claim if result { parts_in(runs) * body_vertices <= style.vertex_limit }

  capped = style.segment_vertices(none)
  var count = 0
  for i, run in runs {
    invariant parts_in(runs[..i]) * body_vertices <= count <= max_vertices

    if run.first == run.end { continue }
    corner: Corner? = if run.is_joined { corner_after(segments, i, style) } else { none }
    count += (run.end - run.first - 1) * capped + style.segment_vertices(corner)
    if count > max_vertices { return false }
  }

  style.allows(count)
}

// Returns the parts in order, and whether each is joined to the next.
fn cut(segments: [Segment], runs: [Run], dashes: Dashes) -> (List<Segment>, List<Bool>) {
  proved require runs.size == segments.size and are_in_order(segments)
  claim result.0.size == result.1.size and are_in_order(result.0)
  claim are_cut_from(result.0, segments) and result.0.size == parts_in(runs)

  var parts = List<Segment>(), joins = List<Bool>(), drawn = 0.0
  for i, run in runs {
    invariant drawn == if parts.last() is some(last) { last.end.along } else { 0.0 }
    invariant i == segments.size or drawn <= segments[i].start.along
    invariant parts.size == parts_in(runs[..i])

    for index in run.first..run.end {
      invariant parts.size == joins.size and are_in_order(parts) and are_cut_from(parts, segments)
      invariant drawn <= segments[i].end.along
      invariant parts.size == parts_in(runs[..i]) + index - run.first

      dash = dashes.at(index)
      (from, to) = (segments[i].landing(dash.start), segments[i].landing(dash.end))

      // Rounding could otherwise turn a tiny gap into an overlap.
      piece = segments[i].part_between(if from > drawn { from } else { drawn }, to)
      drawn = piece.end.along
      parts.push(piece)
      joins.push(run.is_joined and index + 1 == run.end)
    }
  }

  (parts, joins)
}

spec fn are_cut_from(parts: [Segment], segments: [Segment]) -> Bool {
  every piece in parts {
    any whole in segments {
      whole.has_section(piece.start)
        and whole.has_section(piece.end)
        and piece.end.along <= whole.end.along
    }
  }
}

// The part of a segment that's between two distances along the line, which may be past its ends.
fn Segment.part_between(self, from: F64, to: F64) -> Segment {
  claim @has_section(result.start) and @has_section(result.end)
  claim @start.along <= result.start.along <= result.end.along <= @end.along
  claim not (result.start.along < from) or result.start.along == @end.along

  // This also keeps the whole of a segment that's too short to change `along`.
  if from < to and from <= @start.along and @end.along <= to { return self }
  start = @section_at(from)
  end = if to > from { @section_at(to) } else { start }
  Segment { start, end, length: min(end.along - start.along, @length) }
}

fn Segment.section_at(self, along: F64) -> Section {
  claim @has_section(result)
  claim result.along
    == if along >= @end.along {
      @end.along
    } else if along > @start.along {
      along
    } else {
      @start.along
    }

  if along >= @end.along { return @end }
  if not (along > @start.along) { return @start }
  ahead = along - @start.along
  center = @start.center + @start.direction * ahead
  radius = @start.radius + (@end.radius - @start.radius) * (ahead / @length)
  Section {
    ..@start,
    center: vec2(
      kept_between(center.x, @start.center.x, @end.center.x),
      kept_between(center.y, @start.center.y, @end.center.y),
    ),
    radius: kept_between(radius, @start.radius, @end.radius),
    along,
  }
}

// Rounding could put a cut just past the end of its segment, or give it a negative width.
fn kept_between(value: F64, a: F64, b: F64) -> F64 {
  (low, high) = if a < b { (a, b) } else { (b, a) }
  if value > high { high } else if value > low { value } else { low }
}
