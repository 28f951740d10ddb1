// Plans which dashes fall on each segment, and counts their vertices, without making any of them.

part of thick_lines

// The dashes `first..end` have a part on one segment. If the last of them goes on around the
// corner, the run is joined.
type Run { first: Size, end: Size, is_joined: Bool } where first <= end <= max_vertices

spec fn parts_in(runs: [Run]) -> Int { runs.sum(run => run.end - run.first) }

fn runs_on(segments: [Segment], dashes: Dashes, is_closed: Bool) -> List<Run> {
  claim result.size == segments.size

  var runs = List<Run>(), started: Size = 1, is_joined = dashes.first.end > 0.0
  for i, segment in segments {
    first = if is_joined { started - 1 } else { started }
    started = dashes.count_while(started, start => lands_before(start, segment.end.along))
    is_joined = lands_after(dashes.at(started - 1).end, segment.end.along)
    run = Run { first, end: started, is_joined }
    runs.push(
      if i + 1 < segments.size {
        run
      } else if is_closed {
        run.ending_ring(segment.end.along, dashes)
      } else {
        run.ending_line(segment.end.along, dashes)
      }
    )
  }

  runs
}

// The last run of a line isn't joined. It takes a dot at its very end, which any other run would
// leave for the later segment.
fn Run.ending_line(self, total: F64, dashes: Dashes) -> Run {
  // Several may start on the end, if they and their gaps are tiny. Only the last can be longer.
  end = dashes.count_while(@end, start => not lands_after(start, total))
  only_touches = end > @end and not dashes.at(end - 1).is_dot
  Run { first: @first, end: if only_touches { end - 1 } else { end }, is_joined: false }
}

// A ring ends as a line does, unless something at its start meets its end. A dash there is joined
// to one that reaches the end, and a dot there is drawn in place of any on the end.
fn Run.ending_ring(self, perimeter: F64, dashes: Dashes) -> Run {
  reaches_end = @first < @end and not lands_before(dashes.at(@end - 1).end, perimeter)
  if reaches_end and dashes.has_dash_from_start() { return Run { ..self, is_joined: true } }
  if dashes.has_dot_on_start(perimeter) { return Run { ..self, is_joined: false } }
  @ending_line(perimeter, dashes)
}

fn Dashes.has_dash_from_start(self) -> Bool {
  @first.end > 0.0 or (@at(1).start == 0.0 and not @at(1).is_dot)
}

fn Dashes.has_dot_on_start(self, perimeter: F64) -> Bool {
  @at(1).is_dot and lands_where_ring_closes(@at(1).start, perimeter)
}

// Counts the vertices before any part is cut, since the parts of a fine pattern could fill memory.
// The count is exact, because a joint doesn't depend on the lengths beside it, but it stops once
// it's past `max_vertices`.
fn planned_vertices(segments: [Segment], runs: [Run], style: Style) -> Int {
  proved require runs.size == segments.size and style.is_valid()
  claim if result <= max_vertices { parts_in(runs) * body_vertices <= result }

  capped = style.segment_vertices(none)
  var count = 0
  for i, run in runs {
    // Every part has a body, so a count that fits the limit also bounds the number of parts.
    invariant parts_in(runs[..i]) * body_vertices <= count <= max_vertices

    if run.first == run.end { continue }
    corner: Corner? = if run.is_joined { corner_after(segments, i, style) } else { none }
    count += (run.end - run.first - 1) * capped + style.segment_vertices(corner)
    if count > max_vertices { return count }
  }

  count
}
