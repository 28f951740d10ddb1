// Cuts segments into parts. A part is as much of a dash as lies on one segment.

part of thick_lines

// Returns the parts in order, and whether each is joined to the next.
fn cut(segments: [Segment], runs: [Run], dashes: Dashes) -> (List<Segment>, List<Bool>) {
  proved require runs.size == segments.size and are_in_order(segments)
  claim result.0.size == result.1.size and are_in_order(result.0)
  claim are_cut_from(result.0, segments) and result.0.size == parts_in(runs)

  var parts = List<Segment>(), joins = List<Bool>(), drawn = 0.0
  for i, run in runs {
    invariant drawn == if parts.last() is some(last) { last.end.along } else { 0.0 }
    invariant i == segments.size or drawn <= segments[i].start.along
    invariant parts.size == parts_in(runs[..i])

    for index in run.first..run.end {
      invariant parts.size == joins.size and are_in_order(parts) and are_cut_from(parts, segments)
      invariant drawn <= segments[i].end.along
      invariant parts.size == parts_in(runs[..i]) + index - run.first

      dash = dashes.at(index)
      (from, to) = (segments[i].landing(dash.start), segments[i].landing(dash.end))

      // Rounding could otherwise turn a tiny gap into an overlap.
      part = segments[i].part_between(if from > drawn { from } else { drawn }, to)
      drawn = part.end.along
      parts.push(part)
      joins.push(run.is_joined and index + 1 == run.end)
    }
  }

  (parts, joins)
}

spec fn are_cut_from(parts: [Segment], segments: [Segment]) -> Bool {
  every part in parts {
    any whole in segments {
      whole.has_section(part.start)
        and whole.has_section(part.end)
        and part.end.along <= whole.end.along
    }
  }
}

// The part of a segment that's between two distances along the line, which may be past its ends.
fn Segment.part_between(self, from: F64, to: F64) -> Segment {
  claim @has_section(result.start) and @has_section(result.end)
  claim @start.along <= result.start.along <= result.end.along <= @end.along
  claim not (result.start.along < from) or result.start.along == @end.along

  // This also keeps the whole of a segment that's too short to change `along`.
  if from < to and from <= @start.along and @end.along <= to { return self }
  start = @section_at(from)
  end = if to > from { @section_at(to) } else { start }
  Segment { start, end, length: min(end.along - start.along, @length) }
}

fn Segment.section_at(self, along: F64) -> Section {
  claim @has_section(result)
  claim result.along
    == if along >= @end.along {
      @end.along
    } else if along > @start.along {
      along
    } else {
      @start.along
    }

  if along >= @end.along { return @end }
  if not (along > @start.along) { return @start }
  ahead = along - @start.along
  center = @start.center + @start.direction * ahead
  radius = @start.radius + (@end.radius - @start.radius) * (ahead / @length)
  Section {
    ..@start,
    center: vec2(
      kept_between(center.x, @start.center.x, @end.center.x),
      kept_between(center.y, @start.center.y, @end.center.y),
    ),
    radius: kept_between(radius, @start.radius, @end.radius),
    along,
  }
}

// Rounding could put a cut just past the end of its segment, or give it a negative width.
fn kept_between(value: F64, a: F64, b: F64) -> F64 {
  (low, high) = if a < b { (a, b) } else { (b, a) }
  if value > high { high } else if value > low { value } else { low }
}

spec fn are_in_order(parts: [Segment]) -> Bool {
  every i in 1..parts.size { parts[i - 1].end.along <= parts[i].start.along }
}

// Both ends have one segment's number and direction, and are between its points in x, y and width.
spec fn Segment.keeps_to(self, path: [Point]) -> Bool {
  any whole: Segment {
    whole.is_move_in(path) and whole.has_section(@start) and whole.has_section(@end)
  }
}

spec fn is_between(value: F64, a: F64, b: F64) -> Bool { a <= value <= b or b <= value <= a }

spec fn Segment.has_section(self, section: Section) -> Bool {
  (section.segment == @start.segment or section.segment == @end.segment)
    and (section.direction == @start.direction or section.direction == @end.direction)
    and is_between(section.center.x, @start.center.x, @end.center.x)
    and is_between(section.center.y, @start.center.y, @end.center.y)
    and is_between(section.radius, @start.radius, @end.radius)
}
