// Where a pattern's dashes fall, as distances along a line.

part of thick_lines

pub data Pattern {
  // Dash, gap, dash, gap and so on, repeating. An odd list is taken twice over, and an empty one is
  // solid.
  lengths: List<F64> = [],
  // How far into the pattern the line starts.
  offset: F64 = 0.0,
}

// The number is the index of the first length that's at fault.
pub type PatternProblem = bad_length(Size) | only_zeros | bad_offset

PatternProblem is Shown {
  fn text(self) -> Text {
    match self {
      :bad_length(index) => "length {index} of the pattern has to be from 0 to 1e19"
      :only_zeros => "the pattern needs a length that isn't 0"
      :bad_offset => "the pattern's offset has to be from -1e19 to 1e19"
    }
  }
}

fn Pattern.check(self) fails PatternProblem {
  claim succeeds == @is_valid()
  claim if fails problem { problem.is_first_in(self) }

  if @lengths.find_where(length => not (0.0 <= length <= max_magnitude)) is some(index) {
    fail :bad_length(index)
  }

  if not @lengths.is_empty() and @lengths.all(length => length == 0.0) { fail :only_zeros }
  if not (@offset.abs() <= max_magnitude) { fail :bad_offset }
}

spec fn are_lengths(lengths: [F64]) -> Bool {
  every length in lengths { 0.0 <= length <= 1e19 }
}

spec fn Pattern.is_only_zeros(self) -> Bool {
  @lengths.size > 0 and every length in @lengths { length == 0.0 }
}

spec fn Pattern.is_valid(self) -> Bool {
  are_lengths(@lengths) and not @is_only_zeros() and -1e19 <= @offset <= 1e19
}

// What the problem names is wrong, and nothing before it is.
spec fn PatternProblem.is_first_in(self, pattern: Pattern) -> Bool {
  lengths = pattern.lengths
  match self {
    :bad_length(i) =>
      i < lengths.size and are_lengths(lengths[..i]) and not (0.0 <= lengths[i] <= 1e19)
    :only_zeros => pattern.is_only_zeros()
    :bad_offset => are_lengths(lengths) and not pattern.is_only_zeros() and not pattern.is_valid()
  }
}

// One repeat of the pattern, as the lengths of each dash and the gap after it.
fn Pattern.pairs(self) -> List<(F64, F64)> {
  size = @lengths.size
  count = if size % 2 == 0 { size / 2 } else { size }
  List.filled_by(count, i => (@lengths[2 * i % size], @lengths[(2 * i + 1) % size]))
}

// Rounding can bring any dash's ends together, so they don't say whether it's a dot.
type Dash { start: F64, end: F64, is_dot: Bool }

// The dashes on a line that has no end. Dash 0 is the last that starts before the line does. The
// rest are those of `repeated`, and then the same again after every period.
type Dashes { first: Dash, repeated: List<Dash>, period: F64 } where not repeated.is_empty()

// Dashes with no gap between them are merged here, and dots that wouldn't show are left out, so
// that neither costs anything on a long line. Returns none if that leaves nothing.
fn Dashes.of(pairs: [(F64, F64)], offset: F64, shows_dots: Bool) -> Dashes? {
  lengths = pairs.flat_map(((dash, gap)) => [dash, gap])
  period = math.exact_sum(lengths)
  count = pairs.count(((_, gap)) => gap > 0.0)

  // A plain sum would lose short lengths beside a long one, or beside a large offset.
  var along = repeat_before_line(lengths, period, offset)
  var first = dot_at(along.value()), dash = first, repeated = List<Dash>()
  while repeated.size < count {
    for (length, gap) in pairs {
      along.add(length)
      if length > 0.0 {
        dash = Dash { start: dash.start, end: along.value(), is_dot: false }
      }

      if gap == 0.0 { continue }
      if dash.start < 0.0 { first = dash } else { repeated.push(dash) }
      if repeated.size == count { break }
      along.add(gap)
      dash = dot_at(along.value())
    }
  }

  if not shows_dots { repeated.retain(kept => not kept.is_dot) }
  if repeated.is_empty() { return none }
  Dashes { first, repeated, period }
}

fn dot_at(along: F64) -> Dash { Dash { start: along, end: along, is_dot: true } }

// Where one of the pattern's last two repeats before the line begins.
fn repeat_before_line(lengths: [F64], period: F64, offset: F64) -> ExactSum {
  var along = ExactSum.new()
  along.add(-offset)

  // Each pass finds about 16 digits of the number of repeats. If that number could overflow,
  // they're taken in batches, whose size is a power of 2 so that nothing rounds.
  while not (-2.0 * period <= along.value() < 0.0) {
    batch = if along.value().abs() > 1e200 * period { (1.0).ldexp(600) } else { 1.0 }
    batches = (along.value() / (batch * period)).floor() + 1.0
    for length in lengths { along.add_product(-batches, batch * length) }
  }

  along
}

// Each dash is placed from its index, so that rounding doesn't build up along a line.
fn Dashes.at(self, index: Size) -> Dash {
  if index == 0 { return @first }
  dash = @repeated[(index - 1) % @repeated.size]
  shift = F64((index - 1) / @repeated.size) * @period
  Dash { ..dash, start: shift + dash.start, end: shift + dash.end }
}

// Counts the dashes up to the first whose start isn't early, given that `known` of them are. It
// takes strides, so it's quick however many there are, and stops at a number no mesh could hold.
fn Dashes.count_while(self, known: Size, is_early: fn(F64) -> Bool) -> Size {
  proved require known <= max_vertices
  claim known <= result <= max_vertices

  var count = known, stride = 1
  while stride > 0 {
    if stride <= max_vertices - count and is_early(@at(count + stride - 1).start) {
      count += stride
      stride *= 2
    } else {
      stride /= 2
    }
  }

  count
}
