# Notes

## Rules that must always hold
1. A corner whose miter exceeds the limit is beveled, so my line never has a spike.
2. No number in my mesh is infinite or undefined, even if points repeat or the line doubles back.
3. The counts that I'm quoted are exactly the sizes of the mesh, so my buffers fit.
4. Every triangle refers to vertices that exist.
5. The mesh covers my line, or each stretch that my pattern makes a dash, at its width, with no gaps and nothing extra. Caps aside, each dash is drawn exactly once and no stretch in a gap is drawn, with no drift on a long line. A near miss of a corner or the end counts as on it. A taper beside a corner is the exception, as the first of the other rules says.
6. Every vertex tells me its true segment, and its true distance along and across the line. If I ask for a fraction, I get the true fraction in that one number's place, and my positions, segments, triangles, counts and refusals stay the same.
7. A point that repeats, exactly or nearly, gives the same mesh as an exact repeat.
8. A line is refused for its size just when it has more vertices than my limit, and before its dashes take any memory.

## Other rules
- A tapered corner's tip and trim are put where they would be if both segments had the corner's width, so whether it's beveled depends on its angle alone. With widths of 2, 10 and 2 on segments 10 long, a miter's outer edge passes the middle point at 3.7 instead of 5 if the turn is 90 degrees, and at 2.4 if it's 150.
- The last point kept is the first of a run of repeats, so it's that one's width that counts toward a near repeat. The line's length is measured through the points as given, with a ring's closing step. Between two points of width 0, only an exact repeat is skipped.
- A ring's end takes its own repeats with it onto the first point. They then count as given there, so they may in turn repeat the point before them.
- A line that ends where it began has two caps, unless its style is closed.
- A corner that goes exactly straight on adds no triangles, in any style, unless rounding gives its segments slightly different directions. It's then a very slight turn. If the width jumps on a straight run, the two segments share only their center, so their ends line up only to within rounding.
- A round join uses the fewest steps that are no coarser than `round_steps` makes half a circle, to within a billionth of a step. If the width jumps there, its rim blends from one width to the other.
- The inside of a corner isn't trimmed where the width jumps.
- A turn within 1e-15 radians of a complete reversal is taken as one, since rounding hides the difference. It counts as a left turn, so its join has a negative `across`.
- The dot of a line that never moves faces along the x axis, and its `segment` is 0, even if it has only one point. With two butt caps, or no points, the mesh is empty.
- The style is checked before the points, including fields that it doesn't use. The miter limit comes before the round steps. A `Problem` names the first bad point, and its position before its width.
- A negative `vertex_limit` refuses every line, even an empty one.
- A dot with a gap of 0 between it and a dash, or another dot, is part of that dash or dot. A pattern whose gaps are all 0 is solid.
- A pattern is laid out by `along`, so it's as precise as that is. `along` is a running sum of the segments' lengths, rounded to about 16 digits at each point. A dash or a gap that's too short to show there still counts, with its vertices and caps.
- If a ring's first dot is less than a trillionth of the perimeter past its start, a dot on its end is left out, so that the two don't overlap.
- An offset is taken exactly, however large it is. The lengths are the floats that were given, so 0.1 and 0.2 don't repeat after exactly 0.3.
- The tip of a round cap is 0 across only to within rounding, as a fraction or as a distance.
