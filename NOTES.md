# Notes

## Open questions about the spec
- Should the start of a line have an allowance too? A trillionth of the distance along to there is 0, so it has none, even on a ring. With the pattern 0.1, 0.2 and an offset of 0.7, a dash 8e-17 long is left at the start, and round caps make it a dot.
- Is a trillionth enough on a very long line? A miss is measured by `along`, whose own rounding can pass a trillionth after about 50,000 equal, slanted segments, so a dot at the end can still come or go there. A more exact sum would change the meshes of other lines, which have to stay as they are.

## Rules that must always hold
1. A corner whose miter exceeds the limit is beveled, so my line never has a spike.
2. No number in my mesh is infinite or undefined, even if points repeat or the line doubles back.
3. The counts that I'm quoted are exactly the sizes of the mesh, so my buffers fit.
4. Every triangle refers to vertices that exist.
5. The mesh covers my line, or each of its dashes, at its width, with no gaps and nothing extra. A taper beside a corner is the exception, as the first of the other rules says.
6. Every vertex tells me its true segment, and its true distance along and across the line, or the true fraction where I ask for one.
7. Caps aside, every stretch that my pattern makes a dash is drawn exactly once, and no stretch in a gap is drawn, with no drift on a long line. A near miss of a corner or the end counts as on it.
8. An open, solid line pays nothing for rings and dashes: its mesh, its speed and the code that asks for it are the same.
9. Asking for a fraction changes that one number alone. My positions, segments, triangles, counts and refusals stay the same.
10. If I ask for no fraction, I pay nothing for them: my mesh, its speed, its size and the code that asks for it are the same.
11. A point that repeats, exactly or nearly, gives the same mesh as an exact repeat.
12. A line is refused for its size just when it has more vertices than my limit, and before its dashes take any memory.
13. A line with no near repeat, no near miss of a corner or its end, and no more vertices than my limit pays nothing for those rules: its mesh, its speed, its size and the code that asks for it are the same.

## Other rules
- A tapered corner's tip and trim are put where they would be if both segments had the corner's width, so whether it's beveled depends on its angle alone. With widths of 2, 10 and 2 on segments 10 long, a miter's outer edge passes the middle point at 3.7 instead of 5 if the turn is 90 degrees, and at 2.4 if it's 150.
- Each segment keeps the widths of its own two points, so a repeated point's width isn't drawn if it belongs to no segment.
- The last point kept is the first of a run of repeats, so it's that one's width that counts toward a near repeat. The line's length is measured through the points as given, with a ring's closing step. Between two points of width 0, only an exact repeat is skipped.
- A ring's end takes its own repeats with it onto the first point. They then count as given there, so they may in turn repeat the point before them.
- A line that ends where it began has two caps, unless its style is closed.
- A corner that goes exactly straight on adds no triangles, in any style, unless rounding gives its segments slightly different directions. It's then a very slight turn. If the width jumps on a straight run, the two segments share only their center, so their ends line up only to within rounding.
- A round join uses the fewest steps that are no coarser than `round_steps` makes half a circle, to within a billionth of a step. If the width jumps there, its rim blends from one width to the other.
- The inside of a corner isn't trimmed where the width jumps.
- A turn within 1e-15 radians of a complete reversal is taken as one, since rounding hides the difference. It exceeds any miter limit. It counts as a left turn, so its join has a negative `across`.
- The dot of a line that never moves faces along the x axis, and its `segment` is 0, even if it has only one point. With two butt caps, or no points, the mesh is empty.
- The style is checked before the points, including fields that it doesn't use. The miter limit comes before the round steps. A `Problem` names the first bad point, and its position before its width.
- A negative `vertex_limit` refuses every line, even an empty one.
- A dot with a gap of 0 between it and a dash, or another dot, is part of that dash or dot. A pattern whose gaps are all 0 is solid.
- A pattern is laid out by `along`, so it's as precise as that is. `along` is a running sum of the segments' lengths, rounded to about 16 digits at each point. A dash or a gap that's too short to show there still counts, with its vertices and caps.
- If a ring's first dot is less than a trillionth of the perimeter past its start, a dot on its end is left out, so that the two don't overlap.
- An offset is taken exactly, however large it is. The lengths are the floats that were given, so 0.1 and 0.2 don't repeat after exactly 0.3.
- At a width of 0, `across` as a fraction is what it would be at any other width: 1 on the left edge, -1 on the right, and the values between around a round cap. So a texture runs right into a stroke's point.
- The tip of a round cap is 0 across only to within rounding, as a fraction or as a distance.
