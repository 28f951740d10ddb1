# Notes

## Open questions about the spec
- **Where do a corner's edges meet when the width changes along a segment?** Tapered edges that are simply extended may never meet. So the miter's tip, and the place where the inner edges cross, are both put where they would be if both segments had the corner's width, and the edges run straight to them. Whether a corner is beveled then depends on its angle alone. The cost is that an edge reaches the corner's width past the point on a miter's outside, and before it on a trimmed inside. So beside a sharp corner or a steep taper, the line is narrower or wider than a plain trapezoid would be, though each edge keeps between the widths of its two ends. With widths of 2, 10 and 2 on segments 10 long, a miter's outer edge passes the middle point at 3.7 instead of 5 if the turn is 90 degrees, and at 2.4 if it's 150. The alternative is to extend the true edges, and to bevel where they meet too far away or never. That keeps the width, but the taper would then help decide what is beveled, as the second of those would be.
- **What does a repeated point with two widths mean?** It's taken as a jump in width: each segment keeps the widths of its own two points. So a width that belongs to no segment isn't drawn, as when a pen presses harder without moving at the end of a stroke. The alternative is to use the greatest, as a dot does.
- **Should a point that's almost a repeat be skipped too?** Only an exact repeat is. So a step of 1e-15 is a segment with joins of its own, and if it's the last, the cap faces its way. Skipping it would need a tolerance from the caller.
- **Should a line that ends where it began be joined into a ring?** The spec has only chains, so it gets two caps.
- **How large may a number be?** The spec gives no limit, but without one a coordinate could overflow. Coordinates, widths and the miter limit are refused beyond 1e19, which keeps a mesh finite even after it's converted to 32-bit floats.

## Rules that must always hold
1. A corner whose miter exceeds the limit is beveled, so my line never has a spike.
2. No number in my mesh is infinite or undefined, even if points repeat or the line doubles back.
3. The counts that I'm quoted are exactly the sizes of the mesh, so my buffers fit.
4. Every triangle refers to vertices that exist.
5. The mesh covers my line at its width, with no gaps and nothing extra. A taper beside a corner is the exception, as the first question says.
6. Every vertex tells me its true segment, and its true distance along and across the line.

## Other rules
- A corner that goes exactly straight on adds no triangles, in any style, unless rounding gives its segments slightly different directions. It's then a very slight turn. If the width jumps on a straight run, the two segments share only their center, so their ends line up only to within rounding.
- A round join uses the fewest steps that are no coarser than `round_steps` makes half a circle, to within a billionth of a step. If the width jumps there, its rim blends from one width to the other.
- The inside of a corner isn't trimmed where the width jumps.
- A turn within 1e-15 radians of a complete reversal is taken as one, since rounding hides the difference. It exceeds any miter limit. It counts as a left turn, so its join has a negative `across`.
- A dot faces along the x axis, and its `segment` is 0, even if it has only one point. With two butt caps, or no points, the mesh is empty.
- The style is checked before the points, including fields that it doesn't use. The miter limit comes before the round steps. A `Problem` names the first bad point, and its position before its width.
