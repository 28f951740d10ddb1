# Reviews

## 2027-01-06, at ef19f08
**No bug found.**

### What I tried
All of it went through a separate program that imports the package.
- About 60,000 lines and rings, compared vertex by vertex with my own model, which lays out dashes in exact fractions. They had every join, cap and fraction, with repeats, reversals, jumps in width, dots, gaps of 0, cuts exactly on corners, offsets up to ±1e19 and coordinates near 2e7. All agreed, leaving out about 220 where rounding decides a corner. No triangle was folded over.
- 30,000 inputs with numbers from 5e-324 to 1e19, with and without fractions. None panicked, hung or gave a number that isn't finite. The quoted counts were exact, and a fraction changed no position, segment, triangle or refusal.
- 600 round strokes, sampled against the distance to their center lines. None had a hole or anything extra.
- Miter limits just either side of a right angle's, 65,535 round steps, NaNs, the README's first example and the demo.
- 1 and 4 million points, repeats, dashes, lengths in a pattern, and ribbons in one mesh. Time and memory grew in step with each.

### For the owner to decide
None of these breaks the spec or a ticket, but each could hurt a user. The likeliest are first. Widths are 2 and the style is the default, unless given.

1. **A brush texture bends on a taper, and tears at a point.** Each vertex has the fraction that the ticket asks for, but a GPU blends between them a triangle at a time. On the ticket's line, from (0, 0), 2 wide, to (10, 0), 12 wide, the place (5, 0.5) gets 0.5 across, though it's 0.14 of the way to the edge. If the line starts 0 wide, (5, 0.001) gets 0.5 and (5, -0.001) gets -0.5, so the middle half of the texture is missing there. Is that good enough for a brush? README.md doesn't warn of it.
2. **A point that nearly repeats spoils a corner or a cap.** Take a ring of (10 cos a, 10 sin a), for a of 0, 120, 240 and 360 degrees. Its last point misses its first by 2.4e-15, so that corner stops at x = 11 instead of its tip at 12, and is drawn twice on the inside. The line (0, 0), (10, 0), (10 - 2e-15, 0) has its round end cap facing backward, so it looks like a butt. You've settled that only exact repeats are skipped, but this is a common way to make a ring.
3. **A tapered miter pinches the stroke where it should be widest.** With widths of 2, 10 and 2 on segments 10 long, the outer edge is 3.7 from the middle point instead of 5 at a right angle, and 2.4 at a turn of 150 degrees. You've settled this too.
4. **A gradient jumps backward at a miter.** In the ticket's case 2, (11.8, -1.9) is 0.59 along, and (11.9, -1.8) is 0.41. The ticket asks for that, and it would show on a route that's wide for its length.
5. **Just asking for a fine pattern's counts can fill memory.** A ribbon of 20 million dashes took 2.7 GB before its counts could be read. One of 720 million is refused at once, but at that rate 700 million would need about 95 GB, which I didn't run. A caller can't set a lower limit, or use the counts to turn such a pattern down.
6. **With a huge miter limit, a reversal in decimals makes a spike.** The line (10.1, 10.2), (10.4, 10.8), (10.2, 10.4) doesn't quite double back as floats. With a limit of 1e19, its tip is over 5e14 away. That's within the limit, and with the default one it ends flat.
