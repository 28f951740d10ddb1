# Reviews

## 2027-01-06, at ef19f08
**No bug found.**

### What I tried
All of it went through a separate program that imports the package.
- About 60,000 lines and rings, compared vertex by vertex with my own model, which lays out dashes in exact fractions. They had every join, cap and fraction, with repeats, reversals, jumps in width, dots, gaps of 0, cuts exactly on corners, offsets up to ±1e19 and coordinates near 2e7. All agreed, leaving out about 220 where rounding decides a corner. No triangle was folded over.
- 30,000 inputs with numbers from 5e-324 to 1e19, with and without fractions. None panicked, hung or gave a number that isn't finite. The quoted counts were exact, and a fraction changed no position, segment, triangle or refusal.
- 600 round strokes, sampled against the distance to their center lines. None had a hole or anything extra.
- Miter limits just either side of a right angle's, 65,535 round steps, NaNs, the README's first example and the demo.
- 1 and 4 million points, repeats, dashes, lengths in a pattern, and ribbons in one mesh. Time and memory grew in step with each.

### For the owner to decide
None of these breaks the spec or a ticket, but each could hurt a user. The likeliest are first. Widths are 2 and the style is the default, unless given.

1. **A brush texture bends on a taper, and tears at a point.** Each vertex has the fraction that the ticket asks for, but a GPU blends between them a triangle at a time. On the ticket's line, from (0, 0), 2 wide, to (10, 0), 12 wide, the place (5, 0.5) gets 0.5 across, though it's 0.14 of the way to the edge. If the line starts 0 wide, (5, 0.001) gets 0.5 and (5, -0.001) gets -0.5, so the middle half of the texture is missing there. Is that good enough for a brush? README.md doesn't warn of it.
2. **A point that nearly repeats spoils a corner or a cap.** Take a ring of (10 cos a, 10 sin a), for a of 0, 120, 240 and 360 degrees. Its last point misses its first by 2.4e-15, so that corner stops at x = 11 instead of its tip at 12, and is drawn twice on the inside. The line (0, 0), (10, 0), (10 - 2e-15, 0) has its round end cap facing backward, so it looks like a butt. You've settled that only exact repeats are skipped, but this is a common way to make a ring.
3. **A tapered miter pinches the stroke where it should be widest.** With widths of 2, 10 and 2 on segments 10 long, the outer edge is 3.7 from the middle point instead of 5 at a right angle, and 2.4 at a turn of 150 degrees. You've settled this too.
4. **A gradient jumps backward at a miter.** In the ticket's case 2, (11.8, -1.9) is 0.59 along, and (11.9, -1.8) is 0.41. The ticket asks for that, and it would show on a route that's wide for its length.
5. **Just asking for a fine pattern's counts can fill memory.** A ribbon of 20 million dashes took 2.7 GB before its counts could be read. One of 720 million is refused at once, but at that rate 700 million would need about 95 GB, which I didn't run. A caller can't set a lower limit, or use the counts to turn such a pattern down.
6. **With a huge miter limit, a reversal in decimals makes a spike.** The line (10.1, 10.2), (10.4, 10.8), (10.2, 10.4) doesn't quite double back as floats. With a limit of 1e19, its tip is over 5e14 away. That's within the limit, and with the default one it ends flat.

## 2027-01-06, at 5526fd0
**No bug found.** This review looked where the one above didn't.

### What I tried
All of it went through separate programs that import the package.
- The promises to older callers. One unchanged caller was built against 80862ae (before rings), 9642cbb (before fractions) and today's code. 300,000 open, solid lines gave the same meshes, bit for bit. Memory was no larger, and the best times were within 10%, from 2 points to a million. A line of 2 points runs 15% more instructions than before rings, but took only 3% longer in the longest run.
- 6,000 lines and rings with tapers, jumps and dashes, each drawn again backward, mirrored, turned and moved, scaled by 2^-60, and with its points and pattern doubled. Solid rings were also started at another point. Vertex counts, areas and sampled layers agreed, but for one mirror image. That was a round reversal where the width jumps, whose rim follows the left turn that NOTES.md chooses.
- 6,000 tight spirals and zigzags with miter and bevel joins, many with segments shorter than their width. No trim left a hole.
- The vertex limit, by the counts alone. Dashes and a ring of exactly 2^32 vertices are accepted. One more dash is refused, and so is adding those dashes to a mesh of 6 vertices, which keeps its 6.
- Patterns of a million lengths on a million points, and 500,000 short dashed lines in one mesh, some with offsets of ±1e19. Each took 1.2 s or less. After a million diagonal segments, a dot had drifted by 1e-5.
- 16 tasks building one ribbon's mesh, and clearing and reusing a mesh after copying it.

I didn't try a JavaScript or WebAssembly build.

### For the owner to decide
None of these breaks the spec or a ticket, but each could hurt a user. The likeliest are first. Widths are 2 and the style is the default, unless given.

1. **Rounding adds or drops a whole dot at a line's end, even if every number is whole.** With round caps and the pattern 5, 5, the line from (0, 0) to (250, 0) has 25 dashes. The line to (70, 240) is exactly as long, but also has a full dot at its end. With the pattern 0, 1, the line to (20, 99), exactly 101 long, has no dot at its end. Of 249 slanted lines with whole lengths, 18 lost that dot. So does a line 100 long with the pattern 0, 100 / 11, which is how a caller would space dots evenly. The ticket allows either answer, but a caller can't ask for the one they mean.
2. **A pen that presses harder without moving leaves no mark.** With round joins and caps, (0, 0), (10, 0), and then (10, 0) again at 20 wide, is 2 wide all over. Those last two points alone give a dot 20 wide, and if the last is at (10.01, 0), the line ends in half a disk 20 wide. NOTES.md has the rule, but README.md says only that the width jumps there.
3. **A round stroke that swells quickly has a flat face.** With round joins and caps, (0, 0) at 1 wide, and then (1, 0) and (20, 0) at 20 wide, starts with an almost flat edge and two sharp corners. A round pen that wide at (1, 0) would reach back to x = -9, and the mesh stops at -0.5. Is `:round` meant to look like a round pen?
4. **A translucent line gets a dark patch from a point that doesn't change its shape.** The line (0, 0), (10, 0), (10, 10) is covered once. With (9, 0) added, the whole square inside the corner, from (9, 0) to (10, 1), is covered twice. The same happens with the pattern 11, 50, so moving dashes would flicker at corners. README.md gives the rule, that a trim takes at most half of a segment.
