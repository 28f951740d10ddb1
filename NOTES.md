# Notes

## Open questions about the spec
- **Where is the miter when the width changes along a segment?** Tapered edges that are simply extended may never meet. So the tip is put where it would be if both segments had the corner's width, and the edges run straight to it. Whether a corner is beveled then depends on its angle alone.
- **What does a repeated point with two widths mean?** It's taken as a jump in width: each segment keeps the widths of its own two points.
- **Should a line that ends where it began be joined into a ring?** The spec has only chains, so it gets two caps.
- **How large may a number be?** The spec gives no limit, but without one a coordinate could overflow. Coordinates, widths and the miter limit are refused beyond 1e19, which keeps a mesh finite even after it's converted to 32-bit floats.

## Rules that must always hold
1. A corner whose miter exceeds the limit is beveled, so my line never has a spike.
2. No number in my mesh is infinite or undefined, even if points repeat or the line doubles back.
3. The counts that I'm quoted are exactly the sizes of the mesh, so my buffers fit.
4. Every triangle refers to vertices that exist.
5. The mesh covers my line at its width, with no gaps and nothing extra.
6. Every vertex tells me its true segment, and its true distance along and across the line.
