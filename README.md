# thick_lines
This Stet package draws thick lines for charts, maps and drawing tools. You give it a chain of points with a width at each, and it gives you triangles for a GPU to draw. It has miter, bevel and round joins, and butt, square and round caps. A line can be closed, dashed or both. Each vertex says how far along and across the line it is, so that you can texture it.

## Making a mesh
Add the package to your program with `stet add PATH/TO/THIS/FOLDER local/thick_lines`. Then make a `Ribbon`, which checks your line and decides its shape, and ask it for its `Mesh`.

```stet
import local/thick_lines { Point, Ribbon, Style }

fn main() {
  points = [
    Point { x: 0.0, y: 0.0, width: 2.0 },
    Point { x: 10.0, y: 0.0, width: 4.0 },
    Point { x: 10.0, y: 10.0, width: 2.0 },
  ]

  // The counts are known before any triangle is built.
  ribbon = Ribbon.new(points, Style { join: :miter, end_cap: :round })
  Console.print("{ribbon.vertex_count} vertices, {ribbon.triangle_count} triangles")

  // A triangle is three indexes into the mesh's vertices.
  mesh = ribbon.mesh()
  first = mesh.triangles[0]
  for index in [first.a, first.b, first.c] {
    vertex = mesh.vertices[index]
    Console.print("({vertex.x}, {vertex.y}) is {vertex.along} along, and {vertex.across} across")
  }
}
```

That program prints this:

```text
27 vertices, 24 triangles
(10, 0) is 10 along, and 0 across
(0, 0) is 0 along, and 0 across
(0, -1) is 0 along, and -1 across
```

To draw many lines together, start with `Mesh.new()` and `add` each ribbon. `reserve` makes room beforehand, and `clear` keeps the memory for the next frame.

demo/main.stet does that, and draws every join and cap, with rings and dashes. Build and run it with `stet build demo/main.stet -o tmp/demo && tmp/demo > tmp/lines.svg`.

## What's proved, and what's only tested
**It's proved that a mesh has its quoted size, only finite numbers, and no miter past the limit. That it has the right shape is only tested.**

These are proved for every line, whether it's open or closed, and solid or dashed:
- The counts that you're quoted are exactly the sizes of the mesh, and every triangle refers to vertices that exist.
- No number in a mesh is infinite or undefined, even if points repeat or the line doubles back. This relies on sines and cosines being from -1 to 1, which is checked on every call.
- With miter joins, a corner that exceeds the limit is beveled, unless it's so close that rounding decides.
- Bad input is refused, and no ribbon has more vertices than your limit.

These are only tested, mostly by comparing generated lines with separate models:
- Each vertex is in the right place, with the right segment and distances, so the mesh covers your line with no cracks.
- The dashes follow your pattern.
- Just the right points are taken as repeats.
- Every good line that fits your limit is accepted.

[The proofs in detail](#the-proofs-in-detail) has the rest of what's proved, and [Where the proofs stop](#where-the-proofs-stop) has the gaps.

## What to watch for
- **A texture bends on a taper.** `across` as a fraction is right at each vertex, but a GPU blends it one triangle at a time, so a texture bends inside a taper's triangles. On a taper from a width of 0, the middle half of the texture is missing.
- **A pen that presses harder while it's still leaves no mark.** Each segment keeps the widths of its own two points, so a repeated point's width isn't drawn if it belongs to no segment.
- **Round joins and caps aren't a round pen.** They only fill the outside of a corner and the half circle past an end, so a stroke that swells quickly has a flat face.
- **Rounding can still add or drop a dot.** That can happen at a line's start, if the pattern has an offset. For example, the pattern 0.1, 0.2 with an offset of 0.7 leaves a sliver of a dash there, which round caps make a dot. It can also happen at the end of a line of very many segments, since `along` can have rounded by a trillionth after about 50,000 of them.

## Styles
A `Style` has these fields, and you can leave out any of them.

| Field | Default | What it is |
|-|-|-|
| `join` | `:miter` | `:miter`, `:bevel` or `:round` |
| `start_cap`, `end_cap` | `:butt` | `:butt` stops at the point. `:square` and `:round` go half a width past it |
| `miter_limit` | 4 | How far a miter's tip may be from its point, in half widths, as in SVG. A sharper corner is beveled |
| `round_steps` | 16 | The triangles in half a circle, from 2 to 65,535 |
| `is_closed` | `false` | Whether the line is a ring |
| `along`, `across` | `:distance` | Whether a vertex gives that number as a `:distance` or a `:fraction` |
| `vertex_limit` | 2^32 | The most vertices that you'll accept for this line, solid or dashed. A larger number acts as 2^32, since indexes are u32s |

`Ribbon.new` fails with a `Problem` unless coordinates are within ±1e19, widths are from 0 to 1e19, the miter limit is from 1 to 1e19, and there are at least 2 round steps. After those checks, it fails with `:too_many_vertices` if the line has more than its `vertex_limit`. That doesn't limit a mesh of several lines, so `Mesh.add` fails only if the mesh would have more than 2^32.

## Rings and dashes
Set `is_closed` to make a ring, and call `Ribbon.dashed` with a `Pattern` to make dashes or dots.

```stet
import local/thick_lines { Pattern, Point, Ribbon, Style }

fn main() {
  square = [
    Point { x: 0.0, y: 0.0, width: 2.0 },
    Point { x: 10.0, y: 0.0, width: 2.0 },
    Point { x: 10.0, y: 10.0, width: 2.0 },
    Point { x: 0.0, y: 10.0, width: 2.0 },
  ]

  closed = Style { is_closed: true }
  border = Ribbon.new(square, closed)
  Console.print("A solid ring has {border.triangle_count} triangles.")

  dashes = Ribbon.dashed(square, Pattern { lengths: [6.0, 4.0], offset: 3.0 }, closed)
  Console.print("A dashed ring has {dashes.triangle_count}.")

  // A dash of length 0 is a dot, which is made of its caps.
  round = Style { start_cap: :round, end_cap: :round }
  dots = Ribbon.dashed(square, Pattern { lengths: [0.0, 5.0] }, round)
  Console.print("Dots along three sides have {dots.triangle_count}.")
}
```

That program prints this:

```text
A solid ring has 16 triangles.
A dashed ring has 32.
Dots along three sides have 252.
```

A closed line runs on as if its first point were given again, and `along` runs from 0 to its perimeter. A solid ring has no caps. Its closing corner is like any other, and belongs to the last segment.

A `Pattern`'s `lengths` are on the center line: dash, gap, dash, gap, repeating through corners and repeated points. An odd list is taken twice over, and an empty one is solid. Its `offset` is how far into the pattern the line starts, and may be negative.
- Each dash is drawn as an open line, with the style's joins and both caps. Caps reach into the gaps, and may overlap. The width at a cut is interpolated, and a trim may take half of the dash's part of a segment. Vertices keep the whole line's `segment` and `along`.
- A dash that starts or ends exactly on a corner has no join there. Dashes with a gap of 0 between them are one dash.
- A dash of length 0 is a dot made of its caps, so two butt caps give nothing. On a corner, it belongs to the later segment. A dot at either end of the line is drawn, but a longer dash that only touches an end isn't.
- On a ring, a dash that reaches the end is joined to one that leaves the start. Dots aren't joined, and of one at each end, only the first is drawn.
- A dot, or a dash's start or end, is exactly on a corner or on the line's end if it misses by less than **a trillionth** of the distance along to there. That shifts nothing else in the pattern, and the line's start has no such allowance. Right at that threshold, rounding may decide. It may also go either way if a dash, a gap or a segment is itself that short, or on a line of very many segments, as [What to watch for](#what-to-watch-for) says.

`Ribbon.dashed` fails as `Ribbon.new` does, or with a `PatternProblem` unless each length is from 0 to 1e19, they aren't all 0, and the offset is within ±1e19. The pattern is checked after the style, and before the points. One that's too fine for the `vertex_limit` gets `:too_many_vertices` before any dash is made, in memory that follows only the points and the pattern's list.

A million dashes take about 0.1 s. Their ribbon takes about 170 bytes for each, before its mesh is built, so set a `vertex_limit` if a pattern could be very fine, as when a map zooms in.

## The mesh
A `Mesh` has a list of `vertices` and a list of `triangles`. Each vertex has these fields.

| Vertex field | What it is |
|-|-|
| `x`, `y` | Its position |
| `segment` | Its source: segment i runs from your point i to point i + 1, or to point 0 where it closes a ring. A triangle's three vertices agree, and a bevel or a round join belongs to the segment before it |
| `along` | Its distance along the center line from the first point. It's negative in a cap that reaches back past that |
| `across` | Its distance from the center line, positive on the left |

- Unless you ask for fractions, distances are in the units of your points, and are measured square to the vertex's own segment, so a texture isn't skewed. That makes `along` jump at the seam of a corner. In a bevel or a round join, they're measured from the corner's point.
- Triangles run counterclockwise, and left is left, when y points up. Some have no area, as at a width of 0.
- The inside of a corner is trimmed, so that a translucent line isn't darker there. Segments overlap instead if the trim would take more than half of one, and wherever the line crosses itself.
- Beside a corner, a segment that tapers is narrower or wider than a plain trapezoid, and most of all where it's short and the corner is sharp. Its edges run straight to a tip and a trim that are placed by the corner's width alone. Bevel and round joins keep the outer edge true.
- A repeated point is skipped. If that leaves two segments meeting at different widths, the width jumps there, and a miter becomes a bevel.
- A point also repeats the last one kept if the step between them is shorter than **a billionth** of the wider of the two, and also than a billionth of the whole line's length. It's treated as if you had given it that position exactly, with its own width, and segments keep their numbers. Where a ring closes, the end moves onto the first point. Right at that threshold, rounding may decide.
- A complete reversal ends flat, or in half a circle if joins are round.
- A line that never moves is a dot, made of its caps at its greatest width, closed or not and whatever the pattern.

A million points take about 0.2 s, and give 6 or 7 million vertices of 40 bytes each. Round joins at sharp corners can triple both.

## Fractions
Ask for `along` as a fraction to run a gradient from end to end, or for `across` as a fraction to fit a texture from edge to edge.

```stet
import local/thick_lines { Point, Ribbon, Style }

fn main() {
  taper = [Point { x: 0.0, y: 0.0, width: 2.0 }, Point { x: 10.0, y: 0.0, width: 12.0 }]
  mesh = Ribbon.new(taper, Style { along: :fraction, across: :fraction }).mesh()
  for vertex in mesh.vertices {
    Console.print("({vertex.x}, {vertex.y}) is {vertex.along} along, and {vertex.across} across")
  }
}
```

That program prints this:

```text
(0, 1) is 0 along, and 1 across
(0, 0) is 0 along, and 0 across
(0, -1) is 0 along, and -1 across
(10, 6) is 1 along, and 1 across
(10, 0) is 1 along, and 0 across
(10, -6) is 1 along, and -1 across
```

You can ask for either or both. Nothing else about the mesh changes, and in a mesh of several lines, each goes by its own length and style.
- `along` is divided by the length of the whole center line, or a ring's perimeter, so the center runs from exactly 0 to exactly 1. A cap, a tip or a trim may be below 0 or above 1.
- A dashed line is measured whole, with its gaps. Its pattern stays in the units of your points.
- A line that never moves is 0 along all over. If a line is so tiny beside its width that a fraction would pass ±3e38, it stops there.
- `across` is divided by half the width at the point, or the dash's end, that the vertex is built around. It's exactly 1 on the left edge, 0 on the center line and -1 on the right edge, even at a width of 0.
- A tip, a trim and the whole rim of a bevel or a round join are on their edges, even where the width jumps. A round cap's rim passes through the values between, whatever its width.

## The proofs in detail
These cover rings and dashes too, unless they name `Ribbon.new`. [Where the proofs stop](#where-the-proofs-stop) has the gaps that they share.

### Buffers and refusals
- The quoted counts are exactly the numbers of vertices and triangles that `mesh` builds, or `add` adds.
- Every triangle's indexes refer to vertices that exist.
- Every number in a mesh is finite, even as a 32-bit float. That rests on sines and cosines being from -1 to 1, which is checked on every call.
- Apart from running out of memory, the package's own code can panic only if that check fails, or one that a turn is at most half a circle.
- `add` keeps every vertex and triangle that the mesh had, and adds just those that `mesh` would build, renumbered. If it fails, nothing changes. `reserve` changes nothing, and `clear` leaves nothing.
- A number that's out of range is refused, and so is a pattern of only zeros. The failure names the first thing that's wrong.
- No ribbon has more vertices than its `vertex_limit`. Even for a line that it then refuses, `Ribbon.dashed` cuts no more parts of dashes than a sixth of that limit. That the rest of a refusal is quick is only tested, and its memory was measured by hand.
- Good input can only be refused for too many vertices. `Ribbon.new` always accepts a line whose limit has room for `round_steps` + 6 vertices at each point, and at one more. With the default limit, that's 195 million points with the default `round_steps`, or 65,000 with any. That every other line that fits is accepted is only tested.

### Following your line
- Making near repeats exact keeps every point's number and width, and the first point's position. It moves no point by more than 4 billionths of the line's greatest width, plus 1e-30, in x or in y. It moves none if every step is either 0, or over a billionth of that width in x or in y. Just which points repeat, and where each goes, is only tested. The other proofs are about the points as they are after that.
- `Ribbon.new` makes one segment for each move from a point to the next, in order, with those points' positions and widths. A segment's direction and length lead from one point to the other.
- It joins each segment to the next, and the last to the first on a ring, but not on an open line.
- A dashed line is made of *parts*: a part is as much of a dash as lies on one segment. Each has its segment's number and direction, and its ends are between that segment's points in x, in y and in width.
- No stretch is drawn twice, going by `along`: the parts' ranges of `along` are in order, and never overlap.

### Corners
An edge *ends square* if it stops level with the corner's point, as it would at a butt cap.
- No edge makes a spike. The two outer edges either end square, within their own half widths of the point, or share a tip that's within the miter limit times half the width.
- The inner edges end square, or are trimmed by no more than half of either segment. On a dashed line, the size of a trim is only tested.
- With bevel joins, every turn is beveled: both outer edges end square, and one triangle joins them. With round joins, they end square, and at least one triangle is added.
- With miter joins, a turn is beveled if it exceeds the limit or the width jumps. Any other has one tip and no more triangles.
- A reversal never gets a miter, whatever the limit.

### Fractions
- Given the same segments and corners, a fraction changes only its own number: positions, segments, triangles and counts are the same. That it changes no choice of segments or corners, and no refusal, is only tested.
- `along` is the distance divided by one length for the whole line, wherever that's within ±3e38. It's from 0 to 1 between the ends of the center line, and a line from `Ribbon.new` starts at exactly 0.
- A line from `Ribbon.new` that moves ends at exactly 1 along, if that length is the line's own. The proof takes the length from the code, and measuring it is only tested.
- `across` is exactly 1, 0 and -1 at each end of a segment or a part, tips and trims included. On a join's rim it's exactly the outer edge's 1 or -1. It's never past 1 or -1, but a cap's values within that range are only tested.

### Where the proofs stop
- **That a vertex is in the right place is only tested.** The proofs limit how far an edge reaches at a corner, and say which vertices are joined. They place a square end or a trim by the code's own formula, and don't say that a tip or a trim is where the edges really cross. Nor do they say where the ends of a line or a dash are drawn, or what shape or size a round join, a cap or a dot has.
- **That the dashes follow your pattern is only tested.** That takes in which parts there are, which are joined, which are on a corner or an end, and whether each lies where its `along` says. The rules for corners are proved wherever two parts are joined.
- **Rounding can decide a corner.** A turn whose cosine is within 1e-13 of the sharpest allowed may get a miter or a bevel, though never a spike. With a limit in the millions, that's every corner that exceeds it, except a reversal. A reversal here is two directions that are opposite to within 1e-15 radians. That rounding keeps a true reversal so close is only tested.
- **Distances allow for rounding.** At a corner, one may be over by a billionth of itself, plus 1e-15 of the point's coordinates. A segment may miss its point by 1e-14 of its length. Each is allowed 1e-30 more.

## The tests in detail
The tests cover the gaps above, the rest of the shape, and each vertex's `segment` and its distances along and across. The generated lines are mostly on a small grid, with many repeats, reversals and jumps in width.
- Lines that taper, lines of one width and rings are compared with a model that has a polygon for each segment, join and cap. They have to have its vertices and its area, and cover each sampled place as many times as it does. At a tapered corner, the model follows the choice in NOTES.md.
- Without that choice, a line of one width is compared with a plain stroke, and a line that tapers is checked to be no thinner than its narrowest point.
- No triangle is folded over, and the two sides of each seam match bit for bit, so there's no crack.
- To test that every dash is drawn, and no gap, dashed lines and rings are compared with a model that walks the pattern in whole numbers, and draws each dash as a solid line. Patterns are also stretched by a hair, on both sides of the threshold for a corner or an end, and lines are turned and scaled. Examples test for drift over a million dashes, and try huge offsets and very uneven lengths.
- The polygon model and the dash model are also run with fractions, and meshes with and without them are compared vertex by vertex. Examples try widths of 0, dots and tiny lines.
- Tests check that a line, solid or dashed, is refused just when it has more vertices than its limit, and that a fine or a long pattern is quick.
- Nudging a line's repeats changes nothing in its mesh. Clusters of points on both sides of the threshold are compared with a model of which are kept, at three scales.
- Exact reversals, in any direction and at many scales, end flat or in half a circle.
- Examples test dots, very slight turns, and miters up to 1e15 half widths long.
