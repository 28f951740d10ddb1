# thick_lines
A Stet package that turns a polyline, with a width at each point, into triangles. It has miter, bevel and round joins, and butt, square and round caps. Each vertex carries distances for texturing.

Add it to a program with `stet add PATH/TO/THIS/FOLDER local/thick_lines`.

```stet
import local/thick_lines { Point, Ribbon, Style }

fn main() {
  points = [
    Point { x: 0.0, y: 0.0, width: 2.0 },
    Point { x: 10.0, y: 0.0, width: 4.0 },
    Point { x: 10.0, y: 10.0, width: 2.0 },
  ]

  // The counts are known before any triangle is built.
  ribbon = Ribbon.new(points, Style { join: :miter, end_cap: :round })
  Console.print("{ribbon.vertex_count} vertices, {ribbon.triangle_count} triangles")  // 27 and 24

  mesh = ribbon.mesh()
  for triangle in mesh.triangles {
    vertex = mesh.vertices[triangle.a]  // It also has b and c.
    Console.print("({vertex.x}, {vertex.y}) is {vertex.along} along, and {vertex.across} across")
  }
}
```

To draw many lines together, start with `Mesh.new()` and `add` each ribbon. `reserve` makes room beforehand, and `clear` keeps the memory for the next frame.

demo/main.stet does that, and draws every join and cap. Build and run it with `stet build demo/main.stet -o tmp/demo && tmp/demo > tmp/lines.svg`.

## Styles
| Field | Default | What it is |
|-|-|-|
| `join` | `:miter` | `:miter`, `:bevel` or `:round` |
| `start_cap`, `end_cap` | `:butt` | `:butt` stops at the point. `:square` and `:round` go half a width past it |
| `miter_limit` | 4 | How far a miter's tip may be from its point, in half widths, as in SVG. A sharper corner is beveled |
| `round_steps` | 16 | The triangles in half a circle, from 2 to 65,535 |

`Ribbon.new` fails with a `Problem` unless coordinates are within ±1e19, widths are from 0 to 1e19, the miter limit is from 1 to 1e19, and there are at least 2 round steps. It and `Mesh.add` also fail if a mesh would have more than 2^32 vertices, since indexes are u32s.

## The mesh
| Vertex field | What it is |
|-|-|
| `x`, `y` | Its position |
| `segment` | Its source: segment i runs from your point i to point i + 1. A triangle's three vertices agree, and a bevel or a round join belongs to the segment before it |
| `along` | Its distance along the center line from the first point. It's negative in a start cap |
| `across` | Its distance from the center line, positive on the left |

- Distances are in the units of your points, and are measured square to the vertex's own segment, so a texture isn't skewed. That makes `along` jump at the seam of a corner. In a bevel or a round join, they're measured from the corner's point.
- Triangles run counterclockwise, and left is left, when y points up. Some have no area, as at a width of 0.
- The inside of a corner is trimmed, so that a translucent line isn't darker there. Segments overlap instead if the trim would take more than half of one, and wherever the line crosses itself.
- Beside a corner, a segment that tapers is narrower or wider than a plain trapezoid, and most of all where it's short and the corner is sharp. Its edges run straight to a tip and a trim that are placed by the corner's width alone. Bevel and round joins keep the outer edge true.
- A repeated point is skipped. If it has another width, the width jumps there, and a miter becomes a bevel.
- A complete reversal ends flat, or in half a circle if joins are round.
- A line that never moves is a dot, made of its caps at its greatest width.

A million points take about 0.2 s, and give 6 or 7 million vertices of 40 bytes each. Round joins at sharp corners can triple both.

## What's proved
- The quoted counts are exactly the numbers of vertices and triangles that `mesh` builds, or `add` adds.
- Every triangle's indexes refer to vertices that exist.
- Every number in a mesh is finite, even as a 32-bit float. That rests on sines and cosines being from -1 to 1, which is checked on every call.
- `add` keeps every vertex and triangle that the mesh had, and adds just those that `mesh` would build, renumbered. If it fails, nothing changes. `reserve` changes nothing, and `clear` leaves nothing.
- A line that moves has one segment for each move from a point to the next, in order, with those points' positions and widths. A segment's direction and length lead from one point to the other, to within 1e-14 of its length plus 1e-30.
- No edge makes a spike at a corner. The two outer edges either end square, within their own half widths of the point, or share a tip that's within the limit times half the width. The inner edges end square too, or are cut back by no more than half of either segment. For rounding, a distance is allowed a billionth of itself, 1e-15 of the point's coordinates, and 1e-30.
- With bevel joins, every turn is beveled: both outer edges end square, and one triangle joins them. With round joins, they end square, and at least one triangle is added.
- With miter joins, a turn is beveled if it exceeds the limit or the width jumps. Any other has one tip and no more triangles. A turn whose cosine is within 1e-13 of the sharpest allowed may get either, though never a spike. With a limit in the millions, that takes in every corner that exceeds it, except for a reversal.
- A reversal never gets a miter, whatever the limit. That's proved where two segments' directions are opposite to within 1e-15 radians. That rounding keeps a reversal so close is only tested.
- A number that's out of range is refused, and the `Problem` names the first one. A good line is never refused if it has up to 195 million points with the default `round_steps`, or 65,000 with any.

The proofs about corners stop at how far a vertex may be from its point, and which vertices are joined. They place a square end or a trim by the code's own formula, and don't say that a tip or a trim is where the edges really cross. They say nothing of the shape or the size of a round join, a cap or a dot.

Apart from running out of memory, it can panic only if that check on sines and cosines fails, or a like one on a corner's angle.

## What's only tested
The rest of the shape, and each vertex's `segment`, `along` and `across`. The generated lines are mostly on a small grid, with many repeats, reversals and jumps in width.
- Lines that taper, and lines of one width, are compared with a model that has a polygon for each segment, join and cap. They have to have its vertices and its area, and cover each sampled place as many times as it does. At a tapered corner, the model follows the choice in NOTES.md.
- Without that choice, a line of one width is compared with a plain stroke, and a line that tapers is checked to be no thinner than its narrowest point.
- No triangle is folded over, and the two sides of each seam match bit for bit, so there's no crack.
- Exact reversals, in any direction and at many scales, end flat or in half a circle.
- Examples test dots, very slight turns, and miters up to 1e15 half widths long.
