// Prints an SVG of a few lines' triangles. The color follows the distance along each line, and is
// translucent so that an overlap shows.
import markup
import thick_lines { Mesh, Pattern, Point, Ribbon, Style }

// It has two blunt corners, and one that's too sharp for the usual miter limit.
fn zigzag(left: F64) -> List<Point> {
  [(0.0, 150.0), (45.0, 55.0), (115.0, 145.0), (225.0, 45.0), (170.0, 160.0)].map(
    ((x, y)) => Point { x: left + x, y, width: 24.0 }
  )
}

// A pen's stroke, which swells and fades.
fn flourish() -> List<Point> {
  List.filled_by(121, i => {
    time = F64(i) / 120.0
    Point {
      x: 60.0 + 680.0 * time + 75.0 * (time * 19.0).sin(),
      y: 300.0 + 70.0 * (time * 19.0).cos(),
      width: 3.0 + 120.0 * time * (1.0 - time),
    }
  })
}

// A border on a map, which closes at its top left corner.
fn border(left: F64) -> List<Point> {
  [(0.0, 440.0), (110.0, 460.0), (210.0, 430.0), (180.0, 560.0), (20.0, 545.0)].map(
    ((x, y)) => Point { x: left + x, y, width: 14.0 }
  )
}

fn gallery() -> Mesh {
  round = Style { join: :round, start_cap: :round, end_cap: :round, round_steps: 8 }
  ribbons = [
    Ribbon.new(zigzag(40.0)),
    Ribbon.new(zigzag(320.0), Style { join: :bevel, start_cap: :square, end_cap: :square }),
    Ribbon.new(zigzag(600.0), round),
    Ribbon.new(flourish(), Style { ..round, join: :miter }),
    Ribbon.new([Point { x: 810.0, y: 370.0, width: 30.0 }], round),
    Ribbon.new(border(40.0), Style { is_closed: true }),
    Ribbon.dashed(
      border(320.0),
      Pattern { lengths: [45.0, 16.0], offset: 20.0 },
      Style { is_closed: true },
    ),
    Ribbon.dashed(
      border(600.0),
      Pattern { lengths: [33.0, 22.0, 0.0, 22.0], offset: 16.0 },
      Style { ..round, is_closed: true },
    ),
  ]

  // The counts are known before any triangle is built.
  var mesh = Mesh.new()
  mesh.reserve(
    ribbons.sum(ribbon => ribbon.vertex_count),
    ribbons.sum(ribbon => ribbon.triangle_count),
  )

  for ribbon in ribbons { mesh.add(ribbon) }
  mesh
}

fn svg(mesh: Mesh) -> Html {
  var polygons = List<Html>()
  for triangle in mesh.triangles {
    vertices = [triangle.a, triangle.b, triangle.c].map(index => mesh.vertices[index])
    points = vertices.map(vertex => "{vertex.x.to_fixed(2)},{vertex.y.to_fixed(2)}").join(" ")
    hue = 190.0 + vertices.sum(vertex => vertex.along) / 3.0 * 0.2
    polygons.push("<polygon points='{points}' fill='hsl({hue.to_fixed(0)} 75% 50%)'/>\n")
  }

  """
    <svg xmlns="http://www.w3.org/2000/svg" viewBox="0 0 870 590" fill-opacity="0.6"
      stroke="#234" stroke-width="0.3" stroke-linejoin="round">
    {polygons}</svg>
    """
}

fn main() { Console.print(svg(gallery()).text()) }
