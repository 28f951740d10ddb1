// What happens where two segments meet.

part of thick_lines

table Side | sign: F64 {
  left     | 1.0
  right    | -1.0
}

// What fills the gap on the outside of a corner.
type Joint = straight | bevel

type Corner { outside: Side, joint: Joint }

// Decides the corner between the end of one segment and the start of the next.
fn corner_between(before: Section, after: Section) -> Corner {
  // A complete reversal turns neither way, and is taken as a left turn.
  outside: Side = if before.direction.cross(after.direction) >= 0.0 { :right } else { :left }
  Corner { outside, joint: if before.direction == after.direction { :straight } else { :bevel } }
}

// The number of triangles that a joint adds, which is also its number of vertices.
fn Joint.steps(self) -> Int {
  match self {
    :straight => 0
    :bevel => 1
  }
}

// Fills the outside of a corner with a fan around its center. `end` is the row that ends the
// segment before it, which the fan belongs to.
fn Mesh.add_joint(edit self, corner: Corner, before: Section, after: Section, end: Row<u32>) {
  if corner.joint.steps() == 0 { return }
  side = corner.outside
  rim = Vertex { ..after.vertex(0.0, side.sign * after.radius), segment: before.segment }
  @add_fan_triangle(side, end.center, end.on(side), @add_vertex(rim))
}

// A fan that starts on the right sweeps counterclockwise, and one on the left sweeps clockwise.
fn Mesh.add_fan_triangle(edit self, side: Side, center: u32, from: u32, to: u32) {
  match side {
    :left => @add_triangle(center, to, from)
    :right => @add_triangle(center, from, to)
  }
}

fn Row.on<T: Copy>(self, side: Side) -> T {
  match side {
    :left => @left
    :right => @right
  }
}
