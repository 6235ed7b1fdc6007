// Slices an icon at every corner, and wherever two edges cross. Within a slice the edges keep their
// order, so the ink is a stack of trapezoids.
import ./shapes { Point, Shape }

// An edge that isn't vertical, its own index, and that of its shape.
pub data Edge { left: Point, right: Point, index: Size, shape: Size }

pub fn Edge.y_at(self, x: F64) -> F64 {
  @left.y + (@right.y - @left.y) * ((x - @left.x) / (@right.x - @left.x))
}

pub fn Edge.point_at(self, x: F64) -> Point { Point { x, y: @y_at(x) } }

pub fn Edge.slope(self) -> F64 { (@right.y - @left.y) / (@right.x - @left.x) }

// Passes on each slice's left and right, and the edges that span it, from the top down.
pub fn each_slice(shapes: [Shape], visit: fn(F64, F64, [Edge])) {
  edges = edges_of(shapes).sorted_by(edge => edge.left.x)
  var corners = edges.map(edge => edge.left.x) + edges.map(edge => edge.right.x)
  corners.sort_by(x => x)
  corners.dedup()

  var spanning = List<Edge>(), next = 0
  for corner in 1..corners.size {
    (left, right) = (corners[corner - 1], corners[corner])
    spanning.retain(edge => edge.right.x > left)
    while next < edges.size and edges[next].left.x <= left {
      spanning.push(edges[next])
      next += 1
    }

    borders = [left] + crossings(edit spanning, left, right) + [right]
    for border in 1..borders.size {
      (from, to) = (borders[border - 1], borders[border])
      spanning.sort_by(edge => edge.y_at((from + to) / 2))
      visit(from, to, spanning)
    }
  }
}

// Vertical edges are left out, since they lie between slices.
fn edges_of(shapes: [Shape]) -> List<Edge> {
  var edges = List<Edge>()
  for index, shape in shapes {
    for ring in shape.rings() {
      for at, from in ring {
        to = ring[(at + 1) % ring.size]
        if from.x < to.x {
          edges.push(Edge { left: from, right: to, index: edges.size, shape: index })
        }

        if to.x < from.x {
          edges.push(Edge { left: to, right: from, index: edges.size, shape: index })
        }
      }
    }
  }

  edges
}

// Returns each x between left and right where two edges cross, in order. An insertion sort takes
// the edges from their order on the left to their order on the right, and each swap is a crossing.
fn crossings(edit edges: List<Edge>, left: F64, right: F64) -> List<F64> {
  edges.sort_by(edge => edge.y_at(left))

  var found = List<F64>()
  for start in 1..edges.size {
    for at in reverse 1..=start {
      (upper, lower) = (edges[at - 1], edges[at])
      right_gap = upper.y_at(right) - lower.y_at(right)
      if right_gap <= 0 { break }

      left_gap = lower.y_at(left) - upper.y_at(left)
      x = left + (right - left) * left_gap / (left_gap + right_gap)
      if left < x < right { found.push(x) }
      edges.swap(at - 1, at)
    }
  }

  found.sort_by(x => x)
  found.dedup()
  found
}

// The shapes that a walk down a slice is inside. It starts inside none, and ends inside none again
// because every ring is closed.
pub type Layers { is_inside: List<Bool>, count: Int = 0 }

pub fn Layers.new(shape_count: Size) -> Layers {
  Layers { is_inside: List.filled(shape_count, false) }
}

pub fn Layers.is_inked(self) -> Bool { @count > 0 }

pub fn Layers.cross(edit self, edge: Edge) {
  @is_inside[edge.shape] = not @is_inside[edge.shape]
  @count += if @is_inside[edge.shape] { 1 } else { -1 }
}
