// Measures how an icon's ink is spread from left to right, and traces its boundary.
//
// The icon is sliced at every corner, and wherever two edges cross. Within a slice the edges keep
// their order, so the ink is a stack of trapezoids, and its thickness changes linearly.
import ./shapes { Point, Ring, Shape }

// A slice of the icon. Its thickness is the total height of its ink.
pub data Slice { left: F64, right: F64, left_thickness: F64, right_thickness: F64 }

fn Slice.area(self) -> F64 { (@right - @left) * (@left_thickness + @right_thickness) / 2 }

// The x that has `area` of this slice's ink on its left.
fn Slice.cut(self, area: F64) -> F64 {
  // Up to a distance d, the area is left_thickness * d + slope * d² / 2. This form of the solution
  // holds for a slope of 0 too. Rounding can take the square just below 0 at a pointed end.
  slope = (@right_thickness - @left_thickness) / (@right - @left)
  thickness_at_cut = max(@left_thickness * @left_thickness + 2 * slope * area, 0).sqrt()
  @left + 2 * area / (@left_thickness + thickness_at_cut)
}

pub type Profile { pub readonly slices: List<Slice> }

pub fn Profile.area(self) -> F64 { @slices.sum(slice => slice.area()) }

// The x that has this share of the ink on its left.
pub fn Profile.cut(self, share: F64) -> F64 {
  require 0 < share <= 1 and not @slices.is_empty()

  var wanted = share * @area()
  for slice in @slices {
    if wanted < slice.area() {
      return if wanted > 0 { slice.cut(wanted) } else { slice.left }
    }

    wanted -= slice.area()
  }

  @slices[@slices.size - 1].right
}

// Measures the ink of all the shapes together. Where they overlap, it counts once.
pub fn measure(shapes: [Shape]) -> Profile {
  var slices = List<Slice>(), layers = Layers(shapes.size)
  each_slice(shapes, (left, right, edges) => {
    slices.push(slice_between(left, right, edges, edit layers))
  })

  Profile { slices }
}

// Passes on each slice's left and right, and the edges that span it, from the top down.
fn each_slice(shapes: [Shape], visit: fn(F64, F64, [Edge])) {
  edges = edges_of(shapes).sorted_by(edge => edge.left.x)
  var corners = edges.map(edge => edge.left.x) + edges.map(edge => edge.right.x)
  corners.sort_by(x => x)
  corners.dedup()

  var spanning = List<Edge>(), next = 0
  for corner in 1..corners.size {
    (left, right) = (corners[corner - 1], corners[corner])
    spanning.retain(edge => edge.right.x > left)
    while next < edges.size and edges[next].left.x <= left {
      spanning.push(edges[next])
      next += 1
    }

    borders = [left] + crossings(edit spanning, left, right) + [right]
    for border in 1..borders.size {
      (from, to) = (borders[border - 1], borders[border])
      spanning.sort_by(edge => edge.y_at((from + to) / 2))
      visit(from, to, spanning)
    }
  }
}

// An edge that isn't vertical, its own index, and that of its shape.
data Edge { left: Point, right: Point, index: Size, shape: Size }

fn Edge.y_at(self, x: F64) -> F64 {
  @left.y + (@right.y - @left.y) * ((x - @left.x) / (@right.x - @left.x))
}

// Vertical edges are left out, since they lie between slices.
fn edges_of(shapes: [Shape]) -> List<Edge> {
  var edges = List<Edge>()
  for index, shape in shapes {
    for ring in shape.rings() {
      for at, from in ring {
        to = ring[(at + 1) % ring.size]
        if from.x < to.x {
          edges.push(Edge { left: from, right: to, index: edges.size, shape: index })
        }

        if to.x < from.x {
          edges.push(Edge { left: to, right: from, index: edges.size, shape: index })
        }
      }
    }
  }

  edges
}

// Returns each x between left and right where two edges cross, in order. An insertion sort takes
// the edges from their order on the left to their order on the right, and each swap is a crossing.
fn crossings(edit edges: List<Edge>, left: F64, right: F64) -> List<F64> {
  edges.sort_by(edge => edge.y_at(left))

  var found = List<F64>()
  for start in 1..edges.size {
    for at in reverse 1..=start {
      (upper, lower) = (edges[at - 1], edges[at])
      right_gap = upper.y_at(right) - lower.y_at(right)
      if right_gap <= 0 { break }

      left_gap = lower.y_at(left) - upper.y_at(left)
      x = left + (right - left) * left_gap / (left_gap + right_gap)
      if left < x < right { found.push(x) }
      edges.swap(at - 1, at)
    }
  }

  found.sort_by(x => x)
  found.dedup()
  found
}

// The shapes that a walk down a slice is inside. It starts inside none, and ends inside none again
// because every ring is closed.
type Layers { is_inside: List<Bool>, count: Int = 0 }

fn Layers.new(shape_count: Size) -> Layers { Layers { is_inside: List.filled(shape_count, false) } }

fn Layers.is_inked(self) -> Bool { @count > 0 }

fn Layers.cross(edit self, edge: Edge) {
  @is_inside[edge.shape] = not @is_inside[edge.shape]
  @count += if @is_inside[edge.shape] { 1 } else { -1 }
}

// Walks down through edges that don't cross between left and right.
fn slice_between(left: F64, right: F64, edges: [Edge], edit layers: Layers) -> Slice {
  var slice = Slice { left, right, left_thickness: 0, right_thickness: 0 }
  for at, edge in edges {
    if layers.is_inked() {
      above = edges[at - 1]
      slice.left_thickness += edge.y_at(left) - above.y_at(left)
      slice.right_thickness += edge.y_at(right) - above.y_at(right)
    }

    layers.cross(edge)
  }

  slice
}

// Returns rings that run around the ink of all the shapes together, and have no edge inside it.
// Two edges that are within `tolerance` of each other count as one that the shapes share.
pub fn boundary(shapes: [Shape], tolerance: F64) -> List<Ring> {
  var stretches = List<Stretch>(), layers = Layers(shapes.size)
  var latest = List<Size?>()  // the index of each edge's latest stretch
  each_slice(shapes, (left, right, edges) => {
    for at, edge in bounding_edges(left, right, edges, tolerance, edit layers) {
      is_top = at % 2 == 0
      latest.grow_to(edge.index + 1, none)
      if latest[edge.index] is some(index)
          and stretches[index].right == left
          and stretches[index].is_top == is_top {
        stretches[index].right = right
      } else {
        latest[edge.index] = stretches.size
        stretches.push(Stretch { edge, left, right, is_top })
      }
    }
  })

  rings_of(stretches)
}

// The edges of a slice where ink starts or stops. They're a top and a bottom by turns.
fn bounding_edges(
  left: F64,
  right: F64,
  edges: [Edge],
  tolerance: F64,
  edit layers: Layers,
) -> List<Edge> {
  var found = List<Edge>()
  for edge in edges {
    was_inked = layers.is_inked()
    layers.cross(edge)
    if was_inked == layers.is_inked() { continue }

    if found.last() is some(above) and edge.runs_along(above, left, right, tolerance) {
      _ = found.pop()
    } else {
      found.push(edge)
    }
  }

  found
}

// The distance is measured across the edges, since steep ones can be close yet far apart in y.
fn Edge.runs_along(self, above: Edge, left: F64, right: F64, tolerance: F64) -> Bool {
  gap = max(@y_at(left) - above.y_at(left), @y_at(right) - above.y_at(right))
  slope = min(@slope().abs(), above.slope().abs())
  gap <= tolerance * (1 + slope * slope).sqrt()
}

fn Edge.slope(self) -> F64 { (@right.y - @left.y) / (@right.x - @left.x) }

// A part of an edge that has ink on just one side. The boundary runs clockwise around the ink, so
// to the right along its top, and back along its bottom.
data Stretch { edge: Edge, left: F64, right: F64, is_top: Bool }

fn Stretch.start(self) -> Point {
  @edge.point_at(if @is_top { @left } else { @right })
}

fn Stretch.end(self) -> Point {
  @edge.point_at(if @is_top { @right } else { @left })
}

fn Edge.point_at(self, x: F64) -> Point { Point { x, y: @y_at(x) } }

// Joins stretches end to start. As many end at each x as start there, so they pair off from the top
// down, and where the two of a pair are apart, the boundary between them is vertical.
fn rings_of(stretches: [Stretch]) -> List<Ring> {
  indexes = List.filled_by(stretches.size, at => at)
  ends = indexes.sorted_by(at => (stretches[at].end().x, stretches[at].end().y))
  starts = indexes.sorted_by(at => (stretches[at].start().x, stretches[at].start().y))
  var next: List<Int?> = List.filled(stretches.size, none)
  for place, at in ends { next[at] = starts[place] }

  var rings = List<Ring>()
  for first in indexes {
    var ring = Ring(), at = first
    while next[at].take() is some(following) {
      ring.extend([stretches[at].start(), stretches[at].end()])
      at = following
    }

    if not ring.is_empty() { rings.push(ring) }
  }

  rings
}
