// Measures how an icon's ink is spread from left to right.
//
// The icon is sliced at every corner, and wherever two edges cross. Within a slice the edges keep
// their order, so the ink is a stack of trapezoids, and its thickness changes linearly.
import json { Json }
import ./shapes { Point, Shape }

// A slice of the icon. Its thickness is the total height of its ink.
data Slice { left: F64, right: F64, left_thickness: F64, right_thickness: F64 }

fn Slice.area(self) -> F64 { (@right - @left) * (@left_thickness + @right_thickness) / 2 }

// The x that has `area` of this slice's ink on its left.
fn Slice.cut(self, area: F64) -> F64 {
  // Up to a distance d, the area is left_thickness * d + slope * d² / 2. This form of the solution
  // holds for a slope of 0 too. Rounding can take the square just below 0 at a pointed end.
  slope = (@right_thickness - @left_thickness) / (@right - @left)
  thickness_at_cut = max(@left_thickness * @left_thickness + 2 * slope * area, 0).sqrt()
  @left + 2 * area / (@left_thickness + thickness_at_cut)
}

pub type Profile { slices: List<Slice> }

pub Profile is Json  // for a chart's fingerprint

pub fn Profile.area(self) -> F64 { @slices.sum(slice => slice.area()) }

// The x that has this share of the ink on its left.
pub fn Profile.cut(self, share: F64) -> F64 {
  require 0 < share <= 1 and not @slices.is_empty()

  var wanted = share * @area()
  for slice in @slices {
    if wanted < slice.area() {
      return if wanted > 0 { slice.cut(wanted) } else { slice.left }
    }

    wanted -= slice.area()
  }

  @slices[@slices.size - 1].right
}

// Measures the ink of all the shapes together. Where they overlap, it counts once.
pub fn measure(shapes: [Shape]) -> Profile {
  edges = edges_of(shapes).sorted_by(edge => edge.left.x)
  var corners = edges.map(edge => edge.left.x) + edges.map(edge => edge.right.x)
  corners.sort_by(x => x)
  corners.dedup()

  var slices = List<Slice>(), spanning = List<Edge>(), next = 0
  var is_inside = List.filled(shapes.size, false)
  for corner in 1..corners.size {
    (left, right) = (corners[corner - 1], corners[corner])
    spanning.retain(edge => edge.right.x > left)
    while next < edges.size and edges[next].left.x <= left {
      spanning.push(edges[next])
      next += 1
    }

    borders = [left] + crossings(edit spanning, left, right) + [right]
    for border in 1..borders.size {
      slices.push(
        slice_between(borders[border - 1], borders[border], edit spanning, edit is_inside)
      )
    }
  }

  Profile { slices }
}

// An edge that isn't vertical, and the index of its shape.
data Edge { left: Point, right: Point, shape: Size }

fn Edge.y_at(self, x: F64) -> F64 {
  @left.y + (@right.y - @left.y) * ((x - @left.x) / (@right.x - @left.x))
}

// Vertical edges are left out, since they lie between slices.
fn edges_of(shapes: [Shape]) -> List<Edge> {
  var edges = List<Edge>()
  for index, shape in shapes {
    for ring in shape.rings() {
      for at, from in ring {
        to = ring[(at + 1) % ring.size]
        if from.x < to.x { edges.push(Edge { left: from, right: to, shape: index }) }
        if to.x < from.x { edges.push(Edge { left: to, right: from, shape: index }) }
      }
    }
  }

  edges
}

// Returns each x between left and right where two edges cross, in order. An insertion sort takes
// the edges from their order on the left to their order on the right, and each swap is a crossing.
fn crossings(edit edges: List<Edge>, left: F64, right: F64) -> List<F64> {
  edges.sort_by(edge => edge.y_at(left))

  var found = List<F64>()
  for start in 1..edges.size {
    for at in reverse 1..=start {
      (upper, lower) = (edges[at - 1], edges[at])
      right_gap = upper.y_at(right) - lower.y_at(right)
      if right_gap <= 0 { break }

      left_gap = lower.y_at(left) - upper.y_at(left)
      x = left + (right - left) * left_gap / (left_gap + right_gap)
      if left < x < right { found.push(x) }
      edges.swap(at - 1, at)
    }
  }

  found.sort_by(x => x)
  found.dedup()
  found
}

// Walks down through edges that don't cross between left and right. `is_inside` has a flag for each
// shape. They start false, and end false again because every ring is closed.
fn slice_between(
  left: F64,
  right: F64,
  edit edges: List<Edge>,
  edit is_inside: List<Bool>,
) -> Slice {
  edges.sort_by(edge => edge.y_at((left + right) / 2))

  var slice = Slice { left, right, left_thickness: 0, right_thickness: 0 }
  var layers = 0
  for at, edge in edges {
    if layers > 0 {
      above = edges[at - 1]
      slice.left_thickness += edge.y_at(left) - above.y_at(left)
      slice.right_thickness += edge.y_at(right) - above.y_at(right)
    }

    is_inside[edge.shape] = not is_inside[edge.shape]
    layers += if is_inside[edge.shape] { 1 } else { -1 }
  }

  slice
}
