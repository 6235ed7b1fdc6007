// Measures how an icon's ink is spread from left to right.
import ./shapes { Shape }
import ./slices { Edge, Layers, each_slice }

// A slice of the icon. Its thickness is the total height of its ink, and changes linearly.
pub data Slice { left: F64, right: F64, left_thickness: F64, right_thickness: F64 }

fn Slice.area(self) -> F64 { (@right - @left) * (@left_thickness + @right_thickness) / 2 }

// The x that has `area` of this slice's ink on its left.
fn Slice.cut(self, area: F64) -> F64 {
  // Up to a distance d, the area is left_thickness * d + slope * d² / 2. This form of the solution
  // holds for a slope of 0 too. Rounding can take the square just below 0 at a pointed end.
  slope = (@right_thickness - @left_thickness) / (@right - @left)
  thickness_at_cut = max(@left_thickness * @left_thickness + 2 * slope * area, 0).sqrt()
  @left + 2 * area / (@left_thickness + thickness_at_cut)
}

pub type Profile { pub readonly slices: List<Slice> }

pub fn Profile.area(self) -> F64 { @slices.sum(slice => slice.area()) }

// The x that has this share of the ink on its left.
pub fn Profile.cut(self, share: F64) -> F64 {
  require 0 < share <= 1 and not @slices.is_empty()

  var wanted = share * @area()
  for slice in @slices {
    if wanted < slice.area() {
      return if wanted > 0 { slice.cut(wanted) } else { slice.left }
    }

    wanted -= slice.area()
  }

  @slices[@slices.size - 1].right
}

// Measures the ink of all the shapes together. Where they overlap, it counts once.
pub fn measure(shapes: [Shape]) -> Profile {
  var slices = List<Slice>(), layers = Layers(shapes.size)
  each_slice(shapes, (left, right, edges) => {
    slices.push(slice_between(left, right, edges, edit layers))
  })

  Profile { slices }
}

// Walks down through edges that don't cross between left and right.
fn slice_between(left: F64, right: F64, edges: [Edge], edit layers: Layers) -> Slice {
  var slice = Slice { left, right, left_thickness: 0, right_thickness: 0 }
  for at, edge in edges {
    if layers.is_inked() {
      above = edges[at - 1]
      slice.left_thickness += edge.y_at(left) - above.y_at(left)
      slice.right_thickness += edge.y_at(right) - above.y_at(right)
    }

    layers.cross(edge)
  }

  slice
}
