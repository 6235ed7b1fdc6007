// Traces the boundary of several shapes' ink, so that they can be drawn as one.
import ./shapes { Point, Ring, Shape }
import ./slices { Edge, Layers, each_slice }

// Returns rings that run around the ink of all the shapes together, and have no edge inside it.
// Two edges that are within `tolerance` of each other count as one that the shapes share.
pub fn trace_ink(shapes: [Shape], tolerance: F64) -> List<Ring> {
  var stretches = List<Stretch>(), layers = Layers(shapes.size)
  var latest = List<Size?>()  // the index of each edge's latest stretch
  each_slice(shapes, (left, right, edges) => {
    for at, edge in bounding_edges(left, right, edges, tolerance, edit layers) {
      is_top = at % 2 == 0
      latest.grow_to(edge.index + 1, none)
      if latest[edge.index] is some(index)
          and stretches[index].right == left
          and stretches[index].is_top == is_top {
        stretches[index].right = right
      } else {
        latest[edge.index] = stretches.size
        stretches.push(Stretch { edge, left, right, is_top })
      }
    }
  })

  rings_of(stretches)
}

// The edges of a slice where ink starts or stops. They're a top and a bottom by turns.
fn bounding_edges(
  left: F64,
  right: F64,
  edges: [Edge],
  tolerance: F64,
  edit layers: Layers,
) -> List<Edge> {
  var found = List<Edge>()
  for edge in edges {
    was_inked = layers.is_inked()
    layers.cross(edge)
    if was_inked == layers.is_inked() { continue }

    if found.last() is some(above) and runs_along(edge, above, left, right, tolerance) {
      _ = found.pop()
    } else {
      found.push(edge)
    }
  }

  found
}

// The distance is measured across the edges, since steep ones can be close yet far apart in y.
fn runs_along(edge: Edge, above: Edge, left: F64, right: F64, tolerance: F64) -> Bool {
  gap = max(edge.y_at(left) - above.y_at(left), edge.y_at(right) - above.y_at(right))
  slope = min(edge.slope().abs(), above.slope().abs())
  gap <= tolerance * (1 + slope * slope).sqrt()
}

// A part of an edge that has ink on just one side. The boundary runs clockwise around the ink, so
// to the right along its top, and back along its bottom.
data Stretch { edge: Edge, left: F64, right: F64, is_top: Bool }

fn Stretch.start(self) -> Point {
  @edge.point_at(if @is_top { @left } else { @right })
}

fn Stretch.end(self) -> Point {
  @edge.point_at(if @is_top { @right } else { @left })
}

// Joins stretches end to start. As many end at each x as start there, so they pair off from the top
// down, and where the two of a pair are apart, the boundary between them is vertical.
fn rings_of(stretches: [Stretch]) -> List<Ring> {
  indexes = List.filled_by(stretches.size, at => at)
  ends = indexes.sorted_by(at => (stretches[at].end().x, stretches[at].end().y))
  starts = indexes.sorted_by(at => (stretches[at].start().x, stretches[at].start().y))
  var next: List<Int?> = List.filled(stretches.size, none)
  for place, at in ends { next[at] = starts[place] }

  var rings = List<Ring>()
  for first in indexes {
    var ring = Ring(), at = first
    while next[at].take() is some(following) {
      ring.extend([stretches[at].start(), stretches[at].end()])
      at = following
    }

    if not ring.is_empty() { rings.push(ring) }
  }

  rings
}
