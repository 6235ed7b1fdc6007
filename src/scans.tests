// Random drawings, and a slow model of their ink, for the tests of measuring and tracing to share.
import ./shapes { Point, Shape }

// Drawings on a small lattice, so that edges often cross, touch and coincide.
pub type Step = Int where 0 <= it <= 6
pub type Corner = (Step, Step)
pub data Polygon { first: [Corner; 4], more: [Corner?; 3] }
pub data Sketch { outline: Polygon, hole: Polygon? }
pub data Drawing { first: Sketch, more: [Sketch?; 2] }

fn Polygon.ring(self) -> List<Point> {
  corners = copy @first[..] + @more.filter_map(corner => corner)
  corners.map(((x, y)) => Point { x: F64(x), y: F64(y) })
}

pub fn Drawing.shapes(self) -> List<Shape> {
  ([@first] + @more.filter_map(sketch => sketch)).map(sketch => Shape {
    outline: sketch.outline.ring(),
    holes: if sketch.hole is some(hole) { [hole.ring()] } else { [] },
  })
}

// The model. It uses horizontal lines, so that it shares no slices with the code: on each one, it
// finds the stretches that are inked and left of `cut`, and merges them.
pub fn scanned_area(shapes: [Shape], cut: F64) -> F64 {
  lines = 600
  spacing = 6 / F64(lines)
  var area = 0.0
  for line in 0..lines {
    y = (F64(line) + 0.5) * spacing
    var reached = 0.0
    for (from, to) in shapes.flat_map(shape => stretches(shape, y)).sorted_by(pair => pair.0) {
      area += max(min(to, cut) - max(from, reached), 0) * spacing
      reached = max(reached, to)
    }
  }

  area
}

pub fn stretches(shape: Shape, y: F64) -> List<(F64, F64)> {
  var hits = List<F64>()
  for corners in [shape.outline] + shape.holes {
    for at, a in corners {
      b = corners[(at + 1) % corners.size]
      if (a.y < y) != (b.y < y) { hits.push(a.x + (b.x - a.x) * (y - a.y) / (b.y - a.y)) }
    }
  }

  hits.sort_by(x => x)
  List.filled_by(hits.size / 2, pair => (hits[2 * pair], hits[2 * pair + 1]))
}
