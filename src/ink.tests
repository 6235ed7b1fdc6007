import ./samples { box, ring, solid }

fn has_area(shapes: [Shape], area: F64) -> Bool { measure(shapes).area().is_near(area, 1e-9) }

test "a hole isn't ink, whichever way it's drawn" {
  hole = each(box(2, 2, 5, 6), box(2, 2, 5, 6).reversed())
  expect has_area([Shape { outline: box(0, 0, 10, 10), holes: [hole] }], 88)
}

test "overlapping shapes count once" {
  expect has_area([solid(box(0, 0, 4, 4)), solid(box(2, 2, 6, 6))], 28)
  expect has_area([solid(box(0, 0, 4, 4)), solid(box(0, 0, 4, 4))], 16)
}

test "a later shape can fill part of a hole" {
  frame = Shape { outline: box(0, 0, 10, 10), holes: [box(1, 1, 9, 9)] }
  expect has_area([frame, solid(box(4, 4, 6, 6))], 40)
}

test "the halves of a bow tie don't cancel" {
  expect has_area([solid(ring([(0, 0), (4, 4), (4, 0), (0, 4)]))], 8)
}

test "a line has no ink" {
  expect has_area([solid(ring([(0, 0), (1, 1), (3, 3)]))], 0)
  expect has_area([solid(ring([(0, 0), (0, 1), (0, 3)]))], 0)
}

// Drawings on a small lattice, so that edges often cross, touch and coincide.
type Step = Int where 0 <= it <= 6
type Corner = (Step, Step)
data Polygon { first: [Corner; 4], more: [Corner?; 3] }
data Sketch { outline: Polygon, hole: Polygon? }
data Drawing { first: Sketch, more: [Sketch?; 2] }

fn Polygon.ring(self) -> List<Point> {
  corners = copy @first[..] + @more.filter_map(corner => corner)
  corners.map(((x, y)) => Point { x: F64(x), y: F64(y) })
}

fn Drawing.shapes(self) -> List<Shape> {
  ([@first] + @more.filter_map(sketch => sketch)).map(sketch => Shape {
    outline: sketch.outline.ring(),
    holes: if sketch.hole is some(hole) { [hole.ring()] } else { [] },
  })
}

// The model. It uses horizontal lines, so that it shares no slices with the code: on each one, it
// finds the stretches that are inked and left of `cut`, and merges them.
fn scanned_area(shapes: [Shape], cut: F64) -> F64 {
  lines = 600
  spacing = 6 / F64(lines)
  var area = 0.0
  for line in 0..lines {
    y = (F64(line) + 0.5) * spacing
    var reached = 0.0
    for (from, to) in shapes.flat_map(shape => stretches(shape, y)).sorted_by(pair => pair.0) {
      area += max(min(to, cut) - max(from, reached), 0) * spacing
      reached = max(reached, to)
    }
  }

  area
}

fn stretches(shape: Shape, y: F64) -> List<(F64, F64)> {
  var hits = List<F64>()
  for corners in [shape.outline] + shape.holes {
    for at, a in corners {
      b = corners[(at + 1) % corners.size]
      if (a.y < y) != (b.y < y) { hits.push(a.x + (b.x - a.x) * (y - a.y) / (b.y - a.y)) }
    }
  }

  hits.sort_by(x => x)
  List.filled_by(hits.size / 2, pair => (hits[2 * pair], hits[2 * pair + 1]))
}

// The model is inexact on a line near a crossing, by up to 0.00015 for each.
const scan_error = 0.002

test "the area matches a scan of the drawing" (drawing: Drawing) {
  shapes = drawing.shapes()
  expect (measure(shapes).area() - scanned_area(shapes, cut: 6)).abs() < scan_error
}

test "a cut goes by area, and not by width" {
  wedge = measure([solid(ring([(0, 0), (10, 0), (10, 10)]))])
  expect wedge.cut(0.25).is_near(5, 1e-9)
  expect wedge.cut(1).is_near(10, 1e-9)

  // The left half holds 18 of 68.
  frame = measure([Shape { outline: box(0, 0, 10, 10), holes: [box(1, 1, 5, 9)] }])
  expect frame.cut(0.5).is_near(6.6, 1e-9)
}

test "a cut steps over the gap between two shapes" {
  pair = measure([solid(box(0, 0, 2, 2)), solid(box(8, 0, 10, 2))])
  expect 2 <= pair.cut(0.5) <= 8
  expect pair.cut(0.75).is_near(9, 1e-9)
}

type Percent = Int where 1 <= it <= 100

test "the ink left of a cut is the share that was asked for" (drawing: Drawing, percent: Percent) {
  shapes = drawing.shapes()
  profile = measure(shapes)
  share = F64(percent) / 100
  if profile.area() > 0 {
    expect scanned_area(shapes, profile.cut(share)).is_near(share * profile.area(), scan_error)
  }
}

// One shape of all the rings, which the model fills by the even-odd rule.
fn traced(shapes: [Shape]) -> Shape { Shape { outline: [], holes: boundary(shapes, 1e-9) } }

test "the boundary has the drawing's ink, and no other" (drawing: Drawing) {
  shapes = drawing.shapes()
  (cut, outline) = (each(1.7, 3.0, 6.0), traced(shapes))
  area = scanned_area(shapes, cut)
  expect scanned_area([outline], cut).is_near(area, 1e-6)
  expect scanned_area(shapes + [outline], cut).is_near(area, 1e-6)
}

fn is_inked(shapes: [Shape], x: F64, y: F64) -> Bool {
  shapes.any(shape => stretches(shape, y).any(((from, to)) => from < x < to))
}

test "every edge of the boundary has ink on one side, and none on the other" (drawing: Drawing) {
  shapes = drawing.shapes()
  for corners in traced(shapes).holes {
    for at, from in corners {
      to = corners[(at + 1) % corners.size]
      (across, down) = (to.x - from.x, to.y - from.y)
      if across.abs() + down.abs() < 1e-6 { continue }

      // No edges of a lattice meet at this share of the way along.
      (x, y) = (from.x + 0.3183099 * across, from.y + 0.3183099 * down)
      step = 1e-8 / (across.abs() + down.abs())
      expect is_inked(shapes, x - step * down, y + step * across)
      expect not is_inked(shapes, x + step * down, y - step * across)
    }
  }
}
