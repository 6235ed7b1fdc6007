import ./samples { box, ring, solid }
import ./scans { Drawing, scanned_area }

fn has_area(shapes: [Shape], area: F64) -> Bool { measure(shapes).area().is_near(area, 1e-9) }

test "a hole isn't ink, whichever way it's drawn" {
  hole = each(box(2, 2, 5, 6), box(2, 2, 5, 6).reversed())
  expect has_area([Shape { outline: box(0, 0, 10, 10), holes: [hole] }], 88)
}

test "overlapping shapes count once" {
  expect has_area([solid(box(0, 0, 4, 4)), solid(box(2, 2, 6, 6))], 28)
  expect has_area([solid(box(0, 0, 4, 4)), solid(box(0, 0, 4, 4))], 16)
}

test "a later shape can fill part of a hole" {
  frame = Shape { outline: box(0, 0, 10, 10), holes: [box(1, 1, 9, 9)] }
  expect has_area([frame, solid(box(4, 4, 6, 6))], 40)
}

test "the halves of a bow tie don't cancel" {
  expect has_area([solid(ring([(0, 0), (4, 4), (4, 0), (0, 4)]))], 8)
}

test "a line has no ink" {
  expect has_area([solid(ring([(0, 0), (1, 1), (3, 3)]))], 0)
  expect has_area([solid(ring([(0, 0), (0, 1), (0, 3)]))], 0)
}

// The scan is inexact on a line near a crossing, by up to 0.00015 for each.
const scan_error = 0.002

test "the area matches a scan of the drawing" (drawing: Drawing) {
  shapes = drawing.shapes()
  expect (measure(shapes).area() - scanned_area(shapes, cut: 6)).abs() < scan_error
}

test "a cut goes by area, and not by width" {
  wedge = measure([solid(ring([(0, 0), (10, 0), (10, 10)]))])
  expect wedge.cut(0.25).is_near(5, 1e-9)
  expect wedge.cut(1).is_near(10, 1e-9)

  // The left half holds 18 of 68.
  frame = measure([Shape { outline: box(0, 0, 10, 10), holes: [box(1, 1, 5, 9)] }])
  expect frame.cut(0.5).is_near(6.6, 1e-9)
}

test "a cut steps over the gap between two shapes" {
  pair = measure([solid(box(0, 0, 2, 2)), solid(box(8, 0, 10, 2))])
  expect 2 <= pair.cut(0.5) <= 8
  expect pair.cut(0.75).is_near(9, 1e-9)
}

type Percent = Int where 1 <= it <= 100

test "the ink left of a cut is the share that was asked for" (drawing: Drawing, percent: Percent) {
  shapes = drawing.shapes()
  profile = measure(shapes)
  share = F64(percent) / 100
  if profile.area() > 0 {
    expect scanned_area(shapes, profile.cut(share)).is_near(share * profile.area(), scan_error)
  }
}
