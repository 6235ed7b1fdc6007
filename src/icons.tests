import ./samples { box, ring, solid }

// Scaling

test "an icon's longer side gets the size, wherever it was drawn" {
  icon = Icon([solid(box(-500, 1000, -400, 1300))], 40)
  expect (icon.width, icon.height) == (14, 40)
  expect icon.shapes == [solid(box(0, 0, 13.3333, 40))]
}

test "a drawing with no ink is refused" {
  expect Icon([], 40) fails :no_ink
  expect Icon([solid(box(3, 3, 3, 3))], 40) fails :no_ink
  expect Icon([solid(ring([(0, 0), (1, 3), (7, 21)]))], 40) fails :no_ink
  expect Icon([Shape { outline: box(0, 0, 1, 1), holes: [box(0, 0, 1, 1)] }], 40) fails :no_ink
}

expect Icon([solid(box(-1e308, 0, 1e308, 1))], 40) fails :too_large

test "an area under 1/10,000 of the icon's square counts as none" {
  expect Icon([solid(box(0, 0, 100, 0.009))], 100) fails :no_ink
  expect Icon([solid(box(0, 0, 100, 0.011))], 100).height == 1

  // Each hole is 10 wide, and reaches a little below its outline.
  wall = box(0, 0, 100, 50)
  expect Icon([Shape { outline: wall, holes: [box(10, 40, 20, 50.09)] }], 100).width == 100
  expect Icon([Shape { outline: wall, holes: [box(10, 40, 20, 50.11)] }], 100) fails :stray_hole(0)
}

test "any drawing is refused, or lies in its box and can be cut" (
  corners: List<(F64, F64)>,
  size: Measure,
) {
  // The chart file's reader refuses coordinates that aren't finite.
  outline = ring(corners.filter(((x, y)) => x.is_finite() and y.is_finite()))
  icon = Icon([solid(outline)], size) catch _ { return }
  for corner in icon.shapes[0].outline {
    expect 0 <= corner.x <= F64(icon.width) and 0 <= corner.y <= F64(icon.height)
  }

  expect 0 < icon.window(0.5).width < F64(icon.width)
}

// Cuts

test "a window shows its share of the ink" {
  wedge = Icon([solid(ring([(0, 0), (1, 0), (1, 1)]))], 40)
  expect wedge.window(0.25) == Window { x: 0, y: 0, width: 20, height: 40 }
}

test "an icon can fill from the bottom" {
  // The tip of a wedge, down to half its height, holds a quarter of its ink.
  wedge = Icon([solid(ring([(0, 0), (0, 2), (1, 2)]))], 40, :up)
  expect wedge.window(0.75) == Window { x: 0, y: 20, width: 20, height: 20 }
}

// Holes

test "a hole may touch its outline, but not leave it or lie on another hole" {
  wall = box(0, 0, 10, 10)
  door = box(4, 5, 6, 10)
  expect Icon([Shape { outline: wall, holes: [door] }], 40).width == 40

  holes: List<Ring> = each([box(4, 5, 6, 11)], [door, box(5, 4, 8, 6)])
  expect Icon([solid(wall), Shape { outline: wall, holes }], 40) fails :stray_hole(1)
}

type Offset = Int where -5000 <= it <= 5000
type Side = Int where 1 <= it <= 30

test "a hole is cut out or refused, and never shrinks its icon" (x: Offset, y: Offset, side: Side) {
  (left, top) = each((x, y), (x, 40), (40, y), (x / 50, y / 50))
  hole = box(F64(left), F64(top), F64(left + side), F64(top + side))

  // A whisker has no area, however far it reaches.
  whisker = ring([(50, 50), (F64(left), F64(top)), (50, 50)])
  wall = box(0, 0, 100, 100)
  icon = Icon([Shape { outline: wall, holes: [each(hole, whisker)] }], 100) catch problem {
    expect problem == :stray_hole(0)
    expect min(left, top) < 0 or max(left, top) + side > 100
    return
  }

  outline = icon.shapes[0].outline
  expect outline[2].x - outline[0].x >= 98
}

// Joining outlines

test "a wall and a roof are drawn as one house, whichever way their corners run" {
  (wall, roof) = (box(12, 46, 88, 96), ring([(0, 46), (100, 46), (50, 0)]))
  icon = Icon([solid(each(wall, wall.reversed())), solid(each(roof, roof.reversed()))], 100)
  expect icon.rings()
    == [ring([(0, 46), (50, 0), (100, 46), (88, 46), (88, 96), (12, 96), (12, 46)])]
}

test "rounding a corner opens no gap along a slanted edge" {
  // The second shape has a corner a third of the way along the edge that they share.
  rise = each(0.1, 1.0, 7.0, 100.0, 3000.0)
  upper = ring([(0, 0), (3, 0), (3, 3 * rise)])
  lower = ring([(0, 0), (1, rise), (3, 3 * rise), (0, 3 * rise)])
  icon = Icon([solid(upper), solid(lower)], each(7, 32, 64, 1000))
  [outline] = icon.rings() else panic("it's one shape")
  corner = icon.shapes[0].outline[2]
  expect outline.all(
    point => point.x == 0 or point.y == 0 or point.x == corner.x or point.y == corner.y
  )
}

test "a gap that was drawn stays open, even at a thousandth of a pixel" {
  expect Icon([solid(box(0, 0, 32, 16)), solid(box(0, 16.001, 32, 32))], 32).rings().size == 2
  expect Icon([solid(box(0, 0, 16, 32)), solid(box(16.001, 0, 32, 32))], 32).rings().size == 2
}

test "the thinnest icon keeps its ink" {
  icon = Icon([solid(box(0, 0, 1, 0.0001)), solid(box(0, 0.0002, 1, 0.0003))], 1)
  expect icon.rings() == [box(0, 0, 1, 0.0001), box(0, 0.0002, 1, 0.0003)]
}
