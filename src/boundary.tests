import ./scans { Drawing, scanned_area, stretches }

// One shape of all the rings, which the model fills by the even-odd rule.
fn traced(shapes: [Shape]) -> Shape { Shape { outline: [], holes: trace_ink(shapes, 1e-9) } }

test "the boundary has the drawing's ink, and no other" (drawing: Drawing) {
  shapes = drawing.shapes()
  (cut, outline) = (each(1.7, 3.0, 6.0), traced(shapes))
  area = scanned_area(shapes, cut)
  expect scanned_area([outline], cut).is_near(area, 1e-6)
  expect scanned_area(shapes + [outline], cut).is_near(area, 1e-6)
}

fn is_inked(shapes: [Shape], x: F64, y: F64) -> Bool {
  shapes.any(shape => stretches(shape, y).any(((from, to)) => from < x < to))
}

test "every edge of the boundary has ink on one side, and none on the other" (drawing: Drawing) {
  shapes = drawing.shapes()
  for corners in traced(shapes).holes {
    for at, from in corners {
      to = corners[(at + 1) % corners.size]
      (across, down) = (to.x - from.x, to.y - from.y)
      if across.abs() + down.abs() < 1e-6 { continue }

      // No edges of a lattice meet at this share of the way along.
      (x, y) = (from.x + 0.3183099 * across, from.y + 0.3183099 * down)
      step = 1e-8 / (across.abs() + down.abs())
      expect is_inked(shapes, x - step * down, y + step * across)
      expect not is_inked(shapes, x + step * down, y - step * across)
    }
  }
}
