// An icon, scaled to the size at which it's drawn.
import ./boundary
import ./grid { Measure }
import ./ink
import ./shapes { Point, Ring, Shape }

// Corners are rounded to this many decimal places of a pixel before they're measured, so that
// what's measured is what's written.
const places = 4

// A cut, or a point where edges cross, gets more, so that it's still accurate in a thin icon.
pub const fine_places = places + 2

// Edges that were drawn along one line are less than this many pixels apart, once they're rounded.
const rounding_gap = 0.0002

// An area too small to see, as a share of the square that the icon fits in.
const speck = 0.0001

// How far a hole may reach beyond the outlines' box, as a share of its longer side.
const overhang = 0.01

// The way that ink grows in a partial icon: from its left side, or from its bottom as in a bottle.
pub type Fill = right | up

// The shapes are in pixels, from the top left corner of a box of this width and height.
pub type Icon {
  pub readonly shapes: List<Shape>,
  pub readonly width: Measure,
  pub readonly height: Measure,
  pub readonly fill: Fill,
  pub readonly profile: ink.Profile,        // measured in the direction of `fill`
  pub readonly joined: List<Ring>? = none,  // the boundary of its shapes, if it has several
}

pub type Problem = no_ink | too_large | stray_hole(shape: Size)

// Scales a drawing so that its longer side is `size` pixels.
pub fn Icon.new(drawing: [Shape], size: Measure, fill: Fill = :right) -> Icon {
  check_holes_are_near(drawing)

  scale = Scale(drawing, size)
  shapes = drawing.map(shape => shape.moved(corner => scale.point(corner)))
  least_area = speck * F64(size * size)
  check_holes_are_inside(shapes, least_area)

  profile = profile_of(shapes, fill)
  if profile.area() < least_area { fail Problem.no_ink }

  joined = if shapes.size > 1 { join(shapes, profile.area() / F64(size)) } else { none }
  Icon { shapes, width: scale.width(), height: scale.height(), fill, profile, joined }
}

fn profile_of(shapes: [Shape], fill: Fill) -> ink.Profile {
  match fill {
    :right => ink.measure(shapes)
    :up => ink.measure(shapes.map(shape => shape.moved(corner => turned_clockwise(corner))))
  }
}

// A quarter turn, which takes an icon's bottom to its left.
fn turned_clockwise(point: Point) -> Point { Point { x: -point.y, y: point.x } }

// The rings to fill by the even-odd rule.
pub fn Icon.rings(self) -> List<Ring> { @joined else @shapes[0].rings() }

// Traces several shapes as one. A viewer smooths each edge by itself, which leaves a pale line
// where two meet, even in one path.
fn join(shapes: [Shape], mean_thickness: F64) -> List<Ring> {
  // An icon can be as thin as a rounding gap, and still has to keep its ink.
  tolerance = min(rounding_gap, mean_thickness / 1000)
  boundary.trace_ink(shapes, tolerance).map(ring => tidied(ring))
}

// Rounds a ring's corners as they'll be written, and leaves out any that repeat.
fn tidied(ring: Ring) -> Ring {
  var corners = ring.map(corner => Point {
    x: corner.x.round_to(fine_places),
    y: corner.y.round_to(fine_places),
  })

  corners.dedup()
  if corners.size > 1 and corners.first() == corners.last() { _ = corners.pop() }
  corners
}

// The part of an icon's box that a partial icon shows.
pub data Window { x: F64, y: F64, width: F64, height: F64 }

// The window that shows this share of the ink.
pub fn Icon.window(self, share: F64) -> Window {
  cut = @profile.cut(share)
  match @fill {
    :right => Window { x: 0, y: 0, width: cut, height: F64(@height) }
    :up => Window { x: 0, y: -cut, width: F64(@width), height: F64(@height) + cut }
  }
}

data Bounds { top_left: Point, width: F64, height: F64 }

fn bounds_of(rings: [Ring]) -> Bounds {
  corners = rings.flat_map(ring => ring)
  var low = corners.first() else fail Problem.no_ink
  var high = low
  for corner in corners {
    low = Point { x: min(low.x, corner.x), y: min(low.y, corner.y) }
    high = Point { x: max(high.x, corner.x), y: max(high.y, corner.y) }
  }

  Bounds { top_left: low, width: high.x - low.x, height: high.y - low.y }
}

// The longer side.
fn Bounds.extent(self) -> F64 { max(@width, @height) }

fn Bounds.nearly_holds(self, ring: Ring) -> Bool {
  slack = overhang * @extent()
  ring.all(corner => {
    (x, y) = (corner.x - @top_left.x, corner.y - @top_left.y)
    -slack <= x <= @width + slack and -slack <= y <= @height + slack
  })
}

// Takes a drawing from its own units to pixels, so that the longer side of its bounds is `size`.
data Scale { bounds: Bounds, size: Measure }

fn Scale.new(drawing: [Shape], size: Measure) -> Scale {
  bounds = bounds_of(drawing.flat_map(shape => shape.rings()))
  if bounds.extent() == 0 { fail Problem.no_ink }
  if not bounds.extent().is_finite() { fail Problem.too_large }
  Scale { bounds, size }
}

fn Scale.length(self, length: F64) -> F64 {
  (length / @bounds.extent() * F64(@size)).round_to(places)
}

fn Scale.point(self, point: Point) -> Point {
  Point { x: @length(point.x - @bounds.top_left.x), y: @length(point.y - @bounds.top_left.y) }
}

fn Scale.width(self) -> Measure { @side(@bounds.width) }
fn Scale.height(self) -> Measure { @side(@bounds.height) }

fn Scale.side(self, length: F64) -> Measure {
  @length(length).ceil().to_int(1, @size)
    else panic("an icon with ink is 1 to `size` pixels across")
}

// This comes before scaling, since a hole that lay far off would set the scale, and so make itself
// look like a speck.
fn check_holes_are_near(drawing: [Shape]) {
  outlines = bounds_of(drawing.map(shape => shape.outline))
  for index, shape in drawing {
    if not shape.holes.all(hole => outlines.nearly_holds(hole)) { fail Problem.stray_hole(index) }
  }
}

fn check_holes_are_inside(shapes: [Shape], least_area: F64) {
  for index, shape in shapes {
    if stray_area(shape) > least_area { fail Problem.stray_hole(index) }
  }
}

// The area of holes that lie outside their outline or on one another. The even-odd rule would ink
// it, so the shape has twice this much more ink than its outline less its holes.
fn stray_area(shape: Shape) -> F64 {
  if shape.holes.is_empty() { return 0 }

  expected = ring_area(shape.outline) - shape.holes.sum(hole => ring_area(hole))
  (ink.measure([shape]).area() - expected) / 2
}

fn ring_area(ring: Ring) -> F64 { ink.measure([Shape { outline: ring }]).area() }
