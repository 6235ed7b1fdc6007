// Polygons with holes. As in SVG, x runs to the right and y runs down.

pub data Point { x: F64, y: F64 }

// The corners of a polygon, in either direction. The last is joined to the first.
pub type Ring = List<Point>

// A point is inked if it's inside an odd number of a shape's rings, which is SVG's even-odd rule.
pub data Shape { outline: Ring, holes: List<Ring> = [] }

pub fn Shape.rings(self) -> List<Ring> { [@outline] + @holes }

// The shape with each of its corners moved.
pub fn Shape.moved(self, move: fn(Point) -> Point) -> Shape {
  Shape { outline: @outline.map(move), holes: @holes.map(hole => hole.map(move)) }
}
