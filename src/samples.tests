// Shapes for the tests to share.
import ./shapes { Point, Ring, Shape }

pub fn ring(corners: [(F64, F64)]) -> Ring { corners.map(((x, y)) => Point { x, y }) }

pub fn box(left: F64, top: F64, right: F64, bottom: F64) -> Ring {
  ring([(left, top), (right, top), (right, bottom), (left, bottom)])
}

pub fn solid(outline: Ring) -> Shape { Shape { outline } }
