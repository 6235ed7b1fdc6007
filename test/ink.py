"""Measures shapes, each of which is a list of rings of corners."""
import math


def inked_along(shapes, y):
    """The stretches of a horizontal line that are inked, by the even-odd rule in each shape."""
    stretches, reached = [], -math.inf
    for rings in shapes:
        hits = sorted(
            x1 + (x2 - x1) * (y - y1) / (y2 - y1)
            for ring in rings
            for (x1, y1), (x2, y2) in zip(ring, ring[1:] + ring[:1])
            if (y1 < y) != (y2 < y)
        )
        stretches += zip(hits[::2], hits[1::2])
    for start, end in sorted(stretches):
        if end > reached:
            yield max(start, reached), end
            reached = end


def ink_in(shapes, left, top, width, height):
    """The inked area in a rectangle, by horizontal scan lines."""
    steps = 400
    return sum(
        max(min(end, left + width) - max(start, left), 0) * height / steps
        for step in range(steps)
        for start, end in inked_along(shapes, top + height * (step + 0.5) / steps)
    )


def corners_of(shapes):
    return [corner for rings in shapes for ring in rings for corner in ring]


def extent(shapes):
    corners = corners_of(shapes)
    return max(x for x, _ in corners), max(y for _, y in corners)
