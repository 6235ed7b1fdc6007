#!/usr/bin/env python3
"""Draws random charts with the built program, and checks each rule on the SVG, as a reader would."""
import os
import random
import re
import subprocess
import xml.etree.ElementTree as xml
from decimal import Decimal
from fractions import Fraction

SVG = "{http://www.w3.org/2000/svg}"
HREF = "{http://www.w3.org/1999/xlink}href"
INK = "#123456"


def random_chart(rng):
    def corners(points):
        return " ".join(f"{x},{y}" for x, y in points)

    def scribble(low, high, count):
        return [(rng.uniform(low, high), rng.uniform(low, high)) for _ in range(count)]

    block, lines = rng.choice([1, 4, 5, 10]), rng.randint(1, 4)
    places = rng.choice([0, 0, 1, 3])
    most = 10 ** rng.randint(1, 14)
    values = [Decimal(rng.randint(0, most)).scaleb(-places) for _ in range(rng.randint(1, 4))]
    text = [
        f"width: {rng.randint(850, 1500)}",
        "series:",
        f"color: {INK}\nblock: {block}\nlines: {lines}\nsize: {rng.randint(8, 50)}",
        f"fill: {rng.choice(['right', 'up'])}",
        f"outline: 20,20 70,20 70,70 20,70\nhole: {corners(scribble(21, 69, 4))}",
        *(f"outline: {corners(scribble(-20, 120, 6))}" for _ in range(rng.randint(0, 3))),
        *(f"<row> = {value:f}" for value in values),
    ]
    return "\n".join(text), [Fraction(value) for value in values], block, lines


def ink_in(shapes, left, top, width, height):
    """The inked area in a rectangle, by horizontal scan lines and the even-odd rule."""
    area, steps = 0, 400
    for step in range(steps):
        y, stretches, reached = top + height * (step + 0.5) / steps, [], left
        for rings in shapes:
            hits = sorted(
                x1 + (x2 - x1) * (y - y1) / (y2 - y1)
                for ring in rings
                for (x1, y1), (x2, y2) in zip(ring, ring[1:] + ring[:1])
                if (y1 < y) != (y2 < y)
            )
            stretches += zip(hits[::2], hits[1::2])
        for start, end in sorted(stretches):
            area += max(min(end, left + width) - max(start, reached), 0) * height / steps
            reached = max(reached, end)
    return area


def read_shapes(root):
    [icon] = root.findall(f"{SVG}defs/{SVG}g")
    assert icon.get("fill-rule") == "evenodd"
    return [
        [
            [(float(x), float(y)) for x, y in re.findall(r"([\d.]+),([\d.]+)", ring)]
            for ring in path.get("d").split("Z")[:-1]
        ]
        for path in icon
    ]


def read_groups(root):
    """Pairs each number on the page with the icons before it, each as (x, y, window or None)."""
    groups, icons = [], []
    for part in root:
        if part.tag == f"{SVG}use":
            assert set(part.attrib) == {HREF, "x", "y", "fill"}, "an icon is only moved"
            icons.append((int(part.get("x")), int(part.get("y")), None))
        elif part.tag == f"{SVG}g":
            x, y = re.fullmatch(r"translate\((\d+) (\d+)\)", part.get("transform")).groups()
            clip, _, ink = part
            assert ink.attrib == {HREF: "#icon-1", "fill": INK, "clip-path": f"url(#{clip.get('id')})"}
            window = [float(clip[0].get(name)) for name in ("x", "y", "width", "height")]
            icons.append((int(x), int(y), window))
        elif part.tag == f"{SVG}text" and part.text != "<row>":
            groups.append((Fraction(part.text.lstrip("= ").replace(",", "")), icons))
            icons = []
    return groups


def check(text, values, block, lines):
    drawn = subprocess.run([os.environ["PROGRAM"]], input=text.encode(), capture_output=True)
    assert drawn.returncode == 0, drawn.stderr
    root = xml.fromstring(drawn.stdout)
    shapes, groups = read_shapes(root), read_groups(root)
    points = [point for rings in shapes for ring in rings for point in ring]
    width, height = max(x for x, _ in points), max(y for _, y in points)
    all_ink = ink_in(shapes, 0, 0, width, height)

    assert [number for number, _ in groups[: len(values)]] == values
    unit = groups[len(values)][0]
    assert str(unit * 1000).rstrip("0") in ("1", "2", "5"), "the unit is round"

    # The key's entries follow the same rules as the rows.
    for number, icons in groups:
        whole, left_over = divmod(number, unit)
        is_whole = [window is None for _, _, window in icons]
        assert is_whole == [True] * whole + [False] * (left_over > 0), "the count is right"
        assert len({y for _, y, _ in icons}) <= lines, "the row keeps to its lines"
        if left_over:
            # A scan line that a horizontal edge falls on is off by up to 1/800 of the box.
            share = ink_in(shapes, *icons[-1][2]) / all_ink
            assert abs(share - left_over / unit) < 0.005, "the ink is the right share"
        for index in range(1, len(icons)):
            step = icons[index][0] - icons[index - 1][0]
            if block > 1:
                is_in_block = step == icons[1][0] - icons[0][0]
                assert is_in_block == (index % block > 0), "the blocks are even"

    places = [(x, y) for _, icons in groups for x, y, _ in icons]
    for index, (x, y) in enumerate(places):
        assert x + width <= int(root.get("width")) and y + height <= int(root.get("height"))
        assert all(abs(x - u) > width or abs(y - v) > height for u, v in places[:index])


for seed in range(150):
    chart = random_chart(random.Random(seed))
    try:
        check(*chart)
    except AssertionError:
        print(chart[0])
        raise
