#!/usr/bin/env python3
"""Draws random charts with the built program, and checks each rule on the SVG, as a reader would."""
import os
import random
import re
import subprocess
import xml.etree.ElementTree as xml
from collections import namedtuple
from decimal import Decimal
from fractions import Fraction

SVG = "{http://www.w3.org/2000/svg}"
HREF = "{http://www.w3.org/1999/xlink}href"

# What the designer asks for. A drawing is a list of shapes, each an outline and then its holes.
Chart = namedtuple("Chart", "width series")
Series = namedtuple("Series", "color block lines size fill drawing values")

# What's on the page. `window` is the part of a partial icon that's inked, and None in a whole one.
Icon = namedtuple("Icon", "x y shapes color window")


def random_series(rng):
    def scribble(low, high, count):
        return [(rng.uniform(low, high), rng.uniform(low, high)) for _ in range(count)]

    places = rng.choice([0, 0, 1, 3])
    most = 10 ** rng.randint(1, 14)
    frame = [[(20, 20), (70, 20), (70, 70), (20, 70)], scribble(21, 69, 4)]
    return Series(
        color=f"#{rng.randrange(1 << 24):06x}",
        block=rng.choice([1, 4, 5, 10]),
        lines=rng.randint(1, 4),
        size=rng.randint(8, 50),
        fill=rng.choice(["right", "up"]),
        drawing=[frame] + [[scribble(-20, 120, 6)] for _ in range(rng.randint(0, 3))],
        values=[Decimal(rng.randint(0, most)).scaleb(-places) for _ in range(rng.randint(1, 4))],
    )


def random_chart(rng):
    return Chart(rng.randint(850, 1500), [random_series(rng) for _ in range(rng.randint(1, 3))])


def chart_file(chart):
    lines = [f"width: {chart.width}"]
    for series in chart.series:
        lines.append("series:")
        for setting in ("color", "block", "lines", "size", "fill"):
            lines.append(f"{setting}: {getattr(series, setting)}")
        for shape in series.drawing:
            for index, ring in enumerate(shape):
                corners = " ".join(f"{x},{y}" for x, y in ring)
                lines.append(f"{'hole' if index else 'outline'}: {corners}")
        lines += [f"<row> = {value:f}" for value in series.values]
    return "\n".join(lines)


def ink_in(shapes, left, top, width, height):
    """The inked area in a rectangle, by horizontal scan lines and the even-odd rule."""
    area, steps = 0, 400
    for step in range(steps):
        y, stretches, reached = top + height * (step + 0.5) / steps, [], left
        for rings in shapes:
            hits = sorted(
                x1 + (x2 - x1) * (y - y1) / (y2 - y1)
                for ring in rings
                for (x1, y1), (x2, y2) in zip(ring, ring[1:] + ring[:1])
                if (y1 < y) != (y2 < y)
            )
            stretches += zip(hits[::2], hits[1::2])
        for start, end in sorted(stretches):
            area += max(min(end, left + width) - max(start, reached), 0) * height / steps
            reached = max(reached, end)
    return area


def corners_of(shapes):
    return [corner for rings in shapes for ring in rings for corner in ring]


def extent(shapes):
    corners = corners_of(shapes)
    return max(x for x, _ in corners), max(y for _, y in corners)


def read_shapes(definition):
    assert definition.get("fill-rule") == "evenodd"
    return [
        [
            [(float(x), float(y)) for x, y in re.findall(r"([\d.]+),([\d.]+)", ring)]
            for ring in path.get("d").split("Z")[:-1]
        ]
        for path in definition
    ]


def read_icon(part, shapes_by_id, clips_by_id):
    """Follows an icon's links by their ids, as a viewer does."""
    if part.tag == f"{SVG}use":
        assert set(part.attrib) == {HREF, "x", "y", "fill"}, "an icon is only moved"
        x, y, ink, window = part.get("x"), part.get("y"), part, None
    else:
        x, y = re.fullmatch(r"translate\((\d+) (\d+)\)", part.get("transform")).groups()
        _, ghost, ink = part
        assert set(ink.attrib) == {HREF, "fill", "clip-path"}, "an icon is only moved and cut"
        assert ghost.attrib == {HREF: ink.get(HREF), "fill": "#e3e1dc"}, "the rest is pale gray"
        [clip] = clips_by_id[re.fullmatch(r"url\(#(.+)\)", ink.get("clip-path")).group(1)]
        window = [float(clip.get(name)) for name in ("x", "y", "width", "height")]
    return Icon(int(x), int(y), shapes_by_id[ink.get(HREF)], ink.get("fill"), window)


def read_sections(root):
    """For each series, pairs each number on the page with the icons before it."""
    ids = [part.get("id") for part in root.iter() if "id" in part.attrib]
    assert len(ids) == len(set(ids)), "an id names one thing"
    shapes = {f"#{icon.get('id')}": read_shapes(icon) for icon in root.findall(f"{SVG}defs/{SVG}g")}
    clips = {clip.get("id"): clip for clip in root.iter(f"{SVG}clipPath")}

    sections, icons = [], []
    for part in root:
        if part.tag == f"{SVG}defs":
            sections.append([])
        elif part.tag in (f"{SVG}use", f"{SVG}g"):
            icons.append(read_icon(part, shapes, clips))
        elif part.tag == f"{SVG}text" and part.text != "<row>":
            sections[-1].append((Fraction(part.text.lstrip("= ").replace(",", "")), icons))
            icons = []
    assert not icons, "every icon has a number"
    return sections


def check_drawing(shapes, series):
    """The icon is the series' own drawing, scaled so that its longer side has the series' size."""
    xs, ys = zip(*corners_of(series.drawing))
    scale = series.size / max(max(xs) - min(xs), max(ys) - min(ys))
    ring_sizes = [[len(ring) for ring in rings] for rings in series.drawing]
    assert [[len(ring) for ring in rings] for rings in shapes] == ring_sizes, "it's the right icon"
    for (u, v), x, y in zip(corners_of(shapes), xs, ys):
        error = max(abs(u - (x - min(xs)) * scale), abs(v - (y - min(ys)) * scale))
        assert error < 0.0001, "it's the right icon"


def check_cut(icon, share, fill):
    width, height = extent(icon.shapes)
    left, top, across, down = icon.window
    assert left == 0 and top + down > height - 0.0001, "the ink starts at the bottom left"
    assert top == 0 if fill == "right" else across >= width, "it's cut the way that it fills"

    # A scan line that a horizontal edge falls on is off by up to 1/800 of the box.
    inked = ink_in(icon.shapes, *icon.window) / ink_in(icon.shapes, 0, 0, width, height)
    assert abs(inked - share) < 0.005, "the ink is the right share"


def check_series(series, groups):
    values = [Fraction(value) for value in series.values]
    assert [number for number, _ in groups[: len(values)]] == values
    unit, [sample] = groups[len(values)]
    assert str(unit * 1000).rstrip("0") in ("1", "2", "5"), "the unit is round"
    check_drawing(sample.shapes, series)

    # The key's entries follow the same rules as the rows.
    for number, icons in groups:
        whole, left_over = divmod(number, unit)
        is_whole = [icon.window is None for icon in icons]
        assert is_whole == [True] * whole + [False] * (left_over > 0), "the count is right"
        assert all(icon.shapes is sample.shapes for icon in icons), "a series has one icon"
        assert all(icon.color == series.color for icon in icons), "it has the series' color"
        assert len({icon.y for icon in icons}) <= series.lines, "the row keeps to its lines"
        if left_over:
            check_cut(icons[-1], left_over / unit, series.fill)
        for index in range(1, len(icons)):
            step = icons[index].x - icons[index - 1].x
            if series.block > 1:
                is_in_block = step == icons[1].x - icons[0].x
                assert is_in_block == (index % series.block > 0), "the blocks are even"


def check_boxes(boxes, page_width, page_height):
    """Each box is (x, y, width, height). They're all on the page, and no two touch."""
    beside = []
    for x, y, width, height in sorted(boxes, key=lambda box: box[1]):
        assert 0 <= x <= page_width - width and 0 <= y <= page_height - height, "it's on the page"
        beside = [(left, right, bottom) for left, right, bottom in beside if bottom >= y]
        assert all(x > right or x + width < left for left, right, _ in beside), "nothing is covered"
        beside.append((x, x + width, y + height))


def check(chart):
    source = chart_file(chart).encode()
    drawn = subprocess.run([os.environ["PROGRAM"]], input=source, capture_output=True)
    assert drawn.returncode == 0, drawn.stderr
    root = xml.fromstring(drawn.stdout)
    sections = read_sections(root)
    assert len(sections) == len(chart.series)
    for series, groups in zip(chart.series, sections):
        check_series(series, groups)

    icons = [icon for groups in sections for _, icons in groups for icon in icons]
    boxes = [(icon.x, icon.y, *extent(icon.shapes)) for icon in icons]
    check_boxes(boxes, int(root.get("width")), int(root.get("height")))


for seed in range(150):
    chart = random_chart(random.Random(seed))
    try:
        check(chart)
    except AssertionError:
        print(chart_file(chart))
        raise
