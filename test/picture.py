#!/usr/bin/env python3
"""Draws random charts with the built program, and checks each rule on the SVG, as a reader would."""
import math
import random
import re
from decimal import Decimal
from fractions import Fraction

from ink import corners_of, extent, ink_in
from program import draw, refusal
from random_charts import chart_file, random_chart, sharing_chart, split_some
from svg_reader import MARGIN, read_page


def letters(texts):
    """What some lines say, without spaces, since wrapping drops those that it breaks at."""
    return "".join(text.words for text in texts).replace(" ", "")


def check_says(texts, words):
    assert letters(texts) == words.replace(" ", ""), "the text is all there"


def written(number):
    return f"{number.normalize():,f}"


def check_drawing(shapes, series):
    """The icon is the series' own drawing, scaled so that its longer side has the series' size."""
    xs, ys = zip(*corners_of(series.drawing))
    scale = series.size / max(max(xs) - min(xs), max(ys) - min(ys))
    drawing = [
        [[((x - min(xs)) * scale, (y - min(ys)) * scale) for x, y in ring] for ring in rings]
        for rings in series.drawing
    ]
    assert len(shapes) == 1, "it's one path, so no line shows where its outlines meet"
    if len(drawing) == 1:
        assert list(map(len, shapes[0])) == list(map(len, drawing[0])), "it's the right icon"
        for corner, model in zip(corners_of(shapes), corners_of(drawing)):
            assert math.dist(corner, model) < 0.0001, "it's the right icon"
    assert all(got < most + 0.0001 for got, most in zip(extent(shapes), extent(drawing))), "it fits"

    # Rounding moves an edge by under 0.0001, so that's all the ink that either may have to itself.
    rings = [ring for rings in drawing for ring in rings]
    length = sum(math.dist(a, b) for ring in rings for a, b in zip(ring, ring[1:] + ring[:1]))
    box = (0, 0, *extent(drawing))
    unshared = 2 * ink_in(shapes + drawing, *box) - ink_in(shapes, *box) - ink_in(drawing, *box)
    assert unshared < 0.0001 * length, "it has the drawing's ink, and no other"


def check_cut(icon, window, share, fill):
    width, height = extent(icon.shapes)
    left, top, across, down = window
    assert left == 0 and top + down > height - 0.0001, "the ink starts at the bottom left"
    assert top == 0 if fill == "right" else across >= width, "it's cut the way that it fills"

    # A scan line that a horizontal edge falls on is off by up to 1/800 of the box.
    inked = ink_in(icon.shapes, *window) / ink_in(icon.shapes, 0, 0, width, height)
    assert abs(inked - share) < 0.005, "the ink is the right share"


def check_ink(icons, amounts, unit, fill):
    """`amounts` has a color and a number for each stretch of a row, and they're laid end to end."""
    total = sum(Fraction(number) for _, number in amounts)
    assert len(icons) == math.ceil(total / unit), "the count is right"

    # The colors in each icon, and the share of its ink that's used up by the end of each.
    expected, start = [[] for _ in icons], 0
    for color, number in amounts:
        end = start + Fraction(number) / unit
        if number:
            for index in range(math.floor(start), math.ceil(end)):
                expected[index].append((color, min(end - index, 1)))
        start = end
    if total % unit:
        expected[-1].append(("#e3e1dc", 1))

    # Each layer runs on under those above it, so there's no gap, and the last fills what's left.
    for icon, stretches in zip(icons, expected):
        for layer, (color, share) in zip(icon.layers, stretches, strict=True):
            assert layer.color == color, "the colors are in order, and the rest is pale gray"
            assert (layer.window is None) == (share == 1), "a color is cut just where it ends"
            if layer.window:
                check_cut(icon, layer.window, share, fill)


def unit_in(key):
    return Decimal(re.match(r"=([\d,.]+)", letters(key[0].texts)).group(1).replace(",", ""))


def check_key(series, key):
    """Returns the number in each of the key's entries for the unit, of which that's the first."""
    unit = unit_in(key)
    assert unit.normalize().as_tuple().digits in ((1,), (2,), (5,)), "the unit is round"

    # Some icon is partial or divided unless every number is so many whole icons.
    has_cut = any(number % unit for row in series.rows for number in row.numbers or [row.value])
    numbers = [unit, unit / 2] if has_cut else [unit]
    for part, entry in zip(series.parts, key[len(numbers) :], strict=True):
        check_says(entry.texts, part.name)
    for number, entry in zip(numbers, key[: len(numbers)], strict=True):
        check_says(entry.texts, f"= {written(number)} {series.counts}")
        assert any(written(number) in text.words for text in entry.texts), "a number isn't broken"
    return numbers


def check_beside(left, right):
    """Two boxes are side by side, and so are read together."""
    (x, y, width, height), (u, v, _, other_height) = left, right
    assert x + width < u and y < v + other_height and v < y + height, "words are beside their icon"


def box_around(texts):
    (x, top, _, _), (_, y, _, height) = texts[0].box, texts[-1].box
    return x, top - 4, max(text.box[2] for text in texts), y + height - top + 8


def check_caption(series, row, drawn, right):
    numbers = zip(series.parts, row.numbers)
    shown = [(part.name, written(number)) for part, number in numbers if number]
    check_says(drawn.caption, " · ".join(f"{name}: {number}" for name, number in shown))
    assert not any(text.words.startswith(":") for text in drawn.caption), "a colon is by its name"
    words = iter(word for text in drawn.caption for word in text.words.split())
    assert all(number in words for _, number in shown), "a number isn't broken"

    for index, (line, _, (x, y, width, _)) in enumerate(drawn.caption):
        below = y - drawn.icons[-1].y - extent(drawn.icons[-1].shapes)[1]
        assert x == drawn.icons[0].x and 0 < below - 16 * index < 10, "it's just under the icons"
        assert x + width <= right or len(line.removesuffix(":")) == 1, "it wraps in their room"


def check_series(series, section, right):
    check_says(section.heading, series.name)
    key_numbers = check_key(series, section.key)
    unit, [sample] = Fraction(key_numbers[0]), section.key[0].icons
    check_drawing(sample.shapes, series)

    size = extent(sample.shapes)
    for row, drawn in zip(series.rows, section.rows, strict=True):
        icons, texts, _ = drawn
        check_caption(series, row, drawn, right)
        check_says(texts[:-1], row.label)
        assert texts[-1].words == written(row.value), "a row shows its exact value"
        if icons:
            check_beside(box_around(texts), (icons[0].x, icons[0].y, *size))
    for [icon], texts, _ in section.key:
        check_beside((icon.x, icon.y, *size), box_around(texts))

    # The key's entries follow the same rules as the rows.
    colors = [part.color for part in series.parts] or [series.color]
    expected = [list(zip(colors, row.numbers or [row.value])) for row in series.rows]
    expected += [[(series.color, number)] for number in key_numbers]
    expected += [[(part.color, unit)] for part in series.parts]
    for amounts, (icons, _, _) in zip(expected, section.rows + section.key, strict=True):
        check_ink(icons, amounts, unit, series.fill)
        assert all(icon.shapes is sample.shapes for icon in icons), "a series has one icon"
        assert len({icon.y for icon in icons}) <= series.lines, "the row keeps to its lines"
        for index in range(1, len(icons)):
            step = icons[index].x - icons[index - 1].x
            if series.block > 1:
                is_in_block = step == icons[1].x - icons[0].x
                assert is_in_block == (index % series.block > 0), "the blocks are even"


def check_boxes(boxes, page_width, page_height):
    """Each box is (x, y, width, height). They're all on the page, and no two touch."""
    beside = []
    for x, y, width, height in sorted(boxes, key=lambda box: box[1]):
        assert 0 <= x <= page_width - width and 0 <= y <= page_height - height, "it's on the page"
        beside = [(left, right, bottom) for left, right, bottom in beside if bottom >= y]
        assert all(x > right or x + width < left for left, right, _ in beside), "nothing is covered"
        beside.append((x, x + width, y + height))


def check(chart):
    """Returns the sections of its picture."""
    page = read_page(draw(chart_file(chart)))
    check_says(page.title, chart.title)
    check_says(page.note, chart.note)
    for series, section in zip(chart.series, page.sections, strict=True):
        check_series(series, section, chart.width - MARGIN)

    assert page.width == chart.width, "the page has the width that was asked for"
    check_boxes(page.boxes, page.width, page.height)
    return page.sections


def layout_of(section):
    """The unit, each icon's place in its row, and the cut in each partial icon."""
    rows = [
        [
            (x, y - icons[0].y, layers[-1].color == "#e3e1dc" and layers[-2].window)
            for x, y, _, layers in icons
        ]
        for icons, _, _ in section.rows
    ]
    return letters(section.key[0].texts), rows


def has_wide_number(series, section, right):
    """The program allows a digit 0.56 of the font's size, and a comma or a point half of that."""
    return any(
        sum(560 if letter.isdigit() else 280 for letter in written(number)) * 12
        > (right - drawn.icons[0].x) * 1000
        for row, drawn in zip(series.rows, section.rows)
        for number in row.numbers
        if number
    )


def check_split(chart, unsplit):
    """`unsplit` has the sections that the chart's totals get alone."""
    starts = [at + 1 for at, line in enumerate(chart_file(chart).split("\n")) if "series:" in line]
    for series, section, line in zip(chart.series, unsplit, starts):
        if has_wide_number(series, section, chart.width - MARGIN):
            assert re.match(f"figures: line {line}: .* too wide", refusal(chart_file(chart)))
            return

    assert list(map(layout_of, check(chart))) == list(map(layout_of, unsplit)), "only colors change"


def capacity_of(series, section, right):
    """How many icons a row may have. Blocks are four times as far apart as their icons are."""
    [left] = {icons[0].x for icons, _, _ in section.rows if icons}
    gap = series.size // 8 + 1
    block = series.block * (math.ceil(extent(section.key[0].icons[0].shapes)[0]) + gap) - gap
    return (right - left + 4 * gap) // (block + 4 * gap) * series.block * series.lines


def check_sharing(chart):
    """Compares a chart with the one that has no `unit:` lines. Returns its sections, if it fits."""
    alone = check(chart._replace(series=[series._replace(same_as=None) for series in chart.series]))
    own = {series.name: unit_in(section.key) for series, section in zip(chart.series, alone)}
    lines = [at + 1 for at, line in enumerate(chart_file(chart).split("\n")) if "unit:" in line]
    takers = [(series, section) for series, section in zip(chart.series, alone) if series.same_as]
    for (series, section), line in zip(takers, lines, strict=True):
        needed = max(row.value for row in series.rows) / own[series.same_as]
        if needed and needed > capacity_of(series, section, chart.width - MARGIN):
            assert re.match(f"figures: line {line}: .* doesn't fit on", refusal(chart_file(chart)))
            return None

    sections = check(chart)
    for series, section, before in zip(chart.series, sections, alone):
        if series.same_as:
            assert unit_in(section.key) == own[series.same_as], "it has the unit that it names"
        else:
            assert layout_of(section) == layout_of(before), "the other series don't change"
    return sections


def check_many(count, make_chart, check_unsplit):
    """Checks each chart, and then again with some of its series split. Returns how many were drawn."""
    drawn_count = 0
    for seed in range(count):
        rng = random.Random(seed)
        chart = make_chart(rng)
        try:
            if sections := check_unsplit(chart):
                drawn_count += 1
                chart = split_some(rng, chart)
                check_split(chart, sections)
        except Exception:
            print(chart_file(chart))
            raise
    return drawn_count


assert check_many(150, random_chart, check) == 150, "they're all drawn"
assert 10 <= check_many(40, sharing_chart, check_sharing) <= 30, "many are drawn, and many refused"
