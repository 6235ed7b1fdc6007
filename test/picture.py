#!/usr/bin/env python3
"""Draws random charts with the built program, and checks each rule on the SVG, as a reader would."""
import math
import random
import re
import xml.etree.ElementTree as xml
from collections import namedtuple
from decimal import Decimal
from fractions import Fraction

from program import draw, refusal

SVG = "{http://www.w3.org/2000/svg}"
HREF = "{http://www.w3.org/1999/xlink}href"
MARGIN = 32

# Helvetica's widths, in thousandths of the font's size, for the letters in WORDS and in numbers.
WORDS = ["Wood", "mown", "illicit", "<&>", "Mammoth", "Woodmillwoodmillwoodmillwoodmill"]
ADVANCES = {
    **dict.fromkeys("0123456789adhno", 556),
    **dict.fromkeys(" ,.:t·", 278),
    **dict.fromkeys("=<>", 584),
    **{"i": 222, "l": 222, "c": 500, "&": 667, "w": 722, "m": 833, "M": 833, "W": 944},
}

# What the designer asks for. A drawing is a list of shapes, each an outline and then its holes.
Chart = namedtuple("Chart", "width title note series")
Series = namedtuple("Series", "name counts color block lines size fill drawing rows parts same_as")
Row = namedtuple("Row", "label value numbers")
Part = namedtuple("Part", "name color")

# What's on the page. An icon's layers go from the top down, and have no window if they're uncut.
Icon = namedtuple("Icon", "x y shapes layers")
Layer = namedtuple("Layer", "color window")
Text = namedtuple("Text", "words size box")
Group = namedtuple("Group", "icons texts caption")  # a row, or an entry of the key
Section = namedtuple("Section", "heading rows key")


def random_words(rng):
    return " ".join(rng.choices(WORDS, k=rng.choice([0, 1, 1, 2, 12])))


def random_color(rng):
    """Any color but a pale one, which is refused."""
    color = rng.randrange(1 << 24).to_bytes(3, "big")
    return f"#{color.hex()}" if min(color) < 0xD0 else random_color(rng)


def random_series(rng):
    def scribble(low, high, count):
        return [(rng.uniform(low, high), rng.uniform(low, high)) for _ in range(count)]

    places = rng.choice([0, 0, 1, 3])
    most = 10 ** rng.randint(1, 14)
    frame = [[(20, 20), (70, 20), (70, 70), (20, 70)], scribble(21, 69, 4)]
    values = [Decimal(rng.randint(0, most)).scaleb(-places) for _ in range(rng.randint(1, 4))]
    return Series(
        name=random_words(rng),
        counts=random_words(rng),
        color=random_color(rng),
        block=rng.choice([1, 4, 5, 10]),
        lines=rng.randint(1, 4),
        size=rng.randint(8, 50),
        fill=rng.choice(["right", "up"]),
        drawing=[frame] + [[scribble(-20, 120, 6)] for _ in range(rng.randint(0, 3))],
        rows=[Row(random_words(rng), value, []) for value in values],
        parts=[],
        same_as=None,
    )


def random_chart(rng):
    return random_page(rng, [random_series(rng) for _ in range(rng.randint(1, 3))])


def random_page(rng, all_series):
    # A narrow page has little more than its margins, a block, and the widest label or value.
    taken = 84 + max(series.block * (series.size * 9 // 8 + 1) for series in all_series)
    digits = max(len(f"{row.value:,f}") for series in all_series for row in series.rows)
    narrow = max(taken * 5 // 4, taken + 7 * digits) + rng.randint(1, 40)
    width = rng.choice([narrow, rng.randint(850, 1500)])
    return Chart(width, random_words(rng), random_words(rng), all_series)


def split_series(rng, series):
    """The same totals in parts. Some are 0, some are slivers, and some end on a round number."""
    count = rng.choice([2, 2, 3, 7])
    parts = [Part(f"{random_words(rng)} {at}", random_color(rng)) for at in range(count)]

    def split_row(row):
        ends = [Decimal(0)]
        for _ in parts[1:]:
            step = (row.value - ends[-1]) * rng.choice([0, 1, 2, 30, 50, 100]) / 100
            place = Decimal(1).scaleb(rng.choice([-4, row.value.adjusted() - 1]))
            ends.append(ends[-1] + step // place * place)
        ends.append(row.value)
        return row._replace(numbers=[end - start for start, end in zip(ends, ends[1:])])

    return series._replace(color="#55524d", parts=parts, rows=list(map(split_row, series.rows)))


def sharing_chart(rng):
    """One or two series name another, above or below them, and have values near its longest row."""
    named = random_series(rng)._replace(name="Wood 2025")
    most = max(row.value for row in named.rows)
    all_series = [named, random_series(rng)]
    for _ in range(rng.randint(1, 2)):
        series = random_series(rng)
        place = Decimal(1).scaleb(rng.choice([-1, 0, most.adjusted()]))
        values = [most * rng.randint(0, 100) / 100 // place * place for _ in series.rows]
        rows = [row._replace(value=value) for row, value in zip(series.rows, values)]
        all_series.append(series._replace(rows=rows, same_as=named.name))
    rng.shuffle(all_series)
    return random_page(rng, all_series)


def chart_file(chart):
    lines = [f"width: {chart.width}", f"title: {chart.title}", f"note: {chart.note}"]
    for series in chart.series:
        lines.append(f"series: {series.name}")
        for setting in ("counts", "block", "lines", "size", "fill"):
            lines.append(f"{setting}: {getattr(series, setting)}")
        if series.same_as:
            lines.append(f"unit: same as {series.same_as}")
        parts = [f"part: {color} {name}" for name, color in series.parts]
        lines += parts or [f"color: {series.color}"]
        for shape in series.drawing:
            for index, ring in enumerate(shape):
                corners = " ".join(f"{x},{y}" for x, y in ring)
                lines.append(f"{'hole' if index else 'outline'}: {corners}")
        for label, value, numbers in series.rows:
            lines.append(f"{label} = " + " + ".join(f"{number:f}" for number in numbers or [value]))
    return "\n".join(lines)


def inked_along(shapes, y):
    """The stretches of a horizontal line that are inked, by the even-odd rule in each shape."""
    stretches, reached = [], -math.inf
    for rings in shapes:
        hits = sorted(
            x1 + (x2 - x1) * (y - y1) / (y2 - y1)
            for ring in rings
            for (x1, y1), (x2, y2) in zip(ring, ring[1:] + ring[:1])
            if (y1 < y) != (y2 < y)
        )
        stretches += zip(hits[::2], hits[1::2])
    for start, end in sorted(stretches):
        if end > reached:
            yield max(start, reached), end
            reached = end


def ink_in(shapes, left, top, width, height):
    """The inked area in a rectangle, by horizontal scan lines."""
    steps = 400
    return sum(
        max(min(end, left + width) - max(start, left), 0) * height / steps
        for step in range(steps)
        for start, end in inked_along(shapes, top + height * (step + 0.5) / steps)
    )


def corners_of(shapes):
    return [corner for rings in shapes for ring in rings for corner in ring]


def extent(shapes):
    corners = corners_of(shapes)
    return max(x for x, _ in corners), max(y for _, y in corners)


def read_shapes(definition):
    assert definition.get("fill-rule") == "evenodd"
    return [
        [
            [(float(x), float(y)) for x, y in re.findall(r"([\d.]+),([\d.]+)", ring)]
            for ring in path.get("d").split("Z")[:-1]
        ]
        for path in definition
    ]


def read_icon(part, shapes_by_id, clips_by_id):
    """Follows an icon's links by their ids, as a viewer does."""
    if part.tag == f"{SVG}use":
        assert set(part.attrib) == {HREF, "x", "y", "fill"}, "an icon is only moved"
        x, y, ground, inks = part.get("x"), part.get("y"), part, []
    else:
        x, y = re.fullmatch(r"translate\((\d+) (\d+)\)", part.get("transform")).groups()
        ground, *inks = (child for child in part if child.tag != f"{SVG}clipPath")
        assert set(ground.attrib) == {HREF, "fill"}, "an icon is only moved"

    layers = [Layer(ground.get("fill"), None)]
    for ink in inks:
        assert set(ink.attrib) == {HREF, "fill", "clip-path"}, "an icon is only moved and cut"
        assert ink.get(HREF) == ground.get(HREF), "its layers are all one drawing"
        [clip] = clips_by_id[re.fullmatch(r"url\(#(.+)\)", ink.get("clip-path")).group(1)]
        window = [float(clip.get(name)) for name in ("x", "y", "width", "height")]
        layers.insert(0, Layer(ink.get("fill"), window))
    return Icon(int(x), int(y), shapes_by_id[ground.get(HREF)], layers)


def read_text(part):
    """A line's box runs from the top of its tall letters to the bottom of its tails."""
    assert set(part.attrib) == {"x", "y", "font-size", "font-weight", "fill"}, "nothing widens it"
    x, baseline, size = (int(part.get(name)) for name in ("x", "y", "font-size"))
    width = sum(ADVANCES[letter] for letter in part.text) * size / 1000
    if part.get("font-weight") == "bold":
        width *= 1.1
    return Text(part.text, size, (x, baseline - 0.75 * size, width, size))


def read_page(root):
    """Returns the title's lines, a section for each series, the note's lines, and every box."""
    ids = [part.get("id") for part in root.iter() if "id" in part.attrib]
    assert len(ids) == len(set(ids)), "an id names one thing"
    shapes = {f"#{icon.get('id')}": read_shapes(icon) for icon in root.findall(f"{SVG}defs/{SVG}g")}
    clips = {clip.get("id"): clip for clip in root.iter(f"{SVG}clipPath")}

    # A row ends with its value, and then any caption, which is right of the labels. The key starts
    # with a rule, and each of its entries with an icon.
    title, sections, note, boxes = [], [], [], []
    row, in_key = Group([], [], []), False
    for part in root[1:]:
        if part.tag == f"{SVG}defs":
            sections.append(Section([], [], []))
            in_key = False
        elif part.tag == f"{SVG}rect":
            assert row == Group([], [], []), "every row has a value"
            boxes.append(tuple(int(part.get(name)) for name in ("x", "y", "width", "height")))
            in_key = True
        elif part.tag == f"{SVG}text":
            text = read_text(part)
            boxes.append(text.box)
            if text.size == 28:
                title.append(text)
            elif text.size == 18:
                sections[-1].heading.append(text)
            elif in_key:
                (note if text.size == 12 else sections[-1].key[-1].texts).append(text)
            elif text.size == 12 and text.box[0] > MARGIN:
                sections[-1].rows[-1].caption.append(text)
            else:
                row.texts.append(text)
                if text.size == 12:
                    sections[-1].rows.append(row)
                    row = Group([], [], [])
        else:
            icon = read_icon(part, shapes, clips)
            boxes.append((icon.x, icon.y, *extent(icon.shapes)))
            if in_key:
                sections[-1].key.append(Group([icon], [], []))
            else:
                row.icons.append(icon)
    return title, sections, note, boxes


def letters(texts):
    """What some lines say, without spaces, since wrapping drops those that it breaks at."""
    return "".join(text.words for text in texts).replace(" ", "")


def check_says(texts, words):
    assert letters(texts) == words.replace(" ", ""), "the text is all there"


def written(number):
    return f"{number.normalize():,f}"


def check_drawing(shapes, series):
    """The icon is the series' own drawing, scaled so that its longer side has the series' size."""
    xs, ys = zip(*corners_of(series.drawing))
    scale = series.size / max(max(xs) - min(xs), max(ys) - min(ys))
    drawing = [
        [[((x - min(xs)) * scale, (y - min(ys)) * scale) for x, y in ring] for ring in rings]
        for rings in series.drawing
    ]
    assert len(shapes) == 1, "it's one path, so no line shows where its outlines meet"
    if len(drawing) == 1:
        assert list(map(len, shapes[0])) == list(map(len, drawing[0])), "it's the right icon"
        for corner, model in zip(corners_of(shapes), corners_of(drawing)):
            assert math.dist(corner, model) < 0.0001, "it's the right icon"
    assert all(got < most + 0.0001 for got, most in zip(extent(shapes), extent(drawing))), "it fits"

    # Rounding moves an edge by under 0.0001, so that's all the ink that either may have to itself.
    rings = [ring for rings in drawing for ring in rings]
    length = sum(math.dist(a, b) for ring in rings for a, b in zip(ring, ring[1:] + ring[:1]))
    box = (0, 0, *extent(drawing))
    unshared = 2 * ink_in(shapes + drawing, *box) - ink_in(shapes, *box) - ink_in(drawing, *box)
    assert unshared < 0.0001 * length, "it has the drawing's ink, and no other"


def check_cut(icon, window, share, fill):
    width, height = extent(icon.shapes)
    left, top, across, down = window
    assert left == 0 and top + down > height - 0.0001, "the ink starts at the bottom left"
    assert top == 0 if fill == "right" else across >= width, "it's cut the way that it fills"

    # A scan line that a horizontal edge falls on is off by up to 1/800 of the box.
    inked = ink_in(icon.shapes, *window) / ink_in(icon.shapes, 0, 0, width, height)
    assert abs(inked - share) < 0.005, "the ink is the right share"


def check_ink(icons, amounts, unit, fill):
    """`amounts` has a color and a number for each stretch of a row, and they're laid end to end."""
    total = sum(Fraction(number) for _, number in amounts)
    assert len(icons) == math.ceil(total / unit), "the count is right"

    # The colors in each icon, and the share of its ink that's used up by the end of each.
    expected, start = [[] for _ in icons], 0
    for color, number in amounts:
        end = start + Fraction(number) / unit
        if number:
            for index in range(math.floor(start), math.ceil(end)):
                expected[index].append((color, min(end - index, 1)))
        start = end
    if total % unit:
        expected[-1].append(("#e3e1dc", 1))

    # Each layer runs on under those above it, so there's no gap, and the last fills what's left.
    for icon, stretches in zip(icons, expected):
        for layer, (color, share) in zip(icon.layers, stretches, strict=True):
            assert layer.color == color, "the colors are in order, and the rest is pale gray"
            assert (layer.window is None) == (share == 1), "a color is cut just where it ends"
            if layer.window:
                check_cut(icon, layer.window, share, fill)


def unit_in(key):
    return Decimal(re.match(r"=([\d,.]+)", letters(key[0].texts)).group(1).replace(",", ""))


def check_key(series, key):
    """Returns the number in each of the key's entries for the unit, of which that's the first."""
    unit = unit_in(key)
    assert unit.normalize().as_tuple().digits in ((1,), (2,), (5,)), "the unit is round"

    # Some icon is partial or divided unless every number is so many whole icons.
    has_cut = any(number % unit for row in series.rows for number in row.numbers or [row.value])
    numbers = [unit, unit / 2] if has_cut else [unit]
    for part, entry in zip(series.parts, key[len(numbers) :], strict=True):
        check_says(entry.texts, part.name)
    for number, entry in zip(numbers, key[: len(numbers)], strict=True):
        check_says(entry.texts, f"= {written(number)} {series.counts}")
        assert any(written(number) in text.words for text in entry.texts), "a number isn't broken"
    return numbers


def check_beside(left, right):
    """Two boxes are side by side, and so are read together."""
    (x, y, width, height), (u, v, _, other_height) = left, right
    assert x + width < u and y < v + other_height and v < y + height, "words are beside their icon"


def box_around(texts):
    (x, top, _, _), (_, y, _, height) = texts[0].box, texts[-1].box
    return x, top - 4, max(text.box[2] for text in texts), y + height - top + 8


def check_caption(series, row, drawn, right):
    numbers = zip(series.parts, row.numbers)
    shown = [(part.name, written(number)) for part, number in numbers if number]
    check_says(drawn.caption, " · ".join(f"{name}: {number}" for name, number in shown))
    assert not any(text.words.startswith(":") for text in drawn.caption), "a colon is by its name"
    words = iter(word for text in drawn.caption for word in text.words.split())
    assert all(number in words for _, number in shown), "a number isn't broken"

    for index, (line, _, (x, y, width, _)) in enumerate(drawn.caption):
        below = y - drawn.icons[-1].y - extent(drawn.icons[-1].shapes)[1]
        assert x == drawn.icons[0].x and 0 < below - 16 * index < 10, "it's just under the icons"
        assert x + width <= right or len(line.removesuffix(":")) == 1, "it wraps in their room"


def check_series(series, section, right):
    check_says(section.heading, series.name)
    key_numbers = check_key(series, section.key)
    unit, [sample] = Fraction(key_numbers[0]), section.key[0].icons
    check_drawing(sample.shapes, series)

    size = extent(sample.shapes)
    for row, drawn in zip(series.rows, section.rows, strict=True):
        icons, texts, _ = drawn
        check_caption(series, row, drawn, right)
        check_says(texts[:-1], row.label)
        assert texts[-1].words == written(row.value), "a row shows its exact value"
        if icons:
            check_beside(box_around(texts), (icons[0].x, icons[0].y, *size))
    for [icon], texts, _ in section.key:
        check_beside((icon.x, icon.y, *size), box_around(texts))

    # The key's entries follow the same rules as the rows.
    colors = [part.color for part in series.parts] or [series.color]
    expected = [list(zip(colors, row.numbers or [row.value])) for row in series.rows]
    expected += [[(series.color, number)] for number in key_numbers]
    expected += [[(part.color, unit)] for part in series.parts]
    for amounts, (icons, _, _) in zip(expected, section.rows + section.key, strict=True):
        check_ink(icons, amounts, unit, series.fill)
        assert all(icon.shapes is sample.shapes for icon in icons), "a series has one icon"
        assert len({icon.y for icon in icons}) <= series.lines, "the row keeps to its lines"
        for index in range(1, len(icons)):
            step = icons[index].x - icons[index - 1].x
            if series.block > 1:
                is_in_block = step == icons[1].x - icons[0].x
                assert is_in_block == (index % series.block > 0), "the blocks are even"


def check_boxes(boxes, page_width, page_height):
    """Each box is (x, y, width, height). They're all on the page, and no two touch."""
    beside = []
    for x, y, width, height in sorted(boxes, key=lambda box: box[1]):
        assert 0 <= x <= page_width - width and 0 <= y <= page_height - height, "it's on the page"
        beside = [(left, right, bottom) for left, right, bottom in beside if bottom >= y]
        assert all(x > right or x + width < left for left, right, _ in beside), "nothing is covered"
        beside.append((x, x + width, y + height))


def check(chart):
    """Returns the sections of its picture."""
    root = xml.fromstring(draw(chart_file(chart)))
    assert root.get("font-family") == "Helvetica, Arial, sans-serif", "ADVANCES is for this font"
    title, sections, note, boxes = read_page(root)
    check_says(title, chart.title)
    check_says(note, chart.note)
    for series, section in zip(chart.series, sections, strict=True):
        check_series(series, section, chart.width - MARGIN)

    height = int(root.get("height"))
    assert root.get("width") == str(chart.width)
    assert root.get("viewBox") == f"0 0 {chart.width} {height}", "the whole page is in view"
    check_boxes(boxes, chart.width, height)
    return sections


def layout_of(section):
    """The unit, each icon's place in its row, and the cut in each partial icon."""
    rows = [
        [
            (x, y - icons[0].y, layers[-1].color == "#e3e1dc" and layers[-2].window)
            for x, y, _, layers in icons
        ]
        for icons, _, _ in section.rows
    ]
    return letters(section.key[0].texts), rows


def has_wide_number(series, section, right):
    """The program allows a digit 0.56 of the font's size, and a comma or a point half of that."""
    return any(
        sum(560 if letter.isdigit() else 280 for letter in written(number)) * 12
        > (right - drawn.icons[0].x) * 1000
        for row, drawn in zip(series.rows, section.rows)
        for number in row.numbers
        if number
    )


def check_split(chart, unsplit):
    """`unsplit` has the sections that the chart's totals get alone."""
    starts = [at + 1 for at, line in enumerate(chart_file(chart).split("\n")) if "series:" in line]
    for series, section, line in zip(chart.series, unsplit, starts):
        if has_wide_number(series, section, chart.width - MARGIN):
            assert re.match(f"figures: line {line}: .* too wide", refusal(chart_file(chart)))
            return

    assert list(map(layout_of, check(chart))) == list(map(layout_of, unsplit)), "only colors change"


def capacity_of(series, section, right):
    """How many icons a row may have. Blocks are four times as far apart as their icons are."""
    [left] = {icons[0].x for icons, _, _ in section.rows if icons}
    gap = series.size // 8 + 1
    block = series.block * (math.ceil(extent(section.key[0].icons[0].shapes)[0]) + gap) - gap
    return (right - left + 4 * gap) // (block + 4 * gap) * series.block * series.lines


def check_sharing(chart):
    """Compares a chart with the one that has no `unit:` lines. Returns its sections, if it fits."""
    alone = check(chart._replace(series=[series._replace(same_as=None) for series in chart.series]))
    own = {series.name: unit_in(section.key) for series, section in zip(chart.series, alone)}
    lines = [at + 1 for at, line in enumerate(chart_file(chart).split("\n")) if "unit:" in line]
    takers = [(series, section) for series, section in zip(chart.series, alone) if series.same_as]
    for (series, section), line in zip(takers, lines, strict=True):
        needed = max(row.value for row in series.rows) / own[series.same_as]
        if needed and needed > capacity_of(series, section, chart.width - MARGIN):
            assert re.match(f"figures: line {line}: .* doesn't fit on", refusal(chart_file(chart)))
            return None

    sections = check(chart)
    for series, section, before in zip(chart.series, sections, alone):
        if series.same_as:
            assert unit_in(section.key) == own[series.same_as], "it has the unit that it names"
        else:
            assert layout_of(section) == layout_of(before), "the other series don't change"
    return sections


def split_some(rng, chart):
    mixed = [rng.choice([series] + 3 * [split_series(rng, series)]) for series in chart.series]
    return chart._replace(series=mixed)


for seed in range(150):
    rng = random.Random(seed)
    chart = random_chart(rng)
    try:
        sections = check(chart)
        chart = split_some(rng, chart)
        check_split(chart, sections)
    except Exception:
        print(chart_file(chart))
        raise

drawn_count = 0
for seed in range(40):
    rng = random.Random(seed)
    chart = sharing_chart(rng)
    try:
        if sections := check_sharing(chart):
            drawn_count += 1
            chart = split_some(rng, chart)
            check_split(chart, sections)
    except Exception:
        print(chart_file(chart))
        raise
assert 10 <= drawn_count <= 30, "many are drawn, and many are refused"
