"""Reads a picture's SVG into what a reader sees: its text, its rows of icons and its keys."""
import re
import xml.etree.ElementTree as xml
from collections import namedtuple

from ink import extent

SVG = "{http://www.w3.org/2000/svg}"
HREF = "{http://www.w3.org/1999/xlink}href"
MARGIN = 32

# Helvetica's widths, in thousandths of the font's size, for the letters that random charts have.
ADVANCES = {
    **dict.fromkeys("0123456789adhno", 556),
    **dict.fromkeys(" ,.:t·", 278),
    **dict.fromkeys("=<>", 584),
    **{"i": 222, "l": 222, "c": 500, "&": 667, "w": 722, "m": 833, "M": 833, "W": 944},
}

# What's on the page. An icon's layers go from the top down, and have no window if they're uncut.
Icon = namedtuple("Icon", "x y shapes layers")
Layer = namedtuple("Layer", "color window")
Text = namedtuple("Text", "words size box")
Group = namedtuple("Group", "icons texts caption")  # a row, or an entry of the key
Section = namedtuple("Section", "heading rows key")  # a series

# `title` and `note` are lines of text, and `boxes` has a box for each thing that's drawn.
Page = namedtuple("Page", "width height title sections note boxes")


def read_shapes(definition):
    assert definition.get("fill-rule") == "evenodd"
    return [
        [
            [(float(x), float(y)) for x, y in re.findall(r"([\d.]+),([\d.]+)", ring)]
            for ring in path.get("d").split("Z")[:-1]
        ]
        for path in definition
    ]


def read_icon(element, shapes_by_id, clips_by_id):
    """Follows an icon's links by their ids, as a viewer does."""
    if element.tag == f"{SVG}use":
        assert set(element.attrib) == {HREF, "x", "y", "fill"}, "an icon is only moved"
        x, y, ground, inks = element.get("x"), element.get("y"), element, []
    else:
        x, y = re.fullmatch(r"translate\((\d+) (\d+)\)", element.get("transform")).groups()
        ground, *inks = (child for child in element if child.tag != f"{SVG}clipPath")
        assert set(ground.attrib) == {HREF, "fill"}, "an icon is only moved"

    layers = [Layer(ground.get("fill"), None)]
    for ink in inks:
        assert set(ink.attrib) == {HREF, "fill", "clip-path"}, "an icon is only moved and cut"
        assert ink.get(HREF) == ground.get(HREF), "its layers are all one drawing"
        [clip] = clips_by_id[re.fullmatch(r"url\(#(.+)\)", ink.get("clip-path")).group(1)]
        window = [float(clip.get(name)) for name in ("x", "y", "width", "height")]
        layers.insert(0, Layer(ink.get("fill"), window))
    return Icon(int(x), int(y), shapes_by_id[ground.get(HREF)], layers)


def read_text(element):
    """A line's box runs from the top of its tall letters to the bottom of its tails."""
    assert set(element.attrib) == {"x", "y", "font-size", "font-weight", "fill"}, "nothing widens it"
    x, baseline, size = (int(element.get(name)) for name in ("x", "y", "font-size"))
    width = sum(ADVANCES[letter] for letter in element.text) * size / 1000
    if element.get("font-weight") == "bold":
        width *= 1.1
    return Text(element.text, size, (x, baseline - 0.75 * size, width, size))


def read_page(svg):
    root = xml.fromstring(svg)
    assert root.get("font-family") == "Helvetica, Arial, sans-serif", "ADVANCES is for this font"
    width, height = int(root.get("width")), int(root.get("height"))
    assert root.get("width") == str(width)
    assert root.get("viewBox") == f"0 0 {width} {height}", "the whole page is in view"

    ids = [element.get("id") for element in root.iter() if "id" in element.attrib]
    assert len(ids) == len(set(ids)), "an id names one thing"
    shapes = {f"#{icon.get('id')}": read_shapes(icon) for icon in root.findall(f"{SVG}defs/{SVG}g")}
    clips = {clip.get("id"): clip for clip in root.iter(f"{SVG}clipPath")}

    # A row ends with its value, and then any caption, which is right of the labels. The key starts
    # with a rule, and each of its entries with an icon.
    title, sections, note, boxes = [], [], [], []
    row, in_key = Group([], [], []), False
    for element in root[1:]:
        if element.tag == f"{SVG}defs":
            sections.append(Section([], [], []))
            in_key = False
        elif element.tag == f"{SVG}rect":
            assert row == Group([], [], []), "every row has a value"
            boxes.append(tuple(int(element.get(name)) for name in ("x", "y", "width", "height")))
            in_key = True
        elif element.tag == f"{SVG}text":
            text = read_text(element)
            boxes.append(text.box)
            if text.size == 28:
                title.append(text)
            elif text.size == 18:
                sections[-1].heading.append(text)
            elif in_key:
                (note if text.size == 12 else sections[-1].key[-1].texts).append(text)
            elif text.size == 12 and text.box[0] > MARGIN:
                sections[-1].rows[-1].caption.append(text)
            else:
                row.texts.append(text)
                if text.size == 12:
                    sections[-1].rows.append(row)
                    row = Group([], [], [])
        else:
            icon = read_icon(element, shapes, clips)
            boxes.append((icon.x, icon.y, *extent(icon.shapes)))
            if in_key:
                sections[-1].key.append(Group([icon], [], []))
            else:
                row.icons.append(icon)
    return Page(width, height, title, sections, note, boxes)
