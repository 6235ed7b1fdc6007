#!/usr/bin/env python3
"""Shows the built program's pictures in Chromium, and checks their pixels."""
import os
import random
import re
import shutil
import struct
import subprocess
import sys
import zlib
from pathlib import Path

from program import draw

CHROMIUM = shutil.which("chromium") or shutil.which("chromium-browser")
HOUSE = "outline: 50,0 100,46 88,46 88,96 12,96 12,46 0,46\n"


def unfilter(kind, line, above):
    """Undoes one of PNG's five filters, on one color of one line."""
    for at, up in enumerate(above):
        left, corner = (line[at - 1], above[at - 1]) if at else (0, 0)
        if kind == 4:
            guess = min(left, up, corner, key=lambda near: abs(left + up - corner - near))
        else:
            guess = (0, left, up, (left + up) // 2)[kind]
        line[at] = (line[at] + guess) % 256
    return line


def read_green(png):
    """Returns the green of each pixel, line by line. It's enough to tell ink from the page."""
    width, height, depth, color_type = struct.unpack(">IIBB", png[16:26])
    assert (depth, color_type) == (8, 2), "a screenshot has a byte each for red, green and blue"
    at, packed = 8, b""
    while at < len(png):
        size, name = struct.unpack_from(">I4s", png, at)
        if name == b"IDAT":
            packed += png[at + 8 : at + 8 + size]
        at += size + 12

    data, stride, lines = zlib.decompress(packed), 1 + 3 * width, [bytes(width)]
    for start in range(0, height * stride, stride):
        lines.append(unfilter(data[start], bytearray(data[start + 2 : start + stride : 3]), lines[-1]))
    return lines[1:]


def pixels_of(picture, page=None):
    """How a picture looks alone, or pasted after the start of a web page."""
    file = Path("page.html" if page else "picture.svg").resolve()
    head = '<meta charset="utf-8"><body style="margin: 0">'
    file.write_text(f"<!doctype html>{page.format(head=head)}{picture}" if page else picture, "utf-8")
    width, height = re.search(r'width="(\d+)" height="(\d+)"', picture).groups()
    flags = ["--headless", "--no-sandbox", "--hide-scrollbars", "--user-data-dir=profile"]
    flags += [f"--window-size={width},{height}", "--screenshot=shot.png"]
    subprocess.run([CHROMIUM, *flags, file.as_uri()], capture_output=True, timeout=120, check=True)
    return read_green(Path("shot.png").read_bytes())


def check_homes_in_right_to_left_page():
    homes = draw(
        f"title: Homes built\nseries: New homes\ncounts: homes\n{HOUSE}"
        "Leeds = 112,340\nYork = 64,300\n"
    )
    assert pixels_of(homes, '<html dir="rtl">{head}') == pixels_of(homes), "it looks as it does alone"


def check_any_text_in_right_to_left_pages():
    """Each kind of text is written in each direction, and in both, with punctuation at its ends."""
    mixes = ["Homes (new)!", "בתים (חדשים)!", "18-64 منازل, homes?", "(1) בתים 2 " * 7]
    chart = f"width: 500\ntitle: {mixes[2]}\nnote: {mixes[1]}\n"
    for words in mixes:
        chart += f"series: {words}\ncounts: {words}\nlines: 1\n{HOUSE}"
        chart += f"part: {words}\npart: 5 to 17\n{words} = 1,680 + 630.5\n"

    picture = draw(chart)
    alone = pixels_of(picture)
    for page in [
        '<html dir="rtl">{head}',
        '<html>{head}<div dir="rtl">',
        '<html>{head}<div style="direction: rtl; unicode-bidi: bidi-override">',
        '<html>{head}<div dir="auto"><span hidden>בתים</span>',
    ]:
        assert pixels_of(picture, page) == alone, f"it looks as it does alone, after {page}"


def check_wall_and_roof():
    chart = "series: Children\nsize: {}\n{}part: Under 5\npart: 5 to 17\nLeeds = 168 + 630\n"
    wall_and_roof = "outline: 12,46 88,46 88,96 12,96\noutline: 0,46 100,46 50,0\n"
    for size in (64, 32):
        joined, whole = (pixels_of(draw(chart.format(size, it))) for it in (wall_and_roof, HOUSE))
        assert joined == whole, "a wall and a roof look like a house of one outline"


def between(start, end, share):
    return tuple(a + (b - a) * share for a, b in zip(start, end))


def cut_up(rng, quad, depth):
    """Shapes that together ink just this convex quadrilateral. Each is an outline and its holes."""
    turn = rng.randrange(4)
    a, b, c, d = quad = quad[turn:] + quad[:turn]
    if depth:
        # Later cuts end partway along this one, where the other side has no corner.
        share = rng.uniform(0.2, 0.8)
        p, q = between(a, b, share), between(d, c, rng.choice([share, rng.uniform(0.2, 0.8)]))
        return cut_up(rng, [a, p, q, d], depth - 1) + cut_up(rng, [p, b, c, q], rng.randrange(depth))

    middle = between(between(a, b, 0.5), between(c, d, 0.5), 0.5)
    e, f, g, h = window = [between(corner, middle, 0.4) for corner in quad]
    door = [between(a, b, 0.3), between(a, b, 0.7), middle]
    return rng.choice([
        [[quad]],
        [[[a, b, b, c, a]], [[a, c, d]]],  # with repeated corners
        [[quad], [quad], [window]],  # overlapping
        [[quad, window], [window]],  # with a hole that's plugged
        [[quad, door], [door]],  # with one that touches its outline
        [[quad, [e, g, f, h]], [[e, g, f, h]]],  # with one that crosses itself
        [[[a, c, b, d]], [[a, b, d, c]]],  # as two outlines that cross themselves
    ])


def lines_of(rng, shapes):
    """The shapes in any order, with each ring's corners running either way."""
    return "".join(
        f"{'hole' if index else 'outline'}: "
        + " ".join(f"{x},{y}" for x, y in ring[:: rng.choice([1, -1])])
        + "\n"
        for shape in rng.sample(shapes, len(shapes))
        for index, ring in enumerate(shape)
    )


def check_pieces_look_like_the_whole():
    """A square is cut up in many ways, and is drawn whole, divided and partial."""
    rng, square = random.Random(1), [(0, 0), (100, 0), (100, 100), (0, 100)]
    in_pieces = whole = "width: 400\n"
    for _ in range(40):
        # At these sizes, no cut falls on half a pixel, whose color could be rounded either way.
        start = f"series:\nsize: {rng.choice([16, 32, 32, 48])}\nfill: {rng.choice(['right', 'up'])}\n"
        end = "part: a\npart: b\n= 1.3 + 2.4\nlines: 1\n"
        in_pieces += start + lines_of(rng, cut_up(rng, square, rng.randint(1, 4))) + end
        whole += start + lines_of(rng, [[square]]) + end

    lines = zip(pixels_of(draw(in_pieces)), pixels_of(draw(whole)), strict=True)
    differing = sum(got != right for line, model in lines for got, right in zip(line, model))
    assert differing == 0, f"{differing} pixels show where the pieces meet"


if not CHROMIUM:
    Path(os.environ["SKIP_FILE"]).write_text("Chromium isn't installed")
    sys.exit()

check_homes_in_right_to_left_page()
check_any_text_in_right_to_left_pages()
check_wall_and_roof()
check_pieces_look_like_the_whole()
