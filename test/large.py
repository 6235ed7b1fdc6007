#!/usr/bin/env python3
"""Runs the built program on charts far larger than a designer would make."""
import math

from program import draw

SECONDS = 60  # for each chart
SQUARE = "outline: 0,0 1,0 1,1 0,1\n"
TINY_SQUARES = f"width: 10000\nseries:\nsize: 1\nlines: 400\n{SQUARE}"
MANY_PARTS = "".join(f"part: #{index:06x} {index}\n" for index in range(10_000))


def ring(count, radius, turns=1):
    angles = (math.tau * turns * index / count for index in range(count))
    return " ".join(f"{radius * math.cos(angle)},{radius * math.sin(angle)}" for angle in angles)


def assert_cut_in_the_middle(outlines):
    picture = draw(f"series:\nsize: 40\nlines: 1\n{outlines}\nhalf = 950", SECONDS)
    cut = float(picture.split("<clipPath")[1].split('width="')[1].split('"')[0])
    assert abs(cut - 20) < 0.001, cut


def copies_of_icons(chart):
    """A whole icon is one copy, and a cut one has a copy for each of its colors."""
    return draw(chart, SECONDS).count("<use")


def check_washer_with_200_000_corners():
    assert_cut_in_the_middle(f"outline: {ring(100_000, 10)}\nhole: {ring(100_000, 6)}")


def check_star_whose_edges_cross_124_000_times():
    assert_cut_in_the_middle(f"outline: {ring(500, 10, turns=249)}")


def check_washer_joined_from_two_halves():
    angles = [math.pi * index / 50_000 for index in range(50_001)]
    half = [(10, angle) for angle in angles] + [(6, angle) for angle in reversed(angles)]
    outlines = (
        "outline: " + " ".join(f"{r * math.cos(at)},{side * r * math.sin(at)}" for r, at in half)
        for side in (1, -1)
    )
    assert_cut_in_the_middle("\n".join(outlines))


def check_grid_joined_from_400_bars():
    bars = "".join(
        f"outline: {at},0 {at + 1},0 {at + 1},399 {at},399\n"
        f"outline: 0,{at} 0,{at + 1} 399,{at + 1} 399,{at}\n"
        for at in range(0, 400, 2)
    )
    rings = draw(f"series:\n{bars}one = 1", SECONDS).count("Z")
    assert rings == 1 + 199 * 199, "it's one outline, with a hole for each gap"


def check_a_million_icons_in_one_row():
    copies = copies_of_icons(f"{TINY_SQUARES}all = 1,000,000")
    assert copies == 1_000_000 + 1, "they're all drawn, and the key's unit"


def check_20_000_rows():
    copies = copies_of_icons(f"series:\n{SQUARE}" + "row = 30\n" * 20_000)
    assert copies == 20_000 * 30 + 1, "they're all drawn, and the key's unit"


def check_a_million_icons_in_10_000_parts():
    copies = copies_of_icons(f"{TINY_SQUARES}{MANY_PARTS}all = 100" + " + 100" * 9_999)
    assert copies == 1_000_000 + 1 + 10_000, "they're all drawn, and the key's unit and parts"


def check_10_000_parts_in_one_icon():
    copies = copies_of_icons(f"{TINY_SQUARES}{MANY_PARTS}one = 0.0001" + " + 0.0001" * 9_999)
    assert copies == 10_000 + 3 + 10_000, "each is drawn, and the key's unit, half and parts"


def check_10_000_series_that_take_one_unit():
    """The one that they name has 20,000 rows, so it takes too long if each works out its unit."""
    takers = f"series:\nunit: same as all\n{SQUARE}row = 200\n" * 10_000
    named = f"series: all\n{SQUARE}most = 3,000\n" + "row = 0\n" * 20_000
    picture = draw(takers + named, SECONDS)
    assert picture.count(">= 100<") == 10_001, "every key has the same unit"
    assert picture.count("<use") == 10_000 * 3 + 31, "each series has its icons, and its key's"


check_washer_with_200_000_corners()
check_star_whose_edges_cross_124_000_times()
check_washer_joined_from_two_halves()
check_grid_joined_from_400_bars()
check_a_million_icons_in_one_row()
check_20_000_rows()
check_a_million_icons_in_10_000_parts()
check_10_000_parts_in_one_icon()
check_10_000_series_that_take_one_unit()
