#!/usr/bin/env python3
"""Runs the built program on charts far larger than a designer would make."""
import math
import os
import subprocess

SQUARE = "outline: 0,0 1,0 1,1 0,1\n"


def draw(chart):
    run = subprocess.run(
        [os.environ["PROGRAM"]], input=chart, stdout=subprocess.PIPE, text=True, timeout=60, check=True
    )
    return run.stdout


def ring(count, radius, turns=1):
    angles = (math.tau * turns * index / count for index in range(count))
    return " ".join(f"{radius * math.cos(angle)},{radius * math.sin(angle)}" for angle in angles)


def assert_cut_in_the_middle(outlines):
    picture = draw(f"series:\nsize: 40\nlines: 1\n{outlines}\nhalf = 950")
    cut = float(picture.split("<clipPath")[1].split('width="')[1].split('"')[0])
    assert abs(cut - 20) < 0.001, cut


# A washer with 200,000 corners, and a star whose 500 edges cross 124,000 times.
assert_cut_in_the_middle(f"outline: {ring(100_000, 10)}\nhole: {ring(100_000, 6)}")
assert_cut_in_the_middle(f"outline: {ring(500, 10, turns=249)}")

# The washer in two halves, and a grid of 400 bars, each of which is traced as one shape.
angles = [math.pi * index / 50_000 for index in range(50_001)]
half = [(10, angle) for angle in angles] + [(6, angle) for angle in reversed(angles)]
assert_cut_in_the_middle(
    "\n".join(
        "outline: " + " ".join(f"{r * math.cos(at)},{side * r * math.sin(at)}" for r, at in half)
        for side in (1, -1)
    )
)
bars = "".join(
    f"outline: {at},0 {at + 1},0 {at + 1},399 {at},399\noutline: 0,{at} 0,{at + 1} 399,{at + 1} 399,{at}\n"
    for at in range(0, 400, 2)
)
assert draw(f"series:\n{bars}one = 1").count("Z") == 1 + 199 * 199

# A million icons in one row, and 20,000 rows. The key adds an icon to each.
one_row = f"width: 10000\nseries:\nsize: 1\nlines: 400\n{SQUARE}all = 1,000,000"
assert draw(one_row).count("<use") == 1_000_001
assert draw(f"series:\n{SQUARE}" + "row = 30\n" * 20_000).count("<use") == 600_001

# A million icons in 10,000 parts, and then those parts all in one icon. The key has each of them.
parts = "".join(f"part: #{index:06x} {index}\n" for index in range(10_000))
split = f"width: 10000\nseries:\nsize: 1\nlines: 400\n{SQUARE}{parts}"
assert draw(split + "all = 100" + " + 100" * 9_999).count("<use") == 1_000_000 + 1 + 10_000
assert draw(split + "one = 0.0001" + " + 0.0001" * 9_999).count("<use") == 10_000 + 3 + 10_000

# 10,000 series take the unit of one with 20,000 rows, which takes too long if each works it out.
takers = f"series:\nunit: same as all\n{SQUARE}row = 200\n" * 10_000
shared = draw(f"{takers}series: all\n{SQUARE}most = 3,000\n" + "row = 0\n" * 20_000)
assert shared.count(">= 100<") == 10_001 and shared.count("<use") == 10_000 * 3 + 31
