#!/usr/bin/env python3
"""Fits long splines with the built program, $PROGRAM, and measures its answers by Simpson's rule."""
import json
import math
import os
import re
import subprocess
from decimal import ROUND_HALF_UP, Decimal
from xml.etree import ElementTree


def traced(shape, segment_count):
    """Returns control points that follow shape(t) for t from 0 to 1, as complex numbers."""

    def handle(t):
        return (shape(t + 1e-6) - shape(t - 1e-6)) / 2e-6 / segment_count / 3

    points = [shape(0)]
    for index in range(segment_count):
        start, end = index / segment_count, (index + 1) / segment_count
        points += [shape(start) + handle(start), shape(end) - handle(end), shape(end)]
    return points


def length(points, steps):
    total = 0
    for at in range(0, len(points) - 1, 3):
        a, b, c, d = points[at : at + 4]
        for step in range(steps + 1):
            t = step / steps
            speed = 3 * abs((b - a) * (1 - t) ** 2 + (c - b) * 2 * t * (1 - t) + (d - c) * t**2)
            weight = 1 if step in (0, steps) else 4 if step % 2 else 2
            total += weight * speed / steps / 3
    return total


ease, tolerance = 20, 1e-3


def run(cap, armhole_length, *options, **fields):
    pattern = {
        "armhole": [[[0, 0], [0, 0], [armhole_length, 0], [armhole_length, 0]]],
        "cap": [[point.real, point.imag] for point in cap],
        "ease": ease,
        "tolerance": tolerance,
        "cap_height": {"min": 0, "max": 1000},
        "notches": {"front": 80, "back": 95},
        **fields,
    }
    command = [os.environ["PROGRAM"], *options]
    return subprocess.run(command, input=json.dumps(pattern), capture_output=True, text=True)


def check(cap, armhole_length, steps):
    finished = run(cap, armhole_length)
    assert finished.returncode == 0, finished.stderr
    written = json.loads(finished.stdout)
    fitted = [complex(x, y) for x, y in written["cap"]]

    assert (len(fitted), fitted[0], fitted[-1]) == (len(cap), cap[0], cap[-1])
    error = length(fitted, steps) - armhole_length - ease
    assert abs(error) <= tolerance, error
    assert abs(written["error"] - error) <= tolerance / 100, (written["error"], error)


def bell(t):
    return complex(340 * t, 60 - 60 * math.cos(math.tau * t))


def spiral(t):
    return (10 + 100 * t) * complex(math.cos(300 * t), math.sin(300 * t))


def curl(t):
    u = 2.6 * t - 1.3
    return complex(170 + 3 * (u**3 - u), 90 - 3 * u**2)


check(traced(bell, 100_000), armhole_length=450, steps=2)

# A spiral never advances in one direction for long, so it's the slow case for finding crossings.
check(traced(spiral, 600), armhole_length=20_000, steps=64)

# Each segment of this loop is under a millionth of the cap's width.
loop = traced(curl, 200_000)
refused = run([0j, 0j, loop[0]] + loop + [loop[-1], 340 + 0j, 340 + 0j], armhole_length=450)
assert (refused.returncode, refused.stdout) == (1, ""), refused.returncode
assert "the draft cap crosses or touches itself near (170, 87)" in refused.stderr, refused.stderr


def half_circle(t):
    return 170 * complex(-math.cos(math.pi * t), math.sin(math.pi * t))


# A half circle's cutting line is a larger one with the same center.
sheet = {"unit": "mm", "allowance": 1200}
drawn = run(traced(half_circle, 100_000), 170 * math.pi - ease, "--svg", "cap.svg", sheet=sheet)
assert drawn.returncode == 0, drawn.stderr
paths = {element.get("id"): element.get("d") for element in ElementTree.parse("cap.svg").iter()}
seam, cut = (
    [complex(float(x), float(y)) for x, y in re.findall(r"(\S+),(\S+)", paths[name])]
    for name in ("seam", "cut")
)
center = (seam[0] + seam[-1]) / 2
assert len(seam) == 300_001 and abs(cut[-1] - cut[0] - 2 * 1370) <= 0.01
for start, end in zip(cut, cut[1:]):
    assert all(abs(abs(point - center) - 1370) <= 0.01 for point in (start, (start + end) / 2))


def rounded(value, places):
    if isinstance(value, list):
        return [rounded(item, places) for item in value]
    return f"{Decimal(value).quantize(Decimal(10) ** -places, ROUND_HALF_UP).normalize() + 0:f}"


# Six places hold this cap's shape. Four make its tiny segments jagged, which lengthens it.
fine_bell = traced(bell, 100_000)
in_full = json.loads(run(fine_bell, 450).stdout)
as_text = json.loads(run(fine_bell, 450, "--places", "6").stdout, parse_float=str, parse_int=str)
for field in "cap", "armhole_length":
    assert as_text[field] == rounded(in_full[field], 6), field

printed = [complex(float(x), float(y)) for x, y in as_text["cap"]]
measured = length(printed, steps=16)
assert as_text["cap_height"] == rounded(max(point.imag for point in printed), 6)
assert as_text["cap_length"] == rounded(measured, 6), (as_text["cap_length"], measured)
assert as_text["error"] == rounded(measured - 450 - ease, 6), (as_text["error"], measured)

# The segments are so short and straight that the rest of a walk is a chord.
for field, points, distance in ("front_notch", printed, 80), ("back_notch", printed[::-1], 95):
    notch = complex(*map(float, as_text[field]))
    reach = abs(notch - points[0])
    at = 3 * sum(abs(point - points[0]) < reach for point in points[3::3])
    walked = length(points[: at + 1], steps=16) + abs(notch - points[at])
    assert abs(walked - distance) <= 1e-6, walked

# So it only fits at four places if it may be lower.
lower = json.loads(run(fine_bell, 450, "--places", "4").stdout)
error = length([complex(x, y) for x, y in lower["cap"]], steps=16) - 450 - ease
assert abs(error) <= tolerance and abs(lower["error"] - error) <= 1e-4, error

no_lower = {"min": in_full["cap_height"] - 0.01, "max": 1000}
refused = run(fine_bell, 450, "--places", "4", cap_height=no_lower)
assert (refused.returncode, refused.stdout) == (1, ""), refused.returncode
assert "the rounded cap would miss the armhole plus ease" in refused.stderr, refused.stderr
