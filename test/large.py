#!/usr/bin/env python3
"""Fits long splines with the built program, $PROGRAM, and measures its answers by Simpson's rule."""
import json
import math
import os
import re
import subprocess
from decimal import ROUND_HALF_UP, Decimal
from xml.etree import ElementTree

ease, tolerance = 20, 1e-3


def spline_along(shape, segment_count):
    """Returns control points that follow shape(t) for t from 0 to 1, as complex numbers."""

    def handle(t):
        return (shape(t + 1e-6) - shape(t - 1e-6)) / 2e-6 / segment_count / 3

    points = [shape(0)]
    for index in range(segment_count):
        start, end = index / segment_count, (index + 1) / segment_count
        points += [shape(start) + handle(start), shape(end) - handle(end), shape(end)]
    return points


def length(points, steps):
    total = 0
    for at in range(0, len(points) - 1, 3):
        a, b, c, d = points[at : at + 4]
        for step in range(steps + 1):
            t = step / steps
            speed = 3 * abs((b - a) * (1 - t) ** 2 + (c - b) * 2 * t * (1 - t) + (d - c) * t**2)
            weight = 1 if step in (0, steps) else 4 if step % 2 else 2
            total += weight * speed / steps / 3
    return total


def run(cap, armhole_length, *options, **fields):
    pattern = {
        "armhole": [[[0, 0], [0, 0], [armhole_length, 0], [armhole_length, 0]]],
        "cap": [[point.real, point.imag] for point in cap],
        "ease": ease,
        "tolerance": tolerance,
        "cap_height": {"min": 0, "max": 1000},
        "notches": {"front": 80, "back": 95},
        **fields,
    }
    command = [os.environ["PROGRAM"], *options]
    return subprocess.run(command, input=json.dumps(pattern), capture_output=True, text=True)


def as_points(pairs):
    return [complex(float(x), float(y)) for x, y in pairs]


def rounded(value, places):
    if isinstance(value, list):
        return [rounded(item, places) for item in value]
    return f"{Decimal(value).quantize(Decimal(10) ** -places, ROUND_HALF_UP).normalize() + 0:f}"


def expect_fit(cap, armhole_length, steps):
    finished = run(cap, armhole_length)
    assert finished.returncode == 0, finished.stderr
    written = json.loads(finished.stdout)
    fitted = as_points(written["cap"])

    assert (len(fitted), fitted[0], fitted[-1]) == (len(cap), cap[0], cap[-1])
    error = length(fitted, steps) - armhole_length - ease
    assert abs(error) <= tolerance, error
    assert abs(written["error"] - error) <= tolerance / 100, (written["error"], error)
    return written


def expect_refusal(finished, words):
    assert (finished.returncode, finished.stdout) == (1, ""), finished.returncode
    assert words in finished.stderr, finished.stderr


def bell(t):
    return complex(340 * t, 60 - 60 * math.cos(math.tau * t))


def spiral(t):
    return (10 + 100 * t) * complex(math.cos(300 * t), math.sin(300 * t))


def curl(t):
    u = 2.6 * t - 1.3
    return complex(170 + 3 * (u**3 - u), 90 - 3 * u**2)


def half_circle(t):
    return 170 * complex(-math.cos(math.pi * t), math.sin(math.pi * t))


def check_a_spiral_is_fitted():
    """It never advances in one direction for long, so it's the slow case for finding crossings."""
    expect_fit(spline_along(spiral, 600), armhole_length=20_000, steps=64)


def check_a_loop_of_tiny_segments_is_refused():
    """Each of its segments is under a millionth of the cap's width."""
    loop = spline_along(curl, 200_000)
    cap = [0j, 0j, loop[0]] + loop + [loop[-1], 340 + 0j, 340 + 0j]
    refused = run(cap, armhole_length=450)
    expect_refusal(refused, "the draft cap crosses or touches itself near (170, 87)")


def check_a_half_circle_is_cut_along_a_larger_one():
    cap, sheet = spline_along(half_circle, 100_000), {"unit": "mm", "allowance": 1200}
    drawn = run(cap, 170 * math.pi - ease, "--svg", "cap.svg", sheet=sheet)
    assert drawn.returncode == 0, drawn.stderr
    paths = {element.get("id"): element.get("d") for element in ElementTree.parse("cap.svg").iter()}
    seam, cut = (as_points(re.findall(r"(\S+),(\S+)", paths[name])) for name in ("seam", "cut"))
    center = (seam[0] + seam[-1]) / 2
    assert len(seam) == 300_001 and abs(cut[-1] - cut[0] - 2 * 1370) <= 0.01
    for start, end in zip(cut, cut[1:]):
        assert all(abs(abs(point - center) - 1370) <= 0.01 for point in (start, (start + end) / 2))


def check_six_places_just_round_the_fit(cap, in_full):
    as_text = json.loads(run(cap, 450, "--places", "6").stdout, parse_float=str, parse_int=str)
    for field in "cap", "armhole_length":
        assert as_text[field] == rounded(in_full[field], 6), field

    expect_figures_of_printed_cap(as_text)
    expect_notches_on_printed_cap(as_text)


def expect_figures_of_printed_cap(as_text):
    printed = as_points(as_text["cap"])
    measured = length(printed, steps=16)
    assert as_text["cap_height"] == rounded(max(point.imag for point in printed), 6)
    assert as_text["cap_length"] == rounded(measured, 6), (as_text["cap_length"], measured)
    assert as_text["error"] == rounded(measured - 450 - ease, 6), (as_text["error"], measured)


def expect_notches_on_printed_cap(as_text):
    """The segments are so short and straight that the rest of a walk is a chord."""
    printed = as_points(as_text["cap"])
    for field, points, distance in ("front_notch", printed, 80), ("back_notch", printed[::-1], 95):
        notch = complex(*map(float, as_text[field]))
        reach = abs(notch - points[0])
        at = 3 * sum(abs(point - points[0]) < reach for point in points[3::3])
        walked = length(points[: at + 1], steps=16) + abs(notch - points[at])
        assert abs(walked - distance) <= 1e-6, walked


def check_four_places_only_fit_a_lower_cap(cap, in_full):
    """They make its tiny segments jagged, which lengthens it."""
    lower = json.loads(run(cap, 450, "--places", "4").stdout)
    error = length(as_points(lower["cap"]), steps=16) - 450 - ease
    assert abs(error) <= tolerance and abs(lower["error"] - error) <= 1e-4, error

    no_lower = {"min": in_full["cap_height"] - 0.01, "max": 1000}
    refused = run(cap, 450, "--places", "4", cap_height=no_lower)
    expect_refusal(refused, "the rounded cap would miss the armhole plus ease")


def check_a_fine_bell_is_fitted_and_rounded():
    cap = spline_along(bell, 100_000)
    in_full = expect_fit(cap, armhole_length=450, steps=2)
    check_six_places_just_round_the_fit(cap, in_full)
    check_four_places_only_fit_a_lower_cap(cap, in_full)


check_a_spiral_is_fitted()
check_a_loop_of_tiny_segments_is_refused()
check_a_half_circle_is_cut_along_a_larger_one()
check_a_fine_bell_is_fitted_and_rounded()
