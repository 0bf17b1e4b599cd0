#!/usr/bin/env python3
"""Fits long splines with the built program, $PROGRAM, and measures its answers by Simpson's rule."""
import json
import math
import os
import subprocess


def traced(shape, segment_count):
    """Returns control points that follow shape(t) for t from 0 to 1, as complex numbers."""

    def handle(t):
        return (shape(t + 1e-6) - shape(t - 1e-6)) / 2e-6 / segment_count / 3

    points = [shape(0)]
    for index in range(segment_count):
        start, end = index / segment_count, (index + 1) / segment_count
        points += [shape(start) + handle(start), shape(end) - handle(end), shape(end)]
    return points


def length(points, steps):
    total = 0
    for at in range(0, len(points) - 1, 3):
        a, b, c, d = points[at : at + 4]
        for step in range(steps + 1):
            t = step / steps
            speed = 3 * abs((b - a) * (1 - t) ** 2 + (c - b) * 2 * t * (1 - t) + (d - c) * t**2)
            weight = 1 if step in (0, steps) else 4 if step % 2 else 2
            total += weight * speed / steps / 3
    return total


def check(cap, armhole_length, steps):
    ease, tolerance = 20, 1e-3
    pattern = {
        "armhole": [[[0, 0], [0, 0], [armhole_length, 0], [armhole_length, 0]]],
        "cap": [[point.real, point.imag] for point in cap],
        "ease": ease,
        "tolerance": tolerance,
        "cap_height": {"min": 0, "max": 1000},
        "notches": {"front": 80, "back": 95},
    }
    output = subprocess.check_output([os.environ["PROGRAM"]], input=json.dumps(pattern).encode())
    fitted = [complex(x, y) for x, y in json.loads(output)["cap"]]

    assert (len(fitted), fitted[0], fitted[-1]) == (len(cap), cap[0], cap[-1])
    error = length(fitted, steps) - armhole_length - ease
    assert abs(error) <= tolerance, error


def bell(t):
    return complex(340 * t, 60 - 60 * math.cos(math.tau * t))


def spiral(t):
    return (10 + 100 * t) * complex(math.cos(300 * t), math.sin(300 * t))


check(traced(bell, 100_000), armhole_length=450, steps=2)

# A spiral never advances in one direction for long, so it's the slow case for finding crossings.
check(traced(spiral, 600), armhole_length=20_000, steps=64)
