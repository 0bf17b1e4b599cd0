#!/usr/bin/env python3
"""Checks that --places doesn't keep the built program, $PROGRAM, busy for long on a traced cap."""
import json
import os
import subprocess
import sys

blouse = {
    "armhole": [
        [[0, 0], [35, 0], [58, 25], [58, 70], [58, 110], [50, 150], [38, 185]],
        [[0, 0], [28, 2], [48, 35], [48, 85], [48, 125], [44, 165], [36, 200]],
    ],
    "cap": [
        [0, 0], [35, 0], [55, 20], [72, 52], [92, 90], [115, 120], [165, 120],
        [215, 120], [240, 92], [264, 56], [284, 26], [305, 0], [340, 0],
    ],
    "ease": 25,
    "tolerance": 0.5,
    "cap_height": {"min": 110, "max": 160},
    "notches": {"front": 80, "back": 95},
}


def traced(segment_count):
    """Returns the blouse with points along its cap, to two places, as its control points."""

    def at(segment, t):
        return [
            round((1 - t) ** 3 * a + 3 * (1 - t) ** 2 * t * b + 3 * (1 - t) * t * t * c + t**3 * d, 2)
            for a, b, c, d in zip(*segment)
        ]

    cap, steps = blouse["cap"], segment_count * 3 // 4
    points = [at(cap[i : i + 4], k / steps) for i in (0, 3, 6, 9) for k in range(1, steps + 1)]
    return {**blouse, "cap": [cap[0]] + points}


def seconds(pattern, *options):
    """Returns the processor time for a cap or a refusal."""
    before = os.times().children_user
    command = [os.environ["PROGRAM"], *options]
    ended = subprocess.run(command, input=json.dumps(pattern).encode(), capture_output=True, timeout=120)
    assert ended.returncode in (0, 1), ended.stderr
    return os.times().children_user - before


def check(pattern, counts_of_places):
    plain = seconds(pattern)
    for places in counts_of_places:
        rounded = seconds(pattern, "--places", str(places))

        # A shared machine's speed drifts by half, so a miss is timed once more, side by side.
        if rounded > 5 * plain:
            plain, rounded = seconds(pattern), seconds(pattern, "--places", str(places))

        print(f"--places {places}: {rounded:.1f} s, and {plain:.1f} s without", flush=True)
        assert rounded <= 5 * plain


def check_variants(pattern, counts_of_places):
    check(pattern, counts_of_places)

    # One is too short as it's drawn, and the other has two notches that round to one point.
    check({**pattern, "ease": 90}, counts_of_places)
    armhole = [[[0, 0], [0, 0], [size, 0], [size, 0]] for size in (80.000001, 362)]
    shoulder = {"front_pieces": 1, "front_share": 0}
    check({**pattern, "armhole": armhole, "shoulder": shoulder}, counts_of_places)


if sys.argv[1:] == ["--full-size"]:
    check_variants(traced(10_000), range(7))
else:
    check(traced(10_000), [2])
    check_variants(traced(4_000), [0, 1, 3])
