#!/usr/bin/env python3
"""Runs the built program on all 288 wirings, and checks what it prints against the hidden motor."""
import itertools
import math
import os
import random
import re
import subprocess

TOLERANCE = 0.35  # degrees
ORDERS = ["".join(order) for order in itertools.permutations("uvw")]
START = {"u": 0, "v": 120, "w": 240}  # where a winding should come on, and its sensor rise


def run(phases, halls, inverted, late):
    command = [os.environ["PROGRAM"], "--phases", phases, "--halls", halls]
    for i in range(3):
        command += ["--late", f"h{i + 1}", str(late[i])] + inverted[i] * ["--inverted", f"h{i + 1}"]
    return subprocess.run(command, check=True, capture_output=True, encoding="utf-8").stdout


def expect_angle(report, before, negative, expected):
    """Finds the text `before`, and compares the angle after it, which is left out if it's zero."""
    found = re.search(re.escape(before) + r"(?:([\d.]+)° (\w+))?", report)
    assert found, f"no '{before}' in\n{report}"
    degrees = float(found[1] or 0) * (-1 if found[2] == negative else 1)
    assert abs(degrees - expected) < TOLERANCE, f"expected {expected} after '{before}' in\n{report}"


def check(phases, halls, inverted, late):
    report = run(phases, halls, inverted, late)
    wire = dict(zip(phases, "ABC"))
    assert ("Powering A, B, C" if phases in "uvwuv" else "Powering A, C, B") in report, report
    assert report.count("impossible pattern") == 2, report

    for i, winding in enumerate(halls):
        polarity = "inverted" if inverted[i] else "normal"
        expect_angle(report, f"H{i + 1}  goes with {wire[winding]}, {polarity}, ", "early", late[i])

    for middle in range(30, 360, 60):
        levels = [((middle - START[w]) % 360 < 180) ^ flip for w, flip in zip(halls, inverted)]
        low, _, high = sorted("uvw", key=lambda w: math.cos(math.radians(middle - START[w] - 60)))
        switched = next(i for i, w in enumerate(halls) if (middle - 30 - START[w]) % 180 == 0)
        row = "{}  {}  {}   {}+ {}-  ".format(*levels, wire[high], wire[low])
        expect_angle(report, row, "after", late[switched])


shifts = random.Random(1)
for wiring in itertools.product(ORDERS, ORDERS, itertools.product([0, 1], repeat=3)):
    check(*wiring, late=[shifts.randint(-250, 250) / 10 for _ in range(3)])
