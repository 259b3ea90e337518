#!/usr/bin/env python3
"""Runs the built program on drawn motors, and checks that it never says anything false of them.

Each has any wiring and limit, and most are damaged in one or two ways at some moment of the test.
The options say how many motors of each group to draw.
"""
import argparse
import itertools
import math
import os
import random
import re
import subprocess
from concurrent.futures import ThreadPoolExecutor
from dataclasses import dataclass, replace

ORDERS = ["".join(order) for order in itertools.permutations("uvw")]
WINDING_DAMAGE = ["open", "shorted"]
SENSOR_DAMAGE = ["stuck-low", "stuck-high", "flickering", "bridged"]
DAMAGE = WINDING_DAMAGE + SENSOR_DAMAGE + ["pinched", "blocked", "lock", "brake"]
USABLE_LIMIT = 2.5  # amps
HOOKUP_LIMIT = 7  # amps. With less, a healthy motor may surge without its corrections.
SHEETS = {
    120: "101:yg,100:yb,110:gb,010:gy,011:by,001:bg",
    60: "111:yg,110:yb,100:gb,000:gy,001:by,011:bg",
}
CONDITIONS = ["healthy", "damaged", "corroded"]
GROUPS = {  # how many motors each has by default, and what they are
    "healthy": (200, "healthy"),
    "damaged": (600, "damaged"),
    "corroded": (400, "with a corroded plug"),
    "controller": (600, "in any of those conditions, with a controller"),
    "tries": (400, "from any of those four groups, with several tries"),
}


@dataclass
class Damage:
    kinds: list
    options: list
    broken: set  # the names of the windings and sensors that it breaks


@dataclass
class Controller:
    degrees: int
    sheet: list


@dataclass
class Case:
    """A hidden motor, and how it's to be tested."""

    phases: str
    halls: str
    inverted: list
    late: list
    limit: float
    damage: Damage
    controller: Controller | None
    tries: int | None

    def options(self):
        options = ["--phases", self.phases, "--halls", self.halls, "--limit", str(self.limit)]
        for i in range(3):
            options += ["--late", f"h{i + 1}", str(self.late[i])]
            options += self.inverted[i] * ["--inverted", f"h{i + 1}"]
        options += self.damage.options
        if self.controller:
            options += ["--controller", ",".join(self.controller.sheet)]
        if self.tries:
            options += ["--tries", str(self.tries)]
        return options


def draw_case(draw, group):
    one_try_group = draw.choice(CONDITIONS + ["controller"]) if group == "tries" else group
    has_controller = one_try_group == "controller"
    condition = draw.choice(CONDITIONS) if has_controller else one_try_group
    phases, halls = draw.choice(ORDERS), draw.choice(ORDERS)
    inverted = [draw.randrange(2) for _ in range(3)]
    furthest = 160 if has_controller else 200  # tenths of a degree
    late = [draw.randint(-furthest, furthest) / 10 for _ in range(3)]
    limit = draw.choice([8, draw.randint(1000, 8000) / 1000, draw.randint(80, 300) / 10])
    damage = draw_damage(draw, draw_kinds(draw, condition), limit, has_controller)
    controller = draw_controller(draw) if has_controller else None
    tries = draw.randint(2, 5) if group == "tries" else None
    return Case(phases, halls, inverted, late, limit, damage, controller, tries)


def draw_kinds(draw, condition):
    if condition == "damaged":
        return draw.sample(DAMAGE, draw.choice([1, 1, 2]))
    if condition == "corroded":
        return draw.choice([1, 2]) * ["corroded"] + draw.sample(DAMAGE, draw.choice([0, 1]))
    return []


def draw_damage(draw, kinds, limit, has_controller):
    wires, sensors = draw.sample("ABC", 3), draw.sample(["H1", "H2", "H3"], 3)
    options, broken = [], set()
    for kind in kinds:
        if kind in WINDING_DAMAGE + SENSOR_DAMAGE:
            for _ in range(2 if kind == "bridged" else 1):
                part = (wires if kind in WINDING_DAMAGE else sensors).pop()
                options += [f"--{kind}", part.lower()]
                broken.add(part)
        elif kind == "corroded":
            wire, milliohms = wires.pop(), draw.randint(1, draw.choice([10, 50, 1000]))
            options += ["--corroded", wire.lower(), str(milliohms)]
        elif kind == "lock":
            options += ["--lock", f"{draw.uniform(0, draw.choice([10, 180])):.1f}"]
        elif kind == "brake":
            options += ["--brake", f"{draw.uniform(0, draw.choice([0.5, 3])):.3f}"]
        else:
            options += [f"--{kind}"]
    seconds = 14 + 115 / min(limit, 8)  # about as long as a healthy motor's test
    seconds += 7 * has_controller
    options += ["--after", f"{draw.randrange(int(1000 * seconds))}ms"]
    return Damage(kinds, options, broken)


def draw_controller(draw):
    """Its rows come in any order, with its pins swapped about."""
    degrees = draw.choice([60, 120])
    power, sensors = dict(zip("ygb", draw.sample("ygb", 3))), draw.sample(range(3), 3)
    rows = draw.sample(SHEETS[degrees].split(","), 6)
    sheet = ["".join(row[i] for i in sensors) + f":{power[row[4]]}{power[row[5]]}" for row in rows]
    return Controller(degrees, sheet)


def run(case):
    command = [os.environ["PROGRAM"], *case.options()]
    return subprocess.run(command, capture_output=True, encoding="utf-8")


def judge_blame(case, ran, context):
    failed = set(re.findall(r"(\w+) +FAILED", ran.stdout))
    assert failed <= case.damage.broken, f"wrong blame: {context}"
    damage = " ".join(case.damage.options)
    for wire in re.findall(r"([ABC]) +bad contact", ran.stdout):
        assert f"--corroded {wire.lower()}" in damage, f"wrong contact: {context}"


def judge_refusal(case, ran, context):
    kinds = case.damage.kinds
    assert "No table: " in ran.stdout and "Commutation" not in ran.stdout, context
    assert "ookup" not in ran.stdout, context
    # Only a brake or slight corrosion can upset one test and let the next one pass.
    if "brake" not in kinds and "corroded" not in kinds:
        assert "but not the next" not in ran.stdout, f"lasting damage wasn't named: {context}"
    if not kinds and "surged with the controller's table" in ran.stdout:
        assert case.controller and case.limit < HOOKUP_LIMIT, f"a healthy motor surged: {context}"
    elif not kinds:
        assert case.limit < USABLE_LIMIT, f"a healthy motor was refused: {context}"
        assert re.search("didn't turn freely|sweeps didn't agree", ran.stdout), context


def judge_wiring(case, ran, context):
    kinds = case.damage.kinds
    tolerance = 1 if "corroded" in kinds else 0.65 if "brake" in kinds else 0.35  # degrees
    wire = dict(zip(case.phases, "ABC"))
    for i, winding in enumerate(case.halls):
        polarity = "inverted" if case.inverted[i] else "normal"
        line = f"H{i + 1}  goes with {wire[winding]}, {polarity}, "
        found = re.search(line + r"(?:([\d.]+)° (\w+))?", ran.stdout)
        assert found, f"wrong wiring: {context}"
        correction = float(found[1] or 0) * (-1 if found[2] == "early" else 1)
        assert abs(correction - case.late[i]) < tolerance, f"wrong correction: {context}"


def judge_advice(case, ran, context):
    halls, inverted, controller = case.halls, case.inverted, case.controller
    worst = max(re.findall(r"([\d.]+)° \w+ the edge", ran.stdout) + ["0.0"], key=float)
    needed = 120 if len(set(inverted)) == 1 else 60
    advice = ran.stdout.split("\n\n")[-1]
    assert ran.returncode == (0 if advice.startswith("Hookup") else 4), context
    if float(worst) > 15:
        assert f"would switch up to {worst}° out" in advice, context
    elif needed != controller.degrees:
        odd = next((i for i in range(3) if inverted.count(inverted[i]) == 1), 0)
        assert f"a {needed}° controller" in advice and f"of H{odd + 1}." in advice, context
    else:
        assert f"switching up to {worst}° out" in advice, context
        pins = dict(re.findall(r"(\w+) to ([ygb])", advice))
        assert controller.degrees == 60 or pins["A"] == "y", context
        pin_of = {winding: pins[wire] for winding, wire in zip(case.phases, "ABC")}
        for middle in range(30, 360, 60):
            past = {winding: middle - 120 * i for i, winding in enumerate("uvw")}
            level = {pins[f"H{i + 1}"]: (past[halls[i]] % 360 < 180) ^ inverted[i] for i in range(3)}
            low, _, high = sorted("uvw", key=lambda w: math.cos(math.radians(past[w] - 60)))
            row = f"{level['y']}{level['g']}{level['b']}:{pin_of[high]}{pin_of[low]}"
            assert row in controller.sheet, f"wrong hookup: {context}"


def judge_tries(ran, once, allowed, context):
    """Judges the number of tries. `once` is what the same motor gives without --tries."""
    if once.returncode != 1 or "passed the limit" in once.stdout:
        assert (ran.returncode, ran.stdout) == (once.returncode, once.stdout), context
        return
    earlier, report = ran.stdout.split("\n\n", 1)
    lines = re.split(r"\n(?! )", earlier)  # each with the parts that are named under it
    named = re.findall(r"\n  \w+ +(?:FAILED|bad contact).*", once.stdout)
    reason = re.search("No table: (.*)", once.stdout)[1]
    assert lines[0] == f"Try 1 failed: {reason}{''.join(named)}", context
    assert all(line.startswith(f"Try {i} failed: ") for i, line in enumerate(lines, 1)), context
    assert "passed the limit" not in earlier, f"the current came back on: {context}"
    if ran.returncode == 1 and "passed the limit" not in report:
        assert len(lines) + 1 == allowed, context
    else:
        assert len(lines) + 1 <= allowed, context


def check(seed, group):
    case = draw_case(random.Random(seed), group)
    ran = run(case)
    context = f"{' '.join(case.options())}\n{ran.stdout}{ran.stderr}"
    if case.tries:
        judge_tries(ran, run(replace(case, tries=None)), case.tries, context)
    judge_blame(case, ran, context)
    if ran.returncode == 1:
        judge_refusal(case, ran, context)
        return

    if case.controller:
        judge_advice(case, ran, context)
    else:
        assert ran.returncode == 0, context
    judge_wiring(case, ran, context)


def main():
    parser = argparse.ArgumentParser(description=__doc__)
    for group, (count, meaning) in GROUPS.items():
        parser.add_argument(f"--{group}", type=int, default=count, metavar="N", help=meaning)
    counts = vars(parser.parse_args())
    groups = [group for group in GROUPS for _ in range(counts[group])]
    with ThreadPoolExecutor(4) as pool:
        list(pool.map(check, itertools.count(), groups))


main()
