"""What the scripts share: running the built program, describing ash and judging a report."""
import math
import os
import random
import re
import subprocess

GATE = 30

# A layer takes this much light from the beam, for each unit that it sends back.
LIDAR_RATIOS = {"ash": 50, "cloud": 18}


def run_program(sky, seed, shots, stalls, *options):
    command = [os.environ["PROGRAM"], "--shots", str(shots), "--seed", str(seed), "--stalls", str(stalls)]
    run = subprocess.run([*command, *options], input=sky, text=True, capture_output=True)
    assert run.returncode == (1 if "Stopped early" in run.stdout else 0), run.stderr
    return run.stdout


def observe(sky, seed, shots, stalls, *options):
    return read_report(run_program(sky, seed, shots, stalls, *options), shots)


def read_report(report, shots):
    """Returns the report's bands from the ground up, as (base, top, kind)."""
    summary, table = report.replace(",", "").replace("and up", "inf").split("Finding\n")

    fired, accepted, rejected, lost = map(int, re.findall(r"\d+", summary.splitlines()[0]))
    assert fired == accepted + rejected + lost and (fired == shots or "Stopped early" in summary)
    assert accepted == sum(map(int, re.findall(r"^  (\d+) with", summary, re.M)))

    rows = [line.split() for line in reversed(table.splitlines())]
    bands = [(float(row[0]), float(row[1]), "shadow" if row[-1] == "shadow" else row[4]) for row in rows]
    assert [base for base, _, _ in bands] + [math.inf] == [0] + [top for _, top, _ in bands]
    return bands


def layers(bands):
    return [band for band in bands if band[2] in ("faint", "cloud")]


def expect_nothing_clear_above(bands, height):
    assert all(top <= height for _, top, kind in bands if kind == "clear")


def expect_seen(bands, base, top):
    """A shadow has its own rule, and is only put on air that would otherwise be clear."""
    assert any(low <= base and high >= top for low, high, kind in bands if kind in ("clear", "shadow"))


def air_backscatter(height):
    return 1.5e-6 * math.exp(-height / 8000)


def depth_for(excess, base, top, material="ash"):
    """Returns the optical depth of a layer that sends back `excess` times what the air at its base does.

    That's on top of the air's own echo, so an excess of 1 makes it twice as bright as the air.
    """
    return excess * air_backscatter(base) * LIDAR_RATIOS[material] * (top - base)


def try_rule(rule, seed, *options, observer=observe):
    """Calls the rule with a source of random numbers, and a function that shows a sky to the observer."""
    rng = random.Random(seed)
    seen = []

    def look(sky, shots=3000, stalls=None, **settings):
        if "daylight" not in sky:
            sky += f"daylight {rng.choice([0, 0.1, 1])}\n"
        if stalls is None:
            stalls = rng.choice([0, 1, 30])
        seen.append((sky, shots, stalls, settings))
        seen.append(observer(sky, seed, shots, stalls, *options, **settings))
        return seen[-1]

    try:
        rule(rng, look)
    except (AssertionError, IndexError, ValueError):
        print(f"{rule.__name__} failed with seed {seed} and options {options}: {seen}")
        raise
