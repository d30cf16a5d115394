"""Runs the built program for the scripts that draw random skies."""
import math
import os
import random
import re
import subprocess

GATE = 30


def run_program(sky, seed, shots, stalls, *options):
    command = [os.environ["PROGRAM"], "--shots", str(shots), "--seed", str(seed), "--stalls", str(stalls)]
    run = subprocess.run([*command, *options], input=sky, text=True, capture_output=True)
    assert run.returncode == (1 if "Stopped early" in run.stdout else 0), run.stderr
    return run.stdout


def observe(sky, seed, shots, stalls, *options):
    return read_report(run_program(sky, seed, shots, stalls, *options), shots)


def read_report(report, shots):
    """Returns the report's bands from the ground up, as (base, top, kind)."""
    summary, table = report.replace(",", "").replace("and up", "inf").split("Finding\n")

    fired, accepted, rejected, lost = map(int, re.findall(r"\d+", summary.splitlines()[0]))
    assert fired == accepted + rejected + lost and (fired == shots or "Stopped early" in summary)
    assert accepted == sum(map(int, re.findall(r"^  (\d+) with", summary, re.M)))

    rows = [line.split() for line in reversed(table.splitlines())]
    bands = [(float(row[0]), float(row[1]), "shadow" if row[-1] == "shadow" else row[4]) for row in rows]
    assert [base for base, _, _ in bands] + [math.inf] == [0] + [top for _, top, _ in bands]
    return bands


def layers(bands):
    return [band for band in bands if band[2] in ("faint", "cloud")]


def air_backscatter(height):
    return 1.5e-6 * math.exp(-height / 8000)


def try_rule(rule, seed, *options):
    rng = random.Random(seed)
    seen = []

    def look(sky, shots=3000, stalls=None):
        if "daylight" not in sky:
            sky += f"daylight {rng.choice([0, 0.1, 1])}\n"
        seen.append(sky)
        seen.append(observe(sky, seed, shots, rng.choice([0, 1, 30]) if stalls is None else stalls, *options))
        return seen[-1]

    try:
        rule(rng, look)
    except (AssertionError, IndexError, ValueError):
        print(f"{rule.__name__} failed with seed {seed} and options {options}: {seen}")
        raise
