#!/usr/bin/env python3
"""Runs the built program on random skies, and holds each report against the sky that it came from."""
import math
import os
import random
import re
import subprocess

GATE = 30


def observe(sky, seed, stalls):
    """Returns the report's bands from the ground up, as (base, top, kind)."""
    command = [os.environ["PROGRAM"], "--shots", "3000", "--seed", str(seed), "--stalls", str(stalls)]
    run = subprocess.run(command, input=sky, text=True, capture_output=True)
    assert run.returncode == (1 if "Stopped early" in run.stdout else 0), run.stderr
    summary, table = run.stdout.replace(",", "").replace("and up", "inf").split("Finding\n")

    fired, accepted, rejected, lost = map(int, re.findall(r"\d+", summary.splitlines()[0]))
    assert fired == accepted + rejected + lost and (fired == 3000 or run.returncode == 1)
    assert accepted == sum(map(int, re.findall(r"^  (\d+) with", summary, re.M)))

    rows = [line.split() for line in reversed(table.splitlines())]
    bands = [(float(row[0]), float(row[1]), row[4]) for row in rows]
    assert [base for base, _, _ in bands] + [math.inf] == [0] + [top for _, top, _ in bands]
    return bands


def layers(bands):
    return [band for band in bands if band[2] in ("faint", "cloud")]


def faint_ash(rng, lowest):
    """Returns a layer whose echo is three to six times the air's."""
    base = rng.randint(lowest, 9000)
    top = base + rng.randint(150, 1000)
    air_backscatter = 1.5e-6 * math.exp(-base / 8000)
    depth = rng.uniform(2, 5) * air_backscatter * 50 * (top - base)
    return f"ash {base}..{top} depth {depth}\n", base, top


def is_at(band, base, top):
    return band[2] == "faint" and abs(band[0] - base) <= GATE and abs(band[1] - top) <= GATE


def empty_sky_has_no_layers(rng, look):
    bands = look("")
    assert [kind for _, _, kind in bands] == ["clear", "unseen"] and bands[0][1] > 10_000


def ash_is_found_at_its_height(rng, look):
    ash, base, top = faint_ash(rng, 0)
    [found] = layers(look(ash))
    assert is_at(found, base, top)


def air_above_opaque_cloud_is_unseen(rng, look):
    base = int(8000 * rng.random() ** 3)
    top = base + rng.randint(1, 1000)
    ash, _, _ = faint_ash(rng, top)
    bands = look(f"cloud {base}..{top} depth {rng.uniform(8, 60)}\n{ash}")
    assert bands[-1][2] == "unseen" and bands[-1][0] < top + GATE
    [cloud] = layers(bands)
    assert cloud[2] == "cloud" and abs(cloud[0] - base) <= GATE


def ash_is_found_past_a_passing_cloud(rng, look):
    cloud_base, first_shot = rng.randint(400, 2000), rng.randint(1, 2000)
    shots = f"{first_shot}..{first_shot + rng.randint(20, 1000)}"
    ash, base, top = faint_ash(rng, 3000)
    cloud, found = layers(look(f"cloud {cloud_base}..{cloud_base + 300} depth 9 shots {shots}\n{ash}"))
    assert cloud[2] == "cloud" and abs(cloud[0] - cloud_base) <= GATE
    assert is_at(found, base, top)


def try_rule(rule, seed):
    rng = random.Random(seed)
    seen = []

    def look(sky):
        sky += f"daylight {rng.choice([0, 0.1, 1])}\n"
        seen.append(sky)
        seen.append(observe(sky, seed, stalls=rng.choice([0, 1, 30])))
        return seen[-1]

    try:
        rule(rng, look)
    except (AssertionError, ValueError):
        print(f"{rule.__name__} failed with seed {seed}: {seen}")
        raise


for seed in range(40):
    try_rule(empty_sky_has_no_layers, seed)
    try_rule(ash_is_found_at_its_height, seed)
    try_rule(air_above_opaque_cloud_is_unseen, seed)
    try_rule(ash_is_found_past_a_passing_cloud, seed)
