#!/usr/bin/env python3
"""Runs the built program on random skies through each filter that the operator can choose."""
import csv
import math
import re

from observing import depth_for, expect_nothing_clear_above, layers, run_program, try_rule

FILTERS = ["1", "6", "36", "216"]


def an_empty_sky_has_no_layers(rng, look):
    assert not layers(look("", shots=int(1000 ** rng.random())))


def a_quick_look_has_nothing_clear_above_an_opaque_cloud(rng, look):
    """It has too few shots for a fit, so a light filter leaves much of the cloud unmeasured."""
    base = int(3000 * rng.random() ** 2)
    top, meters = base + rng.randint(10, 600), rng.randint(300, 4000)
    sky = f"cloud {base}..{top} depth {rng.uniform(3, 3.1)}\n"
    if rng.random() < 0.5:
        material = rng.choice(["ash", "cloud"])
        depth = depth_for(rng.uniform(1, 45), top, top + meters, material)
        sky += f"{material} {top}..{top + meters} depth {depth}\n"
    expect_nothing_clear_above(look(sky, shots=int(50 ** rng.random())), top)


def a_long_run_has_nothing_clear_above_an_opaque_cloud_that_had_a_gap(rng, look):
    """Behind the darkest filter, the last 1,000 shots are too dim to show that the gap has closed."""
    shots, base = 40_000, rng.randint(3500, 7000)
    top = base + rng.randint(10, 200)
    sky = f"daylight 0\ncloud {base}..{top} depth 3 shots {int(shots * rng.uniform(0.2, 0.4))}..{shots}\n"
    sky += rng.choice([f"ash {base}..{top}", "cloud 300..330"]) + f" depth {rng.uniform(0.2, 0.4)}\n"
    expect_nothing_clear_above(look(sky, shots), top)


def echoes(sky, chosen):
    """Returns the photons of each 300 m, with their variance."""
    rows = list(csv.DictReader(run_program(sky, int(chosen), 4000, 1, "--profile", "--filter", chosen).splitlines()))
    parts = [rows[at : at + 10] for at in range(0, len(rows), 10)]
    return [
        (sum(float(row["photons"]) for row in part), sum(float(row["standard_error"]) ** 2 for row in part))
        for part in parts
    ]


def expect_the_unfiltered_profile(sky, chosen):
    for (photons, variance), (expected, its_variance) in zip(echoes(sky, chosen), echoes(sky, "1"), strict=True):
        # The analog channel's gain is only fitted to about 1%.
        assert abs(photons - expected) <= 5 * math.sqrt(variance + its_variance) + 0.01 * expected, (sky, chosen)


def expect_every_period_to_come_back_to(chosen):
    sky = "cloud 900..1200 depth 9 shots 950..1050\n"
    periods = run_program(sky, 1, 3000, 30, "--every", "1000", "--filter", chosen).split("Period")[1:]
    used = [re.findall(r"^  [\d,]+ with (?:no|the 1/(\d+)) filter", period.split("Whole")[0], re.M) for period in periods]
    first, second, third = ([attenuation or "1" for attenuation in filters] for filters in used)
    assert first[0] == chosen and second == FILTERS[FILTERS.index(chosen) :] and third == [chosen], used


for chosen in FILTERS:
    expect_the_unfiltered_profile("daylight 0.5\nash 2100..2700 depth 0.06\n", chosen)
    expect_every_period_to_come_back_to(chosen)
    for seed in range(50):
        try_rule(an_empty_sky_has_no_layers, seed, "--filter", chosen)

    for seed in range(400):
        try_rule(a_quick_look_has_nothing_clear_above_an_opaque_cloud, seed, "--filter", chosen)

for chosen in ["1", "216"]:
    for seed in range(6):
        try_rule(a_long_run_has_nothing_clear_above_an_opaque_cloud_that_had_a_gap, seed, "--filter", chosen)
