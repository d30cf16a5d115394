#!/usr/bin/env python3
"""Runs the built program on random skies through each filter that the operator can choose."""
from observing import air_backscatter, layers, try_rule

FILTERS = ["1", "6", "36", "216"]


def expect_nothing_clear_above(bands, height):
    assert all(top <= height for _, top, kind in bands if kind == "clear")


def an_empty_sky_has_no_layers(rng, look):
    assert not layers(look("", shots=int(1000 ** rng.random())))


def a_quick_look_has_nothing_clear_above_an_opaque_cloud(rng, look):
    """It has too few shots for a fit, so a light filter leaves much of the cloud unmeasured."""
    base = int(3000 * rng.random() ** 2)
    top, meters = base + rng.randint(10, 600), rng.randint(300, 4000)
    sky = f"cloud {base}..{top} depth {rng.uniform(3, 3.1)}\n"
    if rng.random() < 0.5:
        material, lidar_ratio = rng.choice([("ash", 50), ("cloud", 18)])
        depth = rng.uniform(1, 45) * air_backscatter(top) * lidar_ratio * meters
        sky += f"{material} {top}..{top + meters} depth {depth}\n"
    expect_nothing_clear_above(look(sky, shots=int(50 ** rng.random())), top)


def a_long_run_has_nothing_clear_above_an_opaque_cloud_that_had_a_gap(rng, look):
    """Behind the darkest filter, the last 1,000 shots are too dim to show that the gap has closed."""
    shots, base = 40_000, rng.randint(3500, 7000)
    top = base + rng.randint(10, 200)
    sky = f"daylight 0\ncloud {base}..{top} depth 3 shots {int(shots * rng.uniform(0.2, 0.4))}..{shots}\n"
    sky += rng.choice([f"ash {base}..{top}", "cloud 300..330"]) + f" depth {rng.uniform(0.2, 0.4)}\n"
    expect_nothing_clear_above(look(sky, shots), top)


for chosen in FILTERS:
    for seed in range(50):
        try_rule(an_empty_sky_has_no_layers, seed, "--filter", chosen)

    for seed in range(400):
        try_rule(a_quick_look_has_nothing_clear_above_an_opaque_cloud, seed, "--filter", chosen)

for chosen in ["1", "216"]:
    for seed in range(6):
        try_rule(a_long_run_has_nothing_clear_above_an_opaque_cloud_that_had_a_gap, seed, "--filter", chosen)
