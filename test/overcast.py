#!/usr/bin/env python3
"""Runs the built program on skies that are overcast for the last 1,000 shots, but not plainly so."""
from observing import expect_nothing_clear_above, expect_seen, try_rule


def nothing_is_clear_above_a_deep_cloud(rng, look):
    """Its upper part is no brighter than the air that the earlier shots saw."""
    shots, base = 15_000, rng.randint(1000, 6000)
    top, spell = base + rng.randint(3000, 7000), f"shots {shots - 999}..{shots}"
    sky = f"cloud {base}..{top} depth 3 {spell}\n"
    if rng.random() < 0.3:
        low, high = rng.choice([(base, top), (base - 500, base), (base - 900, base - 500)])
        sky += f"ash {low}..{high} depth {rng.uniform(0.05, 0.8)} {spell}\n"
    expect_nothing_clear_above(look(sky, shots), top)


def nothing_is_clear_above_a_cloud_whose_gap_has_closed(rng, look):
    """A steady low cloud keeps the darkest filter in."""
    shots, base = 40_000, rng.randint(6000, 8000)
    top = base + rng.randint(30, 200)
    sky = f"daylight 0\ncloud 300..330 depth {rng.uniform(0.2, 0.5)}\n"
    sky += f"cloud {base}..{top} depth {rng.uniform(3, 10)} shots {int(shots * rng.uniform(0.3, 0.45))}..{shots}\n"
    expect_nothing_clear_above(look(sky, shots), top)


def nothing_is_clear_above_a_drifting_cloud(rng, look):
    shots, steps = 2500, rng.choice([10, 20, 50, 50])
    lowest, rise, meters = rng.randint(300, 7000), rng.randint(60, 170), rng.randint(30, 200)
    bases = [lowest + rise * step for step in range(steps)]
    bases = rng.choice([bases, bases[::-1], rng.sample(bases, steps)])
    depth, length = rng.choice([3, 5]), 1000 // steps
    sky = "".join(
        f"cloud {base}..{base + meters} depth {depth} shots {first}..{first + length - 1}\n"
        for base, first in zip(bases, range(shots - 999, shots, length))
    )
    expect_nothing_clear_above(look(sky, shots), max(bases) + meters)


def air_is_seen_above_a_drifting_thin_cloud(rng, look):
    lowest, depth = rng.randint(1000, 3000), rng.uniform(0.1, 0.5)
    sky = "".join(
        f"cloud {base}..{base + 100} depth {depth} shots {1501 + 100 * step}..{1600 + 100 * step}\n"
        for step, base in enumerate(range(lowest + 810, lowest - 1, -90))
    )
    expect_seen(look(sky, 2500), lowest + 1200, lowest + 3000)


for seed in range(25):
    try_rule(nothing_is_clear_above_a_deep_cloud, seed, "--filter", "216" if seed % 2 else "36")

for seed in range(10):
    try_rule(nothing_is_clear_above_a_cloud_whose_gap_has_closed, seed)
    try_rule(air_is_seen_above_a_drifting_thin_cloud, seed)

for seed in range(60):
    try_rule(nothing_is_clear_above_a_drifting_cloud, seed)
