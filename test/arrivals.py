#!/usr/bin/env python3
"""Runs the built program on random clouds that are there for the last 1,000 shots, or gone by then."""
from observing import GATE, depth_for, expect_nothing_clear_above, expect_seen, layers, try_rule

SHOTS = 2500
FIRST_RECENT = SHOTS - 999


def until_the_end(rng):
    return f"shots {rng.choice([FIRST_RECENT, rng.randint(60, FIRST_RECENT)])}..{SHOTS}"


def draw_heights(rng, lowest, highest):
    base = lowest + int((highest - lowest) * rng.random() ** 2)
    return base, base + 1 + int(3000 * rng.random() ** 3)


def opaque(rng):
    return rng.choice([3, rng.uniform(3, 5), 30])


def air_above_an_opaque_cloud_that_stays_is_unseen(rng, look):
    base, top = draw_heights(rng, 300, 17_000)
    bands = look(f"cloud {base}..{top} depth {opaque(rng)} {until_the_end(rng)}\n", SHOTS)
    expect_nothing_clear_above(bands, top)
    expect_seen(bands, 0, min(base - 2 * GATE, 6000))


def nor_is_it_clear_if_the_cloud_had_a_gap_or_was_thin(rng, look):
    base, top = draw_heights(rng, 0, 12_000)
    depth, last_shot = rng.choice([(opaque(rng), rng.randint(1, 1200)), (rng.uniform(0.1, 1), SHOTS)])
    sky = f"cloud {base}..{top} depth {depth} shots 1..{last_shot}\n"
    sky += f"cloud {base}..{top} depth {opaque(rng)} shots {FIRST_RECENT}..{SHOTS}\n"
    expect_nothing_clear_above(look(sky, SHOTS), top)


def nor_if_another_layer_dims_the_cloud(rng, look):
    low, high = draw_heights(rng, 200, 1500)
    spell = rng.choice(["", until_the_end(rng)])
    sky = f"{rng.choice(['ash', 'cloud'])} {low}..{high} depth {rng.uniform(0.1, 2)} {spell}\n"
    base, top = draw_heights(rng, high, 15_000)
    sky += f"cloud {base}..{top} depth {opaque(rng)} {until_the_end(rng)}\n"
    expect_nothing_clear_above(look(sky, SHOTS), top)


def ash_above_fog_that_stops_the_laser_is_found_and_no_air_is_clear(rng, look):
    base, ash_base = GATE * rng.randint(0, 5), rng.randint(1000, 4000)
    sky = f"ash {ash_base}..{ash_base + 600} depth {depth_for(4, ash_base, ash_base + 600)}\n"
    sky += f"cloud {base}..{base + 100} depth 30 shots {rng.randint(400, SHOTS - 20)}..{SHOTS}\n"
    bands = look(sky, SHOTS)
    expect_nothing_clear_above(bands, base)
    assert abs(layers(bands)[-1][0] - ash_base) <= GATE


def air_above_a_thin_cloud_that_stays_is_seen(rng, look):
    base, top = draw_heights(rng, 300, 5000)
    bands = look(f"cloud {base}..{top} depth {rng.uniform(0.02, 0.5)} {until_the_end(rng)}\n", SHOTS)
    expect_seen(bands, top + 300, top + 600)


def air_above_an_opaque_cloud_that_has_gone_is_seen(rng, look):
    base, top = draw_heights(rng, 300, 5000)
    shots = f"{rng.randint(500, FIRST_RECENT - 1)}..{FIRST_RECENT - 1}"
    expect_seen(look(f"cloud {base}..{top} depth {opaque(rng)} shots {shots}\n", SHOTS), top + 300, top + 600)


for seed in range(40):
    try_rule(air_above_an_opaque_cloud_that_stays_is_unseen, seed)
    try_rule(nor_is_it_clear_if_the_cloud_had_a_gap_or_was_thin, seed)
    try_rule(nor_if_another_layer_dims_the_cloud, seed)
    try_rule(ash_above_fog_that_stops_the_laser_is_found_and_no_air_is_clear, seed)
    try_rule(air_above_a_thin_cloud_that_stays_is_seen, seed)
    try_rule(air_above_an_opaque_cloud_that_has_gone_is_seen, seed)
