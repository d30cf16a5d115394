#!/usr/bin/env python3
"""Runs the built program on random skies, and holds each report against the sky that it came from."""
from observing import GATE, depth_for, layers, try_rule


def faint_ash(rng, lowest):
    """Returns a layer whose echo is three to six times the air's."""
    base = rng.randint(lowest, 9000)
    top = base + rng.randint(150, 1000)
    depth = depth_for(rng.uniform(2, 5), base, top)
    return f"ash {base}..{top} depth {depth}\n", base, top


def is_at(band, base, top):
    return band[2] == "faint" and abs(band[0] - base) <= GATE and abs(band[1] - top) <= GATE


def empty_sky_has_no_layers(rng, look):
    bands = look("")
    assert [kind for _, _, kind in bands] == ["clear", "unseen"] and bands[0][1] > 10_000


def ash_is_found_at_its_height(rng, look):
    ash, base, top = faint_ash(rng, 0)
    [found] = layers(look(ash))
    assert is_at(found, base, top)


def air_above_opaque_cloud_is_unseen(rng, look):
    base = int(8000 * rng.random() ** 3)
    top = base + rng.randint(1, 1000)
    ash, _, _ = faint_ash(rng, top)
    bands = look(f"cloud {base}..{top} depth {rng.uniform(8, 60)}\n{ash}")
    assert bands[-1][2] == "unseen" and bands[-1][0] < top + GATE
    [cloud] = layers(bands)
    assert cloud[2] == "cloud" and abs(cloud[0] - base) <= GATE


def ash_is_found_past_a_passing_cloud(rng, look):
    cloud_base, first_shot = rng.randint(400, 2000), rng.randint(1, 2000)
    shots = f"{first_shot}..{first_shot + rng.randint(20, 1000)}"
    ash, base, top = faint_ash(rng, 3000)
    cloud, found = layers(look(f"cloud {cloud_base}..{cloud_base + 300} depth 9 shots {shots}\n{ash}"))
    assert cloud[2] == "cloud" and abs(cloud[0] - cloud_base) <= GATE
    assert is_at(found, base, top)


for seed in range(40):
    try_rule(empty_sky_has_no_layers, seed)
    try_rule(ash_is_found_at_its_height, seed)
    try_rule(air_above_opaque_cloud_is_unseen, seed)
    try_rule(ash_is_found_past_a_passing_cloud, seed)
