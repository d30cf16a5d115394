#!/usr/bin/env python3
"""Runs the built program on random plumes, and holds each clear band against the ash that's there."""
from observing import GATE, depth_for, expect_nothing_clear_above, layers, try_rule

SHOTS = 3000


def draw_plume(rng, base, depths, thin_ash_chance):
    """Returns a sky with a layer for each depth, and the thin ash and clean air between them."""
    sky, thin_ash, clean_air = "", [], []
    for index, depth in enumerate(depths):
        for _ in range(rng.choice([1, 1, 2]) if index > 0 else 0):
            top = base + rng.randint(300, 1200)
            if rng.random() < thin_ash_chance:
                sky += f"ash {base}..{top} depth {depth_for(rng.choice([1, 1, 1.5]), base, top)}\n"
                thin_ash.append((base, top))
            else:
                clean_air.append((base, top))
            base = top

        # A layer is deep enough for its ash not to be as bright as cloud.
        top = base + int(400 * depth) + rng.randint(200, 800)
        sky += f"ash {base}..{top} depth {depth}\n"
        base = top

    return sky, thin_ash, clean_air


def overlap(band, base, top):
    return min(band[1], top) - max(band[0], base)


def expect_none_clear_between_layers(bands, thin_ash):
    found = layers(bands)
    for band in bands:
        below = [kind for _, top, kind in found if top <= band[0]]
        if band[2] == "clear" and "faint" in below and len(below) < len(found):
            # The report places an edge only to the nearest gate.
            assert all(overlap(band, *ash) < 300 - GATE for ash in thin_ash)


def expect_no_false_slot(rng, look, base, depths):
    sky, thin_ash, _ = draw_plume(rng, base, depths, thin_ash_chance=0.8)
    expect_none_clear_between_layers(look(sky, shots=rng.choice([100, 300, 1000, 3000])), thin_ash)


def expect_all_clear(bands, clean_air):
    clear = [band for band in bands if band[2] == "clear"]
    for base, top in clean_air:
        assert any(overlap(band, base, top) >= top - base - 2 * GATE for band in clear)


def ash_between_two_layers_is_not_clear(rng, look):
    expect_no_false_slot(rng, look, rng.randint(0, 9000), [rng.uniform(0.1, 1.2) for _ in range(2)])


def ash_between_many_layers_is_not_clear(rng, look):
    expect_no_false_slot(rng, look, rng.randint(0, 3000), [rng.uniform(0.1, 0.7) for _ in range(4)])


def ash_above_a_nearly_opaque_layer_is_not_clear(rng, look):
    expect_no_false_slot(rng, look, rng.randint(0, 1000), [rng.uniform(1.5, 3), 2])


def draw_dense_ash(rng):
    base = rng.randint(3000, 7000)
    top = base + rng.randint(500, 1000)
    return f"daylight {rng.choice([0.1, 1])}\nash {base}..{top} depth {rng.uniform(0.3, 0.7)}\n", top


def thin_ash_on_the_highest_layer_is_not_clear(rng, look):
    """It's twice as bright as the air all the way up, so that it has no top to be found by."""
    sky, top = draw_dense_ash(rng)
    for base in range(top, 21_000, 100):
        sky += f"ash {base}..{base + 100} depth {depth_for(1, base, base + 100)}\n"
    expect_nothing_clear_above(look(sky, shots=rng.choice([300, 1000])), top)


def clean_air_on_the_highest_layer_is_clear(rng, look):
    sky, top = draw_dense_ash(rng)
    assert any(overlap(band, top, top + 600) >= 500 for band in look(sky) if band[2] == "clear")


def clean_air_between_layers_of_ash_is_clear(rng, look):
    depths = [rng.uniform(0.05, 0.4) for _ in range(3)]
    sky, _, clean_air = draw_plume(rng, rng.randint(0, 1000), depths, thin_ash_chance=0)
    expect_all_clear(look(sky), clean_air)


def arriving(sky, first_shot, shots=SHOTS):
    return sky.replace("\n", f" shots {first_shot}..{shots}\n")


def draw_arrival(rng):
    return rng.choice([SHOTS - 999, rng.randint(60, SHOTS - 999)])


def draw_cloud(rng, deepest):
    """Returns a thin cloud that's steady or passing, and its top."""
    base = rng.randint(1000, 3000)
    top, first_shot = base + rng.randint(30, 100), rng.randint(1, SHOTS - 100)
    spell = rng.choice(["", f"shots {first_shot}..{rng.randint(first_shot, SHOTS)}"])
    return f"cloud {base}..{top} depth {rng.uniform(0.25, deepest)} {spell}\n", top


def draw_depths(rng):
    return [rng.uniform(0.1, 0.9) for _ in range(rng.choice([2, 2, 3]))]


def ash_between_layers_is_not_clear_above_cloud(rng, look):
    cloud, top = draw_cloud(rng, deepest=0.8)
    base = top + rng.choice([0, rng.randint(30, 2000), rng.randint(30, 2000)])
    plume, thin_ash, _ = draw_plume(rng, base, draw_depths(rng), thin_ash_chance=0.8)
    plume = rng.choice([plume, plume, arriving(plume, draw_arrival(rng))])
    expect_none_clear_between_layers(look(cloud + plume, SHOTS), thin_ash)


def ash_between_layers_is_not_clear_if_it_came_late(rng, look):
    plume, thin_ash, _ = draw_plume(rng, rng.randint(0, 7000), draw_depths(rng), thin_ash_chance=0.8)
    expect_none_clear_between_layers(look(arriving(plume, draw_arrival(rng)), SHOTS), thin_ash)


def nor_if_the_whole_run_misses_its_layers(rng, look):
    """The last 1,000 shots show them, and are a small part of the mean."""
    shots, depths = 30_000, [rng.uniform(0.1, 0.6), rng.uniform(0.2, 0.4)]
    plume, thin_ash, _ = draw_plume(rng, rng.randint(1500, 4000), depths, thin_ash_chance=1)
    clear = [band for band in look(arriving(plume, shots - 999, shots), shots) if band[2] == "clear"]
    assert all(overlap(band, *ash) < 300 - GATE for band in clear for ash in thin_ash)


def clean_air_between_layers_is_clear_above_cloud(rng, look):
    cloud, top = draw_cloud(rng, deepest=0.4)
    depths = [rng.uniform(0.05, 0.2) for _ in range(2)]
    plume, _, clean_air = draw_plume(rng, top + rng.randint(300, 600), depths, thin_ash_chance=0)
    expect_all_clear(look("daylight 0\n" + cloud + plume, 2 * SHOTS), clean_air)


def clean_air_between_layers_is_clear_if_they_came_late(rng, look):
    depths = [rng.uniform(0.05, 0.4) for _ in range(2)]
    plume, _, clean_air = draw_plume(rng, rng.randint(1000, 3000), depths, thin_ash_chance=0)
    expect_all_clear(look(arriving(plume, draw_arrival(rng)), SHOTS), clean_air)


for seed in range(40):
    try_rule(ash_between_two_layers_is_not_clear, seed)
    try_rule(ash_between_many_layers_is_not_clear, seed)
    try_rule(ash_above_a_nearly_opaque_layer_is_not_clear, seed)
    try_rule(clean_air_between_layers_of_ash_is_clear, seed)
    try_rule(thin_ash_on_the_highest_layer_is_not_clear, seed)
    try_rule(clean_air_on_the_highest_layer_is_clear, seed)

for seed in range(50):
    try_rule(ash_between_layers_is_not_clear_above_cloud, seed)
    try_rule(ash_between_layers_is_not_clear_if_it_came_late, seed)

for seed in range(15):
    try_rule(clean_air_between_layers_is_clear_above_cloud, seed)
    try_rule(clean_air_between_layers_is_clear_if_they_came_late, seed)

for seed in range(6):
    try_rule(nor_if_the_whole_run_misses_its_layers, seed)
