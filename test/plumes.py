#!/usr/bin/env python3
"""Runs the built program on random plumes, and holds each clear band against the ash that's there."""
from observing import GATE, air_backscatter, layers, try_rule


def draw_plume(rng, base, depths, thin_ash_chance):
    """Returns a sky with a layer for each depth, and the thin ash and clean air between them."""
    sky, thin_ash, clean_air = "", [], []
    for index, depth in enumerate(depths):
        for _ in range(rng.choice([1, 1, 2]) if index > 0 else 0):
            top = base + rng.randint(300, 1200)
            if rng.random() < thin_ash_chance:
                # Ash that sends back as much as the air does is twice as bright.
                backscatter = rng.choice([1, 1, 1.5]) * air_backscatter(base)
                sky += f"ash {base}..{top} depth {backscatter * 50 * (top - base)}\n"
                thin_ash.append((base, top))
            else:
                clean_air.append((base, top))
            base = top

        # A layer is deep enough for its ash not to be as bright as cloud.
        top = base + int(400 * depth) + rng.randint(200, 800)
        sky += f"ash {base}..{top} depth {depth}\n"
        base = top

    return sky, thin_ash, clean_air


def overlap(band, base, top):
    return min(band[1], top) - max(band[0], base)


def expect_no_false_slot(rng, look, base, depths):
    sky, thin_ash, _ = draw_plume(rng, base, depths, thin_ash_chance=0.8)
    bands = look(sky, shots=rng.choice([100, 300, 1000, 3000]))
    found = layers(bands)
    for band in bands:
        below = [kind for _, top, kind in found if top <= band[0]]
        is_between_faint_layers = 0 < len(below) < len(found) and "cloud" not in below
        if band[2] == "clear" and is_between_faint_layers:
            # The report places an edge only to the nearest gate.
            assert all(overlap(band, *ash) < 300 - GATE for ash in thin_ash)


def ash_between_two_layers_is_not_clear(rng, look):
    expect_no_false_slot(rng, look, rng.randint(0, 9000), [rng.uniform(0.1, 1.2) for _ in range(2)])


def ash_between_many_layers_is_not_clear(rng, look):
    expect_no_false_slot(rng, look, rng.randint(0, 3000), [rng.uniform(0.1, 0.7) for _ in range(4)])


def ash_above_a_nearly_opaque_layer_is_not_clear(rng, look):
    expect_no_false_slot(rng, look, rng.randint(0, 1000), [rng.uniform(1.5, 3), 2])


def draw_dense_ash(rng):
    base = rng.randint(3000, 7000)
    top = base + rng.randint(500, 1000)
    return f"daylight {rng.choice([0.1, 1])}\nash {base}..{top} depth {rng.uniform(0.3, 0.7)}\n", top


def thin_ash_on_the_highest_layer_is_not_clear(rng, look):
    """It's twice as bright as the air all the way up, so that it has no top to be found by."""
    sky, top = draw_dense_ash(rng)
    for base in range(top, 21_000, 100):
        sky += f"ash {base}..{base + 100} depth {air_backscatter(base) * 50 * 100}\n"
    assert all(high <= top for _, high, kind in look(sky, shots=rng.choice([300, 1000])) if kind == "clear")


def clean_air_on_the_highest_layer_is_clear(rng, look):
    sky, top = draw_dense_ash(rng)
    assert any(overlap(band, top, top + 600) >= 500 for band in look(sky) if band[2] == "clear")


def clean_air_between_layers_of_ash_is_clear(rng, look):
    depths = [rng.uniform(0.05, 0.4) for _ in range(3)]
    sky, _, clean_air = draw_plume(rng, rng.randint(0, 1000), depths, thin_ash_chance=0)
    clear = [band for band in look(sky) if band[2] == "clear"]
    for base, top in clean_air:
        assert any(overlap(band, base, top) >= top - base - 2 * GATE for band in clear)


for seed in range(40):
    try_rule(ash_between_two_layers_is_not_clear, seed)
    try_rule(ash_between_many_layers_is_not_clear, seed)
    try_rule(ash_above_a_nearly_opaque_layer_is_not_clear, seed)
    try_rule(clean_air_between_layers_of_ash_is_clear, seed)
    try_rule(thin_ash_on_the_highest_layer_is_not_clear, seed)
    try_rule(clean_air_on_the_highest_layer_is_clear, seed)
