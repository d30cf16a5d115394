#!/usr/bin/env python3
"""Runs the built program by day, for long enough that noise no longer hides the instrument's own errors."""
from observing import GATE, depth_for, layers, try_rule

SHOTS = 250_000


def draw_bright_layer(rng):
    """Returns a thin cloud, or ash that's as bright, with its heights."""
    base = GATE * rng.randint(150, 200)
    top = base + GATE * rng.randint(6, 10)
    return f"daylight 1\n{rng.choice(['cloud', 'ash'])} {base}..{top} depth {rng.uniform(0.5, 0.8)}\n", base, top


def heights_of_layers(bands):
    return [height for low, high, _ in layers(bands) for height in range(int(low), int(high), GATE)]


def clean_air_above_a_bright_layer_is_clear(rng, look):
    sky, base, top = draw_bright_layer(rng)
    bands = look(sky, SHOTS)
    assert heights_of_layers(bands) == list(range(base, top, GATE))
    assert any(low == top and high > top + 3000 for low, high, kind in bands if kind == "clear")


def ash_just_above_a_bright_layer_is_found_and_nothing_else(rng, look):
    sky, base, top = draw_bright_layer(rng)
    low = top + GATE * rng.choice([0, 1, 1, 10])
    sky += f"ash {low}..{low + 300} depth {depth_for(1, low, low + 300)}\n"
    assert heights_of_layers(look(sky, SHOTS)) == [*range(base, top, GATE), *range(low, low + 300, GATE)]


for seed in range(2):
    try_rule(clean_air_above_a_bright_layer_is_clear, seed)
    try_rule(ash_just_above_a_bright_layer_is_found_and_nothing_else, seed)
