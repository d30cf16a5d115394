#!/usr/bin/env python3
"""Runs the built program on very bright and very faint layers, and checks the heights that it gives."""
from observing import GATE, depth_for, layers, try_rule


def ash(base, top, brightness):
    """Returns a layer that sends back at least this multiple of what the air does."""
    return f"ash {base}..{top} depth {depth_for(brightness - 1, base, top)}\n"


def a_bright_layer_takes_in_no_clear_air(rng, look):
    base = rng.randint(500, 5000)
    top = base + rng.choice([10, 30, 60, 100])
    sky = f"{rng.choice(['ash', 'cloud'])} {base}..{top} depth {rng.choice([0.02, 0.05, 0.1])}\n"
    found = layers(look(sky, shots=rng.choice([100, 300, 1000])))
    assert base - GATE < found[0][0] <= base + GATE and top - GATE <= found[-1][1] < top + GATE


def ash_twice_as_bright_is_found_just_under_where_clear_air_ends(rng, look):
    daylight, shots = f"daylight {rng.choice([0, 0.1, 1])}\n", rng.choice([100, 200, 400])

    # Stalls would lose more shots in one run than the other, and move the ceiling.
    ceiling = int(max(top for _, top, kind in look(daylight, shots, stalls=0) if kind == "clear"))
    base = ceiling - rng.randint(330, 600)
    [(low, high, kind)] = layers(look(daylight + ash(base, base + 300, 2), shots, stalls=0))
    assert kind == "faint" and abs(low - base) <= 150 and abs(high - (base + 300)) <= 150


def the_faintest_ash_that_is_found_is_near_its_heights(rng, look):
    daylight, shots = f"daylight {rng.choice([0, 0.1, 1])}\n", rng.choice([100, 300])
    base, meters = rng.randint(0, 8000), rng.choice([300, 1000, 3000])
    for step in range(20):
        bands = look(daylight + ash(base, base + meters, 1 + 0.04 * 1.4**step), shots)
        if layers(bands):
            break

    # At six standard errors, noise can move an edge by a good part of the layer's depth.
    [(low, high, kind)] = layers(bands)
    assert kind == "faint" and abs(low - base) <= meters * 2 / 3 and high <= base + meters * 5 / 3

    # If the top comes out too low, the ash above it mustn't be called clear.
    above = next(band for band in bands if band[0] == high)
    assert high >= base + meters / 3 or above[2] == "unseen"


for seed in range(150):
    try_rule(a_bright_layer_takes_in_no_clear_air, seed)

for seed in range(75):
    try_rule(ash_twice_as_bright_is_found_just_under_where_clear_air_ends, seed)
    try_rule(the_faintest_ash_that_is_found_is_near_its_heights, seed)
