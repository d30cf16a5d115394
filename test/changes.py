#!/usr/bin/env python3
"""Runs the built program on random skies that change, so that a filter is in for part of the run."""
from observing import GATE, depth_for, layers, try_rule

SHOTS = 4000


def draw_spell(rng):
    """Returns some of a run's shots, as a sky gives them, and how many they are."""
    count = rng.randint(SHOTS // 8, SHOTS * 3 // 4)
    first = rng.choice([1, rng.randint(1, SHOTS - count), SHOTS - count + 1])
    return f" shots {first}..{first + count - 1}", count


def draw_glare(rng):
    """Returns a low layer that's bright enough to need a filter, and thin enough to see through."""
    base = rng.randint(200, 900)
    if rng.random() < 0.5:
        return f"cloud {base}..{base + rng.randint(30, 200)} depth {rng.uniform(0.1, 0.5)}"
    return f"ash {base}..{base + rng.randint(200, 500)} depth {rng.uniform(0.4, 0.8)}"


def draw_ash(rng, lowest):
    base = rng.randint(lowest, lowest + 2000)
    top = base + rng.randint(300, 1000)
    return f"ash {base}..{top} depth {depth_for(rng.uniform(2, 8), base, top)}", base, top


def clear_meters(bands, base, top):
    return sum(max(min(high, top) - max(low, base), 0) for low, high, kind in bands if kind == "clear")


def expect_no_less_than_its_own_shots_show(rng, look, lines):
    """What's found in a steady sky mustn't be called clear because other shots saw an empty one."""
    spell, count = draw_spell(rng)
    daylight = f"daylight {rng.choice([0, 0.1, 1])}\n"

    # The steady run is shorter, so that a layer near the limit of detection doesn't count.
    steady = look(daylight + "".join(f"{line}\n" for line in lines), count // 3, stalls=0)
    changing = look(daylight + "".join(f"{line}{spell}\n" for line in lines), SHOTS, stalls=0)
    assert layers(steady)
    for base, top, _ in layers(steady):
        assert clear_meters(changing, base + GATE, top - GATE) < 300
        assert clear_meters(changing, base, top) < top - base


def ash_that_comes_with_a_bright_layer_is_not_clear(rng, look):
    expect_no_less_than_its_own_shots_show(rng, look, [draw_glare(rng), draw_ash(rng, 1500)[0]])


def ash_under_a_passing_cloud_is_not_clear(rng, look):
    ash, _, top = draw_ash(rng, 0)
    base = top + rng.randint(0, 300)
    expect_no_less_than_its_own_shots_show(rng, look, [ash, f"cloud {base}..{base + 100} depth 20"])


def a_passing_plume_is_not_clear(rng, look):
    base = rng.randint(0, 400)
    plume = f"ash {base}..{base + rng.randint(1000, 3000)} depth {rng.uniform(1, 1.8)}"
    expect_no_less_than_its_own_shots_show(rng, look, [plume])


def a_passing_layer_moves_no_other_and_makes_none_up(rng, look):
    ash, base, top = draw_ash(rng, 1600)
    bands = look(f"{draw_glare(rng)}{draw_spell(rng)[0]}\n{ash}\n", SHOTS)
    [(low, high, kind)] = [band for band in layers(bands) if band[1] > 1400 + GATE]
    assert kind == "faint" and abs(low - base) <= GATE and abs(high - top) <= GATE


def a_passing_cloud_doesnt_fill_the_clean_air_between_two_layers(rng, look):
    """The darkest filters only get a few shots of them, as the wheel goes by."""
    base, low = rng.randint(1000, 2000), rng.randint(2400, 2800)
    high = low + rng.randint(330, 500)
    sky = f"daylight 0\ncloud {base}..{base + 80} depth {rng.uniform(0.3, 0.4)} shots 200..{rng.randint(220, 400)}\n"
    sky += f"ash {low - 400}..{low} depth {rng.uniform(0.1, 0.2)}\nash {high}..{high + 500} depth {rng.uniform(0.15, 0.25)}\n"
    assert all(top <= low + GATE or bottom >= high - GATE for bottom, top, _ in layers(look(sky, 1000)))


for seed in range(100):
    try_rule(a_passing_cloud_doesnt_fill_the_clean_air_between_two_layers, seed)

for seed in range(30):
    try_rule(ash_that_comes_with_a_bright_layer_is_not_clear, seed)
    try_rule(ash_under_a_passing_cloud_is_not_clear, seed)
    try_rule(a_passing_plume_is_not_clear, seed)
    try_rule(a_passing_layer_moves_no_other_and_makes_none_up, seed)
