#!/usr/bin/env python3
"""Runs the built program on random clouds, and checks that no air above an opaque one is clear."""
from observing import GATE, depth_for, expect_nothing_clear_above, layers, try_rule


def draw_cloud(rng, lowest, depth):
    base = lowest + int(6000 * rng.random() ** 2)
    top = base + 1 + int(1500 * rng.random() ** 2)
    return f"cloud {base}..{top} depth {depth}\n", base, top


def barely_opaque(rng):
    return 3 + 2 * rng.random() ** 2


def air_above_a_barely_opaque_cloud_is_unseen(rng, look):
    cloud, base, top = draw_cloud(rng, 0, barely_opaque(rng))
    bands = look(cloud, shots=rng.choice([10, 300, 3000, 10_000]))
    assert bands[-1][2] == "unseen" and bands[-1][0] < top + GATE

    # Ten shots may not even reach the cloud.
    assert bands[-1][0] < base or abs(layers(bands)[0][0] - base) <= GATE


def ash_on_an_opaque_cloud_is_not_clear(rng, look):
    cloud, _, top = draw_cloud(rng, 0, barely_opaque(rng))
    meters = rng.randint(300, 3000)
    depth = depth_for(rng.choice([1, 3, 7, 15, 40]), top, top + meters)
    expect_nothing_clear_above(look(f"{cloud}ash {top}..{top + meters} depth {depth}\n", shots=5000), top)


def a_bright_layer_on_an_opaque_cloud_is_not_clear(rng, look):
    """Its echo is as strong as clean air's would be above a thinner cloud, and noise hides its fading."""
    base = int(2500 * rng.random() ** 2)
    top, meters = base + rng.randint(10, 500), rng.randint(1000, 5000)
    material = rng.choice(["ash", "cloud", "cloud"])
    depth = depth_for(rng.uniform(12, 40), top, top + meters, material)
    sky = f"cloud {base}..{top} depth {rng.uniform(3, 3.1)}\n{material} {top}..{top + meters} depth {depth}\n"
    if base >= 300 and rng.random() < 0.5:
        sky += f"ash {base - rng.randint(50, 300)}..{base} depth {rng.uniform(0.02, 0.3)}\n"
    expect_nothing_clear_above(look(sky, shots=rng.choice([300, 1000])), top)


def a_bright_layer_on_an_opaque_cloud_with_ash_in_it_is_not_clear(rng, look):
    """The ash takes light and sends little back, so the cloud's own echo is a thinner one's."""
    base = rng.randint(100, 1000)
    top, meters = base + rng.randint(100, 400), rng.randint(2000, 5000)
    depth = depth_for(rng.uniform(20, 45), top, top + meters, "cloud")
    sky = f"cloud {base}..{top} depth {rng.uniform(3, 3.05)}\nash {base}..{top} depth {rng.uniform(0.1, 0.4)}\n"
    sky += f"cloud {top}..{top + meters} depth {depth}\ndaylight 1\n"
    expect_nothing_clear_above(look(sky, shots=rng.choice([300, 1000])), top)


def air_above_an_opaque_cloud_over_another_layer_is_unseen(rng, look):
    lower_base = rng.randint(0, 3000)
    lower_top = lower_base + rng.randint(100, 600)
    lower = f"{rng.choice(['ash', 'cloud'])} {lower_base}..{lower_top} depth {rng.uniform(0.02, 0.6)}\n"
    cloud, base, top = draw_cloud(rng, lower_top, rng.choice([barely_opaque(rng), 30]))
    bands = look(lower + cloud, shots=5000)
    expect_nothing_clear_above(bands, top)
    assert any(low <= base + GATE and high > base for low, high, _ in layers(bands))


def air_above_an_opaque_cloud_that_thickens_is_unseen(rng, look):
    cloud, base, top = draw_cloud(rng, 0, barely_opaque(rng))
    first_shot = rng.randint(1, 2000)
    surge = f"cloud {base}..{top} depth 20 shots {first_shot}..{first_shot + rng.randint(0, 1000)}\n"
    expect_nothing_clear_above(look(cloud + surge), top)


def air_above_a_thin_cloud_is_clear(rng, look):
    base = rng.randint(1000, 4000)
    top = base + rng.randint(30, 600)
    depth = rng.uniform(0.05, 0.6)
    bands = look(f"cloud {base}..{top} depth {depth}\n")
    [(high, kind)] = [(high, kind) for low, high, kind in bands if low <= top + GATE and high >= top + 300]

    # A faint layer is supposed to be ash. From about this depth, ash with its echo would cast a shadow.
    may_be_in_shadow = depth > 0.08 and high < 18_000 and any(band[2] == "faint" for band in bands)
    assert kind == "clear" or (kind == "shadow" and may_be_in_shadow)


for seed in range(30):
    try_rule(air_above_a_barely_opaque_cloud_is_unseen, seed)
    try_rule(ash_on_an_opaque_cloud_is_not_clear, seed)
    try_rule(air_above_an_opaque_cloud_over_another_layer_is_unseen, seed)
    try_rule(air_above_an_opaque_cloud_that_thickens_is_unseen, seed)
    try_rule(air_above_a_thin_cloud_is_clear, seed)

for seed in range(200):
    try_rule(a_bright_layer_on_an_opaque_cloud_is_not_clear, seed)
    try_rule(a_bright_layer_on_an_opaque_cloud_with_ash_in_it_is_not_clear, seed)
