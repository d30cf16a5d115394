#!/usr/bin/env python3
"""Runs the built program on very bright and very faint layers, and checks the heights that it gives."""
from observing import GATE, layers, try_rule


def a_bright_layer_takes_in_no_clear_air(rng, look):
    base = rng.randint(500, 5000)
    top = base + rng.choice([10, 30, 60, 100])
    sky = f"{rng.choice(['ash', 'cloud'])} {base}..{top} depth {rng.choice([0.02, 0.05, 0.1])}\n"
    found = layers(look(sky, shots=rng.choice([100, 300, 1000])))
    assert base - GATE < found[0][0] <= base + GATE and top - GATE <= found[-1][1] < top + GATE


for seed in range(150):
    try_rule(a_bright_layer_takes_in_no_clear_air, seed)
