#!/usr/bin/env python3
"""Checks that a sky with a line for every shot takes not much longer than one with a single line."""
import os

from observing import layers, observe

SHOTS = 5000


def timed(lines):
    """Returns the layers that are found, and the processor time that it took."""
    before = os.times()
    bands = observe("".join(f"{line}\n" for line in lines), 1, SHOTS, 0)
    return layers(bands), os.times().children_user - before.children_user


def expect_quick(lines):
    found, seconds = timed(lines)
    assert found == steady_layers and seconds < 5 * steady_seconds, (found, seconds, steady_seconds)


steady_layers, steady_seconds = timed(["ash 3000..6000 depth 0.2"])
assert steady_layers == [(3000, 6000, "faint")]

expect_quick(f"ash 3000..6000 depth 0.2 shots {shot}..{shot}" for shot in range(1, SHOTS + 1))

# A sounding has many thin layers, and they're all there whenever anything else changes.
sounding = [f"ash {base}..{base + 3} depth 0.0002" for base in range(3000, 6000, 3)]
expect_quick(sounding + [f"cloud 0..30 depth 0 shots {shot}..{shot}" for shot in range(1, SHOTS, 4)])
