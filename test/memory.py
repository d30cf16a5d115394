#!/usr/bin/env python3
"""Checks that a long run takes no more memory than a short one, and still finds only the true layer.

Nor do many periods take more than a few.
"""
import os
import subprocess


def run(shots, *options):
    """Returns the report, and the most memory that the run held, in kilobytes."""
    # A direct child of Python's would inherit its peak, which is ten times the program's own.
    command = ["/usr/bin/time", "-f", "%M", os.environ["PROGRAM"], "sky", "--shots", str(shots), *options]
    child = subprocess.run(command, capture_output=True, text=True, check=True)
    return child.stdout, int(child.stderr)


with open("sky", "w") as sky:
    sky.write("ash 9000..9600 depth 0.002\n")

_, short_memory = run(1000)
report, long_memory = run(300_000)
assert long_memory <= short_memory + 512, (short_memory, long_memory)
assert report.count("faint layer") == 1 and " 9,000   9,600 " in report, report

for options in [("--every", "1000"), ("--every", "1000", "--profile")]:
    _, few_memory = run(3000, *options)
    output, many_memory = run(100_000, *options)
    assert many_memory <= few_memory + 512, (options, few_memory, many_memory)
    assert "Period 100: " in output or "\n99001,100000," in output
