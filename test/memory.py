#!/usr/bin/env python3
"""Checks that a long run takes no more memory than a short one, and still finds only the true layer."""
import os
import subprocess


def run(shots):
    """Returns the report, and the most memory that the run held, in kilobytes."""
    command = [os.environ["PROGRAM"], "sky", "--shots", str(shots)]
    child = subprocess.Popen(command, stdout=subprocess.PIPE, text=True)
    report = child.stdout.read()
    _, status, usage = os.wait4(child.pid, 0)
    assert status == 0
    return report, usage.ru_maxrss


with open("sky", "w") as sky:
    sky.write("ash 9000..9600 depth 0.002\n")

_, short_memory = run(1000)
report, long_memory = run(300_000)
assert long_memory <= short_memory + 512, (short_memory, long_memory)
assert report.count("faint layer") == 1 and " 9,000   9,600 " in report, report
