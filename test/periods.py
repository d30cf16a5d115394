#!/usr/bin/env python3
"""Runs the built program with --every, on random skies that change close to where periods meet."""
import re
from collections import Counter

from observing import GATE, depth_for, expect_nothing_clear_above, layers, read_report, run_program, try_rule


def counts(report):
    """Returns each count of shots in a summary, by the words that follow it."""
    pattern = r"(\d+) (fired|accepted|rejected|lost|with .*filter$)"
    summary = report.replace(",", "").split("Fit:")[0]
    return Counter({name: int(count) for count, name in re.findall(pattern, summary, re.M)})


def follow(sky, seed, shots, stalls, length):
    """Returns each period as (first shot, last shot, bands), and the rows of the layers over time."""
    output = run_program(sky, seed, shots, stalls, "--every", str(length))
    by_period, rest = output.split("Whole run\n")
    whole, over_time = rest.split("\nLayers over time\n")
    assert whole == run_program(sky, seed, shots, stalls)

    periods, total, fired = [], Counter(), counts(whole)["fired"]
    for heading, report in re.findall(r"(Period .*?)\n(.*?\n\n.*?\n)\n", by_period, re.S):
        number, first, last = map(int, re.findall(r"\d+", heading.replace(",", "")))
        assert number == len(periods) + 1 and first == total["fired"] + 1 == len(periods) * length + 1
        assert ("Stopped early" in report) == ("Stopped early" in whole and last == fired)
        periods.append((first, last, read_report(report, last - first + 1)))
        total += counts(report)
        assert total["fired"] == last

    assert total == +counts(whole)
    cells = [line.replace(",", "").split(maxsplit=6) for line in over_time.splitlines()[1:]]
    rows = [(int(row[0]), int(row[1]), int(row[4]), int(row[5]), row[6]) for row in cells]
    for base, top, _, _, finding in rows:
        if finding.endswith("no longer found"):
            expect_seen_clear(periods, base, top, finding.split()[0])
    return periods, rows


def expect_seen_clear(periods, base, top, kind):
    for height in range(base, top, GATE):
        kinds = [found for _, _, bands in periods for low, high, found in bands if low <= height < high]
        assert [found for found in kinds if found in (kind, "clear")][-1] == "clear"


def near(rng, shot):
    return shot + rng.choice([0, 1, rng.randint(-6, 6), rng.randint(-60, 60)])


def faint_ash(rng):
    base = GATE * rng.randint(70, 150)
    return f"ash {base}..{base + 600} depth {depth_for(4, base, base + 600)}", base, base + 600


def nothing_is_clear_above_an_opaque_cloud_in_a_periods_last_1000_shots(rng, look):
    """Unlike a run, a period can begin with a few shots of open sky and no filter."""
    length = 1000 + rng.choice([0, 1, rng.randint(2, 10), rng.randint(10, 300)])
    base = 300 + int(12_000 * rng.random() ** 3)
    top = base + rng.randint(30, 1000)
    shots = f"{2 * length - 999}..{near(rng, 2 * length + 60)}"
    periods, _ = look(f"cloud {base}..{top} depth {rng.choice([3, 5, 30])} shots {shots}\n", 3 * length, length=length)
    assert not layers(periods[0][2])
    expect_nothing_clear_above(periods[1][2], top)


def fog_that_stops_the_laser_ends_the_last_period(rng, look):
    arrival = near(rng, 996)
    periods, rows = look(f"cloud 60..160 depth 30 shots {arrival}..3000\n", 3000, length=1000)
    assert arrival <= periods[-1][1] < arrival + 30
    expect_nothing_clear_above(periods[-1][2], 60)
    [(base, _, _, _, finding)] = rows
    assert base == 60 and finding == "cloud still there"


def ash_under_open_sky_is_followed_until_it_leaves(rng, look):
    ash, base, top = faint_ash(rng)
    _, [(low, high, *rest)] = look(f"{ash} shots 1001..2000\n", rng.randint(3000, 3999), length=1000)
    assert abs(low - base) <= GATE and abs(high - top) <= GATE
    assert rest == [1001, 2000, "faint layer no longer found"]


def ash_behind_an_opaque_cloud_is_hidden(rng, look):
    ash, _, _ = faint_ash(rng)
    base = rng.randint(400, 1500)
    cloud = f"cloud {base}..{base + 300} depth {rng.choice([3, 9])} shots {near(rng, 940)}..3000\n"
    _, rows = look(f"{ash}\n{cloud}", 3000, length=1000)
    assert rows[0][2:] == (1, 1000, "faint layer hidden")


for seed in range(20):
    try_rule(nothing_is_clear_above_an_opaque_cloud_in_a_periods_last_1000_shots, seed, observer=follow)
    try_rule(fog_that_stops_the_laser_ends_the_last_period, seed, observer=follow)
    try_rule(ash_under_open_sky_is_followed_until_it_leaves, seed, observer=follow)
    try_rule(ash_behind_an_opaque_cloud_is_hidden, seed, observer=follow)
