#!/usr/bin/env python3
"""Gives the built program the largest budgets that it draws, and those that it has to refuse."""
import os
import subprocess

from program import command_for, draw, run_tests


def test_the_largest_and_smallest_volumes():
    for volume in (0, 1, 2**63 - 1):
        report, _ = draw(["source: A", "river: B", f"A -> B: {volume}"])
        assert report.endswith(f"B: {volume:,}\n")


def test_the_largest_change_in_storage():
    most = 2**63 - 1
    for levels, line in [(f"{most} to 1", "from storage"), (f"1 to {most}", "to storage")]:
        report, _ = draw(["source: A", "river: B", "A -> B: 1", f"storage: B: {levels}"], "--shares")
        assert f"  {line}: {most - 1:,} (100.0%)\n" in report


def test_a_long_river():
    lines = ["source: R0", "evaporation: Sky"]
    for at in range(200):
        lines += [f"river: R{at + 1}", f"farm: F{at}", f"R{at} -> R{at + 1}: {10_000 - 40 * at}"]
        lines += [f"R{at} -> F{at}: 30", f"R{at} -> Sky: 10"]
    report, _ = draw(lines)
    assert report.count("-> Sky: 10\n") == 200


def test_a_canal_with_a_thousand_farms():
    lines = ["source: Canal"]
    for at in range(1000):
        lines += [f"farm: F{at}", f"Canal -> F{at}: {at}"]
    report, rows = draw(lines)
    assert report.count("Canal ->") == 1000
    assert draw(lines)[1] == rows


def expect_too_wide(lines):
    """Each of these takes well under a second, so the time limit is for a slow machine."""
    run = subprocess.run(command_for(lines, "wide.png"), capture_output=True, timeout=10)
    assert (run.returncode, run.stdout) == (2, b"")
    assert run.stderr == b"ribbons: the picture would be over a million pixels wide or tall\n"
    assert not os.path.exists("wide.png")


def test_a_river_is_refused_once_it_is_too_wide_to_open():
    lines = ["river: R0"]
    for at in range(4600):
        lines += [f"river: R{at + 1}", f"R{at} -> R{at + 1}: 1"]
    expect_too_wide(lines)

    _, rows = draw(lines[:2 * 4400 + 1], "--scale", "1")
    assert 950_000 < len(rows[0]) // 3 <= 1_000_000


def test_a_long_river_with_evaporation_is_refused_at_once():
    lines = ["source: R0", "evaporation: Air", "outlet: Sea", "R5000 -> Sea: 4000"]
    for at in range(1, 5001):
        lines += [f"river: R{at}", f"R{at - 1} -> R{at}: {9001 - at}", f"R{at} -> Air: 1"]
    expect_too_wide(lines)


# What else each reach may have. {0} is its name, and {1} is that of the reach before it.
SIDE_FLOWS = [
    ["{0} -> Air: 1"],
    ["Rain -> {0}: 1"],
    ["{0} -> Aquifer: 1", "Aquifer -> {0}: 2"],
    ["farm: {0} farm", "{0} -> {0} farm: 2", "{0} farm -> Sea: 1"],
    ["{0} -> {1}: 1", "{0} -> Head: 1"],
]


def test_a_river_that_is_too_long_is_refused_at_once_whatever_its_reaches_have():
    def river(count, prefix, growth, sides):
        lines = ["river: Head", "evaporation: Air", "source: Rain", "source: Aquifer", "outlet: Sea"]
        names = ["Head"] + [f"{prefix}{at}" for at in range(count)]
        for at, (before, name) in enumerate(zip(names, names[1:])):
            lines += [f"river: {name}", f"{before} -> {name}: {100_000 + growth * at}"]
            lines += [line.format(name, before) for side in sides for line in side]
        return lines

    # It may be just too long, too long only for its names, or so long that finding loops is slow.
    for count, prefix, growth in [(4505, "R", 0), (3500, "Murrumbidgee-below-", -1), (40_000, "R", 1)]:
        for sides in [[side] for side in SIDE_FLOWS] + [SIDE_FLOWS]:
            expect_too_wide(river(count, prefix, growth, sides))


def test_a_pump_around_a_river_that_is_nearly_too_wide():
    # The river grows as it goes, so each search for a loop runs all the way down it.
    lines = ["river: R0", "R4300 -> R0: 5"]
    for at in range(4300):
        lines += [f"river: R{at + 1}", f"R{at} -> R{at + 1}: {10_000 + at}"]
    report, rows = draw(lines, "--scale", "1000")
    assert "  R4300 -> R0: 5\n" in report and len(rows[0]) // 3 > 950_000


run_tests(globals())
