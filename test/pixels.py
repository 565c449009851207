#!/usr/bin/env python3
"""Measures the pixels of the built program's pictures."""
import itertools

from program import draw, run_tests

WHITE = bytes.fromhex("ffffff")
RIVER = bytes.fromhex("6aaee0")
RIVER_BAR = bytes.fromhex("1b4f86")
FARM_STUB = bytes.fromhex("b79433")
FARM_BAR = bytes.fromhex("8f6c0c")
STORAGE = bytes.fromhex("968c84")
HATCH = bytes.fromhex("b02a30")
STUB = bytes.fromhex("fbdcd8")
NAME = bytes.fromhex("14283c")
BAR_WIDTH = 8


def unfilter(row):
    assert row[0] == 1
    channels = [itertools.accumulate(row[at::3], lambda a, b: (a + b) % 256) for at in (1, 2, 3)]
    return [bytes(pixel) for pixel in zip(*channels)]


def run_through(pixels, x, y):
    """Returns the top row and the colors of the unbroken run of ink through a pixel."""
    while pixels[y - 1][x] != WHITE:
        y -= 1
    return y, list(itertools.takewhile(lambda color: color != WHITE, (row[x] for row in pixels[y:])))


def junction(inflows, outflows, *more_lines):
    """Draws one reach at 7 to a pixel, and returns the runs on the two sides of its bar."""
    lines = ["river: Reach", *more_lines]
    for at, volume in enumerate(inflows):
        lines += [f"source: S{at}", f"river: R{at}", f"S{at} -> R{at}: {volume}"]
        lines += [f"R{at} -> Reach: {volume}"]
    for at, volume in enumerate(outflows):
        lines += [f"outlet: O{at}", f"Reach -> O{at}: {volume}"]
    pixels = [unfilter(row) for row in draw(lines, "--scale", "7")[1]]

    bar_rows = [(y, x) for y, row in enumerate(pixels) for x, color in enumerate(row)
                if color == RIVER_BAR and row[x - 1] != RIVER_BAR and pixels[y - 1][x] != RIVER_BAR]
    y, x = max(bar_rows, key=lambda at: run_through(pixels, at[1], at[0])[1].count(RIVER_BAR))
    return run_through(pixels, x - 1, y), run_through(pixels, x + BAR_WIDTH, y)


def test_sides_are_equal_to_scale_and_seamless():
    # The flow of 3 is too thin, and the column beside the bar is in a gap between its dashes.
    entering, leaving = junction([400, 333, 267], [101, 3, 250, 646])
    assert entering == leaving
    colors = leaving[1]
    assert set(colors[1:-1]) == {RIVER}
    thickness = sum((255 - color[0]) / (255 - RIVER[0]) for color in colors)
    assert abs(thickness - 1000 / 7) < 0.02


def test_a_hatched_stub_makes_up_the_difference():
    (left_top, left), (right_top, right) = junction([600, 400], [720])
    assert (left_top, len(left)) == (right_top, len(right))
    assert set(right[1:102]) == {RIVER}
    assert HATCH in right[104:] and STUB in right[104:] and RIVER not in right[104:]


def test_storage_lies_between_the_flows_and_the_hatching_with_no_seam():
    for storage, outflow, side in [("300 to 100", 1400, 0), ("100 to 300", 600, 1)]:
        sides = junction([600, 400], [outflow], f"storage: Reach: {storage}")
        assert len({(top, len(colors)) for top, colors in sides}) == 1
        colors = sides[side][1]
        start, count = colors.index(STORAGE), colors.count(STORAGE)
        assert abs(count - 200 / 7) < 2 and set(colors[start:start + count]) == {STORAGE}
        assert set(colors[1:start - 1]) == {RIVER} and colors[start - 1][0] <= STORAGE[0]
        assert HATCH in colors[start + count:] and STORAGE not in sides[1 - side][1]


def test_a_plain_stub_makes_up_what_a_farm_uses():
    lines = ["source: S", "farm: F", "outlet: O", "S -> F: 1000", "F -> O: 720"]
    pixels = [unfilter(row) for row in draw(lines, "--scale", "7")[1]]
    y = next(y for y, row in enumerate(pixels) if FARM_BAR in row)
    x = pixels[y].index(FARM_BAR)
    (left_top, left), (right_top, right) = (run_through(pixels, at, y) for at in (x - 1, x + BAR_WIDTH))
    assert (left_top, len(left)) == (right_top, len(right))
    assert set(right[104:-1]) == {FARM_STUB} and FARM_STUB not in right[:102]
    assert all(blue < 160 for _, _, blue in right[1:-1])  # There's no seam above it.
    assert not any(HATCH in row or STUB in row for row in pixels)


def bypass(kind, volumes):
    """Draws long flows that curve around five farms. Returns the pixel columns along the farms."""
    lines = ["river: Dam", "farm: In", "farm: Out", "In -> F2: 1500", "F2 -> Out: 1500"]
    for at in range(5):
        lines += [f"farm: F{at}", f"{f'F{at - 1}' if at else 'Dam'} -> F{at}: 2000"]
    for at, volume in enumerate(volumes):
        lines += [f"{kind}: End{at}", f"Dam -> End{at}: {volume}", f"F4 -> End{at}: 400"]
    pixels = [unfilter(row) for row in draw(lines, "--scale", "7")[1]]

    # The first blank row after the bars' top divides the diagram from the key.
    top = next(y for y, row in enumerate(pixels) if FARM_BAR in row)
    bottom = next(y for y in range(top, len(pixels)) if set(pixels[y]) == {WHITE})
    columns = list(zip(*pixels[:bottom]))
    bars = [x for x, column in enumerate(columns) if FARM_BAR in column]
    return columns[bars[0]:bars[-1]]


def test_long_ribbons_run_together_to_scale_with_no_seam():
    # The smallest is under three pixels thick, and so dark, and then just over.
    expect_to_run_together(17, RIVER_BAR)
    expect_to_run_together(23, RIVER)


def expect_to_run_together(smallest, its_color):
    volumes = [101, 333, 250, smallest, 267]
    extra_ink = smallest / 7 * (RIVER[0] - its_color[0]) / (255 - RIVER[0])
    outlines = set()
    for column in bypass("outlet", volumes):
        runs = [list(run) for _, run in itertools.groupby(column, lambda color: color == WHITE)]
        bundles = [run for run in runs if RIVER in run]
        assert len(bundles) == 2  # One passes on each side of the farms.
        for bundle in bundles:
            solid = [y for y, color in enumerate(bundle) if color == RIVER]
            assert all(color == RIVER or its_color[0] <= color[0] < RIVER[0]
                       for color in bundle[solid[0]:solid[-1]])
        thickness = sum((255 - color[0]) / (255 - RIVER[0]) for run in bundles for color in run)
        assert abs(thickness - extra_ink - sum(volumes) / 7) < 0.05
        outlines.add((column.index(RIVER), column[::-1].index(RIVER)))
    assert len(outlines) > 200  # They do curve.


def test_a_long_flow_of_nothing_is_dashed_all_the_way():
    # Nothing else there is green. A dash that straddles two rows is never its full color.
    inked = "".join("#" if any(green - max(red, blue) > 30 for red, green, blue in column) else "."
                    for column in bypass("wetland", [0]))
    assert len(inked) > 800 and "." * 12 not in inked and inked.count("#.") > 50


def count_stems(pixels, columns, rows):
    """Counts the letters "l" in part of a picture. Each has one column of solid ink."""
    return sum(sum(pixels[y][x] == NAME for y in rows) == 14 for x in columns)


def test_each_bar_has_its_own_name_beside_it():
    # A name is a tally of the place's thickness, in units of 60 pixels.
    lines = ["river: llllll"]
    for tally in (2, 1, 3):
        lines += [f"outlet: {'l' * tally}", f"llllll -> {'l' * tally}: {60 * tally}"]
    pixels = [unfilter(row) for row in draw(lines, "--scale", "1")[1]]

    x = max(x for row in pixels for x, color in enumerate(row) if color == RIVER_BAR)
    tallies = []
    for is_bar, group in itertools.groupby(range(len(pixels)), lambda y: pixels[y][x] == RIVER_BAR):
        if is_bar:
            rows = list(group)
            tallies.append((round(len(rows) / 60), count_stems(pixels, range(x, x + 30), rows)))
    assert sorted(tallies) == [(1, 1), (2, 2), (3, 3)]


def test_a_tall_ribbon_is_unbroken():
    # The picture is written in three batches of bands.
    _, rows = draw(["river: A", "outlet: B", "A -> B: 5000"], "--scale", "1")
    x = unfilter(rows[2500]).index(RIVER)
    top, colors = run_through([unfilter(row[:3 * x + 4]) for row in rows], x, 2500)
    assert top < 100 and colors == [RIVER] * 5000


def test_the_shares_leave_the_rest_of_the_picture_alone():
    lines = ["source: A", "river: B", "farm: C", "A -> B: 700", "B -> C: 900", "storage: B: 300 to 0"]
    plain, shared = ([unfilter(row) for row in draw(lines, *more)[1]] for more in ([], ["--shares"]))
    assert [row[:len(plain[0])] for row in shared[:len(plain)]] == plain
    assert {STORAGE, HATCH} <= {color for row in shared[len(plain):] for color in row}


def test_a_tolerated_loss_keeps_its_hatching_and_loses_its_red_caption():
    def red_rows(*options):
        """Returns the rows of the diagram's hatched stub, and the rows of red ink below it."""
        name = "Murrumbidgee"  # It's wider than the caption, so the stub stays where it is.
        lines = ["source: A", f"river: {name}", "outlet: C", f"A -> {name}: 1000", f"{name} -> C: 860"]
        pixels = [unfilter(row) for row in draw(lines, "--scale", "7", *options)[1]]
        bars = [y for y, row in enumerate(pixels) if RIVER_BAR in row]
        below = pixels[bars[-1] + 2:bars[-1] + 50]
        return [pixels[y].count(STUB) for y in bars], sum(HATCH in row for row in below)

    stub, caption = red_rows()
    assert sum(count > 0 for count in stub) >= 140 // 7 - 1 and caption > 10
    assert red_rows("--tolerance", "13.99") == (stub, caption)
    assert red_rows("--tolerance", "14") == (stub, 0)


run_tests(globals())
