#!/usr/bin/env python3
"""Plays the built program's answers from their SVG with round coins, and tries to beat them.

It shares no code with the program. Points are complex numbers, measured in coin widths. Other sheets
or decks may be named in the arguments, each as a command line, such as "6 1 --deck 9".
"""
import cmath
import os
import re
import shlex
import subprocess
import sys
from collections import Counter
from itertools import combinations
from pathlib import Path
from xml.etree import ElementTree

from layout import check_layout, ink, parts, points_along, transform

ROUNDING = 0.003  # The SVG has three decimal places.
EXACT = 1e-9
SIXTH_TURN = cmath.rect(1, cmath.pi / 3)
STEPS = [(1, 0), (0, 1), (-1, 1), (-1, 0), (0, -1), (1, -1)]


def center(disc):
    """Where a coin or its outline is drawn. It has to be one width across."""
    at, scale = transform(disc)
    assert scale == 1 and abs(max(radius for _, radius in ink(disc)) - 0.5) < 1e-9, "it's the wrong size"
    return at


def coins_on(table):
    return [center(coin) for coin in parts(table, "coin")]


def play(coins, path):
    points = points_along(path)
    others = [coin for coin in coins if coin != points[0]]
    assert len(others) == len(coins) - 1, "the path doesn't start at a coin"
    assert all(abs(at - coin) > 1 - ROUNDING for at in points for coin in others), "a coin is bumped"
    assert sum(abs(points[-1] - coin) < 1 + ROUNDING for coin in others) >= 2, "it touches too few"
    return others + [points[-1]]


def check_marks(frame, path):
    """Only the moving coin has its color, and an arrow leads from it to one dashed outline."""
    start, *_, stop = points_along(path)
    colors = {center(coin): coin.get("fill") for coin in parts(frame, "coin")}
    assert colors.pop(start) not in colors.values() and len(set(colors.values())) == 1
    [outline] = frame.findall(".//{*}circle[@stroke-dasharray]")
    assert center(outline) == stop, "the outline isn't where the coin stops"
    assert path.get("marker-end") == "url(#arrowhead)"


def on_grid(coins):
    cells = set()
    for offset in (coin - coins[0] for coin in coins):
        r = round(offset.imag / SIXTH_TURN.imag)
        q = round(offset.real - r / 2)
        assert abs(q + r * SIXTH_TURN - offset) < ROUNDING
        cells.add((q, r))
    return frozenset(cells)


def turns(coins):
    return {cornered(on_grid([coin * SIXTH_TURN**k for coin in coins])) for k in range(6)}


def cornered(cells):
    left, top = min(cells)
    return frozenset((q - left, r - top) for q, r in cells)


def gallery():
    """The drawings in shapes.txt, by name and number of coins."""
    shapes = {}
    for shelf in re.split(r"\n\s*\n", (Path(__file__).parent / "../src/shapes.txt").read_text().strip()):
        for name, *rows in zip(*(line.split("|") for line in shelf.splitlines())):
            coins = [
                complex(mark.start() / 2, r * SIXTH_TURN.imag)
                for r, row in enumerate(rows)
                for mark in re.finditer("o", row)
            ]
            shapes[name.strip(), len(coins)] = coins
    return shapes


def is_drawing_of(name, coins):
    """It may have left and right swapped, but has to be the right way up."""
    shape = gallery()[name, len(coins)]
    mirrored = [-coin.conjugate() for coin in shape]
    return cornered(on_grid(coins)) in [cornered(on_grid(shape)), cornered(on_grid(mirrored))]


def placements(cells, goals):
    """Yields how many coins are out of place, for each goal and each shift of it."""
    for goal in goals:
        for shift, shared in Counter((q - a, r - b) for q, r in cells for a, b in goal).items():
            yield len(cells) - shared, goal, shift


def stops(cells, coin):
    others = cells - {coin}
    columns, rows = (range(min(axis) - 2, max(axis) + 3) for axis in zip(*cells))
    queue, seen = [coin], {coin}
    for q, r in queue:
        around = [(q + a, r + b) for a, b in STEPS]
        full = [cell in others for cell in around]
        if (q, r) != coin and sum(full) >= 2:
            yield q, r
        for i, cell in enumerate(around):
            is_blocked = full[i] or (full[i - 1] and full[i - 5])
            if not is_blocked and cell not in seen and cell[0] in columns and cell[1] in rows:
                seen.add(cell)
                queue.append(cell)


def real_stops(others, start):
    """Where a round coin can stop, worked out with no grid."""
    for a, b in combinations(others, 2):
        half = (b - a) / 2
        if abs(half) < 1 + EXACT:
            height = (1 - abs(half) ** 2) ** 0.5 if abs(half) < 1 - EXACT else 0
            for stop in (a + half + way * height * half / abs(half) for way in [1j, -1j]):
                is_free = all(abs(stop - coin) > 1 - EXACT for coin in others)
                if is_free and abs(stop - start) > EXACT and not is_fenced_off(others, start, stop):
                    yield stop


def is_fenced_off(coins, here, there):
    """Whether a ring of coins, with gaps too narrow to pass, winds around just one of two points."""
    winding = {}

    def follow(coin, angle):
        if coin in winding:
            return abs(winding[coin] - angle) > cmath.pi
        winding[coin] = angle
        for other in coins:
            if 0 < abs(other - coin) < 2 - EXACT:
                from_here, from_there = (cmath.phase((other - at) / (coin - at)) for at in [here, there])
                if follow(other, angle + from_here - from_there):
                    return True
        return False

    return any(follow(coin, 0) for coin in coins if coin not in winding)


def check_grid_misses_nothing(cells):
    """The solver below uses the grid, as the program does. Real coins have just the same moves."""
    points = {(q, r): q + r * SIXTH_TURN for q, r in cells}
    for coin, start in points.items():
        found = real_stops([point for point in points.values() if point != start], start)
        offsets = {(q - coin[0], r - coin[1]) for q, r in [coin, *stops(cells, coin)]}
        assert on_grid([start, *found]) == offsets, "real coins have other moves"


def can_solve(cells, goals, moves, failed):
    """A depth-first search, which uses the fact that a move puts at most one coin in place."""
    if failed.get(cornered(cells), -1) >= moves:
        return False
    in_reach = [each for each in placements(cells, goals) if each[0] <= moves]
    if not in_reach:
        return False
    fewest = min(wrong for wrong, _, _ in in_reach)
    if fewest == 0:
        return True

    # With no move to spare, each one has to put a coin in place.
    targets = [{(a + q, b + r) for a, b in goal} for _, goal, (q, r) in in_reach]
    for coin in cells:
        useful = set().union(*(target for target in targets if coin not in target))
        if fewest == moves and not useful:
            continue
        for stop in stops(cells, coin):
            if fewest < moves or stop in useful:
                if can_solve(cells - {coin} | {stop}, goals, moves - 1, failed):
                    return True
    failed[cornered(cells)] = moves
    return False


def check_words(card, answer, listed, number, count, seed):
    """A puzzle's card, its answer and its line of output agree, and name what's drawn."""
    start_name, goal_name, moves = re.fullmatch(rf"{number}\. (.+) to (.+) in (\d+) moves", listed).groups()
    on_card, on_answer = ([text.text for text in each.findall(".//{*}text")] for each in [card, answer])
    heading = [f"{count} coins, seed {seed}", f"{start_name} to {goal_name}"]
    assert on_card[:6] == [f"Puzzle {number}", *heading, "START", f"{moves} moves", "GOAL"]
    assert on_answer == [f"Answer {number}", *heading, *map(str, range(1, int(moves) + 1)), goal_name]

    start, goal = map(coins_on, parts(card, "table"))
    assert is_drawing_of(start_name, start) and is_drawing_of(goal_name, goal), "the title is wrong"


def check(card, answer, count):
    words = " ".join(card.itertext())
    moves = int(re.search(r"(\d+) moves", words)[1])
    start, goal = map(coins_on, parts(card, "table"))
    assert len(set(start)) == len(set(goal)) == count

    *frames, finish = parts(answer, "table")
    assert len(frames) == moves
    coins = start
    for frame in frames:
        assert Counter(coins_on(frame)) == Counter(coins)
        [path] = parts(frame, "slide")
        coins = play(coins, path)
        check_marks(frame, path)
        check_grid_misses_nothing(on_grid(coins))
    assert Counter(coins_on(finish)) == Counter(coins)
    assert cornered(on_grid(coins)) in turns(goal), "the answer doesn't make the goal"

    out_of_place = min(wrong for wrong, _, _ in placements(on_grid(start), turns(goal)))
    assert f"Only {out_of_place} coin" in words and moves >= out_of_place + 2

    either_way_over = turns(goal) | turns([coin.conjugate() for coin in goal])
    assert not can_solve(on_grid(start), either_way_over, moves - 1, {}), "there's a shorter way"
    if count <= 7:
        assert can_solve(on_grid(start), turns(goal), moves, {}), "this script misses answers"


def check_page(files, listed, first, count, seed):
    svgs = [ElementTree.parse(file).getroot() for file in files]
    check_layout(svgs[0], has_frames=False)
    check_layout(svgs[1], has_frames=True)
    cards, answers = (parts(svg, "card") for svg in svgs)
    assert svgs[1].find(".//{*}marker[@id='arrowhead']") is not None
    for i, (card, answer, line) in enumerate(zip(cards, answers, listed, strict=True)):
        assert transform(card) == transform(answer) == (complex(i % 2 * 95, i // 2 * 127), 1), "it's misplaced"
        check_words(card, answer, line, first + i, count, seed)
        check(card, answer, int(count))


CASES = ["4 1", "5 1", "6 1", "7 1", "10 9", "4 1 --deck 7", "5 2 --deck 200", "6 3 --deck 10 --moves 6-8"]
CASES.append("6 1 --deck 5 --with 'Ring to Line' --with 'triangle to stairs'")

for case in sys.argv[1:] or CASES:
    count, seed, *options = shlex.split(case)
    output = subprocess.check_output([os.environ["PROGRAM"], *shlex.split(case)], text=True)
    print(output, end="", flush=True)
    listed = [line for line in output.splitlines() if not line.startswith(("Found only ", "Saved "))]
    pages = re.findall(r"^Saved (\S+) and (\S+)$", output, re.MULTILINE)
    if not options:
        assert len(listed) == 4
        assert pages == [(f"coins-{count}-seed-{seed}-cards.svg", f"coins-{count}-seed-{seed}-answers.svg")]
    for files, skipped in zip(pages, range(0, len(listed), 4), strict=True):
        check_page(files, listed[skipped : skipped + 4], skipped + 1, count, seed)
