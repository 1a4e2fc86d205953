#!/usr/bin/env python3
"""Times $PROGRAM on large mounds, and prints the worst runs.

Usage: large.py [FIRST_SEED LAST_SEED GAMES_ON_EACH [BREATH]]

Each mound is grown, and each of its random games is solved and given a level 3 hint, after a dozen
moves and after sixty. It fails if a run on one of mounds 100 to 199 takes 250 MB, or 3 seconds of
processor time, or 5 for a hint. Other seeds have no limit, and nor has a run with a BREATH.

A child's memory never reads lower than this script's own, about 15 MB. Use time(1) to see below that.
"""
import os, random, re, subprocess, sys

PROGRAM = os.environ.get("PROGRAM", "tmp/main")


def run(*words):
    """Returns the exit code, all that was printed, the seconds and the megabytes."""
    child = subprocess.Popen([PROGRAM, *words, "--size", "large", *breath], text=True,
                             stdout=subprocess.PIPE, stderr=subprocess.STDOUT)
    printed = child.stdout.read()
    _, status, used = os.wait4(child.pid, 0)
    child.returncode = os.waitstatus_to_exitcode(status)
    return child.returncode, printed, used.ru_utime + used.ru_stime, used.ru_maxrss * 1024 / 1e6


def measure(*words):
    code, printed, seconds, megabytes = run(*words)
    command = " ".join(words)
    assert code == 0, f"{command}: {printed}"
    limit = 5 if words[0] == "hint" else 3
    if not breath and 100 <= int(words[1]) <= 199 and (seconds >= limit or megabytes >= 250):
        sys.exit(f"{command} took {seconds:.1f} s and {megabytes:.0f} MB")
    runs.append((seconds, megabytes, command))
    return printed


def random_moves(seed, game, drawn_map, count):
    """Draws moves, and draws again from the first that's refused, until the program takes them all."""
    rng = random.Random(f"{seed}/{game}")
    vents = set(re.findall(r"[a-n]", drawn_map))
    plugs, moves, refused = [set(re.findall(r"\[([a-n])\]", drawn_map))], [], []
    while True:
        while len(moves) < count:
            here = plugs[-1]
            lift, drop = rng.choice(sorted(here)), rng.choice(sorted(vents - here))
            move, there = ("wait", here) if rng.random() < 0.05 else (f"{lift}-{drop}", here ^ {lift, drop})
            if there not in refused:
                moves.append(move)
                plugs.append(there)
        code, printed, _, _ = run("play", seed, *moves)
        if code == 0:
            return moves
        bad = int(re.match(r"mound: move (\d+), .* wall off", printed)[1])
        refused.append(plugs[bad])
        del moves[bad - 1:], plugs[bad:]


first, last, games = map(int, sys.argv[1:4] or (0, 999, 3))
breath = ["--breath", sys.argv[4]] if sys.argv[4:] else []
runs = []
for seed in map(str, range(first, last + 1)):
    drawn_map = measure("grow", seed).split("\n\n")[1]
    for game in range(games):
        moves = random_moves(seed, game, drawn_map, 60)
        for count in 12, 60:
            assert "The queen breathes easy" in measure("solve", seed, *moves[:count])
            measure("hint", seed, *moves[:count], "--level", "3")

for verb in "grow", "solve", "hint":
    some = sorted(one for one in runs if one[2].startswith(verb))
    typical, slowest, largest = some[len(some) // 2], some[-1], max(some, key=lambda one: one[1])
    for title, (seconds, megabytes, command) in ("median", typical), ("slowest", slowest), ("largest", largest):
        print(f"{title}: {seconds:.2f} s, {megabytes:.0f} MB, {command}")
