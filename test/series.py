#!/usr/bin/env python3
"""Makes a random series of corrections with the built program, on real threads and on contests of
several bands. Each one's list, count and ratings are compared with fresh replays on one thread.

SEED and STEPS choose another series, or a longer one.
"""
import bisect
import functools
import os
import random

from helpers import run

STUDENTS = 12_000
SIZES = [3, 9000, 1024, 5, 4097, 200, 2000, 4, 1500, 8192, 1023, 6000]
rng = random.Random(int(os.environ.get("SEED", 1)))


# A contest is a day, a name and lines, and a line is a place and a student. The odd contests are
# for everyone, and the even ones for one of two leagues, so that some can run side by side.
def drawn_contest(number, size):
    league = range(STUDENTS) if number % 2 else range(number // 2 % 2, STUDENTS, 2)
    spread = rng.choice([10, 1000, 100_000])
    lines = [(1 + s * spread // STUDENTS + rng.randrange(spread), f"s{s}") for s in rng.sample(league, size)]
    return (rng.randint(1, 28) if number > 3 else 1 + number, f"round {number}", tuple(sorted(lines)))


def text_of(contests):
    return "".join(
        f"contest 2024-01-{day:02} {name}\n" + "".join(f"{place} {student}\n" for place, student in lines)
        for day, name, lines in contests
    )


@functools.lru_cache(maxsize=50)
def listing(contests):
    return run("rate", "-", "--jobs", "1", text=text_of(contests)).stdout


def ratings(contests):
    return dict(line.split("\t") for line in listing(tuple(contests)).splitlines())


def inputs(history):
    """For each contest, its entrants' incoming ratings and how many finished ahead of each."""
    found = {}
    for index, (_, name, lines) in enumerate(history):
        before, places = ratings(history[:index]), [place for place, _ in lines]
        found[name] = {s: (before.get(s, "1500"), bisect.bisect_left(places, place)) for place, s in lines}
    return found


def correction(contest):
    """Returns the corrected contest, and the command that corrects it."""
    day, name, lines = contest[0], contest[1], list(contest[2])
    at = rng.randrange(len(lines))
    place, student = lines[at]
    kind = rng.choice(["disqualify", "disqualify", "nudge", "nudge", "join", "move"])
    if kind == "disqualify" and len(lines) > 2:
        del lines[at]
        disqualified.add((name, student))
        return (day, name, tuple(lines)), ["disqualify", "ledger", name, student]
    if kind == "move":
        day = rng.randint(1, 28)
    elif kind == "join":
        joiner = f"s{rng.randrange(STUDENTS + 2000)}"
        lines = [line for line in lines if line[1] != joiner] + [(place, joiner)]
    else:
        lines[at] = (max(1, lines[at - 1][0] + rng.randint(-1, 1)), student)
    lines = [line for line in lines if (name, line[1]) not in disqualified]
    return (day, name, tuple(sorted(lines))), ["correct", "ledger", "-"]


disqualified = set()
history = sorted(drawn_contest(number, size) for number, size in enumerate(SIZES))
run("rate", "-", "--save", "ledger", text=text_of(history))
old_inputs, old_ratings, partial_count = inputs(history), ratings(history), 0
for step in range(int(os.environ.get("STEPS", 25))):
    contest, command = correction(history.pop(rng.randrange(len(history))))
    history = sorted(history + [contest])

    # The file lists the contest's disqualified students as its winners.
    cheats = sorted(s for name, s in disqualified if name == contest[1] and command[0] == "correct")
    done = run(*command, text=text_of([contest]) + "".join(f"1 {s}\n" for s in reversed(cheats)))
    kept_out = "".join(f"kept out of {contest[1]}: {s}\n" for s in cheats)

    new_inputs, new_ratings = inputs(history), ratings(history)
    count = sum(new_inputs[name] != old_inputs[name] for name in new_inputs)
    rows = [(s, old_ratings.get(s, "unrated"), new_ratings.get(s, "unrated")) for s in {*old_ratings, *new_ratings}]
    assert done.stdout == "".join("\t".join(row) + "\n" for row in sorted(rows) if row[1] != row[2]), (step, command)
    assert done.stderr == f"{kept_out}recomputed {count} of {len(history)} contests\n", (step, command, count, done.stderr)
    assert run("show", "ledger").stdout == listing(tuple(history)), (step, command)
    partial_count += 1 < count < len(history) - history.index(contest)
    old_inputs, old_ratings = new_inputs, new_ratings

assert partial_count > 0, "no correction reached just some of the later contests"
