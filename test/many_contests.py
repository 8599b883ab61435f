#!/usr/bin/env python3
"""Corrects 100,000 of a ledger's 150,000 duels at once, on a judge with a million students. That has
to give a fresh replay's ratings, in not many times its processor time."""
from helpers import run_timed

STUDENTS, DUELS = 1_000_000, 150_000


def duel(number, is_reversed):
    one, other = 2 * number % 100_003, (2 * number + 1) % 100_003
    return f"contest 2024-02-01 duel {number:06}\n{1 + is_reversed} s{one}\n{2 - is_reversed} s{other}\n"


opening = "contest 2024-01-01 opening\n" + "".join(f"{1 + s % 1000} s{s}\n" for s in range(STUDENTS))
run_timed("rate", "-", "--save", "ledger", text=opening + "".join(duel(n, False) for n in range(DUELS)))

corrected = "".join(duel(n, n % 3 > 0) for n in range(DUELS))
fresh, replay_seconds = run_timed("rate", "-", "--save", "fresh", text=opening + corrected)
_, seconds = run_timed("correct", "ledger", "-", text=corrected)
assert run_timed("show", "ledger")[0].stdout == fresh.stdout
assert seconds < 8 * replay_seconds, f"the correction took {seconds:.1f} s, and a replay {replay_seconds:.1f} s"
