#!/usr/bin/env python3
"""Times a large judge's load: one full replay, twenty corrections, a listing, the past and two renames.

    slow/load.py FOLDER PROGRAM...

FOLDER keeps the inputs, which take half a minute to make. Each line has the median time of a group
of runs and their peak memory, and ends with a digest of all that the program printed.
"""
import hashlib
import os
import random
import statistics
import subprocess
import sys
import time

HERE = os.path.dirname(os.path.abspath(__file__))
REPEATS = int(os.environ.get("REPEATS", 5))
DISQUALIFIED = {
    "early": [3, 57, 149, 260, 388],
    "middle": [805, 912, 1009, 1100, 1194],
    "late": [1999, 1998, 1997, 1996, 1995],
}


def make_inputs():
    sizes = ["-v", "contests=2000", "-v", "students=1000000", "-v", "largest=30000"]
    if not os.path.exists("standings"):
        with open("standings", "w") as out:
            subprocess.run(["awk", *sizes, "-f", f"{HERE}/../test/standings.awk"], stdout=out, check=True)
    contests = [text.splitlines() for text in open("standings").read().split("contest ")[1:]]
    random.seed(1)
    runs = ["rate\trate\tstandings\t--save\tledger"]
    for group, rounds in DISQUALIFIED.items():
        for n in rounds:
            student = contests[n][1 + random.randrange(len(contests[n]) // 4)].split()[1]
            runs.append(f"{group}\tdisqualify\tledger\tround {n}\t{student}")
    for n in [120, 509]:
        lines = [line.split() for line in contests[n][1:]]
        for _ in range(len(lines) // 20):
            i = random.randrange(len(lines))
            j = min(len(lines) - 1, i + random.randrange(300))
            lines[i][1], lines[j][1] = lines[j][1], lines[i][1]
        save(f"rejudged{n}", [f"contest {contests[n][0]}"] + [" ".join(line) for line in lines])
        runs.append(f"rejudged\tcorrect\tledger\trejudged{n}")
    for k, n in enumerate([1990, 1989, 1993]):
        lines = [line if random.random() > 0.03 else line.replace("coder", f"new{k}") for line in contests[n][1:]]
        save(f"added{k}", [f"contest 2026-01-0{k + 1} round {2000 + k}"] + lines)
        runs.append(f"added\tcorrect\tledger\tadded{k}\t--add")
    runs.append("show\tshow\tledger")
    winner = contests[9][1].split()[1]
    runs += [
        f"history\thistory\tledger\t{winner}",
        "contest\tresults\tledger\tround 509",
        "results\tresults\tledger",
        "on\tshow\tledger\t--on\t2025-01-01",
        f"entries\tdisqualify\tledger\tround 9\t{winner}\t--entries",
        "renamed\trename\tledger\tround 19\tround 19b",
        "reordered\trename\tledger\tround 29\topen 29",
    ]
    save("runs", runs)


def save(name, lines):
    with open(name, "w") as out:
        out.write("\n".join(lines) + "\n")


def run_load(program):
    """Returns each group's seconds and peak MB, and the digest."""
    if os.path.exists("ledger"):
        os.remove("ledger")
    groups, digest = {}, hashlib.md5()
    for line in open("runs").read().splitlines():
        group, *arguments = line.split("\t")
        with open("printed", "w") as out:
            start = time.perf_counter()
            child = subprocess.Popen([program, *arguments], stdout=out, stderr=out)
            _, status, usage = os.wait4(child.pid, 0)
            seconds = time.perf_counter() - start
        if status != 0:
            sys.exit(f"{arguments}: {open('printed').read()[-500:]}")
        digest.update(subprocess.check_output(["cksum", "printed"]))
        os.remove("printed")
        for name in [group, "all"]:
            total, peak = groups.pop(name, (0, 0))
            groups[name] = (total + seconds, max(peak, usage.ru_maxrss / 1024))
    return groups, digest.hexdigest()[:8]


programs = [os.path.abspath(path) for path in sys.argv[2:]]
os.makedirs(sys.argv[1], exist_ok=True)
os.chdir(sys.argv[1])
if not os.path.exists("runs"):
    # A child's peak memory starts from its parent's, so this process has to stay small.
    if os.fork() == 0:
        make_inputs()
        sys.exit()
    os.wait()
turns = [[run_load(program) for program in programs] for _ in range(REPEATS)]
for program, results in zip(programs, zip(*turns)):
    cells = [
        f"{name} {1000 * statistics.median(groups[name][0] for groups, _ in results):.0f} ms"
        f" {max(groups[name][1] for groups, _ in results):.0f} MB"
        for name in results[0][0]
    ]
    print(os.path.basename(program), *cells, *{digest for _, digest in results}, sep=" | ")
