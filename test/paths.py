#!/usr/bin/env python3
"""However a ledger is named, a correction either does just what it does by the file's own path, or is
refused and changes nothing. This tries each name with each kind of ledger, correction and disk."""
import itertools
import os
import shutil
import subprocess
import tempfile
from pathlib import Path

from helpers import PROGRAM, run

EXAMPLES = Path(__file__).resolve().parent.parent / "examples"

# The command has the ledger as descriptors 0 and 3, and its folder as 4.
OWN_NAMES = ["L", "./L", "sub/../L", "{here}/L", "{here}/./L", "sub/link", "chain", "sub/up/L"]
OTHER_NAMES = [
    start + end
    for start in ["/dev/", "//dev/./", "/dev/shm/../", "/tmp/../dev/", "{to_root}/dev/", "dev/"]
    for end in ["stdin", "fd/3", "fd/4/L", "fd/4/chain"]
] + ["/proc/self/fd/3", "/proc/self/fd/4/L", "/proc/self/cwd/L", "/proc/self/root{here}/L", "stdin", "fd3"]
LINKS = {"sub/link": "../L", "chain": "sub/link", "sub/up": "..", "dev": "/dev", "stdin": "/dev/stdin", "fd3": "/dev/fd/3"}

# What the shell does once it has opened those. All but the first and last leave a ledger that's due to be
# written afresh. In the last, another correction has replaced the file, so the open one is the backup.
LEDGERS = {
    "new": ":",
    "grown": '"$0" disqualify L Final ada > /dev/null 2>&1',
    "first release": f"cat '{EXAMPLES}/club-v1.ledger' > L",
    "linked": "ln L backup",
    "replaced": 'ln L backup; "$0" disqualify L Final ada > /dev/null 2>&1',
}
CORRECTIONS = [["disqualify", "Seniors 1", "mallory"], ["correct", "fix"], ["rename", "Final", "Finale"]]
DISKS = {"roomy": ":", "full": "trap '' XFSZ; ulimit -f 1"}


def results(name):
    return run("results", name).stdout


def correct(name, ledger, correction, disk):
    """Returns the exit code, the list, and the ledger's results, or None if they're as before."""
    for file in ["L", "backup"]:
        Path(file).unlink(missing_ok=True)
    shutil.copy("saved", "L")
    script = f'exec < L 3< L 4< .; {LEDGERS[ledger]}; cat L > before; {DISKS[disk]}; exec "$0" "$@"'
    done = subprocess.run(["bash", "-c", script, PROGRAM, correction[0], name, *correction[1:]], capture_output=True)
    if os.path.exists("backup"):
        assert Path("backup").read_bytes() == Path("saved").read_bytes(), "the backup has changed"
    assert all(os.readlink(link) == target for link, target in LINKS.items())
    after = results("L")
    return done.returncode, done.stdout, None if after == results("before") else after


def check(names, may_refuse):
    here = os.getcwd()
    for ledger, correction, disk in itertools.product(LEDGERS, CORRECTIONS, DISKS):
        refused, expected = (3, b"", None), correct("L", ledger, correction, disk)
        assert expected == refused if disk == "full" else expected[0] == 0 and expected[2]
        for name in names:
            name = name.format(here=here, to_root=os.path.relpath("/"))
            try:
                outcome = correct(name, ledger, correction, disk)
                assert outcome == expected or (may_refuse and outcome == refused), outcome
            except Exception:
                print(f"{correction[0]} {name}, with a {ledger} ledger and a {disk} disk:")
                raise


def set_up():
    os.mkdir("sub")
    for link, target in LINKS.items():
        os.symlink(target, link)
    Path("fix").write_text("contest 2026-10-10 Juniors 2\n1 dara\n2 farah\n3 emil\n")
    run("rate", EXAMPLES / "club.txt", "--save", "saved")


set_up()
check(OWN_NAMES, may_refuse=False)
check(OTHER_NAMES, may_refuse=True)

# This folder is an ordinary one, though it's in /dev.
if os.access("/dev/shm", os.W_OK):
    with tempfile.TemporaryDirectory(dir="/dev/shm") as folder:
        os.chdir(folder)
        set_up()
        check(["{here}/L"], may_refuse=False)
