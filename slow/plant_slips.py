#!/usr/bin/env python3
"""Plants each slip of slips.txt in a copy of the project, and sees that its check catches it.

Usage: slow/plant_slips.py [WORD], where WORD picks the slips that mention it.
"""
import shlex
import shutil
import subprocess
import sys
import tempfile
from collections import namedtuple
from pathlib import Path

PROJECT = Path(__file__).resolve().parent.parent

# How `stet prove` exits when the code compiles, but a claim is false or can't be proved.
CLAIM_REFUSED = (3, 7)

Slip = namedtuple("Slip", "title file old new check")


def read_slips(word):
    for block in (PROJECT / "slow/slips.txt").read_text().strip().split("\n\n"):
        if not block.startswith("#") and word in block:
            title, file, old, new, check = block.split("\n")
            yield Slip(title, file, old[2:], new[2:], check)


def stet(check, folder):
    return subprocess.run(
        ["stet", *shlex.split(check)],
        cwd=folder, text=True, stdout=subprocess.PIPE, stderr=subprocess.STDOUT,
    )


def is_a_catch(check, run):
    """A slip that doesn't compile hasn't been caught by its check."""
    if check.startswith("prove"):
        return run.returncode in CLAIM_REFUSED
    return ": failed" in run.stdout


def plant(slip, folder):
    path = folder / "site/src" / slip.file
    source = path.read_text()
    if source.count(slip.old) != 1:
        return "OUT OF DATE"
    if stet(slip.check, folder).returncode != 0:
        return "FAILS ANYWAY"

    path.write_text(source.replace(slip.old, slip.new))
    run = stet(slip.check, folder)
    path.write_text(source)
    if run.returncode == 0:
        return "GOT THROUGH"
    return "caught" if is_a_catch(slip.check, run) else "DIDN'T RUN"


def main():
    verdicts = []
    with tempfile.TemporaryDirectory() as name:
        folder = Path(name)
        for file in subprocess.check_output(["git", "ls-files"], cwd=PROJECT, text=True).splitlines():
            (folder / file).parent.mkdir(parents=True, exist_ok=True)
            shutil.copy(PROJECT / file, folder / file)

        for slip in read_slips(" ".join(sys.argv[1:])):
            verdicts.append(plant(slip, folder))
            print(f"{verdicts[-1]:13} {slip.title}", flush=True)

    print(f"{verdicts.count('caught')} of {len(verdicts)} slips were caught.")
    return 0 if set(verdicts) == {"caught"} else 1


if __name__ == "__main__":
    sys.exit(main())
