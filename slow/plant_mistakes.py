#!/usr/bin/env python3
"""Plants each mistake in slow/mistakes.txt in a copy of the last commit, and checks that the test
or proof that's named for it fails. Give it a word to plant only those that have it in their title.
"""
import pathlib
import shlex
import subprocess
import sys
import tempfile

PROJECT = pathlib.Path(__file__).resolve().parent.parent


def read_mistakes():
    for block in (PROJECT / "slow/mistakes.txt").read_text().strip().split("\n\n"):
        lines = [line for line in block.splitlines() if not line.startswith("#")]
        if lines:
            title, *details = lines
            yield title, dict(line.strip().split(": ", 1) for line in details)


def stet(arguments, folder):
    command = ["stet", *shlex.split(arguments)]
    return subprocess.run(command, cwd=folder, capture_output=True).returncode == 0


def plant(mistake, sources):
    path = sources / mistake["in"]
    original = path.read_text()
    if original.count(mistake["was"]) != 1:
        return "STALE"
    path.write_text(original.replace(mistake["was"], mistake["now"]))
    try:
        # A mistake that doesn't compile would fail any test, and show nothing.
        if not stet("check", sources):
            return "INVALID"
        return "MISSED" if stet(mistake["run"], sources) else "caught"
    finally:
        path.write_text(original)


def main():
    word = sys.argv[1] if len(sys.argv) > 1 else ""
    chosen = [(title, mistake) for title, mistake in read_mistakes() if word in title]
    with tempfile.TemporaryDirectory() as folder:
        subprocess.run(["git", "clone", "--quiet", PROJECT, folder], check=True)
        sources = pathlib.Path(folder) / "site/src"
        for run in sorted({mistake["run"] for _, mistake in chosen}):
            if not stet(run, sources):
                sys.exit(f"`stet {run}` fails with nothing planted.")

        caught = 0
        for title, mistake in chosen:
            verdict = plant(mistake, sources)
            caught += verdict == "caught"
            print(f"{verdict:8}{title}", flush=True)

    print(f"{caught} of {len(chosen)} were caught.")
    sys.exit(caught < len(chosen))


main()
