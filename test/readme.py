#!/usr/bin/env python3
"""Runs each example in README.md by itself in an empty folder, and then all of them in one.

A command has to exit with 0, unless its comment begins "exits with N". A comment "prints: LINE",
beside or below it, gives one of the lines that it has to print.
"""
import os
import re
import subprocess
from pathlib import Path

README = Path(__file__).resolve().parent.parent / "README.md"
DEFINE_AWARDS = 'awards() { "$PROGRAM" "$@"; }\n'


def run_example(example, folder):
    os.mkdir(folder)
    for line in example.splitlines():
        command, _, comment = line.partition("# ")
        if command:
            outcome = subprocess.run(["sh", "-c", DEFINE_AWARDS + line], cwd=folder, capture_output=True, text=True)
            failure = re.match(r"exits with (\d+)", comment)
            assert outcome.returncode == (int(failure[1]) if failure else 0), (line, outcome)
        if comment.startswith("prints: "):
            assert comment.removeprefix("prints: ") in outcome.stdout.splitlines(), (line, outcome)


def main():
    examples = re.findall(r"```sh\n(.*?)```", README.read_text(encoding="utf-8"), re.DOTALL)
    assert examples
    for number, example in enumerate(examples):
        run_example(example, f"alone{number}")
    run_example("".join(examples), "together")


main()
