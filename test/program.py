"""Runs the built program, for the scripts in this folder. `stet test --scripts` names it in PROGRAM."""
import os
import subprocess
import sys
import xml.etree.ElementTree as xml


def run(*arguments):
    """Returns what the program prints, and raises an error if it fails."""
    command = [os.environ["PROGRAM"], *map(str, arguments)]
    return subprocess.run(command, check=True, stdout=subprocess.PIPE, encoding="utf-8").stdout


def check_each_puzzle(check):
    """Saves puzzles, calls `check(level, number, sheet, key)` for each, and returns the results by level.

    That's the first 100 of each level, unless the script's argument gives another count.
    """
    count = int(sys.argv[1]) if len(sys.argv) > 1 else 100
    results = {"easy": [], "medium": [], "hard": []}
    for level in results:
        run("save", level, "-o", level, "--count", count)
        for number in range(1, count + 1):
            sheet, key = (xml.parse(f"{level}/{level}-{number}-{page}.svg").getroot() for page in ("sheet", "key"))
            try:
                results[level].append(check(level, number, sheet, key))
            except Exception:
                print(f"in puzzle {number} ({level}):", file=sys.stderr)
                raise
    return results
