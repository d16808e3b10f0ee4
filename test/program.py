"""Runs the built program, for the scripts in this folder. `stet test --scripts` names it in PROGRAM."""
import os
import subprocess


def run(*arguments):
    """Returns what the program prints, and raises an error if it fails."""
    command = [os.environ["PROGRAM"], *map(str, arguments)]
    return subprocess.run(command, check=True, stdout=subprocess.PIPE, encoding="utf-8").stdout
