#!/usr/bin/env python3
"""Has Chromium measure the text on sheets and keys, which has to be on its page and clear of all else."""
import json
import re
import subprocess
import sys
from pathlib import Path

sys.dont_write_bytecode = True
from browser import chromium, saved_file, skip

measure = Path(__file__).with_suffix(".js").read_text("utf-8")


def check(font, arguments, file):
    if subprocess.run(["fc-list", "--quiet", font]).returncode != 0:
        skip(f"{font} isn't installed")

    # This stands in for a computer that has only that font.
    html = saved_file(arguments, file).replace("<style>", f'<style>svg {{ font-family: "{font}" }}')
    shown = chromium(html.replace("</body>", f"<script>{measure}</script></body>"), "--dump-dom")
    faults = json.loads(re.search("<body>(.*)</body>", shown, re.S)[1])
    assert not faults, "\n".join([f"{len(faults)} faults in {font}, in the {file} of {arguments}:", *faults[:20]])


# Liberation Sans has the widths of Helvetica, in which no text may be narrowed to fit.
for font in ["DejaVu Sans", "Liberation Sans"]:
    check(font, "hard --students 1 --first 2 --example 267", "sheets")

    # This example has the longest label and the longest name.
    check(font, "medium --students 1 --example 9223372036854775807", "sheets")
    for file in ["sheets", "keys"]:
        check(font, "easy medium hard --students 100", file)
