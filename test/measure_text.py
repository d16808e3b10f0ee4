#!/usr/bin/env python3
"""Has Chromium measure the text on sheets and keys, which has to be on its page and clear of all else.

It measures 100 sheets and keys of each level, and two worked examples, in DejaVu Sans and in Liberation
Sans. It's skipped where Chromium or either font isn't installed. measure_text.js does the measuring.
"""
import json
import re
import subprocess
import sys
from pathlib import Path

sys.dont_write_bytecode = True
from browser import chromium, saved_file, skip

SCRIPT = Path(__file__).with_suffix(".js").read_text("utf-8")

# This example has the longest label, and the longest name, which runs beneath the label on its key.
LONGEST = "medium --students 1 --example 9223372036854775807"


def measure(html):
    shown = chromium(html.replace("</body>", f"<script>{SCRIPT}</script></body>"), "--dump-dom")
    return json.loads(re.search("<body>(.*)</body>", shown, re.S)[1])


def check(font, arguments, file):
    if subprocess.run(["fc-list", "--quiet", font]).returncode != 0:
        skip(f"{font} isn't installed")

    # This stands in for a computer that has only that font.
    html = saved_file(arguments, file).replace("<style>", f'<style>svg {{ font-family: "{font}" }}')
    faults = measure(html)["faults"]
    assert not faults, "\n".join([f"{len(faults)} faults in {font}, in the {file} of {arguments}:", *faults[:20]])


# In whichever font this computer picks, no other text is within 4 pixels of a label.
labels = measure(saved_file(LONGEST, "sheets"))["labels"]
assert labels == [["Worked example"], ["Worked example"], ["Student 1"]], labels

# Liberation Sans has the widths of Helvetica, in which no text may be narrowed to fit.
for font in ["DejaVu Sans", "Liberation Sans"]:
    check(font, "hard --students 1 --first 2 --example 267", "sheets")
    check(font, LONGEST, "sheets")
    for file in ["sheets", "keys"]:
        check(font, "easy medium hard --students 100", file)
