#!/usr/bin/env python3
"""Prints class sets with Chromium, and checks that each sheet or key takes just one page of A4 or US Letter.

It also has Chromium measure the labels, such as "Worked example", which have to be clear of all other text.
"""
import json
import re
import sys
from pathlib import Path

sys.dont_write_bytecode = True
from browser import chromium, saved_file

# These sets include hard 267, which has the tallest stack and the longest table.
for paper, points in [("A4", (595, 842)), ("letter", (612, 792))]:
    for arguments, file, pages in [
        ("easy medium hard --students 2 --first 267", "sheets", 6),
        ("easy medium hard --students 2 --first 267", "keys", 6),
        ("hard --students 2 --example 267", "sheets", 4),
    ]:
        # This stands in for the choice of paper in the print dialog.
        html = saved_file(arguments, file).replace("<style>", f"<style>@page {{ size: {paper} }}")
        pdf = Path(f"{file}-{pages}-{paper}.pdf")
        chromium(html, f"--print-to-pdf={pdf}")

        sizes = re.findall(rb"/MediaBox \[0 0 (\S+) (\S+)\]", pdf.read_bytes())
        assert [(round(float(width)), round(float(height))) for width, height in sizes] == [points] * pages, (pdf, sizes)

# This replaces the body with a list of each label, and of any other text within 4 pixels of it.
measure = """<script>
const isNear = (a, b) => a.left < b.right + 4 && b.left < a.right + 4 && a.top < b.bottom + 4 && b.top < a.bottom + 4;
document.body.textContent = JSON.stringify([...document.querySelectorAll(".student")].map(label => [
  label.textContent,
  ...[...document.querySelectorAll("text")]
    .filter(other => other != label && isNear(label.getBoundingClientRect(), other.getBoundingClientRect()))
    .map(other => other.textContent),
]));
</script></body>"""

# This example has the longest name, which runs beneath the label on its key.
html = saved_file("medium --students 1 --example 9223372036854775807", "sheets").replace("</body>", measure)
labels = json.loads(re.search("<body>(.*)</body>", chromium(html, "--dump-dom"), re.S)[1])
assert labels == [["Worked example"], ["Worked example"], ["Student 1"]], labels
