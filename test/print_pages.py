#!/usr/bin/env python3
"""Prints a class set with Chromium, and checks that each puzzle takes just one page of A4 or US Letter."""
import os
import re
import shutil
import subprocess
import sys
from pathlib import Path

if not shutil.which("chromium"):
    Path(os.environ["SKIP_FILE"]).write_text("Chromium isn't installed")
    sys.exit()

# This set includes hard 267, which has the tallest stack and the longest table.
arguments = "class easy medium hard --students 2 -o set --first 267".split()
subprocess.run([os.environ["PROGRAM"], *arguments], check=True, stdout=subprocess.DEVNULL)

for paper, points in [("A4", (595, 842)), ("letter", (612, 792))]:
    for file in ("sheets", "keys"):
        # This stands in for the choice of paper in the print dialog.
        html = Path(f"set/{file}.html").read_text("utf-8").replace("<style>", f"<style>@page {{ size: {paper} }}")
        name = f"{file}-{paper}"
        Path(f"{name}.html").write_text(html, "utf-8")
        options = ["--headless", "--no-sandbox", "--disable-gpu", "--user-data-dir=profile", f"--print-to-pdf={name}.pdf"]
        subprocess.run(["chromium", *options, Path(f"{name}.html").resolve().as_uri()], check=True, capture_output=True, timeout=120)

        sizes = re.findall(rb"/MediaBox \[0 0 (\S+) (\S+)\]", Path(f"{name}.pdf").read_bytes())
        assert [(round(float(width)), round(float(height))) for width, height in sizes] == [points] * 6, (name, sizes)
