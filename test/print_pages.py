#!/usr/bin/env python3
"""Prints class sets with Chromium, and checks that each sheet or key takes just one page of A4 or US Letter."""
import re
import sys
from pathlib import Path

sys.dont_write_bytecode = True
from browser import chromium, saved_file

# These sets include hard 267, which has the tallest stack and the longest table.
for paper, points in [("A4", (595, 842)), ("letter", (612, 792))]:
    for arguments, file, pages in [
        ("easy medium hard --students 2 --first 267", "sheets", 6),
        ("easy medium hard --students 2 --first 267", "keys", 6),
        ("hard --students 2 --example 267", "sheets", 4),
    ]:
        # This stands in for the choice of paper in the print dialog.
        html = saved_file(arguments, file).replace("<style>", f"<style>@page {{ size: {paper} }}")
        pdf = Path(f"{file}-{pages}-{paper}.pdf")
        chromium(html, f"--print-to-pdf={pdf}")

        sizes = re.findall(rb"/MediaBox \[0 0 (\S+) (\S+)\]", pdf.read_bytes())
        assert [(round(float(width)), round(float(height))) for width, height in sizes] == [points] * pages, (pdf, sizes)
