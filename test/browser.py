"""Shows class sets in Chromium. A script that imports this is skipped where that isn't installed."""
import os
import shutil
import subprocess
import sys
from pathlib import Path

from program import run


def skip(reason):
    Path(os.environ["SKIP_FILE"]).write_text(reason)
    sys.exit()


if not shutil.which("chromium"):
    skip("Chromium isn't installed")


def saved_file(arguments, file):
    run("class", *arguments.split(), "-o", "set")
    return Path(f"set/{file}.html").read_text("utf-8")


def chromium(html, action):
    Path("shown.html").write_text(html, "utf-8")
    options = ["--headless", "--no-sandbox", "--disable-gpu", "--user-data-dir=profile", action]
    command = ["chromium", *options, Path("shown.html").resolve().as_uri()]
    return subprocess.run(command, check=True, capture_output=True, text=True, timeout=120).stdout
