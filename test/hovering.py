#!/usr/bin/env python3
"""Checks in Chromium what hovering over the cards gives."""
import os
import shutil
import sys
from pathlib import Path

from devtools import Browser
from viewer import Picture


def check_before_the_walks(browser):
    picture = Picture(browser, "five guests\nfollow guest 1\nfollow arrival 1 guest 2")
    picture.wait(5)
    assert browser.evaluate("cardsShowing().map(tooltipsOver)") == [["room 1"], []]


if not shutil.which("chromium"):
    Path(os.environ["SKIP_FILE"]).write_text("Chromium isn't installed")
    sys.exit()

with Browser() as chromium:
    check_before_the_walks(chromium)
