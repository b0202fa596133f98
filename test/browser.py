#!/usr/bin/env python3
"""Opens what the built program draws in Chromium, and checks what a class would see there."""
import json
import os
import shutil
import subprocess
import sys
import xml.etree.ElementTree as xml
from pathlib import Path

from reference import guest_in, hotel, description_of, rooms_of, script_of, texts_for

# Times are in seconds. A still comes first, and then each arrival's scene and its still.
STILL, SCENE, LAST_STILL = 4, 12, 8
BEFORE_WALKS, AFTER_WALKS = 2.4, 10.5

LESSON = """five guests, an endless bus, endlessly many buses
follow guest 1 as Ada
follow arrival 3 bus 1,000,000 seat 10^9 as Georg
trace room 2026 as David
"""


def frames_of(script, times):
    """What's showing at each of these times, as measure.js reports it."""
    probe = f"const times = {times};\n{Path(__file__).with_name('measure.js').read_text()}"
    page = Path("picture.svg").absolute()
    drawn = hotel(script, "draw").replace("</svg>", f"<script><![CDATA[{probe}]]></script></svg>")
    page.write_text(drawn, encoding="utf-8")
    flags = ["--headless", "--dump-dom", "--virtual-time-budget=1000", "--user-data-dir=profile"]
    if os.environ.get("STET_NO_BROWSER_SANDBOX") or os.geteuid() == 0:
        flags.append("--no-sandbox")
    run = subprocess.run(
        ["chromium", *flags, page.as_uri()], capture_output=True, check=True, timeout=120
    )
    return json.loads(xml.fromstring(run.stdout).text)


def check_doors(frame, history, tags):
    """Expects the right guest, and only them, at each door, and a door for each followed guest."""
    assert frame["scenes"] == 1
    doors = {int(door["label"].replace(",", "")): door["guests"] for door in frame["doors"]}
    assert doors == {room: [texts_for(history, guest_in(history, room), tags)] for room in doors}
    followed = {rooms[-1] for guest in tags if (rooms := rooms_of(history, guest))}
    assert doors.keys() >= {*range(1, 13), *followed}


def check_playing(history, guests):
    """Looks at each still, and at each scene before and after its walks, in the first two loops."""
    tags = {guest: f"T{at}" for at, guest in enumerate(guests)}
    followed = "".join(f"follow {description_of(history, who)} as {tag}\n" for who, tag in tags.items())
    stages = {1: 0}
    for stage in range(1, len(history) + 1):
        start = (STILL + SCENE) * stage - SCENE
        stages[start + BEFORE_WALKS] = stage - 1
        stages[start + AFTER_WALKS] = stages[start + SCENE + 1] = stage
    loop = (STILL + SCENE) * len(history) + LAST_STILL
    stages |= {loop + time: stage for time, stage in stages.items()}

    frames = frames_of(script_of(history) + followed, list(stages))
    for frame, stage in zip(frames, stages.values(), strict=True):
        check_doors(frame, history[:stage], tags)


def check_lesson_cards():
    """Expects the lesson's cards to keep Georg's room and David's last one until they're there."""
    early, waiting, walking, there = (
        str(frame["cards"]) for frame in frames_of(LESSON, [1, 41, 45, 47])
    )
    assert "1,002,000,996,999,000,001" not in waiting + walking
    assert "1,002,000,996,999,000,001" in there
    assert "2,026" not in early and "traced from room 2,026" in there


def check_lesson_paths():
    """Expects all three dotted paths while Georg walks, and none of them through a card's text."""
    [frame] = frames_of(LESSON, [45])
    assert frame["paths"] == 3 and frame["crossed"] == [], frame["crossed"]


def check_cards_hold(script, time):
    """Expects each card's text to be inside its card."""
    [frame] = frames_of(script, [time])
    spills = frame["overflowing"]
    assert frame["cards"] and not spills, (len(spills), spills[0])


def check_labels(script):
    """Expects each door's and fold's number to fit its plate, where no neighbor can cover it."""
    [frame] = frames_of(script, [1])
    assert frame["spilled"] == [], frame["spilled"]


if not shutil.which("chromium"):
    Path(os.environ["SKIP_FILE"]).write_text("Chromium isn't installed")
    sys.exit()

check_playing(
    [("guests", 5), ("buses", 1), ("buses", None), ("buses", 6)],
    [(0, 1, 1), (2, 1, 507), (3, 10**6, 10**9)],
)

check_lesson_cards()
check_lesson_paths()
check_cards_hold(LESSON.replace("Georg", "W" * 45), 45)

# Names of every ASCII character, and of the widest, the narrowest and the least usual others.
LETTERS = [*(f"x{char}" for char in map(chr, range(33, 127))), *"WmiЩǄ‱⸻﷽名😀שم", "e\u0301", "W "]
for count in [1, 12, 45, 400]:
    names = [letter * count for letter in LETTERS]
    check_cards_hold("".join(f"trace room {at} as {name}\n" for at, name in enumerate(names, 1)), 1)

# Rooms of every length to past the three lines that a card has, after an earlier room.
check_cards_hold("a bus\n" + "".join(f"trace room 10^{length}\n" for length in range(1, 160, 3)), 17)

# Labels of every length. Many guests leave the folds narrow, and one lets its fold open.
LENGTHS = [*range(1, 31), *(10**power for power in range(2, 7))]
check_labels("".join(f"follow guest 10^{length}\n" for length in LENGTHS))
for length in [9, 27, 10**3, 10**6]:
    check_labels(f"follow guest 10^{length}")
