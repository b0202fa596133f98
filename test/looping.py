#!/usr/bin/env python3
"""Plays the looping picture in Chromium, and checks what a class would see there."""
from browser import Browser
from reference import following, guest_in, rooms_of, texts_for
from timing import AFTER_WALKS, BEFORE_WALKS, SCENE, loop_length, scene_start
from viewer import Picture

LESSON = """five guests, an endless bus, endlessly many buses
follow guest 1 as Ada
follow arrival 3 bus 1,000,000 seat 10^9 as Georg
trace room 2026 as David
"""

# When Georg waits in his bus, is on his way and has reached his door.
WAITING, WALKING, THERE = (scene_start(3) + time for time in [5, 9, 11])

# A time in the first still, or counted from the start of any other.
AT_REST = 1


def check_doors(frame, history, tags):
    """Expects the right guest, and only them, at each door, and a door for each followed guest."""
    assert frame["scenes"] == 1
    doors = {int(door["label"].replace(",", "")): door["guests"] for door in frame["doors"]}
    assert doors == {room: [texts_for(history, guest_in(history, room), tags)] for room in doors}
    followed = {rooms[-1] for guest in tags if (rooms := rooms_of(history, guest))}
    assert doors.keys() >= {*range(1, 13), *followed}


def check_playing(browser, history, guests):
    """Looks at each still, and at each scene before and after its walks, in the first two loops."""
    stages = {AT_REST: 0}
    for stage in range(1, len(history) + 1):
        start = scene_start(stage)
        stages[start + BEFORE_WALKS] = stage - 1
        stages[start + AFTER_WALKS] = stages[start + SCENE + AT_REST] = stage
    stages |= {loop_length(history) + time: stage for time, stage in stages.items()}

    script, tags = following(history, guests)
    picture = Picture(browser, script)
    for time, stage in stages.items():
        check_doors(picture.frame_at(time), history[:stage], tags)


def check_lesson_cards(browser):
    """Expects the lesson's cards to keep Georg's room and David's last one until they're there."""
    picture = Picture(browser, LESSON)
    early, waiting, walking, there = (
        str(picture.frame_at(time)["cards"]) for time in [AT_REST, WAITING, WALKING, THERE]
    )
    assert "1,002,000,996,999,000,001" not in waiting + walking
    assert "1,002,000,996,999,000,001" in there
    assert "2,026" not in early and "traced from room 2,026" in there


def check_lesson_paths(browser):
    """Expects all three dotted paths while Georg walks, and none of them through a card's text."""
    frame = Picture(browser, LESSON).frame_at(WALKING)
    assert frame["paths"] == 3 and frame["crossed"] == [], frame["crossed"]


def check_cards_hold(browser, script, time):
    """Expects each card's text to be inside its card."""
    frame = Picture(browser, script).frame_at(time)
    spills = frame["overflowing"]
    assert frame["cards"] and not spills, (len(spills), spills[0])


def check_labels(browser, script):
    """Expects each door's and fold's number to fit its plate, where no neighbor can cover it."""
    frame = Picture(browser, script).frame_at(AT_REST)
    assert frame["spilled"] == [], frame["spilled"]


# Every ASCII character, and the widest, the narrowest and the least usual others.
LETTERS = [*(f"x{char}" for char in map(chr, range(33, 127))), *"WmiЩǄ‱⸻﷽名😀שم", "e\u0301", "W "]
LENGTHS = [*range(1, 31), *(10**power for power in range(2, 7))]

with Browser() as chromium:
    arrivals = [("guests", 5), ("buses", 1), ("buses", None), ("buses", 6)]
    check_playing(chromium, arrivals, [(0, 1, 1), (2, 1, 507), (3, 10**6, 10**9)])
    check_lesson_cards(chromium)
    check_lesson_paths(chromium)
    check_cards_hold(chromium, LESSON.replace("Georg", "W" * 45), WALKING)

    for count in [1, 12, 45, 400]:
        named = (f"trace room {at} as {letter * count}\n" for at, letter in enumerate(LETTERS, 1))
        check_cards_hold(chromium, "".join(named), AT_REST)

    # Rooms of every length to past the three lines that a card has, after an earlier room.
    traces = "".join(f"trace room 10^{length}\n" for length in range(1, 160, 3))
    check_cards_hold(chromium, f"a bus\n{traces}", scene_start(1) + SCENE + AT_REST)

    # Labels of every length. Many guests leave the folds narrow, and one lets its fold open.
    check_labels(chromium, "".join(f"follow guest 10^{length}\n" for length in LENGTHS))
    for length in [9, 27, 10**3, 10**6]:
        check_labels(chromium, f"follow guest 10^{length}")
