#!/usr/bin/env python3
"""Checks in Chromium what hovering over the cards gives."""
from browser import Browser
from reference import description_of, script_of
from timing import HALF_LENGTHS, SCENE, STILL, loop_length, scene_start
from viewer import HOUR, Picture

# A step is shorter than a card takes to fade in, and never lands on its ends.
STEP, OFFSET = 0.2, 0.05


def check_before_the_walks(browser):
    picture = Picture(browser, "five guests\nfollow guest 1\nfollow arrival 1 guest 2")
    picture.wait(scene_start(1) + 1)
    assert browser.evaluate("cardsShowing().map(tooltipsOver)") == [["room 1"], []]


def check_hovers(picture, seconds=STEP, may_be_silent=False):
    """Watches for this long. Hovering has to give the room that a card shows, and no other. While a
    card changes it shows neither room clearly, and has to give none."""
    for _ in range(round(seconds / STEP)):
        cards = picture.browser.evaluate("hovers()")
        assert cards
        for card in cards:
            [room, *newer] = card["rooms"]
            expected = [f"room {room}"] if room and not newer else []
            assert card["tooltips"] == expected or (may_be_silent and not card["tooltips"]), card
        picture.wait(STEP)


def check_every_picture(browser, history, guests):
    script = script_of(history)
    script += "".join(f"follow {description_of(history, who)}\n" for who in guests)
    for stage in range(len(history) + 1):
        check_hovers(Picture(browser, script, "--after", str(stage)))

    # The whole loop, and its first arrival again.
    looping = Picture(browser, script)
    looping.seek(OFFSET)
    check_hovers(looping, loop_length(history) + STILL + SCENE)

    # The stepping picture gives nothing while an arrival plays.
    stepping = Picture(browser, script, "--steps")
    for _ in range(2 * len(history)):
        check_hovers(stepping)
        stepping.click(stepping.next)
        check_hovers(stepping, max(HALF_LENGTHS), may_be_silent=True)
        stepping.wait(HOUR)
    for _ in range(2 * len(history)):
        check_hovers(stepping)
        stepping.click(stepping.back)


with Browser() as chromium:
    check_before_the_walks(chromium)
    arrivals = [("guests", 5), ("buses", None)]
    check_every_picture(chromium, arrivals, [(0, 1, 1), (1, 1, 2), (2, 1, 1), (2, 10**40, 7)])
