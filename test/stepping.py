#!/usr/bin/env python3
"""Clicks through the stepping picture in Chromium, and checks what a class would see at each stop."""
import random
import time

from browser import Browser
from reference import following, guest_in, rooms_of, texts_for
from timing import HALF_LENGTHS, HALF_WALKS, HALFWAY
from viewer import FRAME, HOUR, Picture

CORRIDOR_Y = 196

# The title's and the subtitle's baselines, each with the top and the bottom of its band.
HEADING_LINES = [(88, 52, 102), (124, 102, 142)]

# The widest letters, the narrowest and the least usual, and accents that pile up and down.
LETTERS = [*"Wi@<&Щ‱⸻﷽名😀שم", "e\u0301"]
NAMES = [letter * count for letter in LETTERS for count in [1, 45, 400]]
NAMES += ["Z" + "\u0301\u0316" * 40, "the Smiths" * 2000]


def check_doors(frame, stop, history, tags):
    """Expects the right guest at each door, and halfway through an arrival, none of its newcomers."""
    assert frame["scenes"] == 1
    for door in frame["doors"]:
        guest = guest_in(history[:(stop + 1) // 2], int(door["label"].replace(",", "")))
        assert door["guests"] == ([texts_for(history, guest, tags)] if 2 * guest[0] <= stop else [])


def check_stop(picture, stop, history, tags):
    """Expects this stop, even an hour later, with the buttons that it should have."""
    assert picture.stop() == stop
    picture.wait(HOUR)
    assert picture.stop() == stop

    frame = picture.frame()
    check_doors(frame, stop, history, tags)
    assert frame["crossed"] == frame["overflowing"] == frame["spilled"] == []
    for (_, rooms), guest in zip(frame["cards"], tags, strict=True):
        had = rooms_of(history[:(stop + 1) // 2], guest) if 2 * guest[0] <= stop else []
        assert rooms.endswith(f"{had[-1]:,}") if had else rooms == "not here yet"

    buttons = [["Back", 0]] * (stop > 0) + [["Next", 0]] * (stop < 2 * len(history))
    assert picture.buttons() == buttons


def top_cards(frame):
    """Each guest's card. While a scene plays, a newer card covers an older one."""
    return {caption.split(":")[0]: (caption, rooms) for caption, rooms in frame["cards"]}


def play_on(picture, stop, history, tags):
    """Clicks Next at this stop, and then both buttons' places while the guests walk."""
    before_arrivals, after_walks = HALF_WALKS[stop % 2]
    cards = top_cards(picture.frame())
    picture.click(picture.next)
    picture.wait(before_arrivals)
    assert picture.buttons() == [] and top_cards(picture.frame()) == cards
    picture.click(picture.next, picture.back)

    picture.wait(after_walks - before_arrivals)
    check_doors(picture.frame(), stop + 1, history, tags)
    assert picture.stop() > 2 * len(history)
    picture.wait(HALF_LENGTHS[stop % 2] - after_walks)


def check_stepping(browser, history, guests):
    """Goes to the end, back to the start, and then on with a step back after each two forward."""
    script, tags = following(history, guests)
    looks = {
        2 * stage: Picture(browser, script, "--after", str(stage)).pixels()
        for stage in range(len(history) + 1)
    }

    picture, last = Picture(browser, script, "--steps"), 2 * len(history)
    stops = [*range(last), *range(last, 0, -1), 0, 1, 2, 1, 2, 3, 2, 3]
    for before, stop in zip([None, *stops], stops):
        if before == stop - 1:
            play_on(picture, before, history, tags)
        elif before == stop + 1:
            picture.click(picture.back)
        if stop in [0, last]:
            picture.click(picture.next if stop else picture.back)
        check_stop(picture, stop, history, tags)
        pixels = picture.pixels()
        assert looks.setdefault(stop, pixels) == pixels, stop


def check_long_title(browser):
    """A title with the longest number that's shown in full runs on under the buttons."""
    picture = Picture(browser, "10^26 buses", "--steps")
    picture.click(picture.next)
    picture.wait(HOUR)
    assert picture.buttons() == [["Back", 0], ["Next", 0]]


def heading_stops(browser, script):
    """Yields the picture at each stop that has its one arrival in the heading, with that line's
    text and where it is, and screenshots of all that's above and below the line's own band."""
    picture = Picture(browser, script, "--steps")
    for y, top, bottom in HEADING_LINES:
        picture.click(picture.next)
        picture.wait(HOUR)
        line = browser.evaluate(f"headingAt({y})")
        above = browser.screenshot(0, 0, picture.width, top)
        below = browser.screenshot(0, bottom, picture.width, CORRIDOR_Y - bottom)
        yield picture, line, (above, below)


def check_names(browser, arrival, names):
    """Expects each name to be whole, left of the buttons, and to leave no mark outside its line."""
    unnamed = [around for _, _, around in heading_stops(browser, arrival)]
    for name in names:
        stops = heading_stops(browser, f"{arrival} as {name}")
        for (picture, line, around), expected in zip(stops, unnamed, strict=True):
            assert f" ({name})" in line["text"]
            assert 0 <= line["left"] < line["right"] < picture.width - 305, (name[:9], line["right"])
            assert all(covered == 0 for _, covered in picture.buttons()), name[:9]
            assert around == expected, name[:9]


def check_hasty_clicks(browser):
    """However fast the clicks come, one stop is left showing, and never one beyond the next."""
    picture = Picture(browser, "a guest, a guest, a guest", "--steps")
    rng, stop = random.Random(1924), 0
    for _ in range(60):
        for _ in range(rng.randint(1, 3)):
            burst = rng.choices([picture.next, picture.back], [3, 1 + stop], k=rng.randint(1, 2))
            browser.click(*burst)
            picture.wait(rng.choice([0, 0, FRAME]))
        picture.wait(HOUR)
        before, stop = stop, picture.stop()
        assert stop <= min(before + 1, 6)


def check_real_time(browser):
    """With its own clock, the picture takes a half's time to reach the next stop."""
    picture = Picture(browser, "a guest", "--steps")
    browser.evaluate("picture.unpauseAnimations()")
    clicked = time.monotonic()
    browser.click(picture.next)
    while picture.stop() != 1:
        assert time.monotonic() < clicked + 60
        time.sleep(0.1)
    assert time.monotonic() > clicked + HALFWAY - 0.2


with Browser() as chromium:
    arrivals = [("guests", 5), ("buses", None), ("buses", 3)]
    check_stepping(chromium, arrivals, [(0, 1, 1), (1, 1, 2), (2, 10**3, 7)])
    check_long_title(chromium)
    check_names(chromium, "5 guests", NAMES)
    check_names(chromium, "10^26 buses", ["the Smiths", "W" * 45])
    check_hasty_clicks(chromium)
    check_real_time(chromium)
