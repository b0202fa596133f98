#!/usr/bin/env python3
"""Draws many lessons in all three kinds of picture, and checks each against Python's own big
integers. The checks are in checks/, a module for each kind of picture and for each part of one."""
import random
import xml.etree.ElementTree as xml

from checks.distance import DISTANT_GUEST, DOORWAY, distant_paths
from checks.loop import check_loop
from checks.stills import check_stills
from checks.stops import check_steps
from checks.street import tickets_of
from frames import SVG
from reference import any_history, following, guest_in, hotel, rooms_of
from timing import SCENE


def lesson_for(history, guests):
    """A script that follows these guests, with their tags and the stages that they're traced from.
    Every other guest is traced from the end, and some of the rest from their first arrival."""
    script, tags = following(history, guests)
    traced = {who: len(history) for who in guests[1::2]}
    lines = [f"trace room {rooms_of(history, who)[-1]}\n" for who in traced]
    for who in guests[::4]:
        stage = max(who[0], 1)
        lines.append(f"trace room {rooms_of(history[:stage], who)[-1]} after arrival {stage}\n")
        traced.setdefault(who, stage)
    return script + "".join(lines), tags, traced


def check_picture(history, guests):
    script, tags, traced = lesson_for(history, guests)
    picture = xml.fromstring(hotel(script, "draw"))
    check_stills(script, picture)
    check_steps(script, picture, history, tags, traced)
    check_loop(picture, history, tags, traced)


rng = random.Random(1924)
for _ in range(40):
    rooms = [rng.randrange(1, rng.choice([20, 100, 10**4, 10**17])) for _ in range(rng.randint(1, 4))]
    history = any_history(rng, [1, 1, 2, 5, 13, 1000])
    check_picture(history, [guest_in(history, room) for room in rooms])

# Guests of any stage, whose rooms are too long to show in full.
for _ in range(25):
    history = any_history(rng, [1, 2, 5, 2**64, 10**40])
    stages = [rng.randint(0, len(history)) for _ in range(rng.randint(1, 4))]
    sizes = [10**2, 10**19, 10**28, 10**60, 10**160, 10**1100]
    guests = [guest_in(history[:stage], rng.randrange(1, rng.choice(sizes))) for stage in stages]
    check_picture(history, guests)

# Doors and folds on each side of the longest that fit. Rounding would spoil the nines.
for edge in [10**18, 10**27, 10**28, 10**29]:
    for rooms in [[edge - 1], [edge - 2, edge], [edge + 12], [edge + 13]]:
        check_picture([("guests", 1), ("buses", 1)], [(0, 1, room) for room in rooms])

# Newcomers on each side of the last bus and the last seat that are shown.
for arrival in [("buses", k) for k in [1, 4, 5, None]] + [("guests", 12), ("guests", 14)]:
    tickets = tickets_of(arrival, [1, 4, 5, 10**30], [1, 12, 13, 14, 10**30])
    check_picture([arrival], [(1, bus, seat) for bus, seat in tickets])

# More arrivals than the list of composed formulas has space for.
check_picture([("guests", 5), ("buses", 3), ("buses", None)] * 3, [(0, 1, 1), (8, 2, 10**50)])

# Five guests free only five rooms, so at second 10, halfway through their scene, no distant door is
# empty.
five = xml.fromstring(hotel("five guests", "draw")).findall(SVG + "g")[1]
outlines, doors = (distant_paths(five, SCENE / 2, color) for color in [DISTANT_GUEST, DOORWAY])
assert len(outlines) == 2 * len(doors) > 0
