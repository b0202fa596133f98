#!/usr/bin/env python3
"""Checks what the built program prints against Python's own big integers."""
import random
import re

from reference import any_history, guest_in, hotel, name_of, script_of


def evaluate(formula, **letters):
    """Works out a formula just as it's printed, such as 1,024s + 2b − 7."""
    plain = formula.replace(",", "").replace("−", "-").replace("/", "//")
    return eval(re.sub(r"(?<=[\d)])(?=[a-z(])", "*", plain), {}, letters)


def check_text(history, room):
    script = script_of(history)
    stage, bus, seat = guest = guest_in(history, room)
    assert hotel(script, "trace", str(room)).endswith(f"That's {name_of(history, guest)}.\n")
    assert hotel(script, "follow", name_of(history, guest)).endswith(f" room {room:,}\n")

    explained = hotel(script, "explain")
    queue = re.search(r"where q = (.*)", explained)
    place = queue and evaluate(queue[1], b=bus, s=seat)
    composed = re.findall(r"room (.*)", explained.split("Where everyone ends up")[1])
    assert evaluate(composed[stage], n=seat, g=seat, s=seat, b=bus, q=place) == room


rng = random.Random(1924)
for _ in range(60):
    history = any_history(rng, [1, 2, 5, 2**64, 10**90])
    room = rng.randrange(1, 10 ** rng.choice([1, 3, 20, 600]))
    check_text(history, room)

    # A random room nearly always holds a late arrival, so try an original guest's too.
    for kind, k in history:
        room = room + k if kind == "guests" else room * ((k or 1) + 1)
    check_text(history, room)
