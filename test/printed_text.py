#!/usr/bin/env python3
"""Checks what the built program prints against Python's own big integers."""
import math
import random
import re
from fractions import Fraction

from reference import any_history, description_of, guest_in, hotel, rooms_of, script_of


def evaluate(formula, **letters):
    """Works out a formula just as it's printed, such as 1,024s + 2b − 7. Unless it says to round,
    its divisions have to come out whole."""
    if formula.endswith(" rounded up"):
        return math.ceil(exact_value(formula.removesuffix(" rounded up"), letters))
    value = exact_value(formula, letters)
    assert value.denominator == 1, (formula, letters)
    return int(value)


def exact_value(formula, letters):
    plain = formula.replace(",", "").replace("−", "-").replace(" mod ", " % ")
    plain = re.sub(r"(?<=[\d)])(?=[a-z(])", "*", plain)
    return Fraction(eval(re.sub(r"\d+", r"F(\g<0>)", plain), {"F": Fraction}, letters))


def is_among(rooms, r):
    """Whether a phrase such as "an even room r" is about this room."""
    if above := re.fullmatch(r"a room r above (.*)", rooms):
        return r > evaluate(above[1])
    if step := re.fullmatch(r"a room r that's a multiple of (.*)", rooms):
        return r % evaluate(step[1]) == 0
    return r % 2 == {"an even room r": 0, "an odd room r": 1}[rooms]


def newcomer_in(who, r):
    """Works out a phrase such as "bus r mod 4, seat r / 4 rounded up", for each letter."""
    if place := re.fullmatch(r"whoever has place q = (.*) in the queue", who):
        return {"q": evaluate(place[1], r=r)}
    letters = {"guest": "g", "bus": "b", "seat": "s"}
    named = (part.split(" ", 1) for part in who.split(", "))
    return {letters[word]: evaluate(formula, r=r) for word, formula in named}


def check_rule(arrival, printed, r):
    """Runs a printed rule backward from room r, and then forward again."""
    moved, seated, queue, movers, before, others, who = re.search(
        r"forward +room n moves to room (.*)\n"
        r".* takes room (.*?)(?:, where q = (.*))?\n"
        r" +backward +(.*) came from room (.*)\n"
        r" +(.*) holds (.*)\n",
        printed,
    ).groups()
    stage, bus, seat = guest_in([arrival], r)
    assert is_among(movers, r) == (stage == 0)
    assert others == "any other room r" or is_among(others, r) == (stage == 1)
    if stage == 0:
        assert evaluate(before, r=r) == seat and evaluate(moved, n=seat) == r
        return

    letters = newcomer_in(who, r)
    assert evaluate(seated, **letters) == r
    if queue:
        assert letters == {"q": evaluate(queue, b=bus, s=seat)}
    elif arrival[0] == "guests":
        assert letters == {"g": seat}
    else:
        assert letters == ({"s": seat} if arrival[1] == 1 else {"b": bus, "s": seat})


def check_rules(history):
    rules = hotel(script_of(history), "explain").split("\nArrival ")[1:]
    for arrival, printed in zip(history, rules, strict=True):
        # A rule changes sides at a party's size, and at each multiple of the buses' step.
        k = arrival[1] or 1
        edges = [k, k + 1, 7 * (k + 1), 10**300 * (k + 1)]
        rooms = [*range(1, 40), *(edge + by for edge in edges for by in range(-2, 3))]
        for r in rooms:
            if r >= 1:
                check_rule(arrival, printed, r)


def steps_of(history, guest):
    return [
        f"  {f'after arrival {at}' if at else 'at the start':16}  room {had:,}\n"
        for at, had in enumerate(rooms_of(history, guest), guest[0])
    ]


def check_text(history, room):
    script = script_of(history)
    stage, bus, seat = guest = guest_in(history, room)
    description = description_of(history, guest)
    steps = steps_of(history, guest)
    assert steps[-1].endswith(f" room {room:,}\n")
    assert hotel(script, "follow", description) == f"{description}\n{''.join(steps)}"
    traced = f"room {room:,}\n{''.join(reversed(steps))}  That's {description}.\n"
    assert hotel(script, "trace", str(room)) == traced

    explained = hotel(script, "explain")
    queue = re.search(r"where q = (.*)", explained)
    place = queue and evaluate(queue[1], b=bus, s=seat)
    composed = re.findall(r"room (.*)", explained.split("Where everyone ends up")[1])
    assert evaluate(composed[stage], n=seat, g=seat, s=seat, b=bus, q=place) == room


def check_chosen(history, stage, room, traced):
    """Expects `explain` to go on as `trace` did, and then to give the guest's later rooms."""
    guest = guest_in(history[:stage], room)
    heading = f"room {room:,}" + (f" after arrival {stage}" if stage < len(history) else "")
    later = steps_of(history, guest)[stage + 1 - guest[0]:]
    entry = "".join([f"{heading}\n", *traced.splitlines(keepends=True)[1:], *later])
    script = f"trace room {room} after arrival {stage}\n{script_of(history)}"
    assert hotel(script, "explain").endswith(f"\n\n{entry}")


def check_list(history, stage, first, count):
    rooms = range(first, first + count)
    width = max(len(f"{room:,}") for room in rooms)
    lines = [f"after arrival {stage}" if stage else "at the start"] + [
        f"  room {room:<{width},}  {description_of(history, guest_in(history[:stage], room))}"
        for room in rooms
    ]
    options = ["--from", str(first), "--count", str(count), "--after", str(stage)]
    assert hotel(script_of(history), "rooms", *options) == "\n".join(lines) + "\n"


def check_stages(history, room):
    """Expects each stage's answers to be those of the arrivals until then, whatever comes later."""
    script = script_of(history)
    for stage in range(len(history) + 1):
        traced = hotel(script, "trace", str(room), "--after", str(stage))
        assert traced == hotel(script_of(history[:stage]), "trace", str(room))
        check_list(history, stage, room, count=15)
        if stage > 0:
            check_chosen(history, stage, room, traced)


SIZES = [1, 2, 3, 5, 12, 999, 1000, 2**64 - 1, 2**64, 10**90]
check_rules([(kind, k) for kind in ["guests", "buses"] for k in SIZES] + [("buses", None)])

# Lists that end just before their numbers get longer, and just after.
for count in [1, 2, 999, 1000]:
    for last in [9999, 10**4, 10**30 - 1, 10**30]:
        check_list([("guests", 5), ("buses", None), ("buses", 3)], 2, last - count + 1, count)

rng = random.Random(1924)
for _ in range(60):
    history = any_history(rng, [1, 2, 5, 2**64, 10**90])
    room = rng.randrange(1, 10 ** rng.choice([1, 3, 20, 600]))
    check_text(history, room)
    check_stages(history, room)

    # A random room nearly always holds a late arrival, so try the guest who had it earlier too.
    for stage in range(len(history)):
        check_text(history, rooms_of(history, guest_in(history[:stage], room))[-1])
