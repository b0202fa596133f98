#!/usr/bin/env python3
"""Checks what the built program prints and draws against Python's own big integers."""
import math
import os
import random
import re
import subprocess
import xml.etree.ElementTree as xml

SVG = "{http://www.w3.org/2000/svg}"
FLOOR_Y = 412

# An arrival is ("guests", k), ("buses", k) or ("buses", None), for endlessly many. A guest is
# (stage, bus, seat), where an original guest has stage 0 and their first room as a seat.


def guest_in(history, room):
    for stage, (kind, k) in reversed(list(enumerate(history, 1))):
        if kind == "guests":
            if room <= k:
                return stage, 1, room
            room -= k
        elif k is not None:
            room, bus = divmod(room, k + 1)
            if bus:
                return stage, bus, room + 1
        elif room % 2:
            ahead = room // 2
            diagonal = (math.isqrt(8 * ahead + 1) - 1) // 2
            bus = ahead - diagonal * (diagonal + 1) // 2 + 1
            return stage, bus, diagonal + 2 - bus
        else:
            room //= 2
    return 0, 1, room


def has_one_row(history, stage):
    return stage == 0 or history[stage - 1][0] == "guests" or history[stage - 1][1] == 1


def name_of(history, guest):
    stage, bus, seat = guest
    if stage == 0:
        return f"original guest {seat:,}"
    if history[stage - 1][0] == "guests":
        return f"arrival {stage}, guest {seat:,}"
    return f"arrival {stage}, {'' if has_one_row(history, stage) else f'bus {bus:,}, '}seat {seat:,}"


def hotel(script, command, *arguments):
    return subprocess.run(
        [os.environ["PROGRAM"], command, "-", *arguments],
        input=script, stdout=subprocess.PIPE, encoding="utf-8", check=True,
    ).stdout


def script_of(history):
    return "".join(f"{k or 'endlessly many'} {kind}\n" for kind, k in history)


def evaluate(formula, **letters):
    """Works out a formula just as it's printed, such as 1,024s + 2b − 7."""
    plain = formula.replace(",", "").replace("−", "-").replace("/", "//")
    return eval(re.sub(r"(?<=[\d)])(?=[a-z(])", "*", plain), {}, letters)


def check_text(history, room):
    script = script_of(history)
    stage, bus, seat = guest = guest_in(history, room)
    assert hotel(script, "trace", str(room)).endswith(f"That's {name_of(history, guest)}.\n")
    assert hotel(script, "follow", name_of(history, guest)).endswith(f" room {room:,}\n")

    explained = hotel(script, "explain")
    queue = re.search(r"where q = (.*)", explained)
    place = queue and evaluate(queue[1], b=bus, s=seat)
    composed = re.findall(r"room (.*)", explained.split("Where everyone ends up")[1])
    assert evaluate(composed[stage], n=seat, g=seat, s=seat, b=bus, q=place) == room


def value_at(animation, fraction):
    """An animation's value, at a time when it's at a key or between two equal ones."""
    times = [float(time) for time in animation.get("keyTimes").split(";")]
    values = (animation.get("values") or animation.get("keyPoints")).split(";")
    assert times == sorted(times) and len(times) == len(values)
    earlier = max(at for at, time in enumerate(times) if time <= fraction)
    assert times[earlier] == fraction or values[earlier] == values[earlier + 1]
    return float(values[earlier].split()[0])


def visible(group, fraction, x=0.0, y=0.0):
    """Yields each door, fold and guest that's showing at this time, with where it is."""
    if offset := re.fullmatch(r"translate\((\S+) (\S+)\)", group.get("transform", "")):
        x, y = x + float(offset[1]), y + float(offset[2])
    for child in group:
        if child.tag == SVG + "animate" and value_at(child, fraction) == 0:
            return
        if child.tag == SVG + "animateTransform" and child.get("type") == "translate":
            x += value_at(child, fraction)
        if child.tag == SVG + "animateMotion" and value_at(child, fraction) == 1:
            x, y = (a + float(b) for a, b in zip((x, y), child.get("path").split()[-2:]))
    if group.get("class"):
        yield group.get("class"), x, y, group
    else:
        for child in group.findall(SVG + "g"):
            yield from visible(child, fraction, x, y)


def guests_in_corridor(scene, fraction):
    return sorted(
        (x, [text.text for text in drawing.iter(SVG + "text")])
        for kind, x, y, drawing in visible(scene, fraction)
        if kind == "guest" and y == FLOOR_Y
    )


def check_corridor(scene, fraction, history, tags):
    """Counts along the corridor, and expects the right guest, and only them, at each door."""
    room, expected = 1, []
    parts = [part for part in visible(scene, fraction) if part[0] != "guest"]
    for kind, x, _, drawing in sorted(parts, key=lambda part: part[1]):
        label = drawing.find(SVG + "text")
        number = int("".join(label.itertext()).replace(",", ""))
        if kind == "fold":
            room += number
            continue
        assert number == room
        stage, bus, seat = guest = guest_in(history, room)
        badge = str(seat) if has_one_row(history, stage) else f"{bus}·{seat}"
        texts = [badge if len(badge) <= 4 else "…"] + ([tags[guest]] if guest in tags else [])
        expected.append((x + int(label[0].get("x")), texts))
        room += 1

    assert guests_in_corridor(scene, fraction) == expected
    shown_tags = {texts[1] for _, texts in expected if len(texts) > 1}
    assert shown_tags == {tag for guest, tag in tags.items() if guest[0] <= len(history)}


def check_picture(history, rooms):
    tags = {guest_in(history, room): f"T{at}" for at, room in enumerate(rooms)}
    followed = "".join(f"follow {name_of(history, who)} as {tag}\n" for who, tag in tags.items())
    scenes = xml.fromstring(hotel(script_of(history) + followed, "draw")).findall(SVG + "g")
    assert len(scenes) == 2 * len(history) + 1
    for stage, still in enumerate(scenes[::2]):
        check_corridor(still, 0, history[:stage], tags)

    for stage, scene in enumerate(scenes[1::2], 1):
        check_corridor(scene, 0.2, history[:stage - 1], tags)
        check_corridor(scene, 0.9, history[:stage], tags)

        # Nobody jumps from one scene to the next.
        assert guests_in_corridor(scene, 0) == guests_in_corridor(scenes[2 * stage - 2], 0)
        assert guests_in_corridor(scene, 1) == guests_in_corridor(scenes[2 * stage], 0)


def any_history(rng, sizes):
    kinds = [rng.choice(["guests", "buses", "endless"]) for _ in range(rng.randint(1, 5))]
    return [("buses", None) if kind == "endless" else (kind, rng.choice(sizes)) for kind in kinds]


rng = random.Random(1924)
for _ in range(60):
    history = any_history(rng, [1, 2, 5, 2**64, 10**90])
    room = rng.randrange(1, 10 ** rng.choice([1, 3, 20, 600]))
    check_text(history, room)

    # A random room nearly always holds a late arrival, so try an original guest's too.
    for kind, k in history:
        room = room + k if kind == "guests" else room * ((k or 1) + 1)
    check_text(history, room)

for _ in range(40):
    rooms = [rng.randrange(1, rng.choice([20, 100, 10**4, 10**17])) for _ in range(rng.randint(1, 4))]
    check_picture(any_history(rng, [1, 1, 2, 5, 13, 1000]), rooms)
