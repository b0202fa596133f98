#!/usr/bin/env python3
"""Checks what the built program draws against Python's own big integers."""
import random
import re
import xml.etree.ElementTree as xml

from reference import any_history, guest_in, has_one_row, hotel, name_of, script_of

SVG = "{http://www.w3.org/2000/svg}"
FLOOR_Y = 412


def value_at(animation, fraction):
    """An animation's value, at a time when it's at a key or between two equal ones."""
    times = [float(time) for time in animation.get("keyTimes").split(";")]
    values = (animation.get("values") or animation.get("keyPoints")).split(";")
    assert times == sorted(times) and len(times) == len(values)
    earlier = max(at for at, time in enumerate(times) if time <= fraction)
    assert times[earlier] == fraction or values[earlier] == values[earlier + 1]
    return float(values[earlier].split()[0])


def visible(group, fraction, x=0.0, y=0.0):
    """Yields each door, fold and guest that's showing at this time, with where it is."""
    if offset := re.fullmatch(r"translate\((\S+) (\S+)\)", group.get("transform", "")):
        x, y = x + float(offset[1]), y + float(offset[2])
    for child in group:
        if child.tag == SVG + "animate" and value_at(child, fraction) == 0:
            return
        if child.tag == SVG + "animateTransform" and child.get("type") == "translate":
            x += value_at(child, fraction)
        if child.tag == SVG + "animateMotion" and value_at(child, fraction) == 1:
            x, y = (a + float(b) for a, b in zip((x, y), child.get("path").split()[-2:]))
    if group.get("class"):
        yield group.get("class"), x, y, group
    else:
        for child in group.findall(SVG + "g"):
            yield from visible(child, fraction, x, y)


def guests_in_corridor(scene, fraction):
    return sorted(
        (x, [text.text for text in drawing.iter(SVG + "text")])
        for kind, x, y, drawing in visible(scene, fraction)
        if kind == "guest" and y == FLOOR_Y
    )


def check_corridor(scene, fraction, history, tags):
    """Counts along the corridor, and expects the right guest, and only them, at each door."""
    room, expected = 1, []
    parts = [part for part in visible(scene, fraction) if part[0] != "guest"]
    for kind, x, _, drawing in sorted(parts, key=lambda part: part[1]):
        label = drawing.find(SVG + "text")
        number = int("".join(label.itertext()).replace(",", ""))
        if kind == "fold":
            room += number
            continue
        assert number == room
        stage, bus, seat = guest = guest_in(history, room)
        badge = str(seat) if has_one_row(history, stage) else f"{bus}·{seat}"
        texts = [badge if len(badge) <= 4 else "…"] + ([tags[guest]] if guest in tags else [])
        expected.append((x + int(label[0].get("x")), texts))
        room += 1

    assert guests_in_corridor(scene, fraction) == expected
    shown_tags = {texts[1] for _, texts in expected if len(texts) > 1}
    assert shown_tags == {tag for guest, tag in tags.items() if guest[0] <= len(history)}


def check_picture(history, rooms):
    tags = {guest_in(history, room): f"T{at}" for at, room in enumerate(rooms)}
    followed = "".join(f"follow {name_of(history, who)} as {tag}\n" for who, tag in tags.items())
    scenes = xml.fromstring(hotel(script_of(history) + followed, "draw")).findall(SVG + "g")
    assert len(scenes) == 2 * len(history) + 1
    for stage, still in enumerate(scenes[::2]):
        check_corridor(still, 0, history[:stage], tags)

    for stage, scene in enumerate(scenes[1::2], 1):
        check_corridor(scene, 0.2, history[:stage - 1], tags)
        check_corridor(scene, 0.9, history[:stage], tags)

        # Nobody jumps from one scene to the next.
        assert guests_in_corridor(scene, 0) == guests_in_corridor(scenes[2 * stage - 2], 0)
        assert guests_in_corridor(scene, 1) == guests_in_corridor(scenes[2 * stage], 0)


rng = random.Random(1924)
for _ in range(40):
    rooms = [rng.randrange(1, rng.choice([20, 100, 10**4, 10**17])) for _ in range(rng.randint(1, 4))]
    check_picture(any_history(rng, [1, 1, 2, 5, 13, 1000]), rooms)
