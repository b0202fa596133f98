#!/usr/bin/env python3
"""Checks what the built program draws against Python's own big integers."""
import random
import re
import xml.etree.ElementTree as xml

from reference import any_history, guest_in, has_one_row, hotel, name_of, rooms_of, script_of

SVG = "{http://www.w3.org/2000/svg}"
FLOOR_Y = 412


def value_at(animation, fraction):
    """An animation's value, at a time when it's at a key or between two equal ones."""
    times = [float(time) for time in animation.get("keyTimes").split(";")]
    values = (animation.get("values") or animation.get("keyPoints")).split(";")
    assert times == sorted(times) and len(times) == len(values)
    earlier = max(at for at, time in enumerate(times) if time <= fraction)
    assert times[earlier] == fraction or values[earlier] == values[earlier + 1]
    return float(values[earlier].split()[0])


def visible(group, fraction, x=0.0, y=0.0):
    """Yields each door, fold and guest that's showing at this time, with where it is."""
    if offset := re.fullmatch(r"translate\((\S+) (\S+)\)", group.get("transform", "")):
        x, y = x + float(offset[1]), y + float(offset[2])
    for child in group:
        if child.tag == SVG + "animate" and value_at(child, fraction) == 0:
            return
        if child.tag == SVG + "animateTransform" and child.get("type") == "translate":
            x += value_at(child, fraction)
        if child.tag == SVG + "animateMotion" and value_at(child, fraction) == 1:
            x, y = (a + float(b) for a, b in zip((x, y), child.get("path").split()[-2:]))
    if group.get("class"):
        yield group.get("class"), x, y, group
    else:
        for child in group.findall(SVG + "g"):
            yield from visible(child, fraction, x, y)


def guests_in_corridor(scene, fraction):
    return sorted(
        (x, [text.text for text in drawing.iter(SVG + "text")])
        for kind, x, y, drawing in visible(scene, fraction)
        if kind == "guest" and y == FLOOR_Y
    )


def check_number(lines, number, most_digits):
    """Expects every digit, or for a number with more than these, its two ends and its length."""
    written = f"{number:,}"
    if not lines[0].endswith("…"):
        assert "".join(lines) == written and len(lines) <= 3
        return
    start, length, end = lines
    assert len(str(number)) > most_digits and length == f"{len(str(number)):,} digits"
    assert written.startswith(start.removesuffix("…") + ",")
    assert end.startswith("…") and written.endswith("," + end[1:])


def corridor_for(history, stages, tags):
    """The first and last room of each door and fold, if it shows the followed guests at these stages."""
    followed = {room for stage in stages for guest in tags for room in rooms_of(history[:stage], guest)[-1:]}
    doors = sorted({*range(1, 13), *followed})
    parts = [(1, 1)]
    for before, room in zip(doors, doors[1:]):
        if before + 1 < room:
            parts.append((before + 1, room - 1))
        parts.append((room, room))
    return parts


def walls(scene, fraction):
    parts = [part for part in visible(scene, fraction) if part[0] != "guest"]
    return sorted(parts, key=lambda part: part[1])


def lines_on(part):
    return [line.text for line in part.find(SVG + "text")]


def check_corridor(scene, fraction, history, tags, parts):
    """Goes along the corridor, and expects the right guest, and only them, at each door."""
    expected = []
    for (kind, x, _, drawing), (first, last) in zip(walls(scene, fraction), parts, strict=True):
        assert kind == ("door" if first == last else "fold")
        if kind == "fold":
            check_number(lines_on(drawing), last - first + 1, most_digits=18)
            continue
        check_number(lines_on(drawing), first, most_digits=27)
        stage, bus, seat = guest = guest_in(history, first)
        badge = str(seat) if has_one_row(history, stage) else f"{bus}·{seat}"
        texts = [badge if len(badge) <= 4 else "…"] + ([tags[guest]] if guest in tags else [])
        expected.append((x + int(drawing.find(SVG + "text")[0].get("x")), texts))

    assert guests_in_corridor(scene, fraction) == expected
    shown_tags = {texts[1] for _, texts in expected if len(texts) > 1}
    assert shown_tags == {tag for guest, tag in tags.items() if guest[0] <= len(history)}


def check_no_jump(scene, fraction, still):
    """At one of its ends, a scene has the guests, doors and folds of the still beside it."""
    assert guests_in_corridor(scene, fraction) == guests_in_corridor(still, 0)
    shown = [(kind, x, lines_on(drawing)) for kind, x, _, drawing in walls(scene, fraction)]
    assert all((kind, x, lines_on(drawing)) in shown for kind, x, _, drawing in walls(still, 0))


def check_picture(history, guests):
    tags = {guest: f"T{at}" for at, guest in enumerate(guests)}
    followed = "".join(f"follow {name_of(history, who)} as {tag}\n" for who, tag in tags.items())
    scenes = xml.fromstring(hotel(script_of(history) + followed, "draw")).findall(SVG + "g")
    assert len(scenes) == 2 * len(history) + 1
    for stage, still in enumerate(scenes[::2]):
        check_corridor(still, 0, history[:stage], tags, corridor_for(history, [stage], tags))

    for stage, scene in enumerate(scenes[1::2], 1):
        parts = corridor_for(history, [stage - 1, stage], tags)
        check_corridor(scene, 0.2, history[:stage - 1], tags, parts)
        check_corridor(scene, 0.9, history[:stage], tags, parts)
        check_no_jump(scene, 0, scenes[2 * stage - 2])
        check_no_jump(scene, 1, scenes[2 * stage])


rng = random.Random(1924)
for _ in range(40):
    rooms = [rng.randrange(1, rng.choice([20, 100, 10**4, 10**17])) for _ in range(rng.randint(1, 4))]
    history = any_history(rng, [1, 1, 2, 5, 13, 1000])
    check_picture(history, [guest_in(history, room) for room in rooms])

# Guests of any stage, whose rooms are too long to show in full.
for _ in range(25):
    history = any_history(rng, [1, 2, 5, 2**64, 10**40])
    stages = [rng.randint(0, len(history)) for _ in range(rng.randint(1, 4))]
    sizes = [10**2, 10**19, 10**28, 10**60, 10**160, 10**1100]
    check_picture(history, [guest_in(history[:stage], rng.randrange(1, rng.choice(sizes))) for stage in stages])

# Doors and folds on each side of the longest that fit. Rounding would spoil the nines.
for digits in [18, 27, 28, 29]:
    for rooms in [[10**digits - 1], [10**digits - 2, 10**digits], [10**digits + 12], [10**digits + 13]]:
        check_picture([("guests", 1), ("buses", 1)], [(0, 1, room) for room in rooms])
