"""The doors and the folds, and who stands at each door."""
from frames import SVG, texts_on, visible
from reference import guest_in, rooms_of, texts_for

FLOOR_Y = 412


def guests_in_corridor(scene, time):
    return sorted(
        (x, texts_on(drawing))
        for kind, x, y, drawing in visible(scene, time)
        if kind == "guest" and y == FLOOR_Y
    )


def check_number(lines, number, most_digits):
    """Expects every digit, or for a number with more than these, its two ends and its length."""
    written = f"{number:,}"
    if not lines[0].endswith("…"):
        assert "".join(lines) == written and len(lines) <= 3
        return
    start, length, end = lines
    assert len(str(number)) > most_digits and length == f"{len(str(number)):,} digits"
    assert written.startswith(start.removesuffix("…") + ",")
    assert end.startswith("…") and written.endswith("," + end[1:])


def corridor_for(history, stages, tags):
    """Each door's and fold's first and last room, with the followed guests at these stages."""
    journeys = [rooms_of(history[:stage], guest) for stage in stages for guest in tags]
    doors = sorted({*range(1, 13), *(rooms[-1] for rooms in journeys if rooms)})
    parts = [(1, 1)]
    for before, room in zip(doors, doors[1:]):
        if before + 1 < room:
            parts.append((before + 1, room - 1))
        parts.append((room, room))
    return parts


def walls(scene, time):
    parts = [part for part in visible(scene, time) if part[0] != "guest"]
    return sorted(parts, key=lambda part: part[1])


def lines_on(part):
    return [line.text for line in part.find(SVG + "text")]


def middle_of(part):
    return int(part.find(SVG + "text")[0].get("x"))


def check_corridor(scene, time, history, tags, parts, is_halfway=False):
    """Goes along the corridor, and expects the right guest, and only them, at each door. Halfway
    through the last arrival, its newcomers are at none."""
    inside = len(history) - is_halfway
    expected = []
    for (kind, x, _, drawing), (first, last) in zip(walls(scene, time), parts, strict=True):
        assert kind == ("door" if first == last else "fold")
        if kind == "fold":
            check_number(lines_on(drawing), last - first + 1, most_digits=18)
            continue
        check_number(lines_on(drawing), first, most_digits=27)
        if (guest := guest_in(history, first))[0] <= inside:
            expected.append((x + middle_of(drawing), texts_for(history, guest, tags)))

    assert guests_in_corridor(scene, time) == expected
    shown_tags = {texts[1] for _, texts in expected if len(texts) > 1}
    assert shown_tags == {tag for guest, tag in tags.items() if guest[0] <= inside}


def check_no_jump(scene, time, still):
    """At one of its ends, a scene has the guests, doors and folds of the still beside it."""
    assert guests_in_corridor(scene, time) == guests_in_corridor(still, 0)
    shown = [(kind, x, lines_on(drawing)) for kind, x, _, drawing in walls(scene, time)]
    assert all((kind, x, lines_on(drawing)) in shown for kind, x, _, drawing in walls(still, 0))
