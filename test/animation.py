#!/usr/bin/env python3
"""Checks what the built program draws against Python's own big integers."""
import bisect
import copy
import random
import re
import xml.etree.ElementTree as xml

from frames import SVG, end_of, is_hidden, keys_of, origin, points_on, shown_groups, value_at
from frames import visible
from reference import any_history, description_of, following, guest_in, hotel, moved, rooms_of
from reference import script_of, seated, texts_for
from timing import BEFORE_FOLDING, BEFORE_WALKS, HALF_LENGTHS, SCENE

FLOOR_Y = 412
TRAIL_HEIGHT = 24
HALF_A_GUEST = 25
SHOWN_BUSES, SHOWN_SEATS = 4, 12
DOORWAY, DISTANT_GUEST = "#3b2d4a", "#9d97b8"
DOTS = "[@stroke='#ffcf4a'][@stroke-width='4']"


def texts_on(drawing):
    return [text.text for text in drawing.iter(SVG + "text")]


def guests_in_corridor(scene, time):
    return sorted(
        (x, texts_on(drawing))
        for kind, x, y, drawing in visible(scene, time)
        if kind == "guest" and y == FLOOR_Y
    )


def check_number(lines, number, most_digits):
    """Expects every digit, or for a number with more than these, its two ends and its length."""
    written = f"{number:,}"
    if not lines[0].endswith("…"):
        assert "".join(lines) == written and len(lines) <= 3
        return
    start, length, end = lines
    assert len(str(number)) > most_digits and length == f"{len(str(number)):,} digits"
    assert written.startswith(start.removesuffix("…") + ",")
    assert end.startswith("…") and written.endswith("," + end[1:])


def corridor_for(history, stages, tags):
    """Each door's and fold's first and last room, with the followed guests at these stages."""
    journeys = [rooms_of(history[:stage], guest) for stage in stages for guest in tags]
    doors = sorted({*range(1, 13), *(rooms[-1] for rooms in journeys if rooms)})
    parts = [(1, 1)]
    for before, room in zip(doors, doors[1:]):
        if before + 1 < room:
            parts.append((before + 1, room - 1))
        parts.append((room, room))
    return parts


def walls(scene, time):
    parts = [part for part in visible(scene, time) if part[0] != "guest"]
    return sorted(parts, key=lambda part: part[1])


def lines_on(part):
    return [line.text for line in part.find(SVG + "text")]


def middle_of(part):
    return int(part.find(SVG + "text")[0].get("x"))


def check_corridor(scene, time, history, tags, parts, is_halfway=False):
    """Goes along the corridor, and expects the right guest, and only them, at each door. Halfway
    through the last arrival, its newcomers are at none."""
    inside = len(history) - is_halfway
    expected = []
    for (kind, x, _, drawing), (first, last) in zip(walls(scene, time), parts, strict=True):
        assert kind == ("door" if first == last else "fold")
        if kind == "fold":
            check_number(lines_on(drawing), last - first + 1, most_digits=18)
            continue
        check_number(lines_on(drawing), first, most_digits=27)
        if (guest := guest_in(history, first))[0] <= inside:
            expected.append((x + middle_of(drawing), texts_for(history, guest, tags)))

    assert guests_in_corridor(scene, time) == expected
    shown_tags = {texts[1] for _, texts in expected if len(texts) > 1}
    assert shown_tags == {tag for guest, tag in tags.items() if guest[0] <= inside}


def check_no_jump(scene, time, still):
    """At one of its ends, a scene has the guests, doors and folds of the still beside it."""
    assert guests_in_corridor(scene, time) == guests_in_corridor(still, 0)
    shown = [(kind, x, lines_on(drawing)) for kind, x, _, drawing in walls(scene, time)]
    assert all((kind, x, lines_on(drawing)) in shown for kind, x, _, drawing in walls(still, 0))


def room_spot(shown_walls, parts, room):
    """The middle of a room's door or fold, or a little way into the endless end."""
    for (_, x, _, drawing), (first, last) in zip(shown_walls, parts):
        if first <= room <= last:
            return x + middle_of(drawing), FLOOR_Y
    _, x, _, door = shown_walls[-1]
    return x + 2 * middle_of(door) + 40, FLOOR_Y


def row_of_spots(bus, left, ground):
    return {(bus, at + 1): (left + 124 + 56 * at, ground) for at in range(SHOWN_SEATS + 1)}


def seat_spots(scene, arrival):
    """Reads off the street's drawing where each (bus, seat) waits. One past the last bus or seat
    that's shown stands for all the later ones."""
    spots = {}
    for x, y, group in shown_groups(scene, BEFORE_WALKS):
        for label in group.findall(SVG + "text"):
            if label.text == "party":
                spots |= row_of_spots(1, x, y + int(group.find(SVG + "rect").get("y")))
            elif bus := re.fullmatch(r"bus (\d)", label.text or ""):
                for seat, window in enumerate(group.find(SVG + "g"), 1):
                    middle = int(window.get("x")) + int(window.get("width")) / 2
                    sill = int(window.get("y")) + int(window.get("height"))
                    spots[int(bus[1]), seat] = x + middle, y + sill
            elif (label.text or "").startswith("⋮  ") and arrival[0] == "buses":
                spots |= row_of_spots(SHOWN_BUSES + 1, x, y + int(label.get("y")) + 14)
    return spots


def tickets_of(arrival, buses, seats):
    """Each (bus, seat) of these that the arrival has."""
    kind, k = arrival
    if kind == "guests":
        return [(1, seat) for seat in seats if seat <= k]
    return [(bus, seat) for bus in buses for seat in seats if k is None or bus <= k]


def expected_walks(scene, history, tags, parts):
    """Yields (start, end, is seen at the start, is seen at the end, texts) for each guest who
    leaves a door, reaches one or waits in sight."""
    arrival = history[-1]
    waiting = tickets_of(arrival, range(1, SHOWN_BUSES + 1), range(1, SHOWN_SEATS + 1))
    doors = {first for first, last in parts if first == last}
    shown_walls, street = walls(scene, BEFORE_WALKS), seat_spots(scene, arrival)
    reached = [moved(arrival, door) for door in doors] + [seated(arrival, *who) for who in waiting]
    for room in doors.union(reached):
        is_new, bus, number = guest_in([arrival], room)
        if is_new:
            start = street[min(bus, SHOWN_BUSES + 1), min(number, SHOWN_SEATS + 1)]
        else:
            start = room_spot(shown_walls, parts, number)
        is_seen = (bus, number) in waiting if is_new else number in doors
        texts = texts_for(history, guest_in(history, room), tags)
        yield start, room_spot(shown_walls, parts, room), is_seen, room in doors, texts


def check_walks(scene, history, tags, parts):
    """Expects each guest to walk from their own door or seat to their own room, and the followed
    guests to do so along their dotted paths."""
    walks, routes, trails = [], [], []
    hops, climbs = set(), set()
    for group in scene.findall(SVG + "g"):
        start = origin(group, BEFORE_WALKS)
        if (path := group.find(SVG + "path[@stroke-dasharray]")) is not None:
            foot = start[0], start[1] + TRAIL_HEIGHT
            trails.append((foot, path.get("d"), group.find(SVG + "animate")))
        if (motion := group.find(f"{SVG}g/{SVG}animateMotion")) is None:
            continue

        (_, departs, arrives, _), progress = keys_of(motion)
        assert progress == [0, 0, 1, 1] and BEFORE_WALKS < departs < arrives < BEFORE_FOLDING
        (hops if start[1] == FLOOR_Y else climbs).add((departs, arrives))
        assert not is_hidden(group, (departs + arrives) / 2)

        across, down = end_of(motion.get("path"))
        x, y = origin(group, BEFORE_FOLDING)
        seen = [not is_hidden(group, time) for time in [BEFORE_WALKS, BEFORE_FOLDING]]
        walks.append((start, (x + across, y + down), *seen, texts_on(group)))
        if len(texts_on(group)) > 1:
            routes.append((start, motion.get("path"), departs, arrives))

    assert sorted(walks) == sorted(expected_walks(scene, history, tags, parts))
    for (*route, departs, arrives), (*trail, fade) in zip(routes, trails, strict=True):
        assert trail == route and value_at(fade, departs) == value_at(fade, arrives) == 1

    # So that no room ever holds two, those inside move at once, and before any newcomer sets out.
    [(_, all_moved)] = hops
    assert all_moved <= min(climbs)[0]


def abridged(text):
    """A line of text as the picture has it, with each number of over 27 digits shortened."""

    def shorten(number):
        groups = number[0].split(",")
        return f"[{groups[0]},{groups[1]}…{groups[-1]}: {len(''.join(groups)):,} digits]"

    return re.sub(r"\d{1,3}(,\d{3}){9,}", shorten, text)


def lines_in(scene, time):
    shown = shown_groups(scene, time)
    return [text.text or "" for _, _, group in shown for text in group.findall(SVG + "text")]


def check_formulas(still, scene, history):
    """Expects the formulas that `explain` prints, which printed_text.py works out."""
    rules, composed = hotel(script_of(history), "explain").split("Where everyone ends up\n")
    groups = re.findall(r"  (.*?) +room (.*)", composed)
    lines = lines_in(still, 0)
    rows = [(who, room) for who, room in zip(lines, lines[1:]) if room.startswith("is in room ")]
    listed = groups[:1] + groups[1:][-6:]
    assert rows == [(who, abridged(f"is in room {room}")) for who, room in listed]

    moving, seating = re.findall(r"forward +(.*)\n +(.*)", rules)[-1]
    captions = {abridged(f"1. {moving}"), abridged(f"2. {seating}")}
    assert captions <= set(lines_in(scene, BEFORE_FOLDING))


def is_card(group):
    return group.find(SVG + "circle[@r='9']") is not None


def cards_in(group, fades=(), place=()):
    """Yields each card with where it's put and what fades it in, from the bottom one up."""
    fades = (*fades, *group.findall(SVG + "animate"))
    place = (*place, group.get("transform")) if group.get("transform") else place
    if is_card(group):
        yield place, fades, group
    for child in group.findall(SVG + "g"):
        yield from cards_in(child, fades, place)


def card_piles(scene):
    """The (fades, card)s in each place. A newer card is drawn over an older one."""
    piles = {}
    for place, fades, card in cards_in(scene):
        piles.setdefault(place, []).append((fades, card))
    return piles.values()


def check_card(card, stage, history, guest, tag, traced_at):
    """Expects a card to name its guest, and to give their rooms up to this stage and no others."""
    caption, body = card.findall(SVG + "text")
    rooms = rooms_of(history[:stage], guest)
    traced = ""
    if traced_at is not None and traced_at <= stage:
        traced = f", traced from room {rooms_of(history[:traced_at], guest)[-1]:,}"
        traced += f" after arrival {traced_at}" if traced_at < len(history) else ""
    assert caption.text == abridged(f"{tag}: {description_of(history, guest)}{traced}"), caption.text
    if not rooms:
        assert body.text == "not here yet"
        return

    hover, earlier, *more = body
    assert hover.text == f"room {rooms[-1]:,}"
    check_number([earlier.tail] + [line.text for line in more], rooms[-1], most_digits=153)
    steps = [f"{room:,} → " for room in rooms[:-1]]
    if len("".join(steps)) + len(f"{rooms[-1]:,}") <= 64:
        assert (earlier.text or "") == "".join(steps)
    elif earlier.text:
        assert earlier.text in ["… → " + "".join(steps[at + 1:]) for at in range(len(steps))]


def check_still_cards(still, stage, history, tags, traced):
    for [(fades, card)], (guest, tag) in zip(card_piles(still), tags.items(), strict=True):
        assert not fades
        check_card(card, stage, history, guest, tag, traced.get(guest))


def check_scene_cards(scene, stage, history, tags, traced):
    """Expects each card to stay as it was until its own guest reaches their door, and to have
    gained that room a second later."""
    arrivals = {
        texts_on(group)[-1]: keys_of(motion)[0][2]
        for group in scene.iter(SVG + "g")
        if (motion := group.find(SVG + "animateMotion")) is not None
    }
    for [(fades, card), *newer], (guest, tag) in zip(card_piles(scene), tags.items(), strict=True):
        assert not fades
        check_card(card, stage - 1, history, guest, tag, traced.get(guest))
        if guest[0] > stage:
            for _, card in newer:
                check_card(card, stage - 1, history, guest, tag, traced.get(guest))
            continue

        [([fade], card)] = newer
        (_, starts, ends, _), opacity = keys_of(fade)
        assert opacity == [0, 0, 1, 1]
        assert arrivals[tag] <= starts <= ends <= arrivals[tag] + 1, (arrivals[tag], starts)
        check_card(card, stage, history, guest, tag, traced.get(guest))


def check_cards_are_clear(scene):
    """Expects everyone, and so each dotted path, to stay to the left of the cards or above them."""
    groups = list(shown_groups(scene, BEFORE_WALKS))
    left, top = min((x, y) for x, y, group in groups if is_card(group))
    for group in scene.findall(SVG + "g"):
        if (motion := group.find(f"{SVG}g/{SVG}animateMotion")) is not None:
            x, y = origin(group, BEFORE_WALKS)
            for across, down in points_on(motion.get("path")):
                assert x + across + HALF_A_GUEST < left or y + down < top, texts_on(group)


def check_timing(scenes):
    """Expects the scenes to play in order and then again, each with its own animations."""
    for number, scene in enumerate(scenes):
        show = scene.find(SVG + "set[@id]")
        begin = f"scene{number - 1}.end" if number else f"0s;scene{len(scenes) - 1}.end"
        assert (show.get("id"), show.get("begin")) == (f"scene{number}", begin)
        for animation in scene.findall(".//*[@keyTimes]"):
            assert animation.get("begin") == f"scene{number}.begin"
            assert animation.get("dur") == show.get("dur")


def drawing_in(group):
    """The source of what's in a group, without the animations that show it and hide it."""
    return [xml.tostring(child).strip() for child in group if child.tag != SVG + "set"]


def check_stills(script, picture):
    """Expects `--after` to give the animation's frame, with just one of its stills in it."""
    frame = drawing_in(child for child in picture if child.tag != SVG + "g")
    for stage, still in enumerate(picture.findall(SVG + "g")[::2]):
        alone = xml.fromstring(hotel(script, "draw", "--after", str(stage)))
        assert alone.attrib == picture.attrib and drawing_in(alone) == frame + drawing_in(still)
        assert not any(part.get("begin") for part in alone.iter())


def check_clicks(stops, scenes):
    """Expects only a click to end a stop or start a scene, and each to lead to the right stop."""
    last = len(stops) - 1
    for at, stop in enumerate(stops):
        buttons = [(f"back{at}", ["Back"])] * (at > 0) + [(f"next{at}", ["Next"])] * (at < last)
        assert [(part.get("id"), texts_on(part)) for part in stop.findall("*[@id]")] == buttons

        arrive = ";".join([f"scene{at - 1}.end"] * (at > 0) + [f"back{at + 1}.click"] * (at < last))
        leave = ";".join(f"{name}.click;{name}.click+1ms" for name, _ in buttons)
        gives_way = at < last - 1
        leave += f";scene{at + 1}.end" * gives_way
        to, begin, end = ("inline", arrive, leave) if at else ("none", leave, arrive)
        change, *others = stop.findall(".//*[@begin]")
        hiding = [("hidden", f"scene{at + 1}.begin", f"scene{at + 1}.end")] * gives_way
        assert [(other.get("to"), other.get("begin"), other.get("end")) for other in others] == hiding
        assert change.attrib == {"attributeName": "display", "to": to, "begin": begin, "end": end}
        assert stop.get("display") == ("none" if at else None)

    shows = [show for scene in scenes for show in scene.findall(SVG + "set")]
    starts = [(f"scene{at}", f"next{at}.click") for at in range(last)]
    assert [(show.get("id"), show.get("begin")) for show in shows] == starts


def half_of(scene, half):
    """A copy of a stepped scene that has only the animations of its first or its second half."""
    alone = copy.deepcopy(scene)
    show = alone.findall(SVG + "set")[half]
    for parent in alone.findall(".//*[@keyTimes]/.."):
        for animation in parent.findall("*[@keyTimes]"):
            if animation.get("begin") == f"{show.get('id')}.begin":
                assert animation.get("dur") == show.get("dur")
            else:
                parent.remove(animation)
    return alone


def distant_outlines(scene, time, paint):
    """The paths with this paint that are showing in the endless end, even while people walk."""
    return [
        path.get("d")
        for part in scene.findall(SVG + "g")
        if part.find(f".//{SVG}path{paint}") is not None
        for _, _, group in shown_groups(part, time)
        if not group.get("class")
        for path in group.findall(f"{SVG}path{paint}")
    ]


def distant_paths(scene, time, color):
    """For each outline in these paths of the endless end, how far along the corridor it starts."""
    outlines = distant_outlines(scene, time, f"[@fill='{color}']")
    return [float(start) for start in re.findall(r"M([\d.]+) [\d.]+L", "".join(outlines))]


def distant_doors(scene, time):
    """Where each distant door starts, and the places in that list of those that have a guest."""
    doors = distant_paths(scene, time, DOORWAY)
    guests = distant_paths(scene, time, DISTANT_GUEST)
    return doors, {bisect.bisect(doors, x) - 1 for x in guests}


def check_distance(scene, time, arrival, first):
    """Expects a guest at just the distant doors whose rooms have one. If the nearer half would have
    nobody, the second door has dots and the third is the next room that has a guest."""
    doors, taken = distant_doors(scene, time)
    rooms = dict(enumerate(range(first, first + len(doors))))
    is_skipping = all(guest_in([arrival], first + at)[0] for at in range(len(doors) // 2))
    if is_skipping:
        step = moved(arrival, 2) - moved(arrival, 1)
        next_taken = max(moved(arrival, 1), first + -first % step)
        rooms = {at: next_taken + at - 2 for at in range(2, len(doors))}
    assert taken == {at for at, room in rooms.items() if not guest_in([arrival], room)[0]}
    assert min(taken) < len(doors) // 2
    assert len(distant_outlines(scene, time, DOTS)) == is_skipping


def check_distance_in_loop(scene, arrival, first):
    """Expects the distant doors to be right from when the guests inside have moved until the last
    newcomer sets out, and all full before and after the walks."""
    walks = [keys_of(motion)[0][1:3] for motion in scene.iter(SVG + "animateMotion")]
    (_, all_moved), (last_departs, _) = min(walks), max(walks)
    for step in range(9):
        check_distance(scene, all_moved + (last_departs - all_moved) * step / 8, arrival, first)
    for time in [BEFORE_WALKS, BEFORE_FOLDING]:
        doors, taken = distant_doors(scene, time)
        assert len(taken) == len(doors) and not distant_outlines(scene, time, DOTS)


def check_halfway(stop, stage, history, tags, traced):
    """Expects the guests inside in their new rooms and the other doors empty, the newcomers in
    their seats, and no word yet of where they go."""
    parts = corridor_for(history, [stage - 1, stage], tags)
    check_corridor(stop, 0, history[:stage], tags, parts, is_halfway=True)
    check_distance(stop, 0, history[stage - 1], parts[-1][1] + 1)

    street = seat_spots(stop, history[stage - 1])
    tickets = tickets_of(history[stage - 1], range(1, SHOWN_BUSES + 1), range(1, SHOWN_SEATS + 1))
    waiting = [
        ((x, y), texts_on(drawing))
        for kind, x, y, drawing in visible(stop, 0)
        if kind == "guest" and y != FLOOR_Y
    ]
    assert sorted(waiting) == sorted(
        (street[ticket], texts_for(history, (stage, *ticket), tags)) for ticket in tickets
    )

    assert "takes room" not in "".join(stop.itertext())
    for [(_, card)], (guest, tag) in zip(card_piles(stop), tags.items(), strict=True):
        check_card(card, stage - (guest[0] >= stage), history, guest, tag, traced.get(guest))


def check_steps(script, picture, history, tags, traced):
    """Expects `--steps` to stop at the animation's stills and halfway between them, with scenes
    that lead from each stop to the next."""
    stepped = xml.fromstring(hotel(script, "draw", "--steps"))
    assert stepped.attrib == picture.attrib
    groups, looped = stepped.findall(SVG + "g"), picture.findall(SVG + "g")
    stops, scenes = groups[:len(looped)], groups[len(looped):]
    check_clicks(stops, scenes)
    for stop, still in zip(stops[::2], looped[::2]):
        assert drawing_in(part for part in stop if not part.get("id")) == drawing_in(still)

    for stage, scene in enumerate(scenes, 1):
        before, halfway, after = stops[2 * stage - 2:2 * stage + 1]
        check_halfway(halfway, stage, history, tags, traced)
        first, second = half_of(scene, 0), half_of(scene, 1)
        check_no_jump(first, 0, before)
        check_no_jump(second, HALF_LENGTHS[1], after)
        for half, time in [(first, HALF_LENGTHS[0]), (second, 0)]:
            assert guests_in_corridor(half, time) == guests_in_corridor(halfway, 0)
            distant = distant_paths(half, time, DISTANT_GUEST)
            assert distant == distant_paths(halfway, 0, DISTANT_GUEST)


def lesson_for(history, guests):
    """A script that follows these guests, with their tags and the stages that they're traced from.
    Every other guest is traced from the end, and some of the rest from their first arrival."""
    script, tags = following(history, guests)
    traced = {who: len(history) for who in guests[1::2]}
    lines = [f"trace room {rooms_of(history, who)[-1]}\n" for who in traced]
    for who in guests[::4]:
        stage = max(who[0], 1)
        lines.append(f"trace room {rooms_of(history[:stage], who)[-1]} after arrival {stage}\n")
        traced.setdefault(who, stage)
    return script + "".join(lines), tags, traced


def check_picture(history, guests):
    script, tags, traced = lesson_for(history, guests)
    picture = xml.fromstring(hotel(script, "draw"))
    check_stills(script, picture)
    check_steps(script, picture, history, tags, traced)
    scenes = picture.findall(SVG + "g")
    assert len(scenes) == 2 * len(history) + 1
    check_timing(scenes)
    for stage, still in enumerate(scenes[::2]):
        check_corridor(still, 0, history[:stage], tags, corridor_for(history, [stage], tags))
        check_still_cards(still, stage, history, tags, traced)

    for stage, scene in enumerate(scenes[1::2], 1):
        parts = corridor_for(history, [stage - 1, stage], tags)
        check_corridor(scene, BEFORE_WALKS, history[:stage - 1], tags, parts)
        check_corridor(scene, BEFORE_FOLDING, history[:stage], tags, parts)
        check_walks(scene, history[:stage], tags, parts)
        check_distance_in_loop(scene, history[stage - 1], parts[-1][1] + 1)
        check_scene_cards(scene, stage, history, tags, traced)
        check_cards_are_clear(scene)
        check_formulas(scenes[2 * stage], scene, history[:stage])
        check_no_jump(scene, 0, scenes[2 * stage - 2])
        check_no_jump(scene, SCENE, scenes[2 * stage])


rng = random.Random(1924)
for _ in range(40):
    rooms = [rng.randrange(1, rng.choice([20, 100, 10**4, 10**17])) for _ in range(rng.randint(1, 4))]
    history = any_history(rng, [1, 1, 2, 5, 13, 1000])
    check_picture(history, [guest_in(history, room) for room in rooms])

# Guests of any stage, whose rooms are too long to show in full.
for _ in range(25):
    history = any_history(rng, [1, 2, 5, 2**64, 10**40])
    stages = [rng.randint(0, len(history)) for _ in range(rng.randint(1, 4))]
    sizes = [10**2, 10**19, 10**28, 10**60, 10**160, 10**1100]
    guests = [guest_in(history[:stage], rng.randrange(1, rng.choice(sizes))) for stage in stages]
    check_picture(history, guests)

# Doors and folds on each side of the longest that fit. Rounding would spoil the nines.
for edge in [10**18, 10**27, 10**28, 10**29]:
    for rooms in [[edge - 1], [edge - 2, edge], [edge + 12], [edge + 13]]:
        check_picture([("guests", 1), ("buses", 1)], [(0, 1, room) for room in rooms])

# Newcomers on each side of the last bus and the last seat that are shown.
for arrival in [("buses", k) for k in [1, 4, 5, None]] + [("guests", 12), ("guests", 14)]:
    tickets = tickets_of(arrival, [1, 4, 5, 10**30], [1, 12, 13, 14, 10**30])
    check_picture([arrival], [(1, bus, seat) for bus, seat in tickets])

# More arrivals than the list of composed formulas has space for.
check_picture([("guests", 5), ("buses", 3), ("buses", None)] * 3, [(0, 1, 1), (8, 2, 10**50)])

# Five guests free only five rooms, so at second 10, halfway through their scene, no distant door is
# empty.
five = xml.fromstring(hotel("five guests", "draw")).findall(SVG + "g")[1]
outlines, doors = (distant_paths(five, SCENE / 2, color) for color in [DISTANT_GUEST, DOORWAY])
assert len(outlines) == 2 * len(doors) > 0
