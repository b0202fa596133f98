"""Who walks from where to where, and the followed guests' dotted paths."""
from checks.corridor import FLOOR_Y, middle_of, walls
from checks.street import SHOWN_BUSES, SHOWN_SEATS, seat_spots, tickets_of
from frames import SVG, end_of, is_hidden, keys_of, origin, texts_on, value_at
from reference import guest_in, moved, seated, texts_for
from timing import BEFORE_FOLDING, BEFORE_WALKS

DOTTED_PATH_HEIGHT = 24


def room_spot(shown_walls, parts, room):
    """The middle of a room's door or fold, or a little way into the endless end."""
    for (_, x, _, drawing), (first, last) in zip(shown_walls, parts):
        if first <= room <= last:
            return x + middle_of(drawing), FLOOR_Y
    _, x, _, door = shown_walls[-1]
    return x + 2 * middle_of(door) + 40, FLOOR_Y


def expected_walks(scene, history, tags, parts):
    """Yields (start, end, is seen at the start, is seen at the end, texts) for each guest who
    leaves a door, reaches one or waits in sight."""
    arrival = history[-1]
    waiting = tickets_of(arrival, range(1, SHOWN_BUSES + 1), range(1, SHOWN_SEATS + 1))
    doors = {first for first, last in parts if first == last}
    shown_walls, street = walls(scene, BEFORE_WALKS), seat_spots(scene, arrival)
    reached = [moved(arrival, door) for door in doors] + [seated(arrival, *who) for who in waiting]
    for room in doors.union(reached):
        is_new, bus, number = guest_in([arrival], room)
        if is_new:
            start = street[min(bus, SHOWN_BUSES + 1), min(number, SHOWN_SEATS + 1)]
        else:
            start = room_spot(shown_walls, parts, number)
        is_seen = (bus, number) in waiting if is_new else number in doors
        texts = texts_for(history, guest_in(history, room), tags)
        yield start, room_spot(shown_walls, parts, room), is_seen, room in doors, texts


def check_walks(scene, history, tags, parts):
    """Expects each guest to walk from their own door or seat to their own room, and the followed
    guests to do so along their dotted paths."""
    walks, routes, dotted = [], [], []
    hops, climbs = set(), set()
    for group in scene.findall(SVG + "g"):
        start = origin(group, BEFORE_WALKS)
        if (path := group.find(SVG + "path[@stroke-dasharray]")) is not None:
            foot = start[0], start[1] + DOTTED_PATH_HEIGHT
            dotted.append((foot, path.get("d"), group.find(SVG + "animate")))
        if (motion := group.find(f"{SVG}g/{SVG}animateMotion")) is None:
            continue

        (_, departs, arrives, _), progress = keys_of(motion)
        assert progress == [0, 0, 1, 1] and BEFORE_WALKS < departs < arrives < BEFORE_FOLDING
        (hops if start[1] == FLOOR_Y else climbs).add((departs, arrives))
        assert not is_hidden(group, (departs + arrives) / 2)

        across, down = end_of(motion.get("path"))
        x, y = origin(group, BEFORE_FOLDING)
        seen = [not is_hidden(group, time) for time in [BEFORE_WALKS, BEFORE_FOLDING]]
        walks.append((start, (x + across, y + down), *seen, texts_on(group)))
        if len(texts_on(group)) > 1:
            routes.append((start, motion.get("path"), departs, arrives))

    assert sorted(walks) == sorted(expected_walks(scene, history, tags, parts))
    for (*route, departs, arrives), (*dots, fade) in zip(routes, dotted, strict=True):
        assert dots == route and value_at(fade, departs) == value_at(fade, arrives) == 1

    # So that no room ever holds two, those inside move at once, and before any newcomer sets out.
    [(_, all_moved)] = hops
    assert all_moved <= min(climbs)[0]
