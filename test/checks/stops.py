"""The stepping picture's stops, and the scenes between them."""
import copy
import xml.etree.ElementTree as xml

from checks.cards import card_piles, check_card
from checks.corridor import FLOOR_Y, check_corridor, check_no_jump, corridor_for, guests_in_corridor
from checks.distance import DISTANT_GUEST, check_distance, distant_paths
from checks.stills import drawing_in
from checks.street import SHOWN_BUSES, SHOWN_SEATS, seat_spots, tickets_of
from frames import SVG, texts_on, visible
from reference import hotel, texts_for
from timing import HALF_LENGTHS


def check_clicks(stops, scenes):
    """Expects only a click to end a stop or start a scene, and each to lead to the right stop."""
    last = len(stops) - 1
    for at, stop in enumerate(stops):
        buttons = [(f"back{at}", ["Back"])] * (at > 0) + [(f"next{at}", ["Next"])] * (at < last)
        assert [(part.get("id"), texts_on(part)) for part in stop.findall("*[@id]")] == buttons

        arrive = ";".join([f"scene{at - 1}.end"] * (at > 0) + [f"back{at + 1}.click"] * (at < last))
        leave = ";".join(f"{name}.click;{name}.click+1ms" for name, _ in buttons)
        gives_way = at < last - 1
        leave += f";scene{at + 1}.end" * gives_way
        to, begin, end = ("inline", arrive, leave) if at else ("none", leave, arrive)
        change, *others = stop.findall(".//*[@begin]")
        hiding = [("hidden", f"scene{at + 1}.begin", f"scene{at + 1}.end")] * gives_way
        assert [(other.get("to"), other.get("begin"), other.get("end")) for other in others] == hiding
        assert change.attrib == {"attributeName": "display", "to": to, "begin": begin, "end": end}
        assert stop.get("display") == ("none" if at else None)

    shows = [show for scene in scenes for show in scene.findall(SVG + "set")]
    starts = [(f"scene{at}", f"next{at}.click") for at in range(last)]
    assert [(show.get("id"), show.get("begin")) for show in shows] == starts


def half_of(scene, half):
    """A copy of a stepped scene that has only the animations of its first or its second half."""
    alone = copy.deepcopy(scene)
    show = alone.findall(SVG + "set")[half]
    for parent in alone.findall(".//*[@keyTimes]/.."):
        for animation in parent.findall("*[@keyTimes]"):
            if animation.get("begin") == f"{show.get('id')}.begin":
                assert animation.get("dur") == show.get("dur")
            else:
                parent.remove(animation)
    return alone


def check_halfway(stop, stage, history, tags, traced):
    """Expects the guests inside in their new rooms and the other doors empty, the newcomers in
    their seats, and no word yet of where they go."""
    parts = corridor_for(history, [stage - 1, stage], tags)
    check_corridor(stop, 0, history[:stage], tags, parts, is_halfway=True)
    check_distance(stop, 0, history[stage - 1], parts[-1][1] + 1)

    street = seat_spots(stop, history[stage - 1])
    tickets = tickets_of(history[stage - 1], range(1, SHOWN_BUSES + 1), range(1, SHOWN_SEATS + 1))
    waiting = [
        ((x, y), texts_on(drawing))
        for kind, x, y, drawing in visible(stop, 0)
        if kind == "guest" and y != FLOOR_Y
    ]
    assert sorted(waiting) == sorted(
        (street[ticket], texts_for(history, (stage, *ticket), tags)) for ticket in tickets
    )

    assert "takes room" not in "".join(stop.itertext())
    for [(_, card)], (guest, tag) in zip(card_piles(stop), tags.items(), strict=True):
        check_card(card, stage - (guest[0] >= stage), history, guest, tag, traced.get(guest))


def check_steps(script, picture, history, tags, traced):
    """Expects `--steps` to stop at the animation's stills and halfway between them, with scenes
    that lead from each stop to the next."""
    stepped = xml.fromstring(hotel(script, "draw", "--steps"))
    assert stepped.attrib == picture.attrib
    groups, looped = stepped.findall(SVG + "g"), picture.findall(SVG + "g")
    stops, scenes = groups[:len(looped)], groups[len(looped):]
    check_clicks(stops, scenes)
    for stop, still in zip(stops[::2], looped[::2]):
        assert drawing_in(part for part in stop if not part.get("id")) == drawing_in(still)

    for stage, scene in enumerate(scenes, 1):
        before, halfway, after = stops[2 * stage - 2:2 * stage + 1]
        check_halfway(halfway, stage, history, tags, traced)
        first, second = half_of(scene, 0), half_of(scene, 1)
        check_no_jump(first, 0, before)
        check_no_jump(second, HALF_LENGTHS[1], after)
        for half, time in [(first, HALF_LENGTHS[0]), (second, 0)]:
            assert guests_in_corridor(half, time) == guests_in_corridor(halfway, 0)
            distant = distant_paths(half, time, DISTANT_GUEST)
            assert distant == distant_paths(halfway, 0, DISTANT_GUEST)
