"""The distant doors, in the corridor's endless end."""
import bisect
import re

from frames import SVG, keys_of, shown_groups
from reference import guest_in, moved
from timing import BEFORE_FOLDING, BEFORE_WALKS

DOORWAY, DISTANT_GUEST = "#3b2d4a", "#9d97b8"
DOTS = "[@stroke='#ffcf4a'][@stroke-width='4']"


def distant_outlines(scene, time, paint):
    """The paths with this paint that are showing in the endless end, even while people walk."""
    return [
        path.get("d")
        for part in scene.findall(SVG + "g")
        if part.find(f".//{SVG}path{paint}") is not None
        for _, _, group in shown_groups(part, time)
        if not group.get("class")
        for path in group.findall(f"{SVG}path{paint}")
    ]


def distant_paths(scene, time, color):
    """For each outline in these paths of the endless end, how far along the corridor it starts."""
    outlines = distant_outlines(scene, time, f"[@fill='{color}']")
    return [float(start) for start in re.findall(r"M([\d.]+) [\d.]+L", "".join(outlines))]


def distant_doors(scene, time):
    """Where each distant door starts, and the places in that list of those that have a guest."""
    doors = distant_paths(scene, time, DOORWAY)
    guests = distant_paths(scene, time, DISTANT_GUEST)
    return doors, {bisect.bisect(doors, x) - 1 for x in guests}


def check_distance(scene, time, arrival, first):
    """Expects a guest at just the distant doors whose rooms have one. If the nearer half would have
    nobody, the second door has dots and the third is the next room that has a guest."""
    doors, taken = distant_doors(scene, time)
    rooms = dict(enumerate(range(first, first + len(doors))))
    is_skipping = all(guest_in([arrival], first + at)[0] for at in range(len(doors) // 2))
    if is_skipping:
        step = moved(arrival, 2) - moved(arrival, 1)
        next_taken = max(moved(arrival, 1), first + -first % step)
        rooms = {at: next_taken + at - 2 for at in range(2, len(doors))}
    assert taken == {at for at, room in rooms.items() if not guest_in([arrival], room)[0]}
    assert min(taken) < len(doors) // 2
    assert len(distant_outlines(scene, time, DOTS)) == is_skipping


def check_distance_in_loop(scene, arrival, first):
    """Expects the distant doors to be right from when the guests inside have moved until the last
    newcomer sets out, and all full before and after the walks."""
    walks = [keys_of(motion)[0][1:3] for motion in scene.iter(SVG + "animateMotion")]
    (_, all_moved), (last_departs, _) = min(walks), max(walks)
    for step in range(9):
        check_distance(scene, all_moved + (last_departs - all_moved) * step / 8, arrival, first)
    for time in [BEFORE_WALKS, BEFORE_FOLDING]:
        doors, taken = distant_doors(scene, time)
        assert len(taken) == len(doors) and not distant_outlines(scene, time, DOTS)
