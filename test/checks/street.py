"""Where the newcomers wait."""
import re

from frames import SVG, shown_groups
from timing import BEFORE_WALKS

SHOWN_BUSES, SHOWN_SEATS = 4, 12


def row_of_spots(bus, left, ground):
    return {(bus, at + 1): (left + 124 + 56 * at, ground) for at in range(SHOWN_SEATS + 1)}


def seat_spots(scene, arrival):
    """Reads off the street's drawing where each (bus, seat) waits. One past the last bus or seat
    that's shown stands for all the later ones."""
    spots = {}
    for x, y, group in shown_groups(scene, BEFORE_WALKS):
        for label in group.findall(SVG + "text"):
            if label.text == "party":
                spots |= row_of_spots(1, x, y + int(group.find(SVG + "rect").get("y")))
            elif bus := re.fullmatch(r"bus (\d)", label.text or ""):
                for seat, window in enumerate(group.find(SVG + "g"), 1):
                    middle = int(window.get("x")) + int(window.get("width")) / 2
                    sill = int(window.get("y")) + int(window.get("height"))
                    spots[int(bus[1]), seat] = x + middle, y + sill
            elif (label.text or "").startswith("⋮  ") and arrival[0] == "buses":
                spots |= row_of_spots(SHOWN_BUSES + 1, x, y + int(label.get("y")) + 14)
    return spots


def tickets_of(arrival, buses, seats):
    """Each (bus, seat) of these that the arrival has."""
    kind, k = arrival
    if kind == "guests":
        return [(1, seat) for seat in seats if seat <= k]
    return [(bus, seat) for bus in buses for seat in seats if k is None or bus <= k]
