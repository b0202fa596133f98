"""The formulas that a picture shows."""
import re

from frames import SVG, shown_groups
from reference import hotel, script_of
from timing import BEFORE_FOLDING


def abridged(text):
    """A line of text as the picture has it, with each number of over 27 digits shortened."""

    def shorten(number):
        groups = number[0].split(",")
        return f"[{groups[0]},{groups[1]}…{groups[-1]}: {len(''.join(groups)):,} digits]"

    return re.sub(r"\d{1,3}(,\d{3}){9,}", shorten, text)


def lines_in(scene, time):
    shown = shown_groups(scene, time)
    return [text.text or "" for _, _, group in shown for text in group.findall(SVG + "text")]


def check_formulas(still, scene, history):
    """Expects the formulas that `explain` prints, which printed_text.py works out."""
    rules, composed = hotel(script_of(history), "explain").split("Where everyone ends up\n")
    groups = re.findall(r"  (.*?) +room (.*)", composed)
    lines = lines_in(still, 0)
    rows = [(who, room) for who, room in zip(lines, lines[1:]) if room.startswith("is in room ")]
    listed = groups[:1] + groups[1:][-6:]
    assert rows == [(who, abridged(f"is in room {room}")) for who, room in listed]

    moving, seating = re.findall(r"forward +(.*)\n +(.*)", rules)[-1]
    captions = {abridged(f"1. {moving}"), abridged(f"2. {seating}")}
    assert captions <= set(lines_in(scene, BEFORE_FOLDING))
