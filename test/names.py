#!/usr/bin/env python3
"""Checks that naming arrivals adds each name to its own arrival's headings, and changes no more."""
import random
import re
import xml.etree.ElementTree as xml

from frames import SVG
from reference import any_history, hotel

NAMES = ["the Smiths", "The Choir", "<b>R&D</b> &amp; ]]>", "C# \"7B\"", "the bus, 5 gests", "名שם😀"]
CHOICES = "follow arrival 1 {} as Ada\ntrace room 7\n"


def scripts_for(rng, history, names):
    """The script with its names and without them. Unnamed arrivals may share the next one's line."""
    named = unnamed = CHOICES.format("guest 1" if history[0][0] == "guests" else "bus 1 seat 1")
    for (kind, k), name in zip(history, names):
        arrival = f"{k or 'endlessly many'} {kind}"
        end = rng.choice(["\n", ".\n", " # as nobody\n"] + [", "] * (0 if name else 3))
        named += f"{arrival} as {name}{end}" if name else arrival + end
        unnamed += f"{arrival}\n"
    return named, unnamed


def suffix(name):
    return f" ({name})" if name else ""


def check_explain(named, unnamed, names):
    expected = re.sub(
        r"(?m)^Arrival (\d+): .*",
        lambda heading: heading[0] + suffix(names[int(heading[1]) - 1]),
        hotel(unnamed, "explain"),
    )
    assert hotel(named, "explain") == expected


def elements_of(script, options):
    picture = xml.fromstring(hotel(script, "draw", *options))
    for clip in picture.findall(SVG + "clipPath"):
        picture.remove(clip)
    return list(picture.iter())


def check_picture(named, unnamed, names, *options):
    """Goes through both pictures side by side. Each title says which arrival its heading is about."""
    for new, old in zip(elements_of(named, options), elements_of(unnamed, options), strict=True):
        text, name = old.text or "", None
        if title := re.match(r"(?:After a|A)rrival (\d+) of ", text):
            stage = int(title[1])
        if text.startswith(("Arrival ", "The hotel made room for ")):
            name = names[stage - 1]
        if name:
            start, stop, rest = text.partition(". Nobody left")
            assert new.text == start + suffix(name) + stop + rest, new.text
        else:
            assert (new.tag, new.attrib, new.text) == (old.tag, old.attrib, old.text)


rng = random.Random(1924)
for _ in range(40):
    history = any_history(rng, [1, 2, 5, 10**40])
    names = [rng.choice([None, rng.choice(NAMES)]) for _ in history]
    named, unnamed = scripts_for(rng, history, names)
    check_explain(named, unnamed, names)
    check_picture(named, unnamed, names)
    check_picture(named, unnamed, names, "--steps")
    for stage in map(str, range(len(history) + 1)):
        check_picture(named, unnamed, names, "--after", stage)
        for command in [["rooms"], ["trace", "7"]]:
            command += ["--after", stage]
            assert hotel(named, *command) == hotel(unnamed, *command)
