"""Reads an animated SVG as a viewer would show it, some number of seconds into a scene."""
import re

SVG = "{http://www.w3.org/2000/svg}"


def keys_of(animation):
    """An animation's times, in seconds, and its value at each."""
    milliseconds = int(animation.get("dur").removesuffix("ms"))
    shares = animation.get("keyTimes").split(";")
    times = [round(float(share) * milliseconds / 1000, 6) for share in shares]
    values = (animation.get("values") or animation.get("keyPoints")).split(";")
    assert times == sorted(times) and len(times) == len(values)
    return times, [float(value.split()[0]) for value in values]


def value_at(animation, time):
    """An animation's value, at a time when it's at a key or between two equal ones."""
    times, values = keys_of(animation)
    earlier = max(at for at, key in enumerate(times) if key <= time)
    assert times[earlier] == time or values[earlier] == values[earlier + 1]
    return values[earlier]


def is_hidden(group, time):
    return any(value_at(fade, time) == 0 for fade in group.findall(SVG + "animate"))


def end_of(path):
    assert path.startswith("M0 0Q")
    return [float(number) for number in path.split()[-2:]]


def points_on(path):
    """Points all along a path of quadratic curves, each within a few pixels of the next."""
    first, *curves = path.split("Q")
    assert first == "M0 0"
    start = 0j
    for curve in curves:
        bend_x, bend_y, x, y = map(float, curve.split())
        bend, end = complex(bend_x, bend_y), complex(x, y)
        steps = int(abs(bend - start) + abs(end - bend)) // 4 + 1
        for step in range(steps + 1):
            t = step / steps
            point = (1 - t) ** 2 * start + 2 * t * (1 - t) * bend + t**2 * end
            yield point.real, point.imag
        start = end


def origin(group, time, x=0.0, y=0.0):
    """Where a group is, if its parent is at (x, y)."""
    if offset := re.fullmatch(r"translate\((\S+) (\S+)\)", group.get("transform", "")):
        x, y = x + float(offset[1]), y + float(offset[2])
    for child in group:
        if child.tag == SVG + "animateTransform" and child.get("type") == "translate":
            x += value_at(child, time)
        if child.tag == SVG + "animateMotion" and value_at(child, time) == 1:
            across, down = end_of(child.get("path"))
            x, y = x + across, y + down
    return x, y


def shown_groups(group, time, x=0.0, y=0.0):
    """Yields each group that's showing, with where it is. It doesn't look inside one with a class."""
    if is_hidden(group, time):
        return
    x, y = origin(group, time, x, y)
    yield x, y, group
    if not group.get("class"):
        for child in group.findall(SVG + "g"):
            yield from shown_groups(child, time, x, y)


def visible(scene, time):
    """Each door, fold and guest that's showing at this time, with where it is."""
    shown = shown_groups(scene, time)
    return [(group.get("class"), x, y, group) for x, y, group in shown if group.get("class")]


def texts_on(drawing):
    return [text.text for text in drawing.iter(SVG + "text")]
