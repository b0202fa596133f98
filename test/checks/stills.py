"""The stills that `--after` draws."""
import xml.etree.ElementTree as xml

from frames import SVG
from reference import hotel


def drawing_in(group):
    """The source of what's in a group, without the animations that show it and hide it."""
    return [xml.tostring(child).strip() for child in group if child.tag != SVG + "set"]


def check_stills(script, picture):
    """Expects `--after` to give the animation's frame, with just one of its stills in it."""
    frame = drawing_in(child for child in picture if child.tag != SVG + "g")
    for stage, still in enumerate(picture.findall(SVG + "g")[::2]):
        alone = xml.fromstring(hotel(script, "draw", "--after", str(stage)))
        assert alone.attrib == picture.attrib and drawing_in(alone) == frame + drawing_in(still)
        assert not any(part.get("begin") for part in alone.iter())
