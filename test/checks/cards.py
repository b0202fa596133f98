"""The followed guests' cards."""
from checks.corridor import check_number
from checks.formulas import abridged
from frames import SVG, keys_of, origin, points_on, shown_groups, texts_on
from reference import description_of, rooms_of
from timing import BEFORE_WALKS

HALF_A_GUEST = 25


def is_card(group):
    return group.find(SVG + "circle[@r='9']") is not None


def cards_in(group, fades=(), place=()):
    """Yields each card with where it's put and what fades it in, from the bottom one up."""
    fades = (*fades, *group.findall(SVG + "animate"))
    place = (*place, group.get("transform")) if group.get("transform") else place
    if is_card(group):
        yield place, fades, group
    for child in group.findall(SVG + "g"):
        yield from cards_in(child, fades, place)


def card_piles(scene):
    """The (fades, card)s in each place. A newer card is drawn over an older one."""
    piles = {}
    for place, fades, card in cards_in(scene):
        piles.setdefault(place, []).append((fades, card))
    return piles.values()


def check_card(card, stage, history, guest, tag, traced_at):
    """Expects a card to name its guest, and to give their rooms up to this stage and no others."""
    caption, body = card.findall(SVG + "text")
    rooms = rooms_of(history[:stage], guest)
    traced = ""
    if traced_at is not None and traced_at <= stage:
        traced = f", traced from room {rooms_of(history[:traced_at], guest)[-1]:,}"
        traced += f" after arrival {traced_at}" if traced_at < len(history) else ""
    assert caption.text == abridged(f"{tag}: {description_of(history, guest)}{traced}"), caption.text
    if not rooms:
        assert body.text == "not here yet"
        return

    hover, earlier, *more = body
    assert hover.text == f"room {rooms[-1]:,}"
    check_number([earlier.tail] + [line.text for line in more], rooms[-1], most_digits=153)
    steps = [f"{room:,} → " for room in rooms[:-1]]
    if len("".join(steps)) + len(f"{rooms[-1]:,}") <= 64:
        assert (earlier.text or "") == "".join(steps)
    elif earlier.text:
        assert earlier.text in ["… → " + "".join(steps[at + 1:]) for at in range(len(steps))]


def check_still_cards(still, stage, history, tags, traced):
    for [(fades, card)], (guest, tag) in zip(card_piles(still), tags.items(), strict=True):
        assert not fades
        check_card(card, stage, history, guest, tag, traced.get(guest))


def check_scene_cards(scene, stage, history, tags, traced):
    """Expects each card to stay as it was until its own guest reaches their door, and to have
    gained that room a second later."""
    arrivals = {
        texts_on(group)[-1]: keys_of(motion)[0][2]
        for group in scene.iter(SVG + "g")
        if (motion := group.find(SVG + "animateMotion")) is not None
    }
    for [(fades, card), *newer], (guest, tag) in zip(card_piles(scene), tags.items(), strict=True):
        assert not fades
        check_card(card, stage - 1, history, guest, tag, traced.get(guest))
        if guest[0] > stage:
            for _, card in newer:
                check_card(card, stage - 1, history, guest, tag, traced.get(guest))
            continue

        [([fade], card)] = newer
        (_, starts, ends, _), opacity = keys_of(fade)
        assert opacity == [0, 0, 1, 1]
        assert arrivals[tag] <= starts <= ends <= arrivals[tag] + 1, (arrivals[tag], starts)
        check_card(card, stage, history, guest, tag, traced.get(guest))


def check_cards_are_clear(scene):
    """Expects everyone, and so each dotted path, to stay to the left of the cards or above them."""
    groups = list(shown_groups(scene, BEFORE_WALKS))
    left, top = min((x, y) for x, y, group in groups if is_card(group))
    for group in scene.findall(SVG + "g"):
        if (motion := group.find(f"{SVG}g/{SVG}animateMotion")) is not None:
            x, y = origin(group, BEFORE_WALKS)
            for across, down in points_on(motion.get("path")):
                assert x + across + HALF_A_GUEST < left or y + down < top, texts_on(group)
