"""The hotel in Python's own big integers, for the scripts that check the built program."""
import math
import os
import subprocess

# An arrival is ("guests", k), ("buses", k) or ("buses", None), for endlessly many. A guest is
# (stage, bus, seat), where an original guest has stage 0 and their first room as a seat.


def guest_in(history, room):
    for stage, (kind, k) in reversed(list(enumerate(history, 1))):
        if kind == "guests":
            if room <= k:
                return stage, 1, room
            room -= k
        elif k is not None:
            room, bus = divmod(room, k + 1)
            if bus:
                return stage, bus, room + 1
        elif room % 2:
            ahead = room // 2
            diagonal = (math.isqrt(8 * ahead + 1) - 1) // 2
            bus = ahead - diagonal * (diagonal + 1) // 2 + 1
            return stage, bus, diagonal + 2 - bus
        else:
            room //= 2
    return 0, 1, room


def moved(arrival, room):
    kind, k = arrival
    return room + k if kind == "guests" else room * ((k or 1) + 1)


def seated(arrival, bus, seat):
    kind, k = arrival
    if kind == "guests":
        return seat
    if k is None:
        return 2 * (math.comb(bus + seat - 1, 2) + bus) - 1
    return (k + 1) * (seat - 1) + bus


def rooms_of(history, guest):
    """A guest's room at each stage from their first, or no rooms if they haven't come yet."""
    stage, bus, seat = guest
    if stage > len(history):
        return []
    rooms = [seated(history[stage - 1], bus, seat) if stage else seat]
    for arrival in history[stage:]:
        rooms.append(moved(arrival, rooms[-1]))
    assert guest_in(history, rooms[-1]) == guest
    return rooms


def has_one_row(history, stage):
    return stage == 0 or history[stage - 1][0] == "guests" or history[stage - 1][1] == 1


def description_of(history, guest):
    stage, bus, seat = guest
    if stage == 0:
        return f"original guest {seat:,}"
    if history[stage - 1][0] == "guests":
        return f"arrival {stage}, guest {seat:,}"
    return f"arrival {stage}, {'' if has_one_row(history, stage) else f'bus {bus:,}, '}seat {seat:,}"


def texts_for(history, guest, tags):
    """What's on a guest's coat, and on their tag if they have one."""
    stage, bus, seat = guest
    badge = str(seat) if has_one_row(history, stage) else f"{bus}·{seat}"
    return [badge if len(badge) <= 4 else "…"] + ([tags[guest]] if guest in tags else [])


def hotel(script, command, *arguments):
    return subprocess.run(
        [os.environ["PROGRAM"], command, "-", *arguments],
        input=script, stdout=subprocess.PIPE, encoding="utf-8", check=True,
    ).stdout


def script_of(history):
    return "".join(f"{k or 'endlessly many'} {kind}\n" for kind, k in history)


def following(history, guests):
    """A script of these arrivals that follows these guests, and the tag that it gives each."""
    tags = {guest: f"T{at}" for at, guest in enumerate(guests)}
    lines = [f"follow {description_of(history, who)} as {tag}\n" for who, tag in tags.items()]
    return script_of(history) + "".join(lines), tags


def any_history(rng, sizes):
    kinds = [rng.choice(["guests", "buses", "endless"]) for _ in range(rng.randint(1, 5))]
    return [("buses", None) if kind == "endless" else (kind, rng.choice(sizes)) for kind in kinds]
