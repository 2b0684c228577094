#!/usr/bin/env python3
"""Fills a small server with each kind of row, in many shapes. Whatever it accepts, it has to work with after a restart."""
import random

from support.memory import drafter, fill, park_by_hand, publisher, report_parked, run, zigzags
from support.server import call, restart, send

CUE = {"gesture": "wave", "start": {"pinned": 0}}
SHOW = {"figure": "dragon", "soundtrack": "roar", "ticks": 30_000}


def layers(count, cues):
    return {f"layer-{n}": [CUE] * cues for n in range(count)}


def gestures(joints, size):
    return drafter("ann", "gestures", {"offsets": zigzags(joints, size)})


def keyed_shows(joints, size):
    return drafter("ann", "shows", SHOW | {"positions": zigzags(joints, size)})


def cued_shows(count, cues):
    return drafter("ann", "shows", SHOW | {"layers": layers(count, cues)})


def tracks(ticks):
    return publisher("sue", ticks)


def cued_releases(cues):
    call("ann", "PUT", "/gestures/still", {"offsets": zigzags(1, 1)})
    call("ann", "PUT", "/shows/cued", SHOW | {"ticks": 1, "layers": {"all": [CUE | {"gesture": "still"}] * cues}})
    return lambda _: send("sue", "POST", "/shows/cued/releases", {"layers": ["all"]})


def calendars(size):
    """Each is for a new figure."""
    joints = [{"name": f"{n:064}", "min": 0, "max": 9, "max_speed": 1, "park": 0} for n in range(33)]
    season = {"begins": "2000-01-01T00:00:00Z", "ends": "2001-01-01T00:00:00Z", "releases": ["parked"]}
    calendar = {"seasons": [season | {"name": f"{n:064}"} for n in range(size)]}

    def add(number):
        added = send("tess", "POST", "/figures", {"name": f"{number}", "joints": joints})
        return added if added[0] >= 300 else send("sue", "PUT", f"/figures/{number}/calendar", calendar)

    return add


def scene(kind, *shape):
    def fill_and_restart(_full):
        small_release = tracks(100)
        assert fill(kind(*shape)) > 0

        # These take up whatever room is left.
        fill(small_release)
        restart()
        park_by_hand()
        report_parked()

    fill_and_restart.__name__ = f"{kind.__name__}{shape}"
    return fill_and_restart


# A list that grows by doubling has the most to spare when it's just longer than a power of two.
draw = random.Random(1).randint
run([
    *(scene(gestures, *shape) for shape in [(64, 33), (33, 257), (1, 2_049), (draw(8, 64), draw(50, 500)), (draw(2, 8), draw(500, 3_000))]),
    *(scene(keyed_shows, *shape) for shape in [(64, 257), (1, 16_385), (draw(4, 16), draw(100, 2_000))]),
    *(scene(cued_shows, *shape) for shape in [(1, 513), (3, 257), (64, 9)]),
    scene(tracks, 1_025),
    scene(cued_releases, 513),
    scene(calendars, 257),
], memory="100M")
