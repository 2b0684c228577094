#!/usr/bin/env python3
"""Runs the largest figure, gesture, show, bridge and calendar through the built server, and prints the times."""
import datetime
import math
from fractions import Fraction
from functools import partial

from support import server

JOINTS = [f"joint-{n}" for n in range(64)]
TICKS, GESTURE_TICKS, CUES = 30_000, 3_000, 1_000
SEASONS, CHOICES = 500, 8
SPEED = 60
EASE = 1_000

call = partial(server.call, "root")


def curves(ticks, position_at):
    return {joint: [{"tick": tick, "position": position_at(tick)} for tick in ticks] for joint in JOINTS}


def publish(name, level):
    """Publishes a show of the greatest length near `level`, with the most cues of the longest gesture."""
    cues = [{"gesture": "sway", "start": {"pinned": 27 * n}} for n in range(CUES)]
    layers = {f"layer-{n}": cues[n::64] for n in range(64)}
    positions = curves(range(0, TICKS, 9), lambda tick: level + tick % 2)
    call("PUT", f"/shows/{name}", {"figure": "dragon", "soundtrack": "roar", "ticks": TICKS, "positions": positions, "layers": layers})
    preview = call("POST", f"/shows/{name}/preview", {"layers": list(layers)})
    assert preview["publishable"], preview["problems"]
    release = call("POST", f"/shows/{name}/releases", {"layers": list(layers), "fingerprint": preview["fingerprint"]})
    return release["id"], preview["positions"]


def run_through():
    # Only the last joint is slow, so the search for a bridge has to look at them all.
    joints = [{"name": name, "min": -10**6, "max": 10**6, "max_speed": 1000, "park": 0} for name in JOINTS]
    joints[-1]["max_speed"] = SPEED
    call("POST", "/figures", {"name": "dragon", "joints": joints})
    call("PUT", "/gestures/sway", {"offsets": curves(range(GESTURE_TICKS), lambda tick: tick % 2)})
    call("GET", "/gestures/sway")
    (low, low_track), (high, high_track) = publish("low", -890_000), publish("high", 890_000)
    call("GET", "/shows/low")

    call("POST", "/figures/dragon/stage/switch", {"version": 1, "to": low})
    call("POST", "/figures/dragon/stage/switched", {"version": 2})
    assert len(call("GET", f"/figures/dragon/moments?to={high}")["moments"]) == TICKS
    stage = call("POST", "/figures/dragon/stage/switch", {"version": 3, "to": high})
    crossing, slow = stage["switch"]["crossing"], JOINTS[-1]
    path = [low_track[slow][crossing["leave_at"]], *stage["switch"]["bridge"][slow], high_track[slow][crossing["enter_at"]]]
    assert len(path) > 29_000 and all(abs(b - a) <= SPEED for a, b in zip(path, path[1:]))
    call("PATCH", "/figures/dragon/joints/joint-0", {"max_speed": 999})
    assert call("PATCH", "/figures/dragon/joints/joint-0", {"max_speed": 1000, "revision": 2})["revision"] == 3
    call("GET", "/figures/dragon/releases")
    return stage, high, high_track


def follow_calendar(fallback):
    """Falls back to this release, past every choice of a full calendar whose seasons all cover today."""
    # These break their limit only at the last joint, so finding that out takes the longest.
    raised = {JOINTS[-1]: [{"tick": 0, "position": 10**6}]}
    call("PUT", "/shows/raised", {"figure": "dragon", "soundtrack": "roar", "ticks": TICKS, "positions": raised})
    ids = [call("POST", "/shows/raised/releases", {"layers": []})["id"] for _ in range(CHOICES)]
    today = datetime.date.today()
    days = [f"{today + datetime.timedelta(sign * (n + 2))}T00:00:00Z" for sign in (-1, 1) for n in range(SEASONS)]
    days.sort()
    seasons = [
        {"name": f"{n:064}", "begins": days[SEASONS - 1 - n], "ends": days[SEASONS + n], "releases": ids}
        for n in range(SEASONS)
    ]
    seasons[-1]["releases"] = ids[1:] + [fallback]
    call("PUT", "/figures/dragon/calendar?revision=0", {"seasons": seasons})
    assert call("GET", "/figures/dragon/calendar") == {"revision": 1, "seasons": seasons}
    plan = f"/figures/dragon/plan?begins={days[0]}&ends={days[-1]}"
    assert len(call("GET", plan)["stretches"]) == 2 * SEASONS - 1
    assert [it["release"] for it in call("GET", f"{plan}&without={JOINTS[-1]}")["stretches"]] == ["parked"]

    call("PATCH", f"/figures/dragon/joints/{JOINTS[-1]}", {"max": 999_999})
    assert [it["release"] for it in call("GET", plan)["stretches"]] == [fallback]
    call("POST", "/figures/dragon/stage/resume", {"version": 4, "hold": "supervisor"})
    call("POST", "/figures/dragon/stage/switched", {"version": 5})
    switch = call("POST", "/figures/dragon/stage/follow", {"version": 6})["switch"]
    assert switch["to"] == fallback and switch["crossing"]["bridge_ticks"] > 29_000
    call("POST", "/figures/dragon/stage/switched", {"version": 7})
    assert call("POST", "/figures/dragon/stage/follow", {"version": 8})["version"] == 8


def ease(old, new):
    """Crosses most of every joint's travel by the longest eased bridge, which needs faster joints."""
    for joint in call("GET", "/figures/dragon")["joints"]:
        call("PATCH", f"/figures/dragon/joints/{joint['name']}", {"max_speed": 3_000, "revision": joint["revision"]})
    switch = call("POST", "/figures/dragon/stage/switch", {"version": 8, "to": new, "leave_at": TICKS - 1, "ease": EASE})["switch"]
    assert switch["crossing"] == {"leave_at": TICKS - 1, "bridge_ticks": EASE, "enter_at": EASE}

    leaving, joining = (call("GET", f"/figures/dragon/releases/{it}/track")["positions"] for it in (old, new))
    shares = [3 * u**2 - 2 * u**3 for u in (Fraction(k, EASE + 1) for k in range(1, EASE + 1))]
    for joint in JOINTS:
        begin, end = leaving[joint][TICKS - 1], joining[joint][EASE]
        assert switch["bridge"][joint] == [math.floor(begin + (end - begin) * share + Fraction(1, 2)) for share in shares]

    # An even bridge would need only 1,780 or so.
    call("PATCH", f"/figures/dragon/joints/{JOINTS[-1]}", {"max_speed": 2_700})
    assert call("GET", "/figures/dragon/stage")["switch"] == switch
    call("PATCH", f"/figures/dragon/joints/{JOINTS[-1]}", {"max_speed": 2_600})
    assert call("GET", "/figures/dragon/stage")["status"] == "halted"


server.is_verbose = True
server.start()
try:
    server.sign_in_admin()
    stage, release, track = run_through()

    # It's all really on the disk.
    server.restart()
    assert call("GET", "/figures/dragon/stage") == stage
    assert [joint["revision"] for joint in call("GET", "/figures/dragon")["joints"]] == [3] + [1] * 63
    assert call("GET", f"/figures/dragon/releases/{release}/track")["positions"] == track

    follow_calendar(stage["switch"]["from"])
    ease(stage["switch"]["from"], release)
    server.stop()
finally:
    server.kill()
