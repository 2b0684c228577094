#!/usr/bin/env python3
"""Fills the built server's memory with large gestures, and starts it again with no more."""
from support.memory import drafter, fill, park_by_hand, report_parked, run, zigzags
from support.server import call, restart, send

LARGE = {"offsets": zigzags(64, 300)}


def fill_and_restart(who, cleanly):
    accepted = fill(drafter(who, "gestures", LARGE), refusals=[507])
    assert accepted >= 500, f"only {accepted} were accepted"
    assert send(who, "GET", f"/gestures/{accepted}")[0] == 404

    restart(cleanly)
    for number in [0, accepted - 1]:
        assert call(who, "GET", f"/gestures/{number}")["offsets"] == LARGE["offsets"]
    assert send(who, "GET", f"/gestures/{accepted}")[0] == 404
    park_by_hand()


def killed_when_full(_full):
    fill_and_restart("ann", cleanly=False)


def other_work_goes_on(_full):
    fill(drafter("ann", "gestures", LARGE))
    revision = call("ann", "GET", "/gestures/0")["revision"]
    call("ann", "PUT", f"/gestures/0?revision={revision}", {"offsets": zigzags(64, 600)})
    call("sue", "POST", "/shows/greeting/releases", {"layers": ["everyday"], "without": ["neck"]})


def killed_when_nearly_full(_full):
    fill(drafter("ann", "gestures", LARGE), most=900)
    restart()
    report_parked()


def stopped_when_the_admin_filled_it(_full):
    fill_and_restart("root", cleanly=True)
    revision = call("ann", "GET", "/gestures/0")["revision"]
    assert send("ann", "DELETE", f"/gestures/0?revision={revision}")[0] == 204


run([killed_when_full, other_work_goes_on, killed_when_nearly_full, stopped_when_the_admin_filled_it])
