#!/usr/bin/env python3
"""Fills the built server's memory with one figure's releases, and then works another's stage."""
from support.memory import ANY_REFUSAL, STAGE, fill, make_due, park_by_calendar, park_by_hand, publisher, run, step
from support.server import call, send

LONGEST = 30_000


def fill_memory():
    """Returns a function that takes up any room that has come free since."""
    longest, middling, shortest = [publisher("sue", ticks) for ticks in (LONGEST, 2_000, 100)]

    def top_up():
        fill(shortest, refusals=[507])

    # Only the longest can be stopped for lack of memory while it's being mixed.
    fill(longest, refusals=ANY_REFUSAL)
    fill(middling, refusals=[507])
    top_up()
    return top_up


def switch_to_parked(_full):
    fill_memory()
    park_by_hand()


def follow_to_parked(_full):
    fill_memory()
    park_by_calendar()


def park_after_polling(full):
    """A full store takes no more keys from someone who has 1,000, as a controller soon does."""
    make_due(full)
    for number in range(1_000):
        step("otto", "follow", key=f"poll-{number}")
    make_due("parked")
    fill_memory()
    begun = step("otto", "follow", key="k")
    assert begun["switch"]["to"] == "parked"

    # There was no room for the key, but a retry still isn't shown a stage.
    status, retry = send("otto", "POST", f"{STAGE}/follow", {"version": begun["version"] - 1}, key="k")
    assert (status, retry["error"]) == (409, "stale")
    assert step("otto", "switched", key="confirm")["status"] == "parked"


def take_every_step(full):
    """Whatever changes a small figure's stage goes through, with a key or without, each time straight after a refusal."""
    steps = [
        ("otto", "follow", {}),
        ("otto", "switched", {}),
        ("sue", "switch", {"to": full}),
        ("tess", "parked", {}),
        ("tess", "resume", {"hold": "technician"}),
        ("sue", "switch", {"to": full, "leave_at": 0, "ease": 1_000}),
        ("sue", "resume", {"hold": "supervisor"}),
        ("otto", "switched", {}),
    ]
    top_up = fill_memory()
    for has_keys in [True, False]:
        for number, (who, name, body) in enumerate(steps):
            top_up()
            step(who, name, f"step-{number}" if has_keys else None, **body)

    top_up()
    call("tess", "PATCH", "/figures/parrot/joints/neck", {"in_service": False}, key="neck")
    assert call("otto", "GET", STAGE)["status"] == "halted"

    # The longest track needs no more room, and a bridge of 64,000 positions has enough.
    longest = next(it for it in call("sue", "GET", "/figures/dragon/releases")["releases"] if it["ticks"] == LONGEST)
    for version, to in [(1, longest["id"]), (3, "parked")]:
        top_up()
        begun = call("sue", "POST", "/figures/dragon/stage/switch", {"version": version, "to": to})
        assert begun["switch"]["crossing"]["bridge_ticks"] == 999
        call("otto", "POST", "/figures/dragon/stage/switched", {"version": version + 1})


run([switch_to_parked, follow_to_parked, park_after_polling, take_every_step])
