#!/usr/bin/env python3
"""Fills the built server's memory with one figure's releases, and then works another's stage."""
import json
import os
import shutil
import subprocess
import sys
import urllib.error
import urllib.request

STAGE = "/figures/parrot/stage"
CALENDAR = "/figures/parrot/calendar"
JOINTS = [f"joint-{n}" for n in range(64)]
LENGTHS = [30_000, 2_000, 100]
tokens = {}


def send(who, method, path, body=None, key=None):
    data = None if body is None else json.dumps(body).encode()
    headers = {"content-type": "application/json"}
    headers |= {"authorization": f"Bearer {tokens[who]}"} if who else {}
    headers |= {"idempotency-key": key} if key else {}
    try:
        with urllib.request.urlopen(urllib.request.Request(os.environ["URL"] + path, data, headers, method=method)) as reply:
            return reply.status, json.load(reply)
    except urllib.error.HTTPError as refusal:
        return refusal.code, json.load(refusal)


def call(who, method, path, body=None, key=None):
    status, reply = send(who, method, path, body, key)
    assert status < 300, f"{method} {path} got {status} {reply}"
    return reply


def step(who, name, key=None, **body):
    version = call(who, "GET", STAGE)["version"]
    return call(who, "POST", f"{STAGE}/{name}", body | {"version": version}, key)


def keys(*pairs):
    return [{"tick": tick, "position": position} for tick, position in pairs]


def make_due(release):
    revision = call("sue", "GET", CALENDAR)["revision"]
    always = {"name": "always", "begins": "2000-01-01T00:00:00Z", "ends": "2091-01-01T00:00:00Z", "releases": [release]}
    call("sue", "PUT", f"{CALENDAR}?revision={revision}", {"seasons": [always]})


def open_park():
    """Has README.md's parrot playing with no holds, and "parked" due. The admin does no job, since they'd get the store's reserve."""
    tokens["root"] = call(None, "POST", "/login", {"name": "root", "password": "a long password"})["token"]
    for name, job in [("ann", "animator"), ("tess", "technician"), ("sue", "supervisor"), ("otto", "operator")]:
        login = {"name": name, "password": f"{name} password"}
        call("root", "POST", "/people", login | {"jobs": [job]})
        tokens[name] = call(None, "POST", "/login", login)["token"]

    call("tess", "POST", "/figures", {"name": "parrot", "joints": [
        {"name": "wing", "min": 0, "max": 90, "max_speed": 10, "park": 0},
        {"name": "neck", "min": -40, "max": 40, "max_speed": 5, "park": 0}]})
    call("ann", "PUT", "/gestures/wave", {"offsets": {"wing": keys((0, 0), (2, 16), (4, 0))}})
    call("ann", "PUT", "/shows/greeting", {
        "figure": "parrot", "soundtrack": "hello", "ticks": 12,
        "positions": {"neck": keys((0, 10), (4, 30), (9, 10))},
        "layers": {"everyday": [{"gesture": "wave", "start": {"pinned": 1}}]}})
    full = call("sue", "POST", "/shows/greeting/releases", {"layers": ["everyday"]})["id"]
    make_due("parked")
    step("sue", "switch", to=full)
    step("otto", "switched")
    step("sue", "resume", hold="supervisor")
    return full


def fill_memory():
    joints = [{"name": name, "min": 0, "max": 10**6, "max_speed": 1000, "park": 0} for name in JOINTS]
    call("tess", "POST", "/figures", {"name": "dragon", "joints": joints})
    for ticks in LENGTHS:
        positions = {name: keys((0, 10**6)) for name in JOINTS}
        call("ann", "PUT", f"/shows/hold-{ticks}", {"figure": "dragon", "soundtrack": "roar", "ticks": ticks, "positions": positions})

    for ticks in LENGTHS:
        publish_until_refused(ticks)


def publish_until_refused(ticks):
    for _ in range(10_000):
        status, _ = send("sue", "POST", f"/shows/hold-{ticks}/releases", {"layers": []})
        if status != 201:
            break

    # Mixing the longest can be stopped for lack of memory before there's anything to save.
    assert status == 507 or (status in (500, 503) and ticks == LENGTHS[0]), f"publishing {ticks} ticks got {status}"


def park_by_hand(_full):
    fill_memory()
    assert step("sue", "switch", to="parked")["switch"]["crossing"] == {"leave_at": 0, "bridge_ticks": 1, "enter_at": 0}
    assert step("otto", "switched")["status"] == "parked"


def park_by_calendar(_full):
    fill_memory()
    assert step("otto", "follow", key="k")["switch"]["crossing"] == {"leave_at": 11, "bridge_ticks": 1, "enter_at": 0}
    assert step("otto", "switched")["status"] == "parked"


def park_after_polling(full):
    """A full store takes no more keys from someone who has 1,000, as a controller soon does."""
    make_due(full)
    for number in range(1_000):
        step("otto", "follow", key=f"poll-{number}")
    make_due("parked")
    fill_memory()
    begun = step("otto", "follow", key="k")
    assert begun["switch"]["to"] == "parked"

    # There was no room for the key, but a retry still isn't shown a stage.
    status, retry = send("otto", "POST", f"{STAGE}/follow", {"version": begun["version"] - 1}, key="k")
    assert (status, retry["error"]) == (409, "stale")
    assert step("otto", "switched", key="confirm")["status"] == "parked"


def take_every_step(full):
    """Whatever changes a small figure's stage goes through, with a key or without, each time straight after a refusal."""
    steps = [
        ("otto", "follow", {}),
        ("otto", "switched", {}),
        ("sue", "switch", {"to": full}),
        ("tess", "parked", {}),
        ("tess", "resume", {"hold": "technician"}),
        ("sue", "switch", {"to": full, "leave_at": 0, "ease": 1_000}),
        ("sue", "resume", {"hold": "supervisor"}),
        ("otto", "switched", {}),
    ]
    fill_memory()
    for has_keys in [True, False]:
        for number, (who, name, body) in enumerate(steps):
            publish_until_refused(LENGTHS[-1])
            step(who, name, f"step-{number}" if has_keys else None, **body)

    publish_until_refused(LENGTHS[-1])
    call("tess", "PATCH", "/figures/parrot/joints/neck", {"in_service": False}, key="neck")
    assert call("otto", "GET", STAGE)["status"] == "halted"

    # The longest track needs no more room, and a bridge of 64,000 positions has enough.
    longest = next(it for it in call("sue", "GET", "/figures/dragon/releases")["releases"] if it["ticks"] == LENGTHS[0])
    for version, to in [(1, longest["id"]), (3, "parked")]:
        publish_until_refused(LENGTHS[-1])
        begun = call("sue", "POST", "/figures/dragon/stage/switch", {"version": version, "to": to})
        assert begun["switch"]["crossing"]["bridge_ticks"] == 999
        call("otto", "POST", "/figures/dragon/stage/switched", {"version": version + 1})


failures = []
for scene in [park_by_hand, park_by_calendar, park_after_polling, take_every_step]:
    settings = {"ADMIN_NAME": "root", "ADMIN_PASSWORD": "a long password", "STET_MEMORY": "600M", "DATA": scene.__name__}
    server = subprocess.Popen([os.environ["PROGRAM"]], env=os.environ | settings, stdout=subprocess.PIPE, stderr=subprocess.DEVNULL)
    try:
        assert server.stdout.readline(), "the server didn't start"
        full = open_park()
        scene(full)
    except AssertionError as failure:
        failures.append(f"{scene.__name__}: {failure}")
    finally:
        server.kill()
        server.wait()
        shutil.rmtree(settings["DATA"])

sys.exit("\n".join(failures) or 0)
