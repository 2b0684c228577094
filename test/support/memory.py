"""What the scripts about memory share. Each scene gets a new server, with a limit on its memory."""
import json
import shutil
import sys

from . import server
from .server import call, send

STAGE = "/figures/parrot/stage"
CALENDAR = "/figures/parrot/calendar"
JOINTS = [f"joint-{n}" for n in range(64)]


def run(scenes, memory="600M"):
    """Calls each scene with the id of the release that the parrot is playing, and exits with their failures."""
    server.settings["STET_MEMORY"] = memory
    failures = []
    for scene in scenes:
        try:
            server.start()
            scene(set_up_parrot_and_dragon())
        except (AssertionError, OSError) as failure:
            failures.append(f"{scene.__name__}: {failure}")
        finally:
            server.kill()
            shutil.rmtree(server.settings["DATA"])

    sys.exit("\n".join(failures) or 0)


def step(who, name, key=None, **body):
    version = call(who, "GET", STAGE)["version"]
    return call(who, "POST", f"{STAGE}/{name}", body | {"version": version}, key)


def keys(*pairs):
    return [{"tick": tick, "position": position} for tick, position in pairs]


def zigzags(joints, size):
    """Gives each of the dragon's first joints a key at every tick, at 0, 1, 0, 1 and so on."""
    return {name: keys(*((tick, tick % 2) for tick in range(size))) for name in JOINTS[:joints]}


def drafter(who, kind, body):
    """Returns a function that saves this draft under a number."""
    data = json.dumps(body).encode()
    return lambda number: send(who, "PUT", f"/{kind}/{number}", data)


def publisher(who, ticks):
    """Drafts a show that keeps all of the dragon's joints at 1,000,000, and returns a function that publishes it."""
    positions = {name: keys((0, 10**6)) for name in JOINTS}
    call("ann", "PUT", f"/shows/pose-{ticks}", {"figure": "dragon", "soundtrack": "roar", "ticks": ticks, "positions": positions})
    return lambda _number: send(who, "POST", f"/shows/pose-{ticks}/releases", {"layers": []})


# The library can stop a large request for lack of memory before there's anything to save.
ANY_REFUSAL = (500, 503, 507)


def fill(add, most=None, refusals=ANY_REFUSAL):
    """Calls `add` with 0, 1, 2 and so on until it's refused for lack of memory, or `most` are accepted. Returns how many were."""
    for number in range(most or 100_000):
        status, reply = add(number)
        if status >= 300:
            assert status in refusals, f"number {number} got {status} {reply}"
            return number

    assert most, "memory never filled"
    return most


def make_due(release):
    revision = call("sue", "GET", CALENDAR)["revision"]
    always = {"name": "always", "begins": "2000-01-01T00:00:00Z", "ends": "2091-01-01T00:00:00Z", "releases": [release]}
    call("sue", "PUT", f"{CALENDAR}?revision={revision}", {"seasons": [always]})


def set_up_parrot_and_dragon():
    """Has README.md's parrot playing with no holds, and "parked" due. The dragon is there to fill memory."""
    server.sign_in_admin()
    for name, job in [("ann", "animator"), ("tess", "technician"), ("sue", "supervisor"), ("otto", "operator")]:
        login = {"name": name, "password": f"{name} password"}
        call("root", "POST", "/people", login | {"jobs": [job]})
        server.sign_in(login)

    call("tess", "POST", "/figures", {"name": "parrot", "joints": [
        {"name": "wing", "min": 0, "max": 90, "max_speed": 10, "park": 0},
        {"name": "neck", "min": -40, "max": 40, "max_speed": 5, "park": 0}]})
    call("ann", "PUT", "/gestures/wave", {"offsets": {"wing": keys((0, 0), (2, 16), (4, 0))}})
    call("ann", "PUT", "/shows/greeting", {
        "figure": "parrot", "soundtrack": "hello", "ticks": 12,
        "positions": {"neck": keys((0, 10), (4, 30), (9, 10))},
        "layers": {"everyday": [{"gesture": "wave", "start": {"pinned": 1}}]}})
    full = call("sue", "POST", "/shows/greeting/releases", {"layers": ["everyday"]})["id"]
    make_due("parked")
    step("sue", "switch", to=full)
    step("otto", "switched")
    step("sue", "resume", hold="supervisor")

    joints = [{"name": name, "min": 0, "max": 10**6, "max_speed": 1000, "park": 0} for name in JOINTS]
    call("tess", "POST", "/figures", {"name": "dragon", "joints": joints})
    return full


def park_by_hand():
    assert step("sue", "switch", to="parked")["switch"]["crossing"] == {"leave_at": 0, "bridge_ticks": 1, "enter_at": 0}
    assert step("otto", "switched")["status"] == "parked"


def park_by_calendar():
    assert step("otto", "follow", key="k")["switch"]["crossing"] == {"leave_at": 11, "bridge_ticks": 1, "enter_at": 0}
    assert step("otto", "switched")["status"] == "parked"


def report_parked():
    assert step("tess", "parked")["held_by"] == ["tess"]
