#!/usr/bin/env python3
"""Has the admin, whom the store lets into its reserve, fill the built server's memory, and then works a stage."""
from concurrent.futures import ThreadPoolExecutor

from support.memory import STAGE, fill, park_by_calendar, park_by_hand, publisher, report_parked, run, step
from support.server import call, restart, send


def fill_with_releases():
    accepted = fill(publisher("root", 2_000), refusals=[507])
    assert accepted >= 300, f"only {accepted} were accepted"


def switch_to_parked(_full):
    fill_with_releases()
    park_by_hand()


def follow_to_parked(_full):
    fill_with_releases()
    park_by_calendar()


def hold_through_a_restart(_full):
    fill_with_releases()
    report_parked()
    restart()
    version = call("sue", "GET", STAGE)["version"]
    status, refusal = send("sue", "POST", f"{STAGE}/switch", {"version": version, "to": "parked"})
    assert (status, refusal["error"]) == (409, "held")
    assert step("tess", "resume", hold="technician")["holds"] == []


def restrict_and_remove(_full):
    fill_with_releases()
    assert send("tess", "PATCH", "/figures/parrot/joints/neck", {"in_service": False})[0] == 200
    assert call("otto", "GET", STAGE)["status"] == "halted"
    assert send("root", "PUT", "/people/ann/jobs", {"jobs": []})[0] == 200
    assert send("root", "DELETE", "/people/ann")[0] == 204
    release = call("sue", "GET", "/figures/dragon/releases")["releases"][0]["id"]
    assert send("sue", "DELETE", f"/figures/dragon/releases/{release}")[0] == 204


def publish_all_at_once(_full):
    """Requests that each found room mustn't take more than there is between them."""
    publish = publisher("root", 2_000)
    fill(publish, most=370)
    with ThreadPoolExecutor(100) as pool:
        list(pool.map(lambda _: fill(publish), range(100)))
    fill(publish)
    park_by_hand()
    report_parked()


run([switch_to_parked, follow_to_parked, hold_through_a_restart, restrict_and_remove, publish_all_at_once])
