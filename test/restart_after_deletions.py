#!/usr/bin/env python3
"""Replaces most of a full server's small gestures with large ones, and starts it again with no more memory."""
import json
import os
import random

from support.memory import JOINTS, drafter, fill, keys, park_by_hand, publisher, report_parked, run, zigzags
from support.server import call, restart, send


def journal():
    """The store takes turns with two files."""
    return max(["data/state.0", "data/state.1"], key=os.path.getsize)


def edit_until_rewritten():
    """Edits one gesture until the store has rewritten its journal, which it does in the order of the names."""
    edited = json.dumps({"offsets": {name: keys(*((tick, 10**6) for tick in range(300))) for name in JOINTS[:6]}}).encode()
    before, revision = journal(), 0
    for _ in range(10_000):
        revision = call("ann", "PUT", f"/gestures/edited?revision={revision}", edited)["revision"]
        if journal() != before:
            return

    assert False, "the journal wasn't rewritten"


def replace_and_restart(_full):
    small_release = publisher("sue", 100)
    small = json.dumps({"offsets": zigzags(16, 10)}).encode()
    paths = [f"/gestures/small-{n}" for n in range(100_000)]
    random.Random(1).shuffle(paths)
    saved = fill(lambda number: send("ann", "PUT", paths[number], small))
    first = call("ann", "GET", paths[0])["revision"]

    def delete(numbers):
        for number in numbers:
            call("ann", "DELETE", f"{paths[number]}?revision={first + number}")

    delete(range(saved * 9 // 10, saved))
    edit_until_rewritten()

    # The oldest are together in memory, so deleting them makes room for large gestures. In the
    # journal they're scattered among the rest, so replaying it leaves only small gaps.
    delete(range(saved * 72 // 100))
    assert fill(drafter("ann", "gestures", {"offsets": zigzags(16, 1_000)})) > 100
    fill(small_release)
    restart()
    park_by_hand()
    report_parked()


run([replace_and_restart], memory="100M")
