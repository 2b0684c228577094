"""Starts the built server and calls it. Every script goes through this."""
import json
import os
import subprocess
import time
import urllib.error
import urllib.request

ADMIN = {"name": "root", "password": "a long password"}
settings = {"ADMIN_NAME": ADMIN["name"], "ADMIN_PASSWORD": ADMIN["password"], "DATA": "data"}

# Whether to show the server's log, and to print how long each call took.
is_verbose = False

process = None
tokens = {}


def start():
    global process
    log = None if is_verbose else subprocess.DEVNULL
    process = subprocess.Popen([os.environ["PROGRAM"]], env=os.environ | settings, stdout=subprocess.PIPE, stderr=log)
    assert process.stdout.readline(), "the server didn't start"


def kill():
    process.kill()
    process.wait()


def stop():
    process.terminate()
    assert process.wait(20) == 0, "the server didn't stop cleanly"


def restart(cleanly=False):
    if cleanly:
        stop()
    kill()
    start()


def send(who, method, path, body=None, key=None):
    """Returns the reply's status and JSON. A body that's bytes is sent as it is, and `key` is an idempotency key."""
    data = body if body is None or isinstance(body, bytes) else json.dumps(body, separators=(",", ":")).encode()
    headers = {"content-type": "application/json"}
    headers |= {"authorization": f"Bearer {tokens[who]}"} if who else {}
    headers |= {"idempotency-key": key} if key else {}
    began = time.monotonic()
    try:
        reply = urllib.request.urlopen(urllib.request.Request(os.environ["URL"] + path, data, headers, method=method))
    except urllib.error.HTTPError as refusal:
        reply = refusal
    with reply:
        text = reply.read()
    if is_verbose:
        print(f"{time.monotonic() - began:5.2f} s  {len(data or ''):>8} bytes in  {len(text):>8} out  {method} {path}")
    return reply.status, json.loads(text or "null")


def call(who, method, path, body=None, key=None):
    """Returns the JSON of a reply that has to be a success."""
    status, reply = send(who, method, path, body, key)
    assert status < 300, f"{method} {path} got {status} {reply}"
    return reply


def sign_in(login):
    tokens[login["name"]] = call(None, "POST", "/login", login)["token"]


def sign_in_admin():
    """Signs root in, and gives them all four jobs."""
    sign_in(ADMIN)
    call("root", "PUT", "/people/root/jobs", {"jobs": ["animator", "technician", "supervisor", "operator"]})
