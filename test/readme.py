#!/usr/bin/env python3
"""Runs README.md's example against the built server, and checks the replies that it shows."""
import os
import re
import shutil
import subprocess
import sys
from pathlib import Path

from support import server


def example():
    """Returns a script that prints each reply, and after it any that's shown, with the ids filled in."""
    readme = (Path(__file__).parent.parent / "README.md").read_text(encoding="utf-8")
    script = "".join(re.findall(r"```sh\n(.*?)```", readme, re.DOTALL)).replace("127.0.0.1:8080", os.environ["URL"])
    script = re.sub(r"\n#>  ", "", script)
    return re.sub(r"^#> .*", lambda shown: f"cat <<END\n{shown[0]}\nEND", script, flags=re.MULTILINE)


def check(lines):
    assert any(line.startswith("#> ") for line in lines), "the example shows no replies"
    for reply, following in zip(lines, lines[1:] + [""]):
        if following.startswith("#> "):
            pattern = ".*".join(re.escape(part) for part in following[3:].split("…"))
            assert re.fullmatch(pattern, reply), f"README.md shows {following[3:]}, but the reply is {reply}"
        elif not reply.startswith("#> "):
            assert reply.startswith("{") and not reply.startswith('{"error"'), f"a command got {reply!r}"


if not shutil.which("curl"):
    Path(os.environ["SKIP_FILE"]).write_text("the example needs curl")
    sys.exit()

server.start()
try:
    check(subprocess.check_output(["bash", "-e", "-c", example()], encoding="utf-8").splitlines())
finally:
    server.kill()
