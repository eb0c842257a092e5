#!/usr/bin/env python3
"""A cloth that an older release stored has no step recorded, and can have. It can take a new table too.

The last release without a record of steps wrote stored/before_steps.journal, as Ann started a cloth of
README.md's flower. A scene can't log in to it, since it has a real password hash."""
import os
import shutil
from pathlib import Path

from client import call, sign_in, start

os.mkdir("data", 0o700)
shutil.copy(Path(__file__).parent / "stored/before_steps.journal", "data/state.1")
server = start(DATA="data")
try:
    ann = sign_in("/login")
    workshop = f"/workshops/{call('GET', '/workshops')['items'][0]['id']}"
    cloths = f"{workshop}/cloths"
    [listed] = call("GET", cloths)["items"]
    cloth = f"{cloths}/{listed['id']}"
    before = call("GET", cloth)
    assert listed["steps_done"] == before["steps_done"] == 0 and "finished_at" not in before
    assert call("POST", f"{cloth}/steps/1/done") == before | {"steps_done": 1}

    server.kill()
    server.wait()
    server = start(DATA="data")
    recorders = [step.get("done", {}).get("by") for step in call("GET", f"{cloth}/steps")["steps"]]
    assert recorders == [ann, None, None, None, None]
    assert call("GET", f"{cloth}/check")["verdict"] == "right"

    call("POST", f"{cloth}/finish", {"abandon": True})
    call("PUT", f"{workshop}/dyes", "white + yellow = yellow")
    assert call("POST", f"{cloth}/dyes")["version"] != before["version"]
    assert call("GET", f"{cloth}/check")["verdict"] == "unknown"
finally:
    server.kill()
