#!/usr/bin/env python3
"""A cloth that an older release stored has no step recorded, and can have. It can take a new table too.

The last release without a record of steps wrote stored/before_steps.journal, as Ann started a cloth of
README.md's flower. A scene can't log in to it, since it has a real password hash."""
import json
import os
import shutil
import subprocess
import urllib.request
from pathlib import Path

opener = urllib.request.build_opener(urllib.request.ProxyHandler({}))


def start():
    server = subprocess.Popen([os.environ["PROGRAM"]], env=os.environ | {"DATA": "data"}, stdout=subprocess.PIPE)
    assert server.stdout.readline(), "the server didn't start"
    return server


def call(method, path, body=None):
    request = urllib.request.Request(os.environ["URL"] + path, method=method)
    if isinstance(body, str):
        request.data = body.encode()
        request.add_header("content-type", "text/plain")
    elif body is not None:
        request.data = json.dumps(body).encode()
        request.add_header("content-type", "application/json")
    with opener.open(request, timeout=60) as reply:
        return json.load(reply)


os.mkdir("data", 0o700)
shutil.copy(Path(__file__).parent / "stored/before_steps.journal", "data/state.1")
server = start()
try:
    ann = call("POST", "/login", {"name": "ann", "password": "ann password"})
    opener.addheaders = [("authorization", f"Bearer {ann['token']}")]
    workshop = f"/workshops/{call('GET', '/workshops')['items'][0]['id']}"
    cloths = f"{workshop}/cloths"
    [listed] = call("GET", cloths)["items"]
    cloth = f"{cloths}/{listed['id']}"
    before = call("GET", cloth)
    assert listed["steps_done"] == before["steps_done"] == 0 and "finished_at" not in before
    assert call("POST", f"{cloth}/steps/1/done") == before | {"steps_done": 1}

    server.kill()
    server.wait()
    server = start()
    recorders = [step.get("done", {}).get("by") for step in call("GET", f"{cloth}/steps")["steps"]]
    assert recorders == [ann["id"], None, None, None, None]
    assert call("GET", f"{cloth}/check")["verdict"] == "right"

    call("POST", f"{cloth}/finish", {"abandon": True})
    call("PUT", f"{workshop}/dyes", "white + yellow = yellow")
    assert call("POST", f"{cloth}/dyes")["version"] != before["version"]
    assert call("GET", f"{cloth}/check")["verdict"] == "unknown"
finally:
    server.kill()
