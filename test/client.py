"""Starts the built server and calls it, for the scripts in this folder."""
import json
import os
import subprocess
import time
import urllib.request

opener = urllib.request.build_opener(urllib.request.ProxyHandler({}))


def start(**settings):
    """Returns the server's process once it's listening. `settings` are more environment variables."""
    server = subprocess.Popen([os.environ["PROGRAM"]], env=os.environ | settings, stdout=subprocess.PIPE)
    assert server.stdout.readline(), "the server didn't start"
    return server


def call(method, path, body=None):
    """Sends text as it is, and anything else as JSON. Returns JSON, or else bytes."""
    request = urllib.request.Request(os.environ["URL"] + path, method=method)
    if body is not None:
        is_text = isinstance(body, str)
        request.data = (body if is_text else json.dumps(body)).encode()
        request.add_header("content-type", "text/plain" if is_text else "application/json")

    began = time.monotonic()
    with opener.open(request, timeout=60) as reply:
        data = reply.read()
        if time.monotonic() - began > 0.1:
            print(f"{time.monotonic() - began:.2f} s, {len(data)} bytes: {method} {path}")
        return json.loads(data) if "json" in reply.headers.get("content-type", "") else data


def sign_in(route):
    """Makes all later calls as Ann, by way of /join or /login. Returns her account's id."""
    ann = call("POST", route, {"name": "ann", "password": "ann password"})
    opener.addheaders = [("authorization", f"Bearer {ann['token']}")]
    return ann["id"]


def found_workshop():
    """Signs Ann up, and returns the path of her new workshop."""
    sign_in("/join")
    return "/workshops/" + call("POST", "/workshops", {"name": "Solo"})["id"]


def add_design(workshop, files):
    """Makes a design with these files and the longest name, and returns its path."""
    design = f"{workshop}/designs/" + call("POST", f"{workshop}/designs", {"name": "x" * 200})["id"]
    for name, text in files.items():
        call("PUT", f"{design}/files/{name}", text)
    return design
