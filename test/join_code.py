#!/usr/bin/env python3
"""An empty JOIN_CODE mustn't leave sign-up open. A scene can't try that, since it takes one for unset."""
import os
import subprocess

ended = subprocess.run(
    [os.environ["PROGRAM"]],
    env=os.environ | {"JOIN_CODE": "", "DATA": "data"},
    capture_output=True,
    text=True,
    timeout=30,
)
assert ended.returncode == 2, ended
assert "JOIN_CODE: has to be at least 16 bytes" in ended.stderr, ended
assert not os.path.exists("data"), "the data was opened first"
