#!/usr/bin/env python3
"""Previews a dye table in the built server, for the workshop whose designs take longest to go through."""
import itertools
import string

from client import add_design, call, found_workshop, start

MAX_FILE = 128 << 10
SYMBOLS = string.ascii_lowercase + string.digits + "!$%&()*,-./:;<>?@[]^_{|}~"
NAMES = ["".join(name) for size in (1, 2, 3) for name in itertools.product(SYMBOLS, repeat=size)]

# Each of the first 14 dyes doubles the colors, so a design with those baths could meet every line.
lines = (f"{NAMES[n]}+{NAMES[bath]}={NAMES[n + 2**bath]}\n" for bath in range(14) for n in range(2**bath))
dyes = "".join(lines)[: MAX_FILE - 20].rpartition("\n")[0]
baths = "cloth a\n" + "".join(f"dye {name}\n" for name in NAMES[:100]) + "#\n" * (MAX_FILE // 2)

server = start()
try:
    workshop = found_workshop()
    call("PUT", f"{workshop}/dyes", dyes)
    designs = [add_design(workshop, {"baths.txt": f"#{n}\n{baths}"[:MAX_FILE]}) for n in range(1000)]

    preview = f"{designs[0]}/preview/dyes.txt"
    assert call("POST", preview, f"{dyes}\nunmet+a=b")["other_designs"] == []
    listed = call("POST", preview, f"{dyes}\na+{NAMES[99]}=b")["other_designs"]
    assert [f"{workshop}/designs/{other['id']}" for other in listed] == sorted(designs[1:])
finally:
    server.kill()
