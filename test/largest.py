#!/usr/bin/env python3
"""Runs the largest designs through the built server, kills it, and opens its ZIPs with Python's reader."""
import hashlib
import io
import os
import time
import zipfile
from concurrent.futures import ThreadPoolExecutor

from client import add_design, call, found_workshop, start

SIDE = 300
CLOTH_CELLS = SIDE * SIDE - 1  # One cell is the alignment mark.


def color(number):
    return f"{number:060}"


def grid(symbol_at):
    rows = ("".join(symbol_at(row, column) for column in range(SIDE)) for row in range(SIDE))
    return "1" + "\r\n".join(rows)[1:]


def checkerboard(letters):
    legend = f"a = {color(1000)}\nb = {color(1001)}\nc = {color(1002)}\n"
    return legend + grid(lambda row, column: letters[(row + column) % 2])


def start_cloth(workshop, design):
    wanted = {"name": "sarong", "design": design.split("/")[-1], "accept_flaws": True}
    return f"{workshop}/cloths/" + call("POST", f"{workshop}/cloths", wanted)["id"]


def unzip(path):
    archive = zipfile.ZipFile(io.BytesIO(call("GET", path)))
    return {name: archive.read(name).decode() for name in archive.namelist()}


def try_most_baths(workshop):
    """Each cell takes 100 baths, of which the last is unknown, and is an area of its own."""
    baths = f"cloth {color(0)}\n" + f"dye {color(0)}\n" * 99 + f"dye {color(1)}\n"
    design = add_design(workshop, {"chart.txt": checkerboard("ab"), "baths.txt": baths})
    checked = call("GET", f"{design}/check")
    assert checked["area_count"] == checked["cells"]["unknown"] == CLOTH_CELLS
    assert checked["missing_combinations"] == [{"cloth": color(99), "dye": color(1)}]

    # Each bath's color is new, so the letters have run out long before the last.
    sheet = call("GET", f"{design}/steps/99")
    assert sheet["cells"] == CLOTH_CELLS and sheet["legend"] == [{"letter": "*", "color": color(99)}]
    assert "".join(call("GET", f"{design}/steps/100")["colors"]) == "1" + "?" * CLOTH_CELLS
    history = call("GET", f"{design}/cells/{SIDE}/{SIDE}")["steps"]
    assert [step.get("color") for step in history] == [color(n) for n in range(1, 100)] + [None]

    previewed = call("POST", f"{design}/preview/dyes.txt", f"{color(0)} + {color(0)} = {color(0)}")
    assert previewed["changes"]["area_count"] == CLOTH_CELLS and previewed["other_designs"] == []

    def preview_and_start(_):
        previewed = call("POST", f"{design}/preview/chart.txt", checkerboard("ca"))
        assert previewed["changes"]["area_count"] == CLOTH_CELLS
        return start_cloth(workshop, design)

    with ThreadPoolExecutor(4) as people:
        assert len(set(people.map(preview_and_start, range(4)))) == 4


def try_around_the_cpu_limit(workshop):
    """A request may cross the server's usual 250 ms of CPU time as its reply is being written.
    Baths are added and dropped to keep each route near that time, however fast this machine is."""
    design = add_design(workshop, {"chart.txt": checkerboard("ab")})
    for request in (
        lambda: call("GET", f"{design}/check"),
        lambda: call("GET", f"{design}/steps/{count}"),
        lambda: call("POST", f"{design}/preview/spare.txt", "1#"),
        lambda: start_cloth(workshop, design),
    ):
        count = 20
        for _ in range(int(os.environ.get("ROUNDS", 30))):
            baths = f"cloth {color(0)}\n" + f"dye {color(0)}\n" * count
            call("PUT", f"{design}/files/baths.txt", baths)
            began = time.monotonic()
            request()
            count = min(count + 3, 100) if time.monotonic() - began < 0.28 else max(count - 3, 1)


def start_cloth_of_most_layers(workshop):
    """Returns the path of a cloth whose design has been deleted, and that design's files."""
    files = {
        f"{n:060}.txt": grid(lambda row, column: "#" if row == n or column % 2 else ".")
        for n in range(100)
    }
    files["baths.txt"] = f"cloth {color(0)}\n" + "".join(f"wax {name}\n" for name in files)
    files["baths.txt"] += "#\n" * (((128 << 10) - len(files["baths.txt"])) // 2)
    files["chart.txt"] = checkerboard("ab")
    design = add_design(workshop, files)
    assert call("POST", f"{design}/preview/{0:060}.txt", "1#")["changes"]["changed_cells"] == 0
    assert unzip(f"{design}/originals").keys() == files.keys() | {"dyes.txt"}

    cloth = start_cloth(workshop, design)
    call("DELETE", design)
    return cloth, files


def take_through_steps(cloth):
    """Each change to the record reads the bath order, which has as many lines as a file can."""
    for step in range(1, 101):
        assert call("POST", f"{cloth}/steps/{step}/done")["steps_done"] == step
    assert all("done" in step for step in call("GET", f"{cloth}/steps")["steps"])
    sheet = call("GET", f"{cloth}/steps/100")
    assert sheet["cells"] == SIDE // 2 and sheet["work"][99] == "#-" * (SIDE // 2)
    history = call("GET", f"{cloth}/cells/100/1")["steps"]
    assert [step["waxed"] for step in history] == [False] * 99 + [True]
    assert call("DELETE", f"{cloth}/steps/100/done")["steps_done"] == 99


def bring_up_to_date(workshop, cloth, files, dyes):
    before = call("GET", cloth)
    table = call("PUT", f"{workshop}/dyes", dyes)["version"]
    after = call("POST", f"{cloth}/dyes?if_version={table}")
    assert after["version"] != before["version"] and after["steps_done"] == before["steps_done"]
    assert unzip(f"{cloth}/originals") == files | {"dyes.txt": dyes}
    assert call("GET", f"{cloth}/check")["version"] == after["version"]


if __name__ == "__main__":
    server = start()
    try:
        workshop = found_workshop()
        dyes = "".join(f"{color(n)} + {color(0)} = {color(n + 1)}\n" for n in range(700))
        dyes = dyes.ljust(128 << 10, "#")
        saved = call("PUT", f"{workshop}/dyes", dyes)
        assert saved["version"] == hashlib.sha256(dyes.encode()).hexdigest()

        try_most_baths(workshop)
        try_around_the_cpu_limit(workshop)
        cloth, files = start_cloth_of_most_layers(workshop)
        call("PUT", f"{workshop}/dyes", "a + b = c")

        server.kill()
        server.wait()
        server = start()
        assert unzip(f"{cloth}/originals") == files | {"dyes.txt": dyes}
        assert call("GET", f"{cloth}/check")["cells"]["wrong"] == CLOTH_CELLS
        take_through_steps(cloth)
        call("POST", f"{cloth}/finish", {"abandon": True})
        bring_up_to_date(workshop, cloth, files, dyes.replace(color(700), color(701)))
        call("DELETE", cloth)

        server.terminate()
        assert server.wait(10) == 0, "the server didn't stop cleanly"
    finally:
        server.kill()
