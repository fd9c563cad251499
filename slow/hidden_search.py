#!/usr/bin/env python3
"""A long search takes at most twice as long in a hidden tab, and can be stopped when she's back."""
import json
import pathlib
import random
import subprocess
import sys
import tempfile
import time

PROJECT = pathlib.Path(__file__).resolve().parent.parent
sys.dont_write_bytecode = True
sys.path.insert(0, str(PROJECT / "test"))
import chromium


def made_up_plan(line_count):
    rng = random.Random(line_count)
    hubs = [f"Hub {number}" for number in range(line_count // 2)]
    lines = []
    for number in range(line_count):
        places = [f"From {number}", *rng.sample(hubs, 3), f"To {number}"]
        lines.append({
            "id": number, "name": f"L{number}", "kind": "bus", "color": number % 10,
            "headway": rng.choice([10, 15, 20, 30, 60]), "turnaround": 5,
            "stops": [{"place": place, "platform": "", "aboard": 20} for place in places],
            "legs": [{"out": rng.randint(3, 20), "back": rng.randint(3, 20)} for _ in places[1:]],
            "today": {"out": {"start": 0}, "back": {"start": 5}},
        })

    calls = [
        (stop["place"], {"line": line["id"], "direction": direction})
        for line in lines for stop in line["stops"][1:-1] for direction in ["out", "back"]
    ]
    changes = [
        {"hub": hub, "from": off, "to": on, "riders": rng.randint(1, 99)}
        for hub, off in calls for place, on in calls if place == hub and on["line"] != off["line"]
    ]
    transfers = [{"id": at, **it} for at, it in enumerate(rng.sample(changes, 5 * line_count))]
    return {"network": {"lines": lines, "transfers": transfers, "fleet": 9999}}


def begin_search(page, plan):
    page.open_plan(json.dumps(plan))
    page.press_search()
    page.wait_for_button("Stop searching")
    return time.monotonic()


def check(site, line_count):
    plan = made_up_plan(line_count)
    with chromium.open_page(site) as page:
        began = begin_search(page, plan)
        page.wait_for_button("Search again", seconds=1800)
        in_view = time.monotonic() - began

    with chromium.open_page(site) as page:
        began = begin_search(page, plan)
        page.hide()
        page.wait_for_button("Search again", seconds=2 * in_view)
        hidden = time.monotonic() - began

        page.press_search()
        time.sleep(hidden / 3)
        page.wait_for_button("Stop searching")
        began = time.monotonic()
        page.show()
        page.press_search()
        page.wait_for_button("Search again")
        stop = time.monotonic() - began

    print(f"{line_count} lines: {in_view:.0f} s in view, {hidden:.0f} s hidden, {stop:.1f} s to stop")
    assert stop < 3


with tempfile.TemporaryDirectory() as folder:
    subprocess.run(["stet", "build", "-o", f"{folder}/site"], cwd=PROJECT, check=True)
    for line_count in map(int, sys.argv[1:] or [30, 100]):
        check(f"{folder}/site", line_count)
