#!/usr/bin/env python3
"""Runs the built server on real sockets and files, with its mail going to its log."""
import http.client
import json
import os
import queue
import re
import subprocess
import threading
from concurrent.futures import ThreadPoolExecutor

EMAIL = "ann@example.com"
DAY = 86_400
LARGEST = {
    "name": "🏒" * 100,
    "periods": 100,
    "period_seconds": DAY,
    "direction": "down",
    "break_seconds": [DAY] * 99,
    "overtime": {"seconds": DAY, "break_seconds": DAY, "sudden_death": True},
}
CREATORS = [f"volunteer-{i}@example.com" for i in range(999)] + [EMAIL.upper()]
ENV = {
    **os.environ,
    "SMTP": "log",
    "MAIL_FROM": "club@example.com",
    "VENUE_CREATORS": ", ".join(CREATORS),
}
codes = queue.Queue()


def collect_codes(log):
    for line in log:
        if found := re.search(r"Code: ([\w-]+)", line):
            codes.put(found[1])


def start():
    server = subprocess.Popen(
        [os.environ["PROGRAM"]], env=ENV, text=True, stdout=subprocess.PIPE, stderr=subprocess.PIPE
    )
    assert server.stdout.readline(), server.stderr.read()
    threading.Thread(target=collect_codes, args=[server.stderr], daemon=True).start()
    return server


def send(token, method, path, body=None):
    connection = http.client.HTTPConnection("127.0.0.1", int(os.environ["PORT"]), timeout=60)
    headers = {"content-type": "application/json"}
    if token:
        headers["authorization"] = f"Bearer {token}"
    connection.request(method, path, None if body is None else json.dumps(body), headers)
    return connection.getresponse()


def call(token, method, path, body=None, status=200):
    with send(token, method, path, body) as response:
        text = response.read()
        assert response.status == status, (method, path, response.status, text)
        return json.loads(text) if text else None


def join_and_recover_password():
    call(None, "POST", "/join-code", {"name": EMAIL}, 202)
    form = {"name": EMAIL, "password": "a forgotten password", "code": codes.get(timeout=30)}
    call(None, "POST", "/join", form, 201)
    call(None, "POST", "/forgot", {"name": EMAIL}, 202)
    password, pasted = "a new long password", codes.get(timeout=30) + " " * 60_000
    call(None, "POST", "/reset", {"code": pasted, "password": password}, 204)
    return call(None, "POST", "/login", {"name": EMAIL, "password": password})["token"]


def count_items(token, path):
    count, cursor = 0, ""
    while cursor is not None:
        page = call(token, "GET", f"{path}?limit=200&from={cursor}")
        count, cursor = count + len(page["items"]), page["next"]
    return count


def wait_for_change(stream):
    assert any(b"changed" in line for line in stream), "the stream ended"


def fill(token, path, body, limit):
    """Posts until the venue is full, and returns what was made."""
    with ThreadPoolExecutor(8) as pool:
        made = list(pool.map(lambda _: call(token, "POST", path, body, 201), range(limit)))
    call(token, "POST", path, body, 409)
    return made


def play_games(token, venue, preset_id, count):
    """Plays all but the last to an end, and returns that one's path."""
    game = None
    for _ in range(count):
        if game:
            call(token, "POST", f"{game}/call-off")
        made = call(token, "POST", f"{venue}/games", {"preset_id": preset_id}, 201)
        game = f"{venue}/games/{made['id']}"
    return game


def play_longest_game(token, venue, preset_id):
    """Plays every period, and corrects the highest score to one that leaves no overtime."""
    game = play_games(token, venue, preset_id, 1)
    for period in range(1, LARGEST["periods"] + 1):
        call(token, "POST", f"{game}/begin-period")
        call(token, "PUT", f"{game}/clock", {"period": period, "clock_ms": 0})

    highest = {"home": 1_000_000, "away": 1_000_000}
    correction = {**highest, "away": 999_999, "from": highest}
    assert call(token, "PUT", f"{game}/score", correction, 409)["error"] == "score_changed"
    assert call(token, "PUT", f"{game}/score", highest)["deciding_preset"] is None
    assert call(token, "PUT", f"{game}/score", correction)["deciding_preset"]["rules"] == LARGEST


# A list of creators that's empty, or isn't even text, stops it from starting.
for bad in [b"", b"ann\xff@example.com"]:
    refusal = subprocess.run(
        [os.environ["PROGRAM"]], env={**ENV, "VENUE_CREATORS": bad}, capture_output=True, timeout=30
    )
    assert refusal.returncode == 2 and b"VENUE_CREATORS" in refusal.stderr, refusal

server = start()
try:
    ann = join_and_recover_password()
    venue = "/venues/" + call(ann, "POST", "/venues", {"name": "Rink"}, 201)["id"]
    keys = [display["key"] for display in fill(ann, f"{venue}/displays", {"name": "Wall"}, 100)]
    preset_id, *other_ids = [made["id"] for made in fill(ann, f"{venue}/presets", LARGEST, 1_000)]
    play_longest_game(ann, venue, preset_id)
    game = play_games(ann, venue, preset_id, 9_999)
    call(ann, "POST", f"{game}/begin-period")

    displays = call(ann, "GET", f"{venue}/displays")["items"]
    assert [display["registered_by_name"] for display in displays] == [EMAIL] * 100

    one_period = {**LARGEST, "periods": 1, "break_seconds": []}
    refusal = call(ann, "PUT", f"{venue}/presets/{preset_id}", one_period, 409)
    assert refusal["error"] == "cuts_game_short"

    # Every display hears of a mid-game edit, which waits for the break.
    streams = [send(key, "GET", "/board/events") for key in keys]
    for stream in streams:
        wait_for_change(stream)
    call(ann, "PUT", f"{venue}/presets/{preset_id}", {**LARGEST, "period_seconds": 60})
    for stream in streams:
        wait_for_change(stream)

    # The game's list of clock corrections is filled.
    for taken in range(1_000):
        call(ann, "PUT", f"{game}/clock", {"period": 1, "clock_ms": DAY * 1000 - taken})
    refusal = call(ann, "PUT", f"{game}/clock", {"period": 1, "clock_ms": 1}, 409)
    assert refusal["error"] == "too_many_corrections"

    # It's switched to every other preset, and back to the one that was edited.
    for chosen in other_ids + [preset_id]:
        shown = call(ann, "PUT", f"{game}/preset", {"preset_id": chosen})
        assert shown["preset"]["id"] == preset_id and shown["pending_preset"]["id"] == chosen

    # It's all really on the disk.
    server.kill()
    server.wait()
    server = start()
    shown = call(keys[0], "GET", "/board")["game"]
    assert shown["status"] == "running" and shown["preset"]["rules"] == LARGEST
    assert shown["pending_preset"]["rules"]["period_seconds"] == 60
    assert count_items(keys[0], f"{venue}/presets") == 1_000
    assert count_items(keys[0], f"{venue}/games") == 10_000
    assert count_items(ann, f"{game}/clock-corrections") == 1_000

    call(ann, "POST", f"{game}/call-off")
    refusal = call(ann, "POST", f"{venue}/games", {"preset_id": preset_id}, 409)
    assert "too_many_games" in json.dumps(refusal)
    call(ann, "DELETE", game, status=204)
    call(ann, "GET", f"{game}/clock-corrections", status=404)

    server.terminate()
    assert server.wait(timeout=30) == 0
finally:
    server.kill()
