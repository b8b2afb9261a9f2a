#!/usr/bin/env python3
"""Runs the built program against the demo's carrier, in real time and on large input."""
import collections
import json
import os
import pathlib
import subprocess
import sys

demo = pathlib.Path(__file__).resolve().parent.parent / "demo"


def run(pool, log, lines):
    """Returns the calls that the carrier got, and how many of each event the log has."""
    options = ["--alphabet", demo / "alphabet.json", "--pool", pool, "--log", log]
    command = [sys.executable, demo / "carrier.py", os.environ["PROGRAM"], "run", *options]
    text = "".join(json.dumps(line) + "\n" for line in lines)
    done = subprocess.run(command, input=text.encode(), stdout=subprocess.PIPE, check=True)
    with open(f"{log}/outcomes.jsonl", "rb") as entries:
        events = collections.Counter(json.loads(entry)["event"] for entry in entries)
    return [json.loads(line) for line in done.stdout.splitlines()], events


def write_pool(count, segments):
    numbers = [{"number": str(i), "segments": segments, "per_seconds": 1} for i in range(count)]
    pathlib.Path("pool.json").write_text(json.dumps({"numbers": numbers}))
    return "pool.json"


def phone(person):
    return f"+1555{person:07}"


def message(id, person, text):
    expires = "2100-01-01T00:00:00Z"
    return {"type": "message", "id": str(id), "to": phone(person), "text": text, "expires": expires}


def the_demo():
    lines = map(json.loads, (demo / "input.jsonl").read_bytes().splitlines())
    calls, _ = run(demo / "pool.json", "demo", lines)
    assert sorted(call["id"] for call in calls) == ["code", "reminder", "reminder"], calls
    assert os.stat("demo/outcomes.jsonl").st_mode & 0o777 == 0o600


def real_pace():
    lines = [message(i, i % 100, "x" * 161) for i in range(200)]
    calls, events = run(write_pool(20, 5), "pace", lines)
    assert len({(call["id"], call["part"]) for call in calls}) == len(calls) == 400
    assert len({(call["to"], call["from"]) for call in calls}) == 100
    assert events["sent"] == 200, events
    for number in range(20):
        times = sorted(call["second"] for call in calls if call["from"] == str(number))
        assert len(times) == 20, times
        assert all(later - earlier >= 1 for earlier, later in zip(times, times[5:])), times


def large_queue():
    count = 100_000
    lines = [message(i, i, "Your appointment is tomorrow at 9:30.") for i in range(count)]
    lines += [{"type": "service", "number": str(i), "in_service": False} for i in range(10)]
    lines += [{"type": "reply", "from": phone(i), "text": "STOP"} for i in range(count)]
    calls, events = run(write_pool(20, 1), "large", lines)
    assert events["queued"] == events["sent"] + events["unsent"] == count, events
    assert events["sent"] == len(calls), events

    calls, events = run("pool.json", "large", [message("new", count - 1, "Hello again")])
    assert not calls and events["refused"] == 1, events


def service_changes():
    """A service line costs little, however much is queued on the other numbers."""
    count, spares = 50_000, [str(i) for i in range(1, 200)]

    def service(in_service):
        return [{"type": "service", "number": spare, "in_service": in_service} for spare in spares]

    def cpu_seconds(log, changes):
        lines = service(False) + [message(i, 0, "Hi") for i in range(count)] + changes
        lines.append({"type": "reply", "from": phone(0), "text": "STOP"})
        before = os.times().children_user
        run(write_pool(200, 1), log, lines)
        return os.times().children_user - before

    steady = cpu_seconds("steady", [])
    changing = cpu_seconds("changing", (service(True) + service(False)) * 3)
    assert changing < 3 * steady + 1, (steady, changing)


the_demo()
real_pace()
large_queue()
service_changes()
