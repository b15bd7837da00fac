"""Starts the built worker and talks to it, for the scripts in this folder."""
import json
import os
import signal
import subprocess
import time

PROGRAM = os.environ["PROGRAM"]
signal.alarm(120)  # A worker that hangs fails the test. It then stops at the end of its input.
signal.signal(signal.SIGHUP, signal.SIG_DFL)  # This script may itself be under nohup.


def on_a_grid(a, b):
    """The travel time if the places are a grid, 20 wide and 15 seconds apart."""
    return 15 * (abs(a % 20 - b % 20) + abs(a // 20 - b // 20))


def start(place_count, van_count, stdin=subprocess.PIPE, travel=on_a_grid, runner=(), **policy):
    places = range(place_count)
    campus = {
        "places": [f"p{i}" for i in places],
        "travel_seconds": [[travel(a, b) for b in places] for a in places],
        "vans": [
            {"name": f"v{i}", "seats": 8, "wheelchairs": 1, "start": f"p{i * 7 % place_count}"}
            for i in range(van_count)
        ],
        "policy": policy,
    }
    with open("campus.json", "w") as file:
        json.dump(campus, file)
    pipe = subprocess.PIPE
    command = [*runner, PROGRAM, "campus.json"]
    return subprocess.Popen(command, stdin=stdin, stdout=pipe, stderr=pipe)


def send(worker, kind, **fields):
    worker.stdin.write(json.dumps({"type": kind, **fields}).encode() + b"\n")
    worker.stdin.flush()


def ask(worker, ride, origin, destination):
    send(worker, "request", ride=ride, to=f"p{destination}", seats=1, **{"from": f"p{origin}"})


def hear(worker, kind):
    for line in worker.stdout:
        message = json.loads(line)
        assert message["type"] != "error", message
        if message["type"] == kind:
            return message
    raise AssertionError(f"the output ended before any {kind}")


def accept_a_ride(worker):
    ask(worker, "ann", 1, 2)
    hear(worker, "offer")
    send(worker, "accept", ride="ann", offer=1)
    hear(worker, "stops")


def outcomes_until_the_end(worker):
    return [each.get("outcome", each["type"]) for each in map(json.loads, worker.stdout)]


def send_slowly(worker, count, kind, fields):
    """Sends these one at a time, so that their answers fill the pipe with many small writes."""
    for i in range(count):
        send(worker, kind, van="v0", **fields(i))
        time.sleep(0.002)
