#!/usr/bin/env python3
"""Runs the built worker with real pipes, signals and time."""
import json
import os
import pty
import random
import signal
import threading
import time
import tty
from collections import Counter
from datetime import datetime

from harness import accept_a_ride, ask, hear, outcomes_until_the_end, send, start

TIME = "%Y-%m-%dT%H:%M:%SZ"


def an_offer_expires_and_a_signal_waits_for_the_last_ride():
    worker = start(5, 1, hold_seconds=3)
    ask(worker, "ann", 1, 2)
    hear(worker, "offer")
    send(worker, "accept", ride="ann", offer=1)
    ask(worker, "bob", 2, 3)
    hear(worker, "offer")
    worker.send_signal(signal.SIGTERM)
    hear(worker, "closing")
    assert hear(worker, "ended") == {"type": "ended", "ride": "bob", "outcome": "expired"}
    send(worker, "picked_up", van="v0", ride="ann")
    send(worker, "dropped_off", van="v0", ride="ann")
    assert hear(worker, "ended") == {"type": "ended", "ride": "ann", "outcome": "arrived"}
    assert worker.wait() == 0


def a_hang_up_is_heard_before_the_input_that_follows_it():
    for attempt in range(100):
        worker = start(5, 1)
        accept_a_ride(worker)
        late_requests = attempt % 2
        worker.send_signal(signal.SIGHUP)
        if late_requests:
            ask(worker, "bob", 2, 3)
        worker.stdin.close()
        heard = outcomes_until_the_end(worker)
        assert heard == ["closing"] + ["closed"] * late_requests + ["unfinished"], heard
        assert worker.wait() == 1 and b"weren't finished: ann" in worker.stderr.read()


def a_terminal_that_drops_leaves_the_rides_named():
    for _ in range(20):
        keyboard, terminal = pty.openpty()
        tty.setraw(terminal)
        worker = start(5, 1, stdin=terminal, runner=["setsid", "--ctty"])
        os.close(terminal)
        worker.stdin = open(keyboard, "wb")
        accept_a_ride(worker)
        worker.stdin.close()
        assert outcomes_until_the_end(worker)[-1:] == ["unfinished"]
        errors = worker.stderr.read()
        assert b"weren't finished: ann" in errors
        assert worker.wait() == (2 if b"can't read the input" in errors else 1)


def a_hang_up_is_ignored_under_nohup():
    worker = start(5, 1, runner=["nohup"])
    accept_a_ride(worker)
    worker.send_signal(signal.SIGHUP)
    time.sleep(0.2)
    ask(worker, "bob", 2, 3)
    worker.stdin.close()
    assert outcomes_until_the_end(worker) == ["offer", "unfinished", "closed"]
    assert worker.wait() == 1


def input_that_cannot_be_read_is_reported():
    worker = start(5, 1, stdin=os.open(".", os.O_RDONLY))
    assert worker.wait() == 2 and b"can't read the input" in worker.stderr.read()


def a_campus_of_1000_places_starts_soon_and_a_drive_may_pass_them_all():
    worker = start(1000, 1, travel=lambda a, b: b - a if b in (a, a + 1) else 86_400)
    began = time.monotonic()
    ask(worker, "ann", 0, 999)
    offer = hear(worker, "offer")
    assert time.monotonic() - began < 8
    pickup, arrival = (datetime.strptime(offer[at], TIME) for at in ("pickup_at", "arrive_at"))
    assert (arrival - pickup).total_seconds() == 30 + 999, offer
    worker.stdin.close()
    assert worker.wait() == 0


def start_a_fleet():
    return start(400, 50, hold_seconds=300, max_wait_seconds=3600)


def exchange(worker, kind, **fields):
    """Sends a message, and returns all that it leads to, up to the error for a line after it."""
    send(worker, kind, **fields)
    send(worker, "cancel", ride="marker")
    messages = []
    for message in map(json.loads, worker.stdout):
        if message["type"] == "error" and message["message"] == "there's no ride named marker":
            return messages
        messages.append(message)
    raise AssertionError("the output ended")


def a_rush_of_requests_is_answered_and_every_accepted_ride_is_finished(count=5000):
    worker = start_a_fleet()
    rng = random.Random(1)
    to_send = []
    has_more = threading.Semaphore(0)

    # The worker stops reading when its output is full, so the sending can't hold up the reading.
    def keep_sending():
        for i in range(count):
            ask(worker, f"r{i}", *rng.sample(range(400), 2))
        send(worker, "close")
        while has_more.acquire():
            kind, fields = to_send.pop(0)
            send(worker, kind, **fields)

    def reply(kind, **fields):
        to_send.append((kind, fields))
        has_more.release()

    threading.Thread(target=keep_sending, daemon=True).start()
    began = time.monotonic()
    outcomes, confirmed, reported = Counter(), 0, {}
    for line in worker.stdout:
        message = json.loads(line)
        if message["type"] == "offer":
            reply("accept", ride=message["ride"], offer=message["offer"])
        elif message["type"] == "confirmed":
            confirmed += 1
        elif message["type"] == "ended":
            outcomes[message["outcome"]] += 1
        elif message["type"] == "error":  # An accept may cross with its offer's withdrawal.
            assert "isn't being held" in message["message"] or "has ended" in message["message"], line
        elif message["type"] == "stops" and message["stops"]:
            van, stop = message["van"], message["stops"][0]
            if reported.get(van) != (stop["action"], stop["ride"]):
                reported[van] = (stop["action"], stop["ride"])
                kind = "picked_up" if stop["action"] == "pickup" else "dropped_off"
                reply(kind, van=van, ride=stop["ride"])

    assert worker.wait() == 0
    assert outcomes.keys() <= {"arrived", "no_van"} and sum(outcomes.values()) == count, outcomes
    assert outcomes["arrived"] == confirmed >= 500, outcomes
    print(f"{count} requests in {time.monotonic() - began:.1f} s: {dict(outcomes)}")


def half_of_a_busy_fleet_breaks_down_and_every_ride_is_finished(count=5000):
    worker = start_a_fleet()
    rng = random.Random(2)
    van_of, lists, outcomes, heard = {}, {}, Counter(), Counter()

    def tell(kind, **fields):
        """Sends a message, and follows each ride through all that it leads to."""
        for message in exchange(worker, kind, **fields):
            heard[message["type"]] += 1
            assert message["type"] != "error", message
            if message["type"] in ("confirmed", "moved"):
                assert van_of.get(message["ride"]) is None, message
                van_of[message["ride"]] = message["van"]
            elif message["type"] == "stranded":
                van_of[message["ride"]] = None
            elif message["type"] == "ended":
                del van_of[message["ride"]]
                outcomes[message["outcome"]] += 1
            elif message["type"] == "stops":
                lists[message["van"]] = message["stops"]
            elif message["type"] == "estimate":
                assert not message["late"], message

    def make_next_stop(van):
        stop = lists[van][0]
        tell("picked_up" if stop["action"] == "pickup" else "dropped_off", van=van, ride=stop["ride"])

    for i in range(count):
        ask(worker, f"r{i}", *rng.sample(range(400), 2))
        if json.loads(worker.stdout.readline())["type"] == "offer":
            tell("accept", ride=f"r{i}", offer=1)

    began = time.monotonic()
    for ride in list(van_of)[::10]:
        tell("cancel", ride=ride)
    for i in range(25):
        make_next_stop(f"v{i}")
        tell("breakdown", van=f"v{i}", place=f"p{rng.randrange(400)}")
    assert {stop["ride"]: van for van, stops in lists.items() for stop in stops} == van_of
    assert heard["moved"] == heard["stranded"] >= 500, heard
    print(f"{heard['moved']} rescues in {time.monotonic() - began:.1f} s")

    for van in lists:
        while lists[van]:
            make_next_stop(van)
    worker.stdin.close()
    assert worker.wait() == 0
    assert outcomes.keys() == {"arrived", "canceled"}, outcomes
    assert sum(outcomes.values()) == heard["confirmed"], outcomes


def every_party_of_a_busy_fleet_is_resized_and_no_van_is_overfilled(count=5000):
    worker = start_a_fleet()
    rng = random.Random(3)
    sizes, held, heard = {}, [], Counter()

    def tell(kind, **fields):
        """Sends a message, checks the sizes in all that it leads to, and returns their types."""
        messages = exchange(worker, kind, **fields)
        for message in messages:
            if message["type"] == "confirmed":
                sizes[message["ride"]] = (1, 0)
            elif message["type"] == "resized":
                sizes[message["ride"]] = (message["seats"], message["wheelchairs"])
            elif message["type"] == "stops":
                seats = wheelchairs = 0
                for stop in message["stops"]:
                    assert (stop["seats"], stop["wheelchairs"]) == sizes[stop["ride"]], stop
                    sign = 1 if stop["action"] == "pickup" else -1
                    seats += sign * stop["seats"]
                    wheelchairs += sign * stop["wheelchairs"]
                    assert seats <= 8 and wheelchairs <= 1, message
        return [message["type"] for message in messages]

    for i in range(count):
        ask(worker, f"r{i}", *rng.sample(range(400), 2))
        if json.loads(worker.stdout.readline())["type"] != "offer":
            continue
        if len(sizes) < 1000:
            tell("accept", ride=f"r{i}", offer=1)
        else:
            held.append(f"r{i}")

    began = time.monotonic()
    for ride in list(sizes) * 3:
        kinds = tell("resize", ride=ride, seats=rng.randint(1, 4), wheelchairs=rng.randrange(4) // 3)
        assert kinds == ["error"] or kinds[0] == "resized" and set(kinds[1:]) <= {"estimate", "stops"}
        heard[kinds[0]] += 1
    assert min(heard["resized"], heard["error"], len(held)) >= 100, (heard, len(held))
    print(f"{dict(heard)} beside {len(held)} offers in {time.monotonic() - began:.1f} s")

    worker.stdin.close()
    assert Counter(outcomes_until_the_end(worker))["unfinished"] == len(sizes)
    assert worker.wait() == 1


an_offer_expires_and_a_signal_waits_for_the_last_ride()
a_hang_up_is_heard_before_the_input_that_follows_it()
a_terminal_that_drops_leaves_the_rides_named()
a_hang_up_is_ignored_under_nohup()
input_that_cannot_be_read_is_reported()
a_campus_of_1000_places_starts_soon_and_a_drive_may_pass_them_all()
a_rush_of_requests_is_answered_and_every_accepted_ride_is_finished()
half_of_a_busy_fleet_breaks_down_and_every_ride_is_finished()
every_party_of_a_busy_fleet_is_resized_and_no_van_is_overfilled()
