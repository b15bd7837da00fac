#!/usr/bin/env python3
"""Runs the built worker while its input is backed up."""
import json
import random
import signal
import threading
import time
from collections import Counter

from harness import accept_a_ride, ask, hear, outcomes_until_the_end, send, send_slowly, start

CLOSING_SIGNALS = (signal.SIGTERM, signal.SIGINT, signal.SIGHUP)


def to_and_fro(i):
    """A position that moves Ann's estimate every time."""
    return {"place": ("p4", "p1")[i % 2]}


def a_signal_closes_the_service_while_input_is_backed_up():
    for sign in CLOSING_SIGNALS:
        worker = start(5, 1)
        accept_a_ride(worker)
        send_slowly(worker, 800, "position", to_and_fro)
        worker.send_signal(sign)
        time.sleep(1)
        ask(worker, "bob", 2, 3)
        worker.stdin.close()
        heard = [kind for kind in outcomes_until_the_end(worker) if kind not in ("estimate", "stops")]
        assert heard == ["closing", "closed", "unfinished"], heard
        assert worker.wait() == 1


def a_request_is_answered_during_a_flood():
    for ahead in random.Random(5).sample(range(1000, 2000), 3):
        worker = start(7, 20_000)  # All start at p0. With so many, the inbox refills during a search.
        accept_a_ride(worker)

        def flood():
            for i in range(ahead + 8000):
                if i == ahead:
                    ask(worker, "bob", 2, 3)
                send(worker, "position", van="v0", **to_and_fro(i))
            worker.stdin.close()

        threading.Thread(target=flood, daemon=True).start()
        behind = -ahead
        for line in worker.stdout:
            if b'"offer"' in line:
                break
            behind += b'"stops"' in line
            assert behind < 4000, "the offer is waiting for the flood to stop"
            time.sleep(0.0002)
        assert outcomes_until_the_end(worker)[-2:] == ["unfinished", "closed"] and worker.wait() == 1


def a_signal_closes_the_service_during_a_flood():
    for sign in CLOSING_SIGNALS:
        worker = start(5, 1)
        accept_a_ride(worker)
        sent, is_over = Counter(), threading.Event()

        def flood():
            while not is_over.is_set():
                send(worker, "position", van="v0", **to_and_fro(sent["lines"]))
                sent["lines"] += 1
            worker.stdin.close()

        threading.Thread(target=flood, daemon=True).start()
        for _ in range(500):
            hear(worker, "stops")
            time.sleep(0.0005)
        worker.send_signal(sign)

        # A `close` line would come after these, and after one that's being sent.
        ahead = sent["lines"] + 1 - 500
        for line in worker.stdout:
            if b'"closing"' in line:
                break
            ahead -= b'"stops"' in line
            assert ahead >= 0, "closing is later than a close line would be"
            time.sleep(0.0002)
        is_over.set()
        assert outcomes_until_the_end(worker)[-1] == "unfinished" and worker.wait() == 1


def whatever_the_backlog_a_signal_comes_before_the_request_that_follows_it():
    rng = random.Random(4)
    for attempt in range(150):
        worker = start(5, 1)
        accept_a_ride(worker)
        has_rider = rng.randrange(4) > 0
        if not has_rider:
            send(worker, "cancel", ride="ann")
            hear(worker, "stops")
        backlog = rng.choice([0, rng.randrange(1000), rng.randrange(10_000)])
        if backlog:
            send(worker, "decline", ride="x" * 2_000_000)  # Its error holds up all that follows.
            worker.stdout.peek(1)
            worker.stdin.write(b"?\n" * backlog)
        ask(worker, "bob", 2, 3)
        time.sleep(rng.choice([0, 0.02]))
        worker.send_signal(CLOSING_SIGNALS[attempt % 3])
        if rng.randrange(2):
            time.sleep(0.02)
        if has_rider:
            ask(worker, "cy", 2, 3)
        worker.stdin.close()

        heard = [(each.get("ride"), each.get("outcome", each["type"])) for each in map(json.loads, worker.stdout)]
        case = (attempt, backlog, [each for each in heard if each != (None, "error")])
        assert heard.count((None, "closing")) == 1 and ("cy", "offer") not in heard, case
        assert heard.count(("cy", "closed")) == has_rider and heard.count(("bob", "closed")) == 1, case
        assert heard.count((None, "error")) == backlog + (backlog > 0), case
        assert worker.wait() == (1 if has_rider else 0), case


a_signal_closes_the_service_while_input_is_backed_up()
a_request_is_answered_during_a_flood()
a_signal_closes_the_service_during_a_flood()
whatever_the_backlog_a_signal_comes_before_the_request_that_follows_it()
