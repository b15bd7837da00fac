#!/usr/bin/env python3
"""Runs the built worker with real pipes, signals and time."""
import json
import os
import pty
import random
import signal
import subprocess
import threading
import time
import tty
from collections import Counter
from datetime import datetime

PROGRAM = os.environ["PROGRAM"]
TIME = "%Y-%m-%dT%H:%M:%SZ"
signal.alarm(120)  # A worker that hangs fails the test. It then stops at the end of its input.
signal.signal(signal.SIGHUP, signal.SIG_DFL)  # This script may itself be under nohup.


def on_a_grid(a, b):
    """The travel time if the places are a grid, 20 wide and 15 seconds apart."""
    return 15 * (abs(a % 20 - b % 20) + abs(a // 20 - b // 20))


def start(place_count, van_count, stdin=subprocess.PIPE, travel=on_a_grid, runner=(), **policy):
    places = range(place_count)
    campus = {
        "places": [f"p{i}" for i in places],
        "travel_seconds": [[travel(a, b) for b in places] for a in places],
        "vans": [
            {"name": f"v{i}", "seats": 8, "wheelchairs": 1, "start": f"p{i * 7 % place_count}"}
            for i in range(van_count)
        ],
        "policy": policy,
    }
    with open("campus.json", "w") as file:
        json.dump(campus, file)
    pipe = subprocess.PIPE
    command = [*runner, PROGRAM, "campus.json"]
    return subprocess.Popen(command, stdin=stdin, stdout=pipe, stderr=pipe)


def send(worker, kind, **fields):
    worker.stdin.write(json.dumps({"type": kind, **fields}).encode() + b"\n")
    worker.stdin.flush()


def ask(worker, ride, origin, destination):
    send(worker, "request", ride=ride, to=f"p{destination}", seats=1, **{"from": f"p{origin}"})


def hear(worker, kind):
    for line in worker.stdout:
        message = json.loads(line)
        assert message["type"] != "error", message
        if message["type"] == kind:
            return message
    raise AssertionError(f"the output ended before any {kind}")


def accept_a_ride(worker):
    ask(worker, "ann", 1, 2)
    hear(worker, "offer")
    send(worker, "accept", ride="ann", offer=1)
    hear(worker, "stops")


def outcomes_until_the_end(worker):
    return [each.get("outcome", each["type"]) for each in map(json.loads, worker.stdout)]


def signal_twice(worker):
    for _ in range(2):
        time.sleep(1)  # Two signals that come together count as one.
        worker.terminate()
    time.sleep(0.2)


def an_offer_expires_and_a_signal_waits_for_the_last_ride():
    worker = start(5, 1, hold_seconds=3)
    ask(worker, "ann", 1, 2)
    hear(worker, "offer")
    send(worker, "accept", ride="ann", offer=1)
    ask(worker, "bob", 2, 3)
    hear(worker, "offer")
    worker.send_signal(signal.SIGTERM)
    hear(worker, "closing")
    assert hear(worker, "ended") == {"type": "ended", "ride": "bob", "outcome": "expired"}
    send(worker, "picked_up", van="v0", ride="ann")
    send(worker, "dropped_off", van="v0", ride="ann")
    assert hear(worker, "ended") == {"type": "ended", "ride": "ann", "outcome": "arrived"}
    assert worker.wait() == 0


def a_second_signal_stops_a_worker_whose_output_is_stuck():
    worker = start(5, 1)
    send(worker, "decline", ride="x" * 2_000_000)  # Its error is more than a pipe holds.
    worker.stdout.read(1)
    worker.terminate()
    time.sleep(2)  # Two signals that come together count as one.
    worker.terminate()
    assert worker.wait() == 3 and b"output was lost" in worker.stderr.read()


def messages_that_were_queued_at_a_second_signal_still_get_out():
    worker = start(5, 1)
    accept_a_ride(worker)
    send(worker, "decline", ride="x" * 2_000_000)
    first_byte = worker.stdout.read(1)
    worker.terminate()  # Its `closing` waits behind that error.
    time.sleep(2)
    worker.terminate()
    time.sleep(0.2)
    lines = (first_byte + worker.stdout.read()).splitlines()
    assert [json.loads(line)["type"] for line in lines] == ["error", "closing", "ended"]
    assert worker.wait() == 1


def a_message_that_found_the_queue_full_at_a_second_signal_still_gets_out():
    worker = start(5, 1)
    ask(worker, "ann", 1, 2)
    hear(worker, "offer")
    send(worker, "decline", ride="x" * 2_000_000)
    worker.stdout.read(1)
    for _ in range(256):  # Their errors fill the queue behind that one.
        send(worker, "decline", ride="y")
    send(worker, "decline", ride="ann")
    signal_twice(worker)
    last = [json.loads(line) for line in worker.stdout.read().splitlines()[-2:]]
    assert last == [{"type": "ended", "ride": "ann", "outcome": "declined"}, {"type": "closing"}], last
    assert worker.wait() == 0


def send_slowly(worker, count, kind, fields):
    """Sends these one at a time, so that their answers fill the pipe with many small writes."""
    for i in range(count):
        send(worker, kind, van="v0", **fields(i))
        time.sleep(0.002)


def a_second_signal_waits_for_a_reader_whose_pipe_is_full_of_small_messages():
    for reads_again in (True, False):
        worker = start(5, 1)
        accept_a_ride(worker)
        send_slowly(worker, 200, "delay", lambda _: {"seconds": 30})
        signal_twice(worker)
        if reads_again:
            heard = outcomes_until_the_end(worker)
            assert heard == ["estimate", "stops"] * 200 + ["closing", "unfinished"], len(heard)
        assert worker.wait(20) == (1 if reads_again else 3)


def a_second_signal_stops_a_worker_whose_output_gets_stuck_again():
    worker = start(5, 1)
    send(worker, "decline", ride="x" * 2_000_000)
    worker.stdout.read(1)
    send(worker, "decline", ride="y" * 4_000_000)
    signal_twice(worker)
    worker.stdout.readline()
    assert worker.wait(20) == 3 and b"output was lost" in worker.stderr.read()


def a_hang_up_is_heard_before_the_input_that_follows_it():
    for attempt in range(100):
        worker = start(5, 1)
        accept_a_ride(worker)
        late_requests = attempt % 2
        worker.send_signal(signal.SIGHUP)
        if late_requests:
            ask(worker, "bob", 2, 3)
        worker.stdin.close()
        heard = outcomes_until_the_end(worker)
        assert heard == ["closing"] + ["closed"] * late_requests + ["unfinished"], heard
        assert worker.wait() == 1 and b"weren't finished: ann" in worker.stderr.read()


CLOSING_SIGNALS = (signal.SIGTERM, signal.SIGINT, signal.SIGHUP)


def to_and_fro(i):
    """A position that moves Ann's estimate every time."""
    return {"place": ("p4", "p1")[i % 2]}


def a_signal_closes_the_service_while_input_is_backed_up():
    for sign in CLOSING_SIGNALS:
        worker = start(5, 1)
        accept_a_ride(worker)
        send_slowly(worker, 800, "position", to_and_fro)
        worker.send_signal(sign)
        time.sleep(1)
        ask(worker, "bob", 2, 3)
        worker.stdin.close()
        heard = [kind for kind in outcomes_until_the_end(worker) if kind not in ("estimate", "stops")]
        assert heard == ["closing", "closed", "unfinished"], heard
        assert worker.wait() == 1


def a_request_is_answered_during_a_flood():
    for ahead in random.Random(5).sample(range(1000, 2000), 3):
        worker = start(7, 20_000)  # All start at p0. With so many, the inbox refills during a search.
        accept_a_ride(worker)

        def flood():
            for i in range(ahead + 8000):
                if i == ahead:
                    ask(worker, "bob", 2, 3)
                send(worker, "position", van="v0", **to_and_fro(i))
            worker.stdin.close()

        threading.Thread(target=flood, daemon=True).start()
        behind = -ahead
        for line in worker.stdout:
            if b'"offer"' in line:
                break
            behind += b'"stops"' in line
            assert behind < 4000, "the offer is waiting for the flood to stop"
            time.sleep(0.0002)
        assert outcomes_until_the_end(worker)[-2:] == ["unfinished", "closed"] and worker.wait() == 1


def a_signal_closes_the_service_during_a_flood():
    for sign in CLOSING_SIGNALS:
        worker = start(5, 1)
        accept_a_ride(worker)
        sent, is_over = Counter(), threading.Event()

        def flood():
            while not is_over.is_set():
                send(worker, "position", van="v0", **to_and_fro(sent["lines"]))
                sent["lines"] += 1
            worker.stdin.close()

        threading.Thread(target=flood, daemon=True).start()
        for _ in range(500):
            hear(worker, "stops")
            time.sleep(0.0005)
        worker.send_signal(sign)

        # A `close` line would come after these, and after one that's being sent.
        ahead = sent["lines"] + 1 - 500
        for line in worker.stdout:
            if b'"closing"' in line:
                break
            ahead -= b'"stops"' in line
            assert ahead >= 0, "closing is later than a close line would be"
            time.sleep(0.0002)
        is_over.set()
        assert outcomes_until_the_end(worker)[-1] == "unfinished" and worker.wait() == 1


def whatever_the_backlog_a_signal_comes_before_the_request_that_follows_it():
    rng = random.Random(4)
    for attempt in range(150):
        worker = start(5, 1)
        accept_a_ride(worker)
        has_rider = rng.randrange(4) > 0
        if not has_rider:
            send(worker, "cancel", ride="ann")
            hear(worker, "stops")
        backlog = rng.choice([0, rng.randrange(1000), rng.randrange(10_000)])
        if backlog:
            send(worker, "decline", ride="x" * 2_000_000)  # Its error holds up all that follows.
            worker.stdout.peek(1)
            worker.stdin.write(b"?\n" * backlog)
        ask(worker, "bob", 2, 3)
        time.sleep(rng.choice([0, 0.02]))
        worker.send_signal(CLOSING_SIGNALS[attempt % 3])
        if rng.randrange(2):
            time.sleep(0.02)
        if has_rider:
            ask(worker, "cy", 2, 3)
        worker.stdin.close()

        heard = [(each.get("ride"), each.get("outcome", each["type"])) for each in map(json.loads, worker.stdout)]
        case = (attempt, backlog, [each for each in heard if each != (None, "error")])
        assert heard.count((None, "closing")) == 1 and ("cy", "offer") not in heard, case
        assert heard.count(("cy", "closed")) == has_rider and heard.count(("bob", "closed")) == 1, case
        assert heard.count((None, "error")) == backlog + (backlog > 0), case
        assert worker.wait() == (1 if has_rider else 0), case


def a_terminal_that_drops_leaves_the_rides_named():
    for _ in range(20):
        keyboard, terminal = pty.openpty()
        tty.setraw(terminal)
        worker = start(5, 1, stdin=terminal, runner=["setsid", "--ctty"])
        os.close(terminal)
        worker.stdin = open(keyboard, "wb")
        accept_a_ride(worker)
        worker.stdin.close()
        assert outcomes_until_the_end(worker)[-1:] == ["unfinished"]
        errors = worker.stderr.read()
        assert b"weren't finished: ann" in errors
        assert worker.wait() == (2 if b"can't read the input" in errors else 1)


def a_hang_up_is_ignored_under_nohup():
    worker = start(5, 1, runner=["nohup"])
    accept_a_ride(worker)
    worker.send_signal(signal.SIGHUP)
    time.sleep(0.2)
    ask(worker, "bob", 2, 3)
    worker.stdin.close()
    assert outcomes_until_the_end(worker) == ["offer", "unfinished", "closed"]
    assert worker.wait() == 1


def input_that_cannot_be_read_is_reported():
    worker = start(5, 1, stdin=os.open(".", os.O_RDONLY))
    assert worker.wait() == 2 and b"can't read the input" in worker.stderr.read()


def a_campus_of_1000_places_starts_soon_and_a_drive_may_pass_them_all():
    worker = start(1000, 1, travel=lambda a, b: b - a if b in (a, a + 1) else 86_400)
    began = time.monotonic()
    ask(worker, "ann", 0, 999)
    offer = hear(worker, "offer")
    assert time.monotonic() - began < 8
    pickup, arrival = (datetime.strptime(offer[at], TIME) for at in ("pickup_at", "arrive_at"))
    assert (arrival - pickup).total_seconds() == 30 + 999, offer
    worker.stdin.close()
    assert worker.wait() == 0


def a_rush_of_requests_is_answered_and_every_accepted_ride_is_finished(count=5000):
    worker = start(400, 50, hold_seconds=300, max_wait_seconds=3600)
    rng = random.Random(1)
    to_send = []
    has_more = threading.Semaphore(0)

    # The worker stops reading when its output is full, so the sending can't hold up the reading.
    def keep_sending():
        for i in range(count):
            ask(worker, f"r{i}", *rng.sample(range(400), 2))
        send(worker, "close")
        while has_more.acquire():
            kind, fields = to_send.pop(0)
            send(worker, kind, **fields)

    def reply(kind, **fields):
        to_send.append((kind, fields))
        has_more.release()

    threading.Thread(target=keep_sending, daemon=True).start()
    began = time.monotonic()
    outcomes, confirmed, reported = Counter(), 0, {}
    for line in worker.stdout:
        message = json.loads(line)
        if message["type"] == "offer":
            reply("accept", ride=message["ride"], offer=message["offer"])
        elif message["type"] == "confirmed":
            confirmed += 1
        elif message["type"] == "ended":
            outcomes[message["outcome"]] += 1
        elif message["type"] == "error":  # An accept may cross with its offer's withdrawal.
            assert "isn't being held" in message["message"] or "has ended" in message["message"], line
        elif message["type"] == "stops" and message["stops"]:
            van, stop = message["van"], message["stops"][0]
            if reported.get(van) != (stop["action"], stop["ride"]):
                reported[van] = (stop["action"], stop["ride"])
                kind = "picked_up" if stop["action"] == "pickup" else "dropped_off"
                reply(kind, van=van, ride=stop["ride"])

    assert worker.wait() == 0
    assert outcomes.keys() <= {"arrived", "no_van"} and sum(outcomes.values()) == count, outcomes
    assert outcomes["arrived"] == confirmed >= 500, outcomes
    print(f"{count} requests in {time.monotonic() - began:.1f} s: {dict(outcomes)}")


def half_of_a_busy_fleet_breaks_down_and_every_ride_is_finished(count=5000):
    worker = start(400, 50, hold_seconds=300, max_wait_seconds=3600)
    rng = random.Random(2)
    van_of, lists, outcomes, heard = {}, {}, Counter(), Counter()

    def exchange(kind, **fields):
        """Sends a message, and reads all that it leads to, up to the error for a line after it."""
        send(worker, kind, **fields)
        send(worker, "cancel", ride="marker")
        for message in map(json.loads, worker.stdout):
            heard[message["type"]] += 1
            if message["type"] == "error":
                assert message["message"] == "there's no ride named marker", message
                return
            if message["type"] in ("confirmed", "moved"):
                assert van_of.get(message["ride"]) is None, message
                van_of[message["ride"]] = message["van"]
            elif message["type"] == "stranded":
                van_of[message["ride"]] = None
            elif message["type"] == "ended":
                del van_of[message["ride"]]
                outcomes[message["outcome"]] += 1
            elif message["type"] == "stops":
                lists[message["van"]] = message["stops"]
            elif message["type"] == "estimate":
                assert not message["late"], message

    def make_next_stop(van):
        stop = lists[van][0]
        exchange("picked_up" if stop["action"] == "pickup" else "dropped_off", van=van, ride=stop["ride"])

    for i in range(count):
        ask(worker, f"r{i}", *rng.sample(range(400), 2))
        if json.loads(worker.stdout.readline())["type"] == "offer":
            exchange("accept", ride=f"r{i}", offer=1)

    began = time.monotonic()
    for ride in list(van_of)[::10]:
        exchange("cancel", ride=ride)
    for i in range(25):
        make_next_stop(f"v{i}")
        exchange("breakdown", van=f"v{i}", place=f"p{rng.randrange(400)}")
    assert {stop["ride"]: van for van, stops in lists.items() for stop in stops} == van_of
    assert heard["moved"] == heard["stranded"] >= 500, heard
    print(f"{heard['moved']} rescues in {time.monotonic() - began:.1f} s")

    for van in lists:
        while lists[van]:
            make_next_stop(van)
    worker.stdin.close()
    assert worker.wait() == 0
    assert outcomes.keys() == {"arrived", "canceled"}, outcomes
    assert sum(outcomes.values()) == heard["confirmed"], outcomes


def every_party_of_a_busy_fleet_is_resized_and_no_van_is_overfilled(count=5000):
    worker = start(400, 50, hold_seconds=300, max_wait_seconds=3600)
    rng = random.Random(3)
    sizes, held, heard = {}, [], Counter()

    def exchange(kind, **fields):
        """Sends a message, checks all that it leads to, and returns the types of those messages."""
        send(worker, kind, **fields)
        send(worker, "cancel", ride="marker")
        kinds = []
        for message in map(json.loads, worker.stdout):
            if message.get("message") == "there's no ride named marker":
                return kinds
            kinds.append(message["type"])
            if message["type"] == "confirmed":
                sizes[message["ride"]] = (1, 0)
            elif message["type"] == "resized":
                sizes[message["ride"]] = (message["seats"], message["wheelchairs"])
            elif message["type"] == "stops":
                seats = wheelchairs = 0
                for stop in message["stops"]:
                    assert (stop["seats"], stop["wheelchairs"]) == sizes[stop["ride"]], stop
                    sign = 1 if stop["action"] == "pickup" else -1
                    seats += sign * stop["seats"]
                    wheelchairs += sign * stop["wheelchairs"]
                    assert seats <= 8 and wheelchairs <= 1, message

    for i in range(count):
        ask(worker, f"r{i}", *rng.sample(range(400), 2))
        if json.loads(worker.stdout.readline())["type"] != "offer":
            continue
        if len(sizes) < 1000:
            exchange("accept", ride=f"r{i}", offer=1)
        else:
            held.append(f"r{i}")

    began = time.monotonic()
    for ride in list(sizes) * 3:
        kinds = exchange("resize", ride=ride, seats=rng.randint(1, 4), wheelchairs=rng.randrange(4) // 3)
        assert kinds == ["error"] or kinds[0] == "resized" and set(kinds[1:]) <= {"estimate", "stops"}
        heard[kinds[0]] += 1
    assert min(heard["resized"], heard["error"], len(held)) >= 100, (heard, len(held))
    print(f"{dict(heard)} beside {len(held)} offers in {time.monotonic() - began:.1f} s")

    worker.stdin.close()
    assert Counter(outcomes_until_the_end(worker))["unfinished"] == len(sizes)
    assert worker.wait() == 1


an_offer_expires_and_a_signal_waits_for_the_last_ride()
a_second_signal_stops_a_worker_whose_output_is_stuck()
messages_that_were_queued_at_a_second_signal_still_get_out()
a_message_that_found_the_queue_full_at_a_second_signal_still_gets_out()
a_second_signal_waits_for_a_reader_whose_pipe_is_full_of_small_messages()
a_second_signal_stops_a_worker_whose_output_gets_stuck_again()
a_hang_up_is_heard_before_the_input_that_follows_it()
a_signal_closes_the_service_while_input_is_backed_up()
a_request_is_answered_during_a_flood()
a_signal_closes_the_service_during_a_flood()
whatever_the_backlog_a_signal_comes_before_the_request_that_follows_it()
a_terminal_that_drops_leaves_the_rides_named()
a_hang_up_is_ignored_under_nohup()
input_that_cannot_be_read_is_reported()
a_campus_of_1000_places_starts_soon_and_a_drive_may_pass_them_all()
a_rush_of_requests_is_answered_and_every_accepted_ride_is_finished()
half_of_a_busy_fleet_breaks_down_and_every_ride_is_finished()
every_party_of_a_busy_fleet_is_resized_and_no_van_is_overfilled()
