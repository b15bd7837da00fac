#!/usr/bin/env python3
"""Stops the built worker with a second signal while nobody is reading its output."""
import json
import time

from harness import accept_a_ride, ask, hear, outcomes_until_the_end, send, send_slowly, start


def signal_twice(worker):
    for _ in range(2):
        time.sleep(1)  # Two signals that come together count as one.
        worker.terminate()
    time.sleep(0.2)


def a_second_signal_stops_a_worker_whose_output_is_stuck():
    worker = start(5, 1)
    send(worker, "decline", ride="x" * 2_000_000)  # Its error is more than a pipe holds.
    worker.stdout.read(1)
    worker.terminate()
    time.sleep(2)  # Two signals that come together count as one.
    worker.terminate()
    assert worker.wait() == 3 and b"output was lost" in worker.stderr.read()


def a_second_signal_stops_a_worker_whose_output_gets_stuck_again():
    worker = start(5, 1)
    send(worker, "decline", ride="x" * 2_000_000)
    worker.stdout.read(1)
    send(worker, "decline", ride="y" * 4_000_000)
    signal_twice(worker)
    worker.stdout.readline()
    assert worker.wait(20) == 3 and b"output was lost" in worker.stderr.read()


def messages_that_were_queued_at_a_second_signal_still_get_out():
    worker = start(5, 1)
    accept_a_ride(worker)
    send(worker, "decline", ride="x" * 2_000_000)
    first_byte = worker.stdout.read(1)
    worker.terminate()  # Its `closing` waits behind that error.
    time.sleep(2)
    worker.terminate()
    time.sleep(0.2)
    lines = (first_byte + worker.stdout.read()).splitlines()
    assert [json.loads(line)["type"] for line in lines] == ["error", "closing", "ended"]
    assert worker.wait() == 1


def a_message_that_found_the_queue_full_at_a_second_signal_still_gets_out():
    worker = start(5, 1)
    ask(worker, "ann", 1, 2)
    hear(worker, "offer")
    send(worker, "decline", ride="x" * 2_000_000)
    worker.stdout.read(1)
    for _ in range(256):  # Their errors fill the queue behind that one.
        send(worker, "decline", ride="y")
    send(worker, "decline", ride="ann")
    signal_twice(worker)
    last = [json.loads(line) for line in worker.stdout.read().splitlines()[-2:]]
    assert last == [{"type": "ended", "ride": "ann", "outcome": "declined"}, {"type": "closing"}], last
    assert worker.wait() == 0


def a_second_signal_waits_for_a_reader_whose_pipe_is_full_of_small_messages():
    for reads_again in (True, False):
        worker = start(5, 1)
        accept_a_ride(worker)
        send_slowly(worker, 200, "delay", lambda _: {"seconds": 30})
        signal_twice(worker)
        if reads_again:
            heard = outcomes_until_the_end(worker)
            assert heard == ["estimate", "stops"] * 200 + ["closing", "unfinished"], len(heard)
        assert worker.wait(20) == (1 if reads_again else 3)


a_second_signal_stops_a_worker_whose_output_is_stuck()
a_second_signal_stops_a_worker_whose_output_gets_stuck_again()
messages_that_were_queued_at_a_second_signal_still_get_out()
a_message_that_found_the_queue_full_at_a_second_signal_still_gets_out()
a_second_signal_waits_for_a_reader_whose_pipe_is_full_of_small_messages()
