#!/usr/bin/env python3
"""Has Ann read promptly while others don't. Work takes no time in a scene, so this runs the built broker."""
import contextlib
import itertools
import socket
import struct
import sys
import threading
import time

sys.dont_write_bytecode = True
from support.harness import (
    CHANNELS, account_for_slices, broker, grow_buffer, run_checks, student, wait_until_all_is_taken
)
from feed import Request, sweep_frame


@contextlib.contextmanager
def classroom(request, compares, lows, turn):
    """Yields the receiver and Ann. The others ask from each of `lows`, and `turn` of them come before her."""
    with broker(request.high) as dish:
        requests = [request._replace(low=low) for low in lows]
        requests.insert(turn, request)
        students = [student(each, compares) for each in requests]
        yield dish, students[turn]
        for client in students:
            client.close()


def count_missed(ann, request, compares, sweeps):
    """Reads Ann's slices of sweeps of ones."""
    value = struct.pack(">QI", 1, 1) + bytes(12 if compares else 0)
    ending = bytes(10 if compares else 0) + value * request.high

    def is_slice(number, body):
        return body == struct.pack(">BQQQHQQ", 0x85 if compares else 0x82, *request, 1, number) + ending

    return len(account_for_slices(ann, sweeps, is_slice))


def send_evenly(dish, sweeps, per_second):
    row = sweep_frame([(1, False)] * CHANNELS)
    start = time.monotonic()
    for number in range(sweeps):
        time.sleep(max(0, start + number / per_second - time.monotonic()))
        dish.socket.sendall(row)


def ann_gets_all_the_largest_comparisons_beside_students_who_do_not_read():
    request = Request(0, CHANNELS, 1, 1)
    for others, sweeps, per_second in [(99, 60, 20), (19, 200, 100)]:
        for turn in (others, 0):
            with classroom(request, True, range(1, others + 1), turn) as (dish, ann):
                sender = threading.Thread(target=send_evenly, args=[dish, sweeps, per_second])
                sender.start()
                missed = count_missed(ann, request, True, sweeps)
                sender.join()
            assert missed == 0, f"after {turn} of {others} others, she missed {missed} of {sweeps}"


def ann_is_not_starved_on_a_connection_that_takes_part_of_a_slice_at_a_time():
    """A laptop's is like that. The others' sums keep the broker busy all the time."""
    request = Request(0, CHANNELS, 1, 1)
    losses = []
    for compares, turn in itertools.product((True, False), (0, 99)):
        with classroom(request, compares, range(1, 100), turn) as (dish, ann):
            ann.socket.setsockopt(socket.SOL_SOCKET, socket.SO_RCVBUF, 128 << 10)
            sender = threading.Thread(target=send_evenly, args=[dish, 20, 1000])
            sender.start()
            if missed := count_missed(ann, request, compares, 20):
                losses.append(f"{compares=}, after {turn} others: missed {missed} of 20")
            sender.join()
    assert not losses, "\n".join(["", *losses])


def no_slice_is_dropped_while_there_is_room_to_send_it():
    """The sweeps all come at once, as they do to a broker that others have held up."""
    crowds = {"alone": [], "30 twins": [0] * 30, "30 others": range(1, 31)}
    losses = []
    for channels, compares, crowd, is_last in itertools.product(
        (CHANNELS, CHANNELS - 16, 16_384, 1024), (True, False), crowds, (True, False)
    ):
        request, lows = Request(0, channels, 1, 1), crowds[crowd]
        with classroom(request, compares, lows, len(lows) if is_last else 0) as (dish, ann):
            room = grow_buffer(ann, 16 << 20) // 5  # Linux opens the rest slowly.

            # Besides those that fit in her connection, one is being sent, and any outbox holds one more.
            sweeps = room // (57 + channels * (24 if compares else 12)) + 2
            dish.socket.sendall(sweep_frame([(1, False)] * channels) * sweeps)
            wait_until_all_is_taken(dish)
            if missed := count_missed(ann, request, compares, sweeps):
                losses.append(f"{channels=}, {compares=}, {crowd}, {is_last=}: missed {missed} of {sweeps}")
    assert not losses, "\n".join(["", *losses])


if __name__ == "__main__":
    run_checks(
        ann_gets_all_the_largest_comparisons_beside_students_who_do_not_read,
        ann_is_not_starved_on_a_connection_that_takes_part_of_a_slice_at_a_time,
        no_slice_is_dropped_while_there_is_room_to_send_it,
    )
