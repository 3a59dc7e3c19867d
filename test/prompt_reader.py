#!/usr/bin/env python3
"""Has Ann read promptly while others don't. Work takes no time in a scene, so this runs the built broker."""
import contextlib
import struct
import sys
import threading
import time

sys.dont_write_bytecode = True
from real_size import CHANNELS, broker, run_checks, student
from feed import Request, decode, sweep_frame


@contextlib.contextmanager
def classroom(request, compares, lows, turn):
    """Yields the receiver and Ann. The others ask from each of `lows`, and `turn` of them come before her."""
    with broker(request.high) as dish:
        requests = [request._replace(low=low) for low in lows]
        requests.insert(turn, request)
        students = [student(each, compares) for each in requests]
        yield dish, students[turn]
        for client in students:
            client.close()


def count_missed(ann, request, compares, sweeps):
    """Reads Ann's slices of sweeps of ones. Decoding them would take longer than the broker does."""
    value = struct.pack(">QI", 1, 1) + bytes(12 if compares else 0)
    ending = bytes(10 if compares else 0) + value * request.high
    number = missed = 0
    while number < sweeps:
        body = ann.receive_body()
        if body[0] == 0x83:
            missed += decode(body).slices
            number += decode(body).slices
        else:
            assert body == struct.pack(">BQQQHQQ", 0x85 if compares else 0x82, *request, 1, number) + ending
            number += 1
    return missed


def send_evenly(dish, sweeps, per_second):
    row = sweep_frame([(1, False)] * CHANNELS)
    start = time.monotonic()
    for number in range(sweeps):
        time.sleep(max(0, start + number / per_second - time.monotonic()))
        dish.socket.sendall(row)


def ann_gets_all_the_largest_comparisons_beside_students_who_do_not_read():
    request = Request(0, CHANNELS, 1, 1)
    for others, sweeps, per_second in [(99, 60, 20), (19, 200, 100)]:
        for turn in (others, 0):
            with classroom(request, True, range(1, others + 1), turn) as (dish, ann):
                sender = threading.Thread(target=send_evenly, args=[dish, sweeps, per_second])
                sender.start()
                missed = count_missed(ann, request, True, sweeps)
                sender.join()
            assert missed == 0, f"after {turn} of {others} others, she missed {missed} of {sweeps}"


if __name__ == "__main__":
    run_checks(
        ann_gets_all_the_largest_comparisons_beside_students_who_do_not_read,
    )
