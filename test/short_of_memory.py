#!/usr/bin/env python3
"""Runs the built broker with too little memory for a whole class. A scene has no memory limit."""
import contextlib
import subprocess
import sys
import time

sys.dont_write_bytecode = True
from support.harness import (
    ADDRESS, CHANNELS, FULL, SMALL_CLASS, SMALL_MEMORY, SMALL_REQUEST, account_for_slices, broker, fill_the_class,
    launch, receiver, run_checks, started, student, wait_until_all_is_taken
)
from feed import Client, Comparison, Refused, Request, Slice, decode, reference_frame, sweep_frame

SPARE_CONNECTIONS = 8


def refusal(client):
    try:
        message = client.receive()
    except Refused as error:
        return error.args
    raise AssertionError(f"expected an error, but got {message}")


def students_leave_room_for_the_receiver_and_for_one_that_takes_over():
    with started(SMALL_MEMORY):
        students = fill_the_class()
        first = receiver()
        assert all(client.receive().coverage == "live" for client in students)
        second = receiver()
        assert refusal(first)[0] == 6

        second.publish([(5, False)] * 4)
        for client in students:
            assert [client.receive().coverage for _ in range(2)] == ["off air", "live"]
            assert client.receive() == Slice(SMALL_REQUEST, 2, 0, [(20, 4)])
        assert len(students) == SMALL_CLASS


def two_stalled_connections_leave_room_for_the_receiver():
    with started(SMALL_MEMORY):
        held = fill_the_class() + [Client(ADDRESS), Client(ADDRESS)]
        for client in held[-2:]:
            client.socket.sendall(bytes([0, 0, 0, 27, 1]))
        time.sleep(0.5)
        with contextlib.closing(receiver()):
            assert held[0].receive().coverage == "live"


def a_connection_that_the_listener_turns_away_is_told_that_the_broker_is_full():
    with started(files=64):
        # These have signed in and begun a frame, so the listener won't end one to make room.
        held = fill_the_class()
        for _ in range(SPARE_CONNECTIONS):
            held.append(receiver())
            held[-1].socket.sendall(sweep_frame([(1, False)] * 4)[:9])
            time.sleep(0.2)
        assert refusal(Client(ADDRESS, timeout=60)) == FULL


def expect_a_stalled_class_to_fit_and_be_told_what_it_missed(compares, lowest):
    with broker(memory=SMALL_MEMORY) as dish:
        requests = [Request(lowest + low, CHANNELS, 1, 1) for low in range(SMALL_CLASS)]
        students = [student(request, compares) for request in requests]
        reference = reference_frame([(2, False)] * CHANNELS) if compares else b""
        turn = reference + sweep_frame([(1, False)] * CHANNELS)
        for _ in range(60):
            dish.socket.sendall(turn)
        wait_until_all_is_taken(dish)

        for request, client in zip(requests, students):
            def is_slice(number, body):
                size = CHANNELS - request.low
                if compares:
                    return decode(body) == Comparison(request, 1, number, number, 1, [(1, 1, 2, 1)] * size)
                return decode(body) == Slice(request, 1, number, [(1, 1)] * size)

            missed = account_for_slices(client, 60, is_slice)
            assert missed


def a_class_that_stops_reading_fits_in_memory_and_is_told_what_it_missed():
    expect_a_stalled_class_to_fit_and_be_told_what_it_missed(compares=False, lowest=0)


def a_class_that_asks_for_the_largest_comparisons_and_stops_reading_fits_in_memory():
    # An outbox holds one of the very largest, but two that are 16 values shorter, which is more.
    for lowest in (0, 16):
        expect_a_stalled_class_to_fit_and_be_told_what_it_missed(compares=True, lowest=lowest)


def sums_that_are_given_up_take_no_memory():
    with broker(memory=SMALL_MEMORY) as dish:
        request = Request(0, CHANNELS, 1, 1000)
        witness = student(Request(0, CHANNELS, CHANNELS, 1))
        client = student(request, compares=True)
        row = sweep_frame([(1, False)] * CHANNELS)
        for _ in range(500):  # The sums come to over 1 GB.
            dish.socket.sendall(row)
            witness.receive()
            client.restart()
            assert client.receive().coverage == "live"


def a_run_may_be_far_larger_than_memory():
    with broker(memory="72M") as dish:
        request = Request(0, CHANNELS, 1, 1)
        client = student(request, compares=True)
        row = reference_frame([(2, False)] * CHANNELS)
        for _ in range(1000):  # These come to 330 MB.
            dish.socket.sendall(row)
        dish.publish([(1, False)] * CHANNELS)
        assert client.receive() == Comparison(request, 1, 0, 0, 1000, [(1, 1, 2000, 1000)] * CHANNELS)


def a_broker_with_no_room_for_a_student_says_so_and_exits():
    process = launch("64M", stderr=subprocess.PIPE)
    try:
        output, log = process.communicate(timeout=30)
        assert (process.returncode, output) == (1, b"") and b"one student" in log, log
    finally:
        process.kill()


if __name__ == "__main__":
    run_checks(
        students_leave_room_for_the_receiver_and_for_one_that_takes_over,
        two_stalled_connections_leave_room_for_the_receiver,
        a_connection_that_the_listener_turns_away_is_told_that_the_broker_is_full,
        a_class_that_stops_reading_fits_in_memory_and_is_told_what_it_missed,
        a_class_that_asks_for_the_largest_comparisons_and_stops_reading_fits_in_memory,
        sums_that_are_given_up_take_no_memory,
        a_run_may_be_far_larger_than_memory,
        a_broker_with_no_room_for_a_student_says_so_and_exits,
    )
