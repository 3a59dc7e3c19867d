#!/usr/bin/env python3
"""Runs the built broker at the largest sizes, over real sockets, through the sample client."""
import random
import socket
import sys
import time

sys.dont_write_bytecode = True
from support.harness import (
    ADDRESS, CHANNELS, MAX_POWER, account_for_slices, begins_at_sweep, broker, grow_buffer, run_checks, started,
    student, wait_until_all_is_taken
)
from support.longest import the_longest_average_is_exact, the_longest_run_is_exact
from feed import Client, Comparison, Request, Slice, decode, frame, pack_readings, reference_frame, sweep_frame


def a_full_class_gets_exact_slices_of_the_widest_sweeps():
    rng = random.Random(1)
    rows = [[(rng.randint(0, MAX_POWER), rng.random() < 0.1) for _ in range(CHANNELS)] for _ in range(2)]
    sums = [sum(power for power, flagged in column if not flagged) for column in zip(*rows)]
    counts = [sum(not flagged for _, flagged in column) for column in zip(*rows)]
    per_channel = list(zip(sums, counts))
    with broker() as dish:
        requests = [Request(low, CHANNELS, 1, 2) for low in range(99)] + [Request(0, CHANNELS, CHANNELS, 2)]
        students = [student(request) for request in requests]
        for row in rows:
            dish.publish(row)
        for request, client in zip(requests, students):
            values = per_channel[request.low:] if request.width == 1 else [(sum(sums), sum(counts))]
            assert client.receive() == Slice(request, 1, 0, values), request


def the_widest_comparisons_are_exact():
    rng = random.Random(2)
    rows = [[(rng.randint(0, MAX_POWER), rng.random() < 0.1) for _ in range(CHANNELS)] for _ in range(5)]
    sweeps, references = rows[:2], rows[2:]

    def total(readings):
        clean = [power for power, flagged in readings if not flagged]
        return sum(clean), len(clean)

    per_channel = [total(sky) + total(load) for sky, load in zip(zip(*sweeps), zip(*references))]
    with broker() as dish:
        requests = [Request(0, CHANNELS, width, 2) for width in (1, CHANNELS)]
        fine, coarse = [student(request, compares=True) for request in requests]
        dish.publish_reference(references[0])
        dish.publish(sweeps[0])
        dish.publish_reference(references[1])
        dish.publish_reference(references[2])
        dish.publish(sweeps[1])
        assert fine.receive() == Comparison(requests[0], 1, 0, 0, 3, per_channel)
        assert coarse.receive() == Comparison(requests[1], 1, 0, 0, 3, [tuple(map(sum, zip(*per_channel)))])


def a_comparison_has_65535_references_at_most():
    with broker(1) as dish:
        dish.tune(100, 140, 1)
        request = Request(100, 140, 40, 3)
        client = student(request, compares=True)
        one, loudest = [reference_frame([(power, False)]) for power in (1, MAX_POWER)]
        sweep = sweep_frame([(1, False)])
        dish.socket.sendall(one * 40_000 + sweep + one * 30_000 + sweep + one + sweep)
        assert client.receive() == Comparison(request, 2, 0, 0, 40_000, [(3, 3, 40_000, 40_000)])
        dish.socket.sendall(loudest * 70_000 + sweep * 3)
        assert client.receive() == Comparison(request, 2, 3, 70_001, 65_535, [(3, 3, 281_470_681_677_825, 65_535)])


def a_student_who_reads_the_largest_comparisons_misses_none_and_one_who_does_not_is_told():
    with broker() as dish:
        request = Request(0, CHANNELS, 1, 1)
        ann, bob = [student(request, compares=True) for _ in range(2)]
        turn = reference_frame([(2, False)] * CHANNELS) + sweep_frame([(3, False)] * CHANNELS)
        values = [(3, 1, 2, 1)] * CHANNELS
        for number in range(50):
            dish.socket.sendall(turn)
            assert bob.receive() == Comparison(request, 1, number, number, 1, values)

        missed = account_for_slices(
            ann, 50, lambda number, body: decode(body) == Comparison(request, 1, number, number, 1, values)
        )
        assert 49 not in missed


def a_full_class_restarts_the_widest_comparison_each_at_a_different_sweep():
    with broker() as dish:
        request = Request(0, CHANNELS, 1, 100)
        witness = student(Request(0, CHANNELS, CHANNELS, 1))
        students = [student(request, compares=True) for _ in range(99)]
        dish.publish_reference([(2, False)] * CHANNELS)
        for number in range(198):
            if 0 < number < 99:
                students[number].restart()
                assert students[number].receive().request == request
            dish.socket.sendall(frame(0x04, pack_readings([(number, False)]) * CHANNELS))
            witness.receive()  # The broker has taken that sweep.

        for first, client in enumerate(students):
            values = [(sum(range(first, first + 100)), 100, 2, 1)] * CHANNELS
            assert client.receive() == Comparison(request, 1, first, 0, 1, values), first


def a_burst_of_twice_what_an_outbox_holds_loses_nothing():
    with broker(1) as dish:
        request = Request(0, 1, 1, 1)
        client = student(request)

        # Python reads more slowly than the broker writes, so the socket has to keep up in its place.
        assert grow_buffer(client, 3 << 20) >= 3 << 20  # The slices come to 1.8 MB.
        dish.socket.sendall(sweep_frame([(7, False)]) * 30_000)
        wait_until_all_is_taken(dish)
        for number in range(30_000):
            message = client.receive()
            assert message == Slice(request, 1, number, [(7, 1)]), (number, message)


def a_student_who_is_always_behind_can_ask_for_less():
    with broker() as dish:
        client = student(Request(0, CHANNELS, 1, 1))
        row = sweep_frame([(1, False)] * CHANNELS)

        # Two slices are made for each one that's read, so the outbox is never empty.
        for turn in range(200):
            dish.socket.sendall(row * 2)
            time.sleep(0.01)
            if turn == 20:
                client.subscribe(Request(0, CHANNELS, CHANNELS, 1))
            body = client.receive_body()
            if body[0] == 0x81:
                assert decode(body).request.width == CHANNELS
                return
        raise AssertionError("the new request was never read")


def a_student_who_closes_just_the_sending_side_has_left():
    with broker(1) as dish:
        request = Request(0, 1, 1, 1)
        leaver, *others = [student(request) for _ in range(100)]
        leaver.socket.shutdown(socket.SHUT_WR)
        assert leaver.input.read() == b""

        # The class was full, so this takes the place that was given up.
        others.append(student(request))
        dish.publish([(7, False)])
        for client in others:
            assert client.receive() == Slice(request, 1, 0, [(7, 1)])


def requests_that_come_just_before_a_close_are_answered():
    with started():
        client = Client(ADDRESS, timeout=60)
        requests = [Request(0, 1, 1, sweeps) for sweeps in (1, 2, 3)]
        for request in requests:
            client.subscribe(request)
        client.socket.shutdown(socket.SHUT_WR)
        assert [client.receive().request for _ in requests] == requests
        assert client.input.read() == b""


def a_student_who_leaves_while_output_is_waiting_gives_up_the_place():
    with broker() as dish:
        small = Request(0, CHANNELS, CHANNELS, 100)
        others = [student(small) for _ in range(98)]
        closer, half_closer = [student(Request(0, CHANNELS, 1, 1)) for _ in range(2)]
        dish.socket.sendall(sweep_frame([(1, False)] * CHANNELS) * 100)
        assert isinstance(others[0].receive(), Slice)

        closer.close()
        half_closer.subscribe(small)  # The close is behind a frame that the broker hasn't read.
        half_closer.socket.shutdown(socket.SHUT_WR)
        time.sleep(2)
        others += [student(small) for _ in range(2)]


def a_student_who_is_refused_while_behind_still_gets_the_error():
    with broker() as dish:
        request = Request(0, CHANNELS, 1, 1)
        client = student(request)
        dish.publish([(7, False)] * CHANNELS)
        client.input.peek()  # The slice is on its way.
        client.subscribe(request._replace(sweeps=0))
        time.sleep(1)  # That's longer than the broker waits before it closes.
        assert client.receive() == Slice(request, 1, 0, [(7, 1)] * CHANNELS)
        assert client.receive_body()[:2] == bytes([0xFF, 2])


def a_student_who_is_refused_while_far_behind_is_sent_or_told_of_every_slice_first():
    for channels, compares, sweeps in [(1024, False, 100), (1024, False, 1000), (CHANNELS, True, 20)]:
        with broker(channels) as dish:
            request = Request(0, channels, 1, 1)
            client = student(request, compares)
            dish.socket.sendall(sweep_frame([(7, False)] * channels) * sweeps)
            wait_until_all_is_taken(dish)
            client.subscribe(request._replace(width=3))
            missed = account_for_slices(client, sweeps, begins_at_sweep)
            assert not (missed and sweeps == 100)
            while (body := client.receive_body())[0] == 0x81:  # That says that the receiver has left.
                pass
            assert (body[:2], client.input.read()) == (bytes([0xFF, 2]), b"")


if __name__ == "__main__":
    run_checks(
        a_full_class_gets_exact_slices_of_the_widest_sweeps,
        the_longest_average_is_exact,
        the_longest_run_is_exact,
        the_widest_comparisons_are_exact,
        a_comparison_has_65535_references_at_most,
        a_student_who_reads_the_largest_comparisons_misses_none_and_one_who_does_not_is_told,
        a_full_class_restarts_the_widest_comparison_each_at_a_different_sweep,
        a_burst_of_twice_what_an_outbox_holds_loses_nothing,
        a_student_who_is_always_behind_can_ask_for_less,
        a_student_who_closes_just_the_sending_side_has_left,
        requests_that_come_just_before_a_close_are_answered,
        a_student_who_leaves_while_output_is_waiting_gives_up_the_place,
        a_student_who_is_refused_while_behind_still_gets_the_error,
        a_student_who_is_refused_while_far_behind_is_sent_or_told_of_every_slice_first,
    )
