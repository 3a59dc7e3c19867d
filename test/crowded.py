#!/usr/bin/env python3
"""Crowds the built broker with connections that it isn't serving, and has the receiver sign in."""
import contextlib
import struct
import sys
import time

sys.dont_write_bytecode = True
from support.harness import ADDRESS, SMALL_REQUEST, TOKEN, fill_the_class, receiver, run_checks, started
from feed import Client, Refused, Slice, frame, sweep_frame

# Each is a limit on memory and one on open files. The last has room for 100 students.
MACHINES = [("72M", 256), ("4G", 64), ("4G", 256)]
SUBSCRIBE = frame(0x01, struct.pack(">QQQH", *SMALL_REQUEST))
SIGN_IN = frame(0x02, TOKEN.encode())


def stall_after(start):
    def crowd(size):
        clients = [Client(ADDRESS, timeout=60) for _ in range(size)]
        send_from_each(clients, start)
        time.sleep(0.2)
        return clients
    return crowd


def keep_sending_after(refused_frame):
    def crowd(size):
        clients = []
        for _ in range(size):
            clients.append(Client(ADDRESS, timeout=60))
            send_from_each(clients[-1:], refused_frame)
        for _ in range(40):
            send_from_each(clients, b"x")
            time.sleep(0.05)
        return clients
    return crowd


def lose_receivers_partway_through_a_sweep(_size):
    clients = []
    for _ in range(3):
        clients.append(receiver())
        clients[-1].socket.sendall(sweep_frame([(1, False)] * 4)[:9])
        time.sleep(0.1)
    return clients


def send_from_each(clients, data):
    for client in clients:
        with contextlib.suppress(ConnectionError):  # The broker may end any of these.
            client.socket.sendall(data)


CROWDS = {
    "silent": stall_after(b""),
    "stalled in the size": stall_after(SUBSCRIBE[:2]),
    "stalled after the size": stall_after(SUBSCRIBE[:4]),
    "stalled in a Subscribe": stall_after(SUBSCRIBE[:-1]),
    "stalled in a Sign in": stall_after(SIGN_IN[:-1]),
    "refused as full": keep_sending_after(SUBSCRIBE),
    "refused as malformed": keep_sending_after(b"\xff" * 4),
    "refused for a bad token": keep_sending_after(frame(0x02, b"guess")),
    "lost receivers": lose_receivers_partway_through_a_sweep,
}


def expect_a_new_receiver_to_reach(students):
    with contextlib.closing(receiver()) as dish:
        dish.publish([(5, False)] * 4)
        for client in students:
            while not isinstance(message := client.receive(), Slice):
                pass
            assert message.values == [(20, 4)]


def no_crowd_keeps_a_receiver_from_taking_over_or_costs_a_student_their_place():
    kept_out = []
    for memory, files in MACHINES:
        for name, crowd in CROWDS.items():
            with started(memory, files):
                students = fill_the_class()
                others = [receiver()]
                try:
                    others += crowd(files)  # The broker can't hold more connections than that.
                    expect_a_new_receiver_to_reach(students)
                except (Refused, ConnectionError, EOFError) as error:
                    kept_out.append(f"{memory}, {files} files, {name}: {error!r}")
                for client in students + others:
                    client.close()
    assert not kept_out, "\n".join(["", *kept_out])


if __name__ == "__main__":
    run_checks(no_crowd_keeps_a_receiver_from_taking_over_or_costs_a_student_their_place)
