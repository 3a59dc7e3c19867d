"""Starts the built broker, and connects to it as the receiver or a student."""
import contextlib
import os
import resource
import secrets
import socket
import subprocess
import time

from feed import Client, Refused, Request, decode

ADDRESS = f"127.0.0.1:{os.environ['PORT']}"
CHANNELS = 65_536
MAX_POWER = 2**32 - 1
TOKEN = secrets.token_hex(16)
SMALL_REQUEST = Request(0, 4, 4, 1)  # It's all of the band that `receiver` tunes to by default.
FULL = (3, "the broker is full")

SMALL_MEMORY = "256M"  # Half of this is for seats, at 12 MB each.
SMALL_CLASS = 8  # That makes ten seats, and two are for receivers.


def run_checks(*checks):
    for check in checks:
        start = time.monotonic()
        check()
        print(f"{check.__name__}: {time.monotonic() - start:.1f} s")


def launch(memory=None, files=None, **options):
    environment = {**os.environ, "RECEIVER_TOKENS": f"dish:{TOKEN}"}
    if memory:
        environment["STET_MEMORY"] = memory
    if files:
        options["preexec_fn"] = lambda: resource.setrlimit(resource.RLIMIT_NOFILE, (files, files))
    command = [os.environ["PROGRAM"], "--listen", ADDRESS]
    return subprocess.Popen(command, env=environment, stdout=subprocess.PIPE, **options)


@contextlib.contextmanager
def started(memory=None, files=None):
    """Runs the broker, which has to last until it's told to stop."""
    process = launch(memory, files)
    try:
        assert process.stdout.readline().startswith(b"listening")
        yield process
        process.terminate()
        assert process.wait(30) == 0
    finally:
        process.kill()


def receiver(channels=4):
    """Signs in, and tunes to that many channels of 1 Hz."""
    dish = Client(ADDRESS, timeout=60)
    dish.sign_in(TOKEN)
    dish.tune(0, channels, channels)
    return dish


@contextlib.contextmanager
def broker(channels=CHANNELS, memory=None):
    """Starts the broker, and yields its receiver."""
    with started(memory):
        dish = receiver(channels)
        yield dish


def student(request, compares=False):
    client = Client(ADDRESS, timeout=60)
    (client.compare if compares else client.subscribe)(request)
    while client.receive().coverage != "live":
        pass
    return client


def fill_the_class():
    """Returns the students who got in before the first was turned away."""
    students = []
    while True:
        client = Client(ADDRESS, timeout=60)
        client.subscribe(SMALL_REQUEST)
        try:
            client.receive()
        except Refused as error:
            assert error.args == FULL
            client.close()
            return students
        students.append(client)


def wait_until_all_is_taken(dish):
    """Ends the receiver's connection. The broker closes its side once it has taken every sweep."""
    dish.socket.shutdown(socket.SHUT_WR)
    assert dish.input.read() == b""


def account_for_slices(client, due, is_slice):
    """Reads until just `due` slices have been delivered or counted, and returns the missed ones' numbers.

    `is_slice(number, body)` has to accept each one that's delivered. It's given the bytes, since decoding
    the largest takes longer than the broker takes to make them.
    """
    missed, number = [], 0
    while number < due:
        body = client.receive_body()
        if body[0] == 0x83:
            count = decode(body).slices
            assert number + count <= due, (number, count)
            missed += range(number, number + count)
            number += count
        else:
            assert is_slice(number, body), (number, body[:64])
            number += 1
    return missed


def begins_at_sweep(number, body):
    return decode(body).first_sweep == number


def grow_buffer(client, size):
    """Asks for the client's socket to take that many bytes unread, and returns how many it will."""
    # Linux grows the buffer to fit a low-water mark, where SO_RCVBUF is often capped at 208 KB.
    client.socket.setsockopt(socket.SOL_SOCKET, socket.SO_RCVLOWAT, size)
    client.socket.setsockopt(socket.SOL_SOCKET, socket.SO_RCVLOWAT, 1)
    return client.socket.getsockopt(socket.SOL_SOCKET, socket.SO_RCVBUF)
