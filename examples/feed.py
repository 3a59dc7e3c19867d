"""A small client for the spectrum feed, for a student or the receiver. README.md has the protocol."""
import socket
import struct
from collections import namedtuple

Request = namedtuple("Request", "low high width sweeps")
Tuning = namedtuple("Tuning", "number low high channels")
Status = namedtuple("Status", "request coverage tuning")
Slice = namedtuple("Slice", "request tuning first_sweep values")  # Each value is (sum, count).
# Each value is (sum, count, reference sum, reference count).
Comparison = namedtuple("Comparison", "request tuning first_sweep first_reference references values")
Missed = namedtuple("Missed", "slices")
SignedIn = namedtuple("SignedIn", "")

COVERAGES = ["off air", "live", "outside the tuning", "finer than the tuning"]


class Refused(Exception):
    """The broker ended the connection. The arguments are its code and its reason."""


def frame(kind, fields):
    return struct.pack(">IB", 1 + len(fields), kind) + fields


def pack_readings(readings):
    """Each reading is (power, is_flagged)."""
    return b"".join(struct.pack(">I?", *reading) for reading in readings)


def sweep_frame(readings):
    return frame(0x04, pack_readings(readings))


def reference_frame(readings):
    return frame(0x05, pack_readings(readings))


def decode(body):
    kind, fields = body[0], body[1:]
    if kind == 0x81:
        tuning = Tuning(*struct.unpack(">QQQI", fields[27:])) if fields[27:] else None
        return Status(Request(*struct.unpack_from(">QQQH", fields)), COVERAGES[fields[26]], tuning)
    if kind == 0x82:
        *request, tuning, first_sweep = struct.unpack_from(">QQQHQQ", fields)
        values = list(struct.iter_unpack(">QI", fields[42:]))
        return Slice(Request(*request), tuning, first_sweep, values)
    if kind == 0x83:
        return Missed(*struct.unpack(">Q", fields))
    if kind == 0x84:
        return SignedIn()
    if kind == 0x85:
        request = Request(*struct.unpack_from(">QQQH", fields))
        values = list(struct.iter_unpack(">QIQI", fields[52:]))
        return Comparison(request, *struct.unpack_from(">QQQH", fields, 26), values)
    raise Refused(fields[0], fields[1:].decode())


class Client:
    def __init__(self, address, timeout=None):
        host, port = address.rsplit(":", 1)
        self.socket = socket.create_connection((host, int(port)), timeout)
        self.input = self.socket.makefile("rb")

    def subscribe(self, request):
        self.socket.sendall(frame(0x01, struct.pack(">QQQH", *request)))

    def compare(self, request):
        self.socket.sendall(frame(0x06, struct.pack(">QQQH", *request)))

    def restart(self):
        self.socket.sendall(frame(0x07, b""))

    def sign_in(self, token):
        self.socket.sendall(frame(0x02, token.encode()))
        self.receive()

    def tune(self, low, high, channels):
        self.socket.sendall(frame(0x03, struct.pack(">QQI", low, high, channels)))

    def publish(self, readings):
        self.socket.sendall(sweep_frame(readings))

    def publish_reference(self, readings):
        self.socket.sendall(reference_frame(readings))

    def receive(self):
        return decode(self.receive_body())

    def receive_body(self):
        return self._read(int.from_bytes(self._read(4), "big"))

    def close(self):
        self.input.close()
        self.socket.close()

    def _read(self, size):
        data = self.input.read(size)
        if len(data) < size:
            raise EOFError("the broker closed the connection")
        return data
