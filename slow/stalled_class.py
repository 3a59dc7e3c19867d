#!/usr/bin/env python3
"""Has a whole class read nothing for four minutes, on real sockets and with little memory.

That's longer than TCP keepalive takes to drop a dead connection. It reads the broker's memory from
/proc, so it needs Linux.

PROGRAM=tmp/main PORT=7000 slow/stalled_class.py
"""
import pathlib
import re
import sys
import time

sys.dont_write_bytecode = True
sys.path.insert(0, str(pathlib.Path(__file__).resolve().parent.parent / "test"))
from support.harness import (
    CHANNELS, SMALL_CLASS, SMALL_MEMORY, account_for_slices, begins_at_sweep, receiver, started, student
)
from feed import Request, sweep_frame

SWEEPS = 2400


def peak_megabytes(process):
    status = pathlib.Path(f"/proc/{process.pid}/status").read_text()
    return int(re.search(r"VmHWM:\s*(\d+)", status)[1]) >> 10


with started(SMALL_MEMORY) as process:
    dish = receiver(CHANNELS)
    students = [student(Request(low, CHANNELS, 1, 1)) for low in range(SMALL_CLASS)]
    row = sweep_frame([(1, False)] * CHANNELS)
    peaks = []
    for _ in range(SWEEPS):
        dish.socket.sendall(row)
        time.sleep(0.1)
        peaks.append(peak_megabytes(process))
    assert peaks[-1] <= peaks[SWEEPS // 4] + 4, peaks[::100]

    # The first student is still stalled at the shutdown.
    for client in students[1:]:
        account_for_slices(client, SWEEPS, begins_at_sweep)
    process.terminate()
    process.wait(5)
print(f"passed, in {peaks[-1]} MB")
