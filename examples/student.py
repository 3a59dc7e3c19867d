"""Draws each slice as bars: student.py HOST:PORT LOW_HZ HIGH_HZ WIDTH_HZ SWEEPS [--compare]

With --compare, each bar is the value's average divided by its reference's, minus 1.
Press Enter to start the average again.
"""
import contextlib
import signal
import sys
import threading
import time

from feed import Client, Comparison, Missed, Refused, Request, Status


def draw(request, values):
    means = [total / count if count else None for total, count in values]
    top = max((mean for mean in means if mean), default=1)
    for index, (mean, (_, count)) in enumerate(zip(means, values)):
        megahertz = (request.low + index * request.width) / 1e6
        bar = "all flagged" if mean is None else f"{'#' * round(40 * mean / top)} {mean:.0f}"
        print(f"{megahertz:12.3f} MHz {count:6} clean  {bar}")


def excess_over_reference(total, count, reference_total, reference_count):
    """Returns a number, or the reason why there isn't one."""
    if not count:
        return "all flagged"
    if not reference_count:
        return "reference all flagged"
    if not reference_total:
        return "reference is zero"
    return (total / count) / (reference_total / reference_count) - 1


def draw_comparison(request, values):
    excesses = [excess_over_reference(*value) for value in values]
    top = max((abs(excess) for excess in excesses if not isinstance(excess, str)), default=0) or 1
    for index, excess in enumerate(excesses):
        megahertz = (request.low + index * request.width) / 1e6
        if isinstance(excess, str):
            bar = excess
        else:
            bar = f"{excess:+.2f} " + ("#" if excess > 0 else "-") * round(40 * abs(excess) / top)
        print(f"{megahertz:12.3f} MHz  {bar}")


def restart_at_each_line(student):
    # It's unbuffered, since Python can't exit while a thread is waiting on sys.stdin's buffer.
    with open(0, "rb", buffering=0, closefd=False) as keyboard:
        while True:
            with contextlib.suppress(OSError):
                for _ in keyboard:
                    student.restart()
            if not keyboard.isatty():
                return
            time.sleep(0.1)  # A terminal can be read again after Ctrl-D, or once a background job gets it back.


address, *fields = [argument for argument in sys.argv[1:] if argument != "--compare"]
student = Client(address)
ask = student.compare if "--compare" in sys.argv else student.subscribe
ask(Request(*map(int, fields)))
if hasattr(signal, "SIGTTIN"):
    signal.signal(signal.SIGTTIN, signal.SIG_IGN)  # Or reading the keyboard would stop a background job.
if sys.stdin:  # If it was closed, descriptor 0 may now be the connection.
    threading.Thread(target=restart_at_each_line, args=[student], daemon=True).start()
try:
    while True:
        message = student.receive()
        if isinstance(message, Status):
            print(message.coverage, message.tuning or "")
        elif isinstance(message, Missed):
            print(f"fell behind, and missed {message.slices} slices")
        elif isinstance(message, Comparison) and not message.references:
            print(f"from sweep {message.first_sweep}: can't compare, with no reference under this tuning")
        elif isinstance(message, Comparison):
            print(f"from sweep {message.first_sweep}, against {message.references} references:")
            draw_comparison(message.request, message.values)
        else:
            print(f"from sweep {message.first_sweep}:")
            draw(message.request, message.values)
        sys.stdout.flush()
except (Refused, EOFError) as end:
    sys.exit(end.args[-1])
except KeyboardInterrupt:
    sys.exit(130)
