"""Draws each slice as bars: student.py HOST:PORT LOW_HZ HIGH_HZ WIDTH_HZ SWEEPS"""
import sys

from feed import Client, Missed, Refused, Request, Status


def draw(request, values):
    means = [total / count if count else None for total, count in values]
    top = max((mean for mean in means if mean), default=1)
    for index, (mean, (_, count)) in enumerate(zip(means, values)):
        megahertz = (request.low + index * request.width) / 1e6
        bar = "all flagged" if mean is None else f"{'#' * round(40 * mean / top)} {mean:.0f}"
        print(f"{megahertz:12.3f} MHz {count:6} clean  {bar}")


student = Client(sys.argv[1])
student.subscribe(Request(*map(int, sys.argv[2:])))
try:
    while True:
        message = student.receive()
        if isinstance(message, Status):
            print(message.coverage, message.tuning or "")
        elif isinstance(message, Missed):
            print(f"fell behind, and missed {message.slices} slices")
        else:
            print(f"from sweep {message.first_sweep}:")
            draw(message.request, message.values)
        sys.stdout.flush()
except (Refused, EOFError) as end:
    sys.exit(end.args[-1])
