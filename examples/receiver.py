"""Plays a dish that sees the hydrogen line, ten rows a second: receiver.py HOST:PORT TOKEN [--switch]

With --switch, it alternates ten references with ten sweeps, and a ripple in both hides the line.
"""
import itertools
import math
import random
import select
import sys

from feed import Client, Refused

LOW, HIGH, CHANNELS = 1_419_200_000, 1_421_600_000, 1024
HYDROGEN = 1_420_405_752
RIPPLE_PERIOD = 250_000


def reading(channel, sees_sky, has_ripple):
    if random.random() < 0.02:
        return 4_000_000_000, True
    middle = LOW + (channel + 0.5) * (HIGH - LOW) / CHANNELS
    power = 1000
    if sees_sky:
        power += 400 * math.exp(-(((middle - HYDROGEN) / 100_000) ** 2))
    if has_ripple:
        power *= 1 + 0.7 * math.sin(2 * math.pi * (middle - LOW) / RIPPLE_PERIOD)
    return round(random.expovariate(1 / power)), False


switches = "--switch" in sys.argv
address, token = [argument for argument in sys.argv[1:] if argument != "--switch"]
dish = Client(address)
try:
    dish.sign_in(token)
    dish.tune(LOW, HIGH, CHANNELS)
    for sees_sky in itertools.cycle([False] * 10 + [True] * 10 if switches else [True]):
        publish = dish.publish if sees_sky else dish.publish_reference
        publish([reading(channel, sees_sky, has_ripple=switches) for channel in range(CHANNELS)])
        if select.select([dish.socket], [], [], 0.1)[0]:
            dish.receive()  # By now, the broker only speaks to end the connection.
except (Refused, EOFError, ConnectionError) as end:
    sys.exit(end.args[-1])
except KeyboardInterrupt:
    sys.exit(130)
