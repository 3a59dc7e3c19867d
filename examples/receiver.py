"""Plays a dish that sees the hydrogen line, ten sweeps a second: receiver.py HOST:PORT TOKEN"""
import math
import random
import sys
import time

from feed import Client

LOW, HIGH, CHANNELS = 1_419_200_000, 1_421_600_000, 1024
HYDROGEN = 1_420_405_752


def reading(channel):
    if random.random() < 0.02:
        return 4_000_000_000, True
    middle = LOW + (channel + 0.5) * (HIGH - LOW) / CHANNELS
    power = 1000 + 400 * math.exp(-(((middle - HYDROGEN) / 100_000) ** 2))
    return round(random.expovariate(1 / power)), False


dish = Client(sys.argv[1])
dish.sign_in(sys.argv[2])
dish.tune(LOW, HIGH, CHANNELS)
while True:
    dish.publish([reading(channel) for channel in range(CHANNELS)])
    time.sleep(0.1)
