#!/usr/bin/env python3
"""Sends 21 GB each of sweeps and references, to make the largest sums and counts that the limits allow.

PROGRAM=tmp/main PORT=7000 slow/largest_sum.py
"""
import pathlib
import sys

sys.dont_write_bytecode = True
sys.path.insert(0, str(pathlib.Path(__file__).resolve().parent.parent / "test"))
from support.harness import CHANNELS
from support.longest import the_longest_average_is_exact, the_longest_run_is_exact

the_longest_average_is_exact(CHANNELS)
the_longest_run_is_exact(CHANNELS)
print("passed")
