#!/usr/bin/env python3
"""Checks that 10,000 documents cost less than twice as much if 500 translators wait for them.

Run it in an empty folder, with PROGRAM and PORT set.
"""
import os
import sys

sys.dont_write_bytecode = True
sys.path.insert(0, os.path.join(os.path.dirname(__file__), "..", "test"))
from waiting import plain, times_the_cost

assert times_the_cost(10_000, plain) < 2
