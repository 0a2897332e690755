#!/usr/bin/env python3
"""Runs test/waiting.py's checks with 10,000 tasks.

Run it in an empty folder, with PROGRAM and PORT set.
"""
import os
import sys

sys.dont_write_bytecode = True
sys.path.insert(0, os.path.join(os.path.dirname(__file__), "..", "test"))
from waiting import compare

compare(10_000)
