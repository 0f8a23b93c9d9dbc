#!/usr/bin/env python3
"""Checks the output and the peak memory for one long path of arcs."""
from piping import check

# With --space-flags, a path's arcs have their flags apart unless it can't pay for that.
start, joined, apart = b"M1e-9 1e-9", b"a5 5 0 019 9z", b"a5 5 0 0 1 9 9z"
for given, expected in ((apart, apart), (joined, joined), (b"a 5 5 0 019 9 z ", apart)):
    name = f"one path of {given.decode()}"
    check(name, (start, given, b""), (start, expected, b""), ["--space-flags"])
