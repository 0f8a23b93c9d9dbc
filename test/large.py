#!/usr/bin/env python3
"""Pipes large inputs through the built program, and checks its output and its peak memory."""
from piping import check

check("many paths", (b"", b"M 10,10 L 20,10 Z\n", b""), (b"", b"M10 10H20Z\n", b""))
check(
    "one path",
    (b"M 100.5 100.5", b" C 101 101 99 99 100.6 100.7 L 100.5 100.5", b"\n"),
    (b"M100.5 100.5", b"c.5.5-1.5-1.5.1.2l-.1-.2", b"\n"),
)
check("many subpaths", (b"M0 0", b" H 1 V 1 H 0 V 0 Z", b""), (b"M0 0", b"H1V1H0V0Z", b""))

# Only a tie keeps the input's own letter, so the two outputs show that each of these moves is one.
for square in (b" H 10 V 10 H -10 V -10", b" h 20 v 20 h -20 v -20"):
    terse = square.replace(b" ", b"")
    check(f"one run of ties, {terse.decode()}", (b"M-10-10", square, b""), (b"M-10-10", terse, b""))

check("one number", (b"M1.5", b"0", b" 2\n"), (b"M1.5", b"", b" 2\n"))

# Hundreds wait for the next number to show whether they need an exponent, and for no more than that.
check(
    "one run of hundreds",
    (b"M1234 1234", b" h 100 v 100 h -100 v -100", b""),
    (b"M1234 1234", b"h100v100h-100v-100", b""),
)
check("zeros after hundreds", (b"M1 1h100", b" 0", b" .5"), (b"M1 1h1e2", b".0", b".5"))

widest = b"9999999999." + b"9" * 40
check(
    "the longest numbers",
    (b"M0 0", b" H " + widest + b" v 1E-40 H 0 V 0", b""),
    (b"M0 0", b"H" + widest + b"v1e-40H0V0", b""),
)
