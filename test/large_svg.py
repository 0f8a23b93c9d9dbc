#!/usr/bin/env python3
"""Checks the output and the peak memory for large documents, piped and in place."""
import os
import subprocess
import time

from piping import check, peak_kilobytes


def check_svg(name, given, expected=None):
    check(name, given, expected or given, ["--svg"])


check_svg(
    "many paths",
    (b"<svg>", b'<path fill="none" d="M 10,10 L 20,10 Z"/>\n', b"</svg>"),
    (b"<svg>", b'<path fill="none" d="M10 10H20Z"/>\n', b"</svg>"),
)
check_svg(
    "one wrapped path",
    (b"<path d='M0 0", b" H 1 V 1\r\n  H 0 V 0&#10;Z", b"'/>"),
    (b"<path d='M0 0", b"H1V1H0V0Z", b"'/>"),
)
check_svg("one reference", (b"<path d='M1&#", b"0", b"32;2'/>"), (b"<path d='M1", b"", b" 2'/>"))
check_svg("one element's name", (b"<", b"path", b" d='M 1 1'/>"))
check_svg("one attribute's name", (b"<path ", b"d", b"='M 1 1'/>"))
check_svg("one comment", (b"<!--", b"<path d='M 1 1'/> - ", b"-->"))
check_svg("one image", (b"<image href='data:image/png;base64,", b"iVBORw0K", b"'/>"))
check(
    "many paths with --space-flags",
    (b"", b"<path d='M0 0a5 5 0 019 9'/><path d='M0&#32;0a5 5 0 019 9'/>", b""),
    (b"", b"<path d='M0 0a5 5 0 019 9'/><path d='M0 0a5 5 0 0 1 9 9'/>", b""),
    ["--svg", "--space-flags"],
)

# With --in-place, a file of over 100 MB is whole after a kill, and is never held in memory. Nor
# are the svg elements that are open.
image = b"<image href='" + b"iVBORw0K" * 12_500_000 + b"'/>"
image = b"<svg>" * 3_000_000 + image + b"</svg>" * 3_000_000
long, short = b"<path d='M 1 1'/>" + image, b"<path d='M1 1'/>" + image
command = [os.environ["PROGRAM"], "--svg", "--in-place", "--quiet", "large.svg"]


def contents():
    with open("large.svg", "rb") as file:
        return file.read()


with open("large.svg", "wb") as file:
    file.write(long)

process = subprocess.Popen(command)
while process.poll() is None and os.listdir() == ["large.svg"]:
    time.sleep(0.001)
process.kill()
process.wait()
assert contents() in (long, short), "a kill left the file half replaced"

process = subprocess.Popen(command)
peak = 0
while process.poll() is None:
    try:
        peak = peak_kilobytes(process)
    except (StopIteration, ProcessLookupError):
        pass  # It has just ended.
    time.sleep(0.001)
assert process.returncode == 0 and contents() == short and os.listdir() == ["large.svg"]
assert 0 < peak < 20_000, f"--in-place took {peak} KB"
print(f"in place: {peak} KB")
