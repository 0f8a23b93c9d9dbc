"""Helps the scripts to check a large input's output and peak memory."""
import hashlib
import os
import subprocess
import threading


def peak_kilobytes(process):
    with open(f"/proc/{process.pid}/status") as status:
        return next(int(line.split()[1]) for line in status if line.startswith("VmHWM"))


def run(options, head, body, count, tail):
    """Returns the output's digest and the peak memory, for an input with `count` bodies."""
    process = subprocess.Popen(
        [os.environ["PROGRAM"], "--quiet", *options], stdin=subprocess.PIPE, stdout=subprocess.PIPE
    )
    digest = hashlib.sha256()

    def read_output():
        while chunk := process.stdout.read(1 << 16):
            digest.update(chunk)

    reader = threading.Thread(target=read_output)
    reader.start()
    process.stdin.write(head)
    for _ in range(count):
        process.stdin.write(body)
    process.stdin.flush()
    peak = peak_kilobytes(process)
    process.stdin.write(tail)
    process.stdin.close()
    reader.join()
    assert process.wait() == 0
    return digest.digest(), peak


def check(name, given, expected, options=()):
    """`given` and `expected` are a head, a body that's repeated, and a tail."""
    repeats = 1_000_000 // len(given[1])
    peaks = []
    for megabytes in (2, 100):
        digest, peak = run(options, given[0], given[1] * repeats, megabytes, given[2])
        wanted = expected[0] + expected[1] * repeats * megabytes + expected[2]
        assert digest == hashlib.sha256(wanted).digest(), f"{name}: wrong output"
        peaks.append(peak)
    assert peaks[1] < peaks[0] + 2048, f"{name}: memory grew from {peaks[0]} to {peaks[1]} KB"
    print(f"{name}: {peaks[1]} KB")
