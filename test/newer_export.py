#!/usr/bin/env python3
"""Changes a real file while it's being replaced, under each name that the file can go by."""
import glob
import os
import signal
import subprocess
import time
from pathlib import Path

old, short, newer = b"M 1 1 L 2 2\n" * 1_000_000, b"M1 1 2 2\n" * 1_000_000, b"M 3 3\n"
icon = Path("icon")


def move():
    Path("export").write_bytes(newer)
    os.rename("export", icon)


def append():
    with icon.open("ab") as file:
        file.write(newer)


def overwrite():
    icon.write_bytes(newer)


def is_halfway():
    try:
        return any(0 < os.path.getsize(name) < len(short) / 2 for name in glob.glob(".*.saving~"))
    except FileNotFoundError:
        return False  # It has just been renamed.


def run(arguments, change):
    """Returns the exit code and the messages of a run that's stopped for the change."""
    for _ in range(20):
        icon.write_bytes(old)
        command = f'ln -f icon hard; {arguments}'.replace("shorten", 'exec "$PROGRAM" -q')
        process = subprocess.Popen(command, shell=True, stderr=subprocess.PIPE)
        while process.poll() is None and not is_halfway():
            time.sleep(0.001)
        process.send_signal(signal.SIGSTOP)
        was_in_time = is_halfway()
        if was_in_time:
            change()
        process.send_signal(signal.SIGCONT)
        messages = process.communicate()[1]
        if was_in_time:
            return process.returncode, messages
    raise AssertionError(f"{arguments}: no run was caught halfway")


os.symlink("icon", "link")
for arguments in (
    "shorten --in-place icon",
    "shorten icon -o icon",
    "shorten icon -o link",
    "shorten link -o icon",
    "shorten hard -o icon",
    "shorten -o icon < icon",
    "shorten -o icon <> icon",
    "shorten /dev/stdin -o icon < icon",
    "{ read -r line; shorten -o icon; } < icon",
):
    for change, kept in ((move, newer), (append, old + newer), (overwrite, newer)):
        code, messages = run(arguments, change)
        assert code == 3 and b"it has changed" in messages, (arguments, change.__name__, code)
        assert icon.read_bytes() == kept and sorted(os.listdir()) == ["hard", "icon", "link"]

    assert run(arguments, lambda: None) == (0, b""), arguments
    assert icon.read_bytes() == (short.partition(b"\n")[2] if "read" in arguments else short)

# The export may take the input's name, and leave the output's as it was.
assert run("shorten icon -o hard", move)[0] == 3
assert icon.read_bytes() == newer and Path("hard").read_bytes() == old

# A file that isn't the input is replaced, whatever has become of it.
Path("other").write_bytes(old)
assert run("shorten other -o icon", move) == (0, b"") and icon.read_bytes() == short
