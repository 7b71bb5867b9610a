#!/usr/bin/env python3
"""Stops the built program in mid-quake on real links, which only show their progress in steps."""
import os
import pty
import signal
import socket
import subprocess
import time
import tty
from concurrent.futures import ThreadPoolExecutor

FILTER = [os.environ["PROGRAM"], *"--sensors 2 --short 1 --long 3 --lead 150000".split()]
UNPACK = [os.environ["PROGRAM"], "--unpack"]
GAVE_UP = b"keep-the-shaking: output was lost: the link took nothing for 30s\n"


def terminal():
    far, near = pty.openpty()
    tty.setraw(near)
    return far, near


def local_socket():
    return [end.detach() for end in socket.socketpair()]


def read(link, size):
    try:
        return os.read(link, size)
    except OSError:  # A terminal ends with an error.
        return b""


def stop(command, open_link):
    """Signals once the link is full. Returns the process, the far end and the first byte sent."""
    far, near = open_link()
    process = subprocess.Popen(command, stdout=near, stderr=subprocess.PIPE)
    os.close(near)
    first = read(far, 1)
    time.sleep(2)
    process.terminate()
    return process, far, first


def check_slow(command, open_link):
    """The link takes 240 bytes a second for 36 s, and then all the rest."""
    process, far, sent = stop(command, open_link)
    start = time.monotonic()
    for second in range(1, 37):
        time.sleep(max(start + second - time.monotonic(), 0))
        sent += read(far, 240)
    while more := read(far, 65536):
        sent += more
    assert sent == expected, (command, open_link, len(sent), len(expected), sent[-30:])
    assert process.wait() == -signal.SIGTERM
    assert process.stderr.read() == b"", (command, open_link)


def check_dead(command, open_link):
    process, _, _ = stop(command, open_link)
    start = time.monotonic()
    try:
        assert process.wait(45) == -signal.SIGTERM
        assert time.monotonic() - start > 29, (command, open_link)
        assert process.stderr.read() == GAVE_UP, (command, open_link)
    finally:
        process.kill()


# The last row releases a lead-up of 1.5 MB, so the whole input has been read before the link fills.
with open("recording", "w") as recording:
    recording.writelines(f"{tick} {tick % 2} {tick % 2}\n" for tick in range(150_000))
    recording.write("150000 900 900\n")
expected = subprocess.check_output([*FILTER, "recording"])
assert expected.startswith(b"event 150000 sensors 1 2\n0 0 0\n")

# Packed, it's one block, which the far end has to read whole too.
with open("packed", "wb") as packed:
    packed.write(subprocess.check_output([*FILTER, "--pack", "200000", "recording"]))

with ThreadPoolExecutor(12) as pool:
    checks = [
        pool.submit(check, command, open_link)
        for check in (check_slow, check_dead)
        for command in ([*FILTER, "recording"], [*UNPACK, "packed"])
        for open_link in (os.pipe, terminal, local_socket)
    ]
for check in checks:
    check.result()
