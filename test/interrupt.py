#!/usr/bin/env python3
"""Stops `steps` with real signals, and looks at what it leaves behind."""
import os
import signal
import subprocess
import time
from pathlib import Path

DESIGN = Path(__file__).parent.parent / "designs" / "lobby.clocks"
FOLDER = Path("streams")
OLD = b"an old stream"
SIGNALS = [signal.SIGINT, signal.SIGTERM, signal.SIGHUP]

# A script that's run in the background may ignore some of these, and so would its children.
for sign in SIGNALS:
    signal.signal(sign, signal.SIG_DFL)


def start(*options):
    command = [os.environ["PROGRAM"], "steps", DESIGN, "--from", "00:00", "--minutes", "14400"]
    return subprocess.Popen([*command, *options], stdout=subprocess.PIPE)


def stop(process, sign):
    process.send_signal(sign)
    try:
        assert process.wait(timeout=3) == -sign, process.returncode
    finally:
        process.kill()


def sizes():
    return {file.name: file.stat().st_size for file in FOLDER.iterdir()}


FOLDER.mkdir()
Path("link").symlink_to(FOLDER / "old.steps")
(FOLDER / "old.steps").write_bytes(OLD)
os.mkfifo("pipe")
unread = os.open("pipe", os.O_RDONLY | os.O_NONBLOCK)

for sign in SIGNALS:
    # Ten days take several seconds, so the signal comes while they're being written.
    for out in [FOLDER / "day.steps", FOLDER / "old.steps", "link"]:
        process = start("--out", out)
        while process.poll() is None and sum(sizes().values()) == len(OLD):
            time.sleep(0.001)
        stop(process, sign)
        assert sizes() == {"old.steps": len(OLD)}, (sign, out, sizes())
        assert (FOLDER / "old.steps").read_bytes() == OLD

    # It stops just as promptly if it's stuck on a pipe that nobody reads.
    for options in [[], ["--out", "/dev/stdout"], ["--out", "pipe"]]:
        process = start(*options)
        time.sleep(0.2)
        stop(process, sign)
