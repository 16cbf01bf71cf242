#!/usr/bin/env python3
"""Stops `steps` with real signals, and looks at what it leaves behind."""
import os
import signal
import subprocess
import time
from pathlib import Path

DESIGN = Path(__file__).parent.parent / "designs" / "lobby.clocks"
FOLDER = Path("streams")


def start(minutes, *options):
    command = [os.environ["PROGRAM"], "steps", DESIGN, "--from", "00:00", "--minutes", str(minutes)]

    # A script that's run in the background ignores Ctrl-C, and so would its children.
    return subprocess.Popen(
        [*command, *options],
        stdout=subprocess.PIPE,
        preexec_fn=lambda: signal.signal(signal.SIGINT, signal.SIG_DFL),
    )


def stop(process, sign):
    process.send_signal(sign)
    try:
        assert process.wait(timeout=3) == -sign, process.returncode
    finally:
        process.kill()


# Ten days take several seconds, so the signal comes while they're being written.
FOLDER.mkdir()
process = start(14_400, "--out", FOLDER / "day.steps")
while process.poll() is None and not any(file.stat().st_size for file in FOLDER.iterdir()):
    time.sleep(0.001)
stop(process, signal.SIGINT)
assert not list(FOLDER.iterdir()), list(FOLDER.iterdir())
