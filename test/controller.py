#!/usr/bin/env python3
"""Plays the part of the lobby's hardware: reads a real step stream by its documented format, one
pulse at a time, and compares the hands with the digits that the design draws, and the pulses with
a plan."""
import os
import struct
import subprocess
import zlib
from pathlib import Path

DESIGN = Path(__file__).parent.parent / "designs" / "lobby.clocks"


def clocks(*arguments, stream=None):
    command = [os.environ["PROGRAM"], *arguments]
    return subprocess.run(command, input=stream, stdout=subprocess.PIPE, check=True).stdout


lines = [line.split() for line in DESIGN.read_text("utf-8").splitlines() if line]
shapes = {w[1]: sorted([2 * int(w[2]), 2 * int(w[3])]) for w in lines if w[0] == "shape"}
glyphs = {
    name: [row[column] for row in lines[at + 1 : at + 7]]
    for at, words in enumerate(lines) if words[0] == "glyphs"
    for column, name in enumerate(words[1:])
}


def drawn_dials(time):
    return [shapes[shape] for row in range(6) for name in time for shape in glyphs[name][row]]


def records(stream, header_size, row_size):
    """Yields each record after the header, as its ticks and its rows."""
    at, checksum = 0, 0
    while at < len(stream):
        kind, ticks = struct.unpack_from("<cI", stream, at)
        size = {b"C": header_size, b"R": 5, b"P": 5 + (1 + ticks) * row_size, b"E": 1}[kind]
        checksum = zlib.crc32(stream[at : at + size], checksum)
        assert struct.unpack_from("<I", stream, at + size) == (checksum,)
        if kind in b"RP":
            starts = range(at + 5, at + size, row_size)
            yield ticks, [int.from_bytes(stream[i : i + row_size], "little") for i in starts]
        at += size + 4
    assert kind == b"E"


def motors_of(stream):
    return [struct.unpack_from("<HHB", stream, 14 + 5 * motor) for motor in range(156)]


def gears_of(stream):
    """Returns where a stream's header says that the hands and the motors' shafts are."""
    motors = motors_of(stream)
    hands = [position for position, _, _ in motors]
    return hands, [position + steps * clockwise for position, steps, clockwise in motors]


def drive(stream, hands, shafts, times):
    """Drives the gears by a stream's pulses, and checks that its minutes end on these times."""
    slack = [steps for _, steps, _ in motors_of(stream)]
    assert slack == [11 if motor == 30 else 4 for motor in range(156)]

    now, last_pulse = 0, [0] * 156
    for ticks, rows in records(stream, 14 + 5 * 156, 20):
        for tick, row in enumerate(rows[1:], now + 1):
            while row:
                motor = row.bit_length() - 1
                row ^= 1 << motor
                assert tick - last_pulse[motor] >= 4, f"motor {motor} is too fast at tick {tick}"
                last_pulse[motor] = tick
                shafts[motor] += 1 if rows[0] >> motor & 1 else -1
                hands[motor] = min(max(hands[motor], shafts[motor] - slack[motor]), shafts[motor])

        now += ticks
        if now % 60_000 == 0:
            time, positions = times.pop(0), [hand % 720 for hand in hands]
            dials = [sorted(positions[i : i + 2]) for i in range(0, 156, 2)]
            assert dials == drawn_dials(time), time
            frame = clocks("frames", "--at", f"{now}ms", stream=stream).decode().split()
            assert frame == [f"{time}:00.000", *map(str, positions)], time

    assert not times


stream = clocks("steps", DESIGN, "--from", "23:57", "--minutes", "5")
assert struct.unpack_from("<4s5H", stream) == (b"CLK1", 13, 6, 720, 1000, 23 * 60 + 57)
hands, shafts = gears_of(stream)
drive(stream, hands, shafts, ["23:58", "23:59", "00:00", "00:01", "00:02"])

# The same gears go on, with no homing, as the time is set forward and then back.
for start, times in [(2 * 60 + 59, ["03:00", "03:01"]), (1 * 60 + 59, ["02:00"])]:
    Path("earlier").write_bytes(stream)
    options = ["--after", "earlier", "--set", times[0], "--minutes", str(len(times))]
    stream = clocks("steps", DESIGN, *options)
    assert struct.unpack_from("<4s5H", stream) == (b"CLK1", 13, 6, 720, 1000, start)
    assert gears_of(stream) == (
        [hand % 720 for hand in hands],
        [hand % 720 + shaft - hand for hand, shaft in zip(hands, shafts)],
    )
    drive(stream, hands, shafts, times)

# A whole day is too many pulses for Python, so this relies on the simulation that it just checked.
day = subprocess.Popen(
    [os.environ["PROGRAM"], "steps", DESIGN, "--from", "00:00", "--minutes", "1440"],
    stdout=subprocess.PIPE,
)
frames = subprocess.check_output([os.environ["PROGRAM"], "frames", "--fps", "1"], stdin=day.stdout)
minutes = frames.splitlines()[::60]
assert day.wait() == 0 and len(minutes) == 1441
for minute, frame in enumerate(minutes):
    time, positions = f"{minute // 60 % 24:02}:{minute % 60:02}", [*map(int, frame.split()[1:])]
    assert [sorted(positions[i : i + 2]) for i in range(0, 156, 2)] == drawn_dials(time), time


def plan_of(stream, turns):
    """Works out a plan from a stream's own pulses, given each minute's time and flourish."""
    now, by_minute, by_motor, resting = 0, [0] * len(turns), [0] * 156, 0
    for ticks, rows in records(stream, 14 + 5 * 156, 20):
        # No flourish of the lobby's begins with a hold, so a minute's first record is its rest.
        resting += ticks if now % 60_000 == 0 else 0
        for motor in range(156):
            pulses = sum(row >> motor & 1 for row in rows[1:])
            by_minute[now // 60_000] += pulses
            by_motor[motor] += pulses
        now += ticks

    busiest = by_motor.index(max(by_motor))
    row, column = divmod(busiest // 2, 13)
    return [f"{turn} {pulses}" for turn, pulses in zip(turns, by_minute)] + [
        f"total {sum(by_motor)}",
        f"busiest {column + 1} {row + 1} {busiest % 2 + 1} {by_motor[busiest]}",
        f"resting {100 * resting // now}%",
    ]


# This is the schedule that README.md shows for the lobby.
SCHEDULE = """
flourish plain
  land 3s

schedule
  12:00 lattice
  08:00-18:00 every 5 wave spiral bloom
  00:00-23:59 plain
"""
Path("scheduled").write_text(DESIGN.read_text("utf-8") + SCHEDULE, "utf-8")
for start, turns in [
    (["--from", "11:54"], ["11:55 bloom", "11:56 plain", "11:57 plain", "11:58 plain"]),
    (["--after", "earlier"], ["11:59 plain", "12:00 lattice", "12:01 plain"]),
    (["--after", "earlier", "--set", "08:05"], ["08:05 spiral", "08:06 plain"]),
    (["--after", "earlier", "--set", "23:59"], ["23:59 plain", "00:00 plain"]),
]:
    arguments = ["scheduled", *start, "--minutes", str(len(turns))]
    stream = clocks("steps", *arguments)
    assert clocks("plan", *arguments).decode().splitlines() == plan_of(stream, turns), start
    Path("earlier").write_bytes(stream)
