#!/usr/bin/env python3
"""Plays the part of the lobby's hardware: reads a real step stream by its documented format, one
pulse at a time, and compares the hands with the digits that the design draws, and the pulses with
a plan."""
import os
import struct
import subprocess
import zlib
from pathlib import Path

PROGRAM = os.environ["PROGRAM"]
DESIGN = Path(__file__).parent.parent / "designs" / "lobby.clocks"

# The lobby's wall, as its design gives it.
COLUMNS, ROWS = 13, 6
MOTORS = 2 * COLUMNS * ROWS
STEPS_PER_TURN = 720
TICKS_PER_SECOND = 1000
TICKS_PER_MINUTE = 60 * TICKS_PER_SECOND
PULSE_GAP = TICKS_PER_SECOND // 250  # The fewest ticks between two pulses, at `speed 250`.
WORN_MOTOR = 2 * ((2 - 1) * COLUMNS + (3 - 1))  # Hand 1 in column 3, row 2.
SLACK = [11 if motor == WORN_MOTOR else 4 for motor in range(MOTORS)]

# The stream's format, as the top of src/stream.stet gives it.
WALL_FIELDS = struct.Struct("<4s5H")
MOTOR_FIELDS = struct.Struct("<HHB")
BURST_FIELDS = struct.Struct("<cI")
CHECKSUM = struct.Struct("<I")
HEADER_SIZE = WALL_FIELDS.size + MOTORS * MOTOR_FIELDS.size
ROW_SIZE = (MOTORS + 31) // 32 * 4  # A bit for each motor, in whole 32-bit words.

# This is the schedule that README.md shows for the lobby.
SCHEDULE = """
flourish plain
  land 3s

schedule
  12:00 lattice
  08:00-18:00 every 5 wave spiral bloom
  00:00-23:59 plain
"""


def clocks(*arguments, stream=None):
    command = [PROGRAM, *arguments]
    return subprocess.run(command, input=stream, stdout=subprocess.PIPE, check=True).stdout


def read_glyphs():
    """Returns each of the design's glyphs, as rows of dials with their two steps in order."""
    lines = [line.split() for line in DESIGN.read_text("utf-8").splitlines() if line]
    shapes = {
        words[1]: sorted(int(degrees) * STEPS_PER_TURN // 360 for degrees in words[2:4])
        for words in lines if words[0] == "shape"
    }
    return {
        name: [[shapes[shape] for shape in row[column]] for row in lines[at + 1 : at + 1 + ROWS]]
        for at, words in enumerate(lines) if words[0] == "glyphs"
        for column, name in enumerate(words[1:])
    }


GLYPHS = read_glyphs()


def spells(positions, time):
    """Whether the hands draw this time, whichever way round each dial's two are."""
    drawn = [dial for row in range(ROWS) for name in time for dial in GLYPHS[name][row]]
    return [sorted(positions[i : i + 2]) for i in range(0, MOTORS, 2)] == drawn


def records(stream):
    """Yields each record after the header, as its ticks and its rows."""
    at, checksum = 0, 0
    while at < len(stream):
        kind, ticks = BURST_FIELDS.unpack_from(stream, at)
        size = {
            b"C": HEADER_SIZE,
            b"R": BURST_FIELDS.size,
            b"P": BURST_FIELDS.size + (1 + ticks) * ROW_SIZE,
            b"E": 1,
        }[kind]
        checksum = zlib.crc32(stream[at : at + size], checksum)
        assert CHECKSUM.unpack_from(stream, at + size) == (checksum,)
        if kind in b"RP":
            starts = range(at + BURST_FIELDS.size, at + size, ROW_SIZE)
            yield ticks, [int.from_bytes(stream[i : i + ROW_SIZE], "little") for i in starts]
        at += size + CHECKSUM.size
    assert kind == b"E"


def starts_at(stream, hour, minute):
    """Whether a stream's header is for the lobby's wall, at this time."""
    wall = (b"CLK1", COLUMNS, ROWS, STEPS_PER_TURN, TICKS_PER_SECOND, 60 * hour + minute)
    return WALL_FIELDS.unpack_from(stream) == wall


def motors_of(stream):
    return list(MOTOR_FIELDS.iter_unpack(stream[WALL_FIELDS.size : HEADER_SIZE]))


def gears_of(stream):
    """Returns where a stream's header says that the hands and the motors' shafts are."""
    motors = motors_of(stream)
    hands = [position for position, _, _ in motors]
    return hands, [position + steps * clockwise for position, steps, clockwise in motors]


def drive(stream, hands, shafts, times):
    """Drives the gears by a stream's pulses, and checks that its minutes end on these times."""
    assert [steps for _, steps, _ in motors_of(stream)] == SLACK

    now, last_pulse = 0, [0] * MOTORS
    for ticks, rows in records(stream):
        for tick, row in enumerate(rows[1:], now + 1):
            while row:
                motor = row.bit_length() - 1
                row ^= 1 << motor
                assert tick - last_pulse[motor] >= PULSE_GAP, f"motor {motor} is too fast at {tick}"
                last_pulse[motor] = tick
                shafts[motor] += 1 if rows[0] >> motor & 1 else -1
                hands[motor] = min(max(hands[motor], shafts[motor] - SLACK[motor]), shafts[motor])

        now += ticks
        if now % TICKS_PER_MINUTE == 0:
            time, positions = times.pop(0), [hand % STEPS_PER_TURN for hand in hands]
            assert spells(positions, time), time
            offset = f"{now // TICKS_PER_SECOND}s"
            frame = clocks("frames", "--at", offset, stream=stream).decode().split()
            assert frame == [f"{time}:00.000", *map(str, positions)], time

    assert not times


def plan_of(stream, turns):
    """Works out a plan from a stream's own pulses, given each minute's time and flourish."""
    now, by_minute, by_motor, resting = 0, [0] * len(turns), [0] * MOTORS, 0
    for ticks, rows in records(stream):
        # No flourish of the lobby's begins with a hold, so a minute's first record is its rest.
        resting += ticks if now % TICKS_PER_MINUTE == 0 else 0
        for motor in range(MOTORS):
            pulses = sum(row >> motor & 1 for row in rows[1:])
            by_minute[now // TICKS_PER_MINUTE] += pulses
            by_motor[motor] += pulses
        now += ticks

    busiest = by_motor.index(max(by_motor))
    row, column = divmod(busiest // 2, COLUMNS)
    return [f"{turn} {pulses}" for turn, pulses in zip(turns, by_minute)] + [
        f"total {sum(by_motor)}",
        f"busiest {column + 1} {row + 1} {busiest % 2 + 1} {by_motor[busiest]}",
        f"resting {100 * resting // now}%",
    ]


def check_gears_spell_the_time_as_it_runs_and_is_set():
    stream = clocks("steps", DESIGN, "--from", "23:57", "--minutes", "5")
    assert starts_at(stream, 23, 57)
    hands, shafts = gears_of(stream)
    drive(stream, hands, shafts, ["23:58", "23:59", "00:00", "00:01", "00:02"])

    # The same gears go on, with no homing, as the time is set forward and then back.
    for start, times in [((2, 59), ["03:00", "03:01"]), ((1, 59), ["02:00"])]:
        Path("earlier").write_bytes(stream)
        options = ["--after", "earlier", "--set", times[0], "--minutes", str(len(times))]
        stream = clocks("steps", DESIGN, *options)
        assert starts_at(stream, *start)
        assert gears_of(stream) == (
            [hand % STEPS_PER_TURN for hand in hands],
            [hand % STEPS_PER_TURN + shaft - hand for hand, shaft in zip(hands, shafts)],
        )
        drive(stream, hands, shafts, times)


def check_every_minute_of_a_day():
    """A day is too many pulses for Python, so this relies on `frames`, which `drive` checks."""
    command = [PROGRAM, "steps", DESIGN, "--from", "00:00", "--minutes", "1440"]
    day = subprocess.Popen(command, stdout=subprocess.PIPE)
    frames = subprocess.check_output([PROGRAM, "frames", "--fps", "1"], stdin=day.stdout)
    minutes = frames.splitlines()[::60]
    assert day.wait() == 0 and len(minutes) == 1441
    for minute, frame in enumerate(minutes):
        time = f"{minute // 60 % 24:02}:{minute % 60:02}"
        assert spells([*map(int, frame.split()[1:])], time), time


def check_plans_match_their_streams():
    Path("scheduled").write_text(DESIGN.read_text("utf-8") + SCHEDULE, "utf-8")
    for start, turns in [
        (["--from", "11:54"], ["11:55 bloom", "11:56 plain", "11:57 plain", "11:58 plain"]),
        (["--after", "earlier"], ["11:59 plain", "12:00 lattice", "12:01 plain"]),
        (["--after", "earlier", "--set", "08:05"], ["08:05 spiral", "08:06 plain"]),
        (["--after", "earlier", "--set", "23:59"], ["23:59 plain", "00:00 plain"]),
    ]:
        arguments = ["scheduled", *start, "--minutes", str(len(turns))]
        stream = clocks("steps", *arguments)
        assert clocks("plan", *arguments).decode().splitlines() == plan_of(stream, turns), start
        Path("earlier").write_bytes(stream)


check_gears_spell_the_time_as_it_runs_and_is_set()
check_every_minute_of_a_day()
check_plans_match_their_streams()
