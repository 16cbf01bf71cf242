# Reviews

## 2027-01-08, at 9dafaa8 (after `--set`)
**No bug found.**

### What was tried
- About 2,000 random designs against a model written from README.md and NOTES.md: circles from 1 to 61 steps, odd tick rates, uneven slack, both kinds of hands, formulas, and schedules that cross midnight. Each accepted one ran a chain of five streams, about 6,000 in all and 3,500 with `--set`, through the same gears, a pulse at a time. Verdicts, refused jumps, headers, checksums, each move's travel and arrival, the top speed, plans and every frame agreed.
- README.md's schedule, plan and changes of time, and their numbers. Malformed times, options, moves and angles, and a design that's empty, doubled or not UTF-8.
- Streams that are cut short, joined or piped from `steps` into `steps --after`. `--out` through links, onto the design, to a named pipe, from two runs at once, and interrupted.
- `play` in a terminal: across midnight and the start of summer time, with 13 values of `TZ`, and at the least size.
- Large input. `check` takes 3 s on 65,532 columns, 18 s on 65,535 rows and 6 s on 1,440 flourishes. A year's plan takes 4 s, and `--after` reads a day's stream in 1 s.

### For the owner to decide
None of these puts a hand in the wrong place.

1. **Should a design that `check` accepts be able to refuse summer time?** This is the open question in NOTES.md, and it can happen with the lobby's own digits. Add `flourish quick` with `land 1600ms cw`, and a schedule of `03:00 quick` and `00:00-23:59 wave`. `check` accepts it at 91%. After a stream that ends on 01:59, `--set 03:00` exits with 1: "line 74 has time for 400 steps, but the dial in column 4, row 1 may need 634". If a script makes that stream on the night, the wall has none to play.
2. **Should one move of over 60s in a draft stop the design?** NOTES.md says that a draft "may be too long". With README.md's schedule, an unscheduled flourish of `spin 45s cw 1`, `spin 45s cw 1` and `land 3s` is "not scheduled". Written as `spin 90s cw 1` and `land 3s`, it has `check` and `plan` exit with 1: "a move takes more than 0s, and at most 60s". That counts as a malformed line, but neither README.md nor NOTES.md gives the limit.
3. **Should `--out` be allowed to name the `--after` stream?** `steps designs/lobby.clocks --after night.steps --set 03:00 --out night.steps` replaces the night's stream without a word, though the design is protected from the same slip. That suits one rolling file. But if the wall hasn't played the night's stream yet, it has to be made again, and the new one doesn't start where the hands are.
4. **Does a controller rely on the header's direction for a motor with no slack?** The format says that the byte is 1 if the motor last turned clockwise. With `slack 0` and only `land 9s ccw 1`, every motor ends a stream turning counterclockwise, yet the header of the next, by `--after`, has 1. With no slack, the pulses are the same either way.

## 2027-01-08, at 5e8f9b9 (a second look, where the first didn't)
**One small bug found.** Every hand still lands on the time.

### Bug: one angle can get two different steps, so a dial makes a turn that nobody asked for
**Input.** Replace the flourishes in designs/lobby.clocks with this one, whose two moves have the same sum in another order. Then run `steps DESIGN --from 00:00 | frames`, and look from 00:00:50 to 00:00:55.

    flourish f
      move 5s 90 + 3.6 x + 7.9 y
      move 5s 3.6 x + 7.9 y + 90 ccw
      land 5s

**The right answer.** No hand turns in the second move, since each is already on its angle and has no extra turns. That's what happens if both sums are written alike. The dial in column 3, row 5 has exactly 63.75 degrees, or 127.5 steps. Either step beside that would do, but it has to be the same one both times.

**What it did.** That dial's hands go 719 steps counterclockwise, from step 127 to 128, while the other 77 dials stand still. Nothing warns of it. If the second move takes `1s`, `check` rejects the flourish instead: "line 49 has time for 250 steps, but the dial in column 3, row 5 may need 723".

Likewise, `move 5s 6.6 x + 8.7 y` and then `move 5s 6.6 x + 8.7 y - 360 ccw` turns just the dials in column 13, row 4 and column 10, row 5. It was only seen on angles that are exactly halfway between two steps. Of about 6,400 such angles, nine in ten went to the later step, and the rest to the earlier.

### What else was tried
- 1,500 formulas with decimals, on circles of 200 to 65,535 steps, against exact fractions. No hand was more than half a step from its angle.
- 20,000 copies of the lobby's design and README.md's schedule, with lines lost, doubled or cut, and with extreme numbers, control characters and odd Unicode. None crashed, and `steps` refused just those that `check` did, before writing anything.
- 4,000 streams that `steps` didn't make, with empty records, bits set in the padding, and motors that reverse partway across their slack. For about 3,000, every frame agreed with a model, including where it stops at a lost, repeated or damaged record. The rest had a changed byte under a good checksum, and none crashed.
- All ten digits and two patterns as pictures, by eye.
- `play` for 155 s on a slow terminal, on one that blocks for two minutes, and when suspended for two minutes. It caught up each time, and drew only frames that `frames` draws too. It also ends when its terminal hangs up. A terminal that's narrowed and then widened keeps stale lines below the wall, which NOTES.md allows.
- `--after` with a design whose ticks, hands, slack, shapes or face had changed. Gears with 3 steps less slack than the design says, or 5 more, were never more than that far out on the minute, over two hours.
- Other spellings of options, extreme `--at`, `--fps` and `--minutes`, odd file names, closed standard streams, and a write that fails partway onto the `--after` stream, which left that stream whole.
- Many moves. A day of a flourish with 1,300 patterns takes 4 s to plan, and ends on the right steps. `check` takes 16 s on 10,000 holds.

### For the owner to decide
1. **Should measuring a worn gear again mean homing the wall?** Make a stream from the lobby's design, and change `slack 11` to `slack 12`. `--after` then exits with 1: "the earlier stream is for a wall of another size, or with other gears". NOTES.md says so, but the only way on is `--from`, with every hand put back at its start.
2. **Should a comma between two digits be refused?** A designer who writes 7.5 as `7,5` gets no warning from `move 5s 90 + 7,5 x`. It's read as 97 degrees for one hand and `5 x` for the other, so the first dial goes to steps 194 and 660, and not 90 and 90. That follows README.md's rule for commas.
