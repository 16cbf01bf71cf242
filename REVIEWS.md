# Reviews

## 2027-01-08, at 9dafaa8 (after `--set`)
**No bug found.**

### What was tried
- About 2,000 random designs against a model written from README.md and NOTES.md: circles from 1 to 61 steps, odd tick rates, uneven slack, both kinds of hands, formulas, and schedules that cross midnight. Each accepted one ran a chain of five streams, about 6,000 in all and 3,500 with `--set`, through the same gears, a pulse at a time. Verdicts, refused jumps, headers, checksums, each move's travel and arrival, the top speed, plans and every frame agreed.
- README.md's schedule, plan and changes of time, and their numbers. Malformed times, options, moves and angles, and a design that's empty, doubled or not UTF-8.
- Streams that are cut short, joined or piped from `steps` into `steps --after`. `--out` through links, onto the design, to a named pipe, from two runs at once, and interrupted.
- `play` in a terminal: across midnight and the start of summer time, with 13 values of `TZ`, and at the least size.
- Large input. `check` takes 3 s on 65,532 columns, 18 s on 65,535 rows and 6 s on 1,440 flourishes. A year's plan takes 4 s, and `--after` reads a day's stream in 1 s.

### For the owner to decide
None of these puts a hand in the wrong place.

1. **Should a design that `check` accepts be able to refuse summer time?** This is the open question in NOTES.md, and it can happen with the lobby's own digits. Add `flourish quick` with `land 1600ms cw`, and a schedule of `03:00 quick` and `00:00-23:59 wave`. `check` accepts it at 91%. After a stream that ends on 01:59, `--set 03:00` exits with 1: "line 74 has time for 400 steps, but the dial in column 4, row 1 may need 634". If a script makes that stream on the night, the wall has none to play.
2. **Should one move of over 60s in a draft stop the design?** NOTES.md says that a draft "may be too long". With README.md's schedule, an unscheduled flourish of `spin 45s cw 1`, `spin 45s cw 1` and `land 3s` is "not scheduled". Written as `spin 90s cw 1` and `land 3s`, it has `check` and `plan` exit with 1: "a move takes more than 0s, and at most 60s". That counts as a malformed line, but neither README.md nor NOTES.md gives the limit.
3. **Should `--out` be allowed to name the `--after` stream?** `steps designs/lobby.clocks --after night.steps --set 03:00 --out night.steps` replaces the night's stream without a word, though the design is protected from the same slip. That suits one rolling file. But if the wall hasn't played the night's stream yet, it has to be made again, and the new one doesn't start where the hands are.
4. **Does a controller rely on the header's direction for a motor with no slack?** The format says that the byte is 1 if the motor last turned clockwise. With `slack 0` and only `land 9s ccw 1`, every motor ends a stream turning counterclockwise, yet the header of the next, by `--after`, has 1. With no slack, the pulses are the same either way.
