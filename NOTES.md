# Notes

## Open questions
None.

## Rules that must always hold
1. At the end of each minute, every hand is on the exact step that spells the time, under any schedule, and also when the time is set. Reversing through gear slack never builds up an error, however long the wall runs.
2. A flourish that might not get there is rejected before any motor takes a step, and one rejected flourish stops the whole design.
3. All the hands in a move arrive together, on its last tick.
4. Interchangeable hands take the pairing that needs less travel.
5. No motor is ever stepped faster than its top speed.
6. Each time of day gets exactly the flourish that the schedule gives it, however the run is started or split into streams.
7. `plan` agrees with `steps` on the same options, including `--set`. Its numbers are exactly those of the stream, and it refuses the same designs, earlier streams and new times before it prints anything.
8. Setting the time needs no homing: the new stream starts with each hand and gear just as the earlier one left it.
9. A run of `steps` never replaces a file that it reads, and one that's refused or interrupted leaves the folder as it was.
10. One angle always gets one step, however it's written.

## Other rules
These are the ones that neither SPEC.md nor README.md gives.

### Designs
- Steps, ticks, speed, slack, turns, columns and rows are each kept in 16 bits, so none can be above 65,535.
- Each move runs at one speed, so a design's top speed has to be one that a motor can start, stop and reverse at. It's rounded down to one step in a whole number of ticks, so `speed 300` with `ticks 1000` allows 250.
- A move's length has to be more than 0s and a whole number of ticks, to the microsecond, so with `ticks 3` a tick can be written as 0.333333s. One of over about 36,500 years can't be read as a time.
- The clock has 24 hours, and the wall shows leading zeros. A time is written alike in a schedule, `--from` and `--set`, so 8:00 is 08:00 and there's no 24:00. A range has no spaces, and nothing follows the word `schedule`.
- Of several mistakes in a schedule, a line that can't be read is reported first, then a line that wins no time, and then a time that has no line.

### Verdicts
- A flourish is judged on all its times, even those outside the run that's asked for. Of the times that need the most steps, a rejection names the first, counting from 00:01.
- A flourish is a draft even if a line names it, so long as its turn never comes. A draft may be too long or too fast, even in a single move, but it still needs its `land`.

### Motion
- Without a schedule, flourishes take turns in the order that they're written, beginning again with the first during 00:00.
- Exactly half a turn goes clockwise. Slack doesn't count as travel in a pairing. If both pairings need the same travel, the one whose longer journey is shorter wins, and then the one that doesn't trade.
- Pulses that take up slack are spread over the move with the others, so a reversing hand starts a little late.
- With `--from`, hand 1 starts on each shape's first angle, and every gear has last turned clockwise. Putting the hands there is the controller's job. Nothing finds them again later, so a pulse that a motor misses is never made up.

### Commands
- `--set` is a wrong option without `--after`, or with `--minutes 0`. If the design or the earlier stream is refused, that's reported before the jump is judged.
- While `steps` saves a file, a signal that comes after the whole stream has taken the file's name is too late, and the run succeeds. One that comes while the disk is syncing waits for that, even if it's repeated. SIGINT stops a save even in a script's background job, but SIGHUP doesn't under `nohup`.
- If no motor gets a pulse, they all tie, so `plan` prints `busiest 1 1 1 0`.
- `frames` includes a stream's first and last moments, and nothing later. A frame between two ticks has its own time, rounded down to a millisecond, and the hands of the earlier tick. On damage, it stops after the frames of the records before it.
- A stream counts minutes straight on, with no summer time, but `play` follows the local time. It jumps to that at the end of a minute if they differ by more than a frame, which is 40 ms, or are in different minutes.
- `play` looks at the terminal's size only when it starts.
