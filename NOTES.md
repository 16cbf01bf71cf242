# Notes

## Open questions
None.

## Rules that must always hold
1. At the end of each minute, every hand is on the exact step that spells the time, under any schedule, and also when the time is set.
2. A flourish that might not get there is rejected before any motor takes a step, and one rejected flourish stops the whole design.
3. All the hands in a move arrive together, on its last tick.
4. Interchangeable hands take the pairing that needs less travel.
5. Reversing through gear slack never builds up an error, however long the wall runs.
6. No motor is ever stepped faster than its top speed.
7. Each time of day gets exactly the flourish that the schedule gives it, however the run is started or split into streams.
8. A plan's numbers are exactly those of the stream that `steps` makes with the same options, including `--set`.
9. Setting the time needs no homing: the new stream starts with each hand and gear just as the earlier one left it.
10. A run of `steps` never replaces a file that it reads, and one that's refused or interrupted leaves the folder as it was.
11. One angle always gets one step, however it's written.
12. The lobby's streams keep exactly the same bytes.

## Other rules
- The clock has 24 hours and leading zeros. A stream counts minutes straight on, with no summer time. `play` follows the local time, and jumps to it at the end of a minute if they differ by more than a frame, which is 40 ms, or are in different minutes.
- With `--set`, the first minute goes from the digits on the wall to the new time, by the flourish that lands on that time on any day. The stream starts at the minute before the new time, so until that minute ends, its time and its digits may differ.
- That flourish is judged again on just that jump, by the same cautious rule as in `check`. If it's rejected, `steps` and `plan` refuse the run before they write anything. A refusal of the earlier stream or of the design comes first.
- `--set` is a wrong option without `--after`, with `--minutes 0`, or with a time that `--from` wouldn't take.
- Putting the hands where a stream says they start is the controller's job. Nothing finds them again later, so a pulse that a motor misses is never made up.
- With a schedule, each time goes to the first line that has it, and that line's names take turns over the times that it wins, counting from its range's start. A time is the one that a flourish lands on.
- A schedule's times are written as for `--from`, so 8:00 is 08:00 and there's no 24:00. A range has no spaces, and nothing follows the word `schedule`.
- Of several mistakes in a schedule, a line that can't be read is reported first, then a line that wins no time, and then a time that has no line.
- Without a schedule, flourishes take turns in the order that they're written, beginning again with the first during 00:00.
- The wall holds the time until a flourish has just long enough left to end on the minute.
- With a schedule, a flourish is judged on just the times that it lands on, even those outside the run that's asked for. One that has none is "not scheduled" and stops nothing, even if a line names it and its turn never comes. Without a schedule, each is judged on all 1,440 minutes, even those that aren't its turn.
- A draft has to be well formed, so a mistake in its lines, or a missing `land`, refuses the design. It may be too long or too fast, even in a single move.
- A flourish is rejected if it lasts over a minute, or if a move lacks time for a dial's longer travel plus the larger of its two slacks. That's cautious on purpose, so some that would always fit are rejected. Of the times that need the most steps, a rejection names the first, counting from 00:01.
- Each move runs at one speed, so a design's top speed has to be one that a motor can start, stop and reverse at.
- The top speed is rounded down to one step in a whole number of ticks, so `speed 300` with `ticks 1000` allows 250.
- A move's length has to be more than 0s and a whole number of ticks, to the microsecond, so with `ticks 3` a tick can be written as 0.333333s. One of over about 36,500 years can't be read as a time.
- Exactly half a turn goes clockwise. Slack doesn't count as travel in a pairing. If both pairings need the same travel, the one whose longer journey is shorter wins, and then the one that doesn't trade.
- Pulses that take up slack are spread over the move with the others, so a reversing hand starts a little late.
- With `--from`, hand 1 starts on each shape's first angle, and every gear has last turned clockwise.
- `--after` refuses a stream whose wall has another size, steps or slack, or that doesn't end on this design's digits. The schedule and the flourishes may differ.
- `plan` refuses the designs, earlier streams and new times that `steps` does, before it prints anything. If no motor gets a pulse, they all tie, so it prints `busiest 1 1 1 0`.
- While `steps` saves a file, a signal that comes after the whole stream has taken the file's name is too late, and the run succeeds. One that comes while the disk is syncing waits for that, even if it's repeated. SIGINT stops a save even in a script's background job, but SIGHUP doesn't under `nohup`.
- `play` looks at the terminal's size only when it starts.
- Steps, ticks, speed, slack, turns, columns and rows are each kept in 16 bits, so none can be above 65,535.
- `frames` includes a stream's first and last moments, and nothing later. A frame between two ticks has its own time, rounded down to a millisecond, and the hands of the earlier tick. On damage, it stops after the frames of the records before it.
