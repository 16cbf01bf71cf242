# Notes

## Open questions
- How should a running wall change its time, as for summer time? For now it can't: `--after` only counts on, and `--from` needs the hands put back at their start first. If they aren't, any that have traded places spell the wrong shapes from then on. `--after` could instead take a new time, and move the hands to it.
- Should a running wall be able to take a new slack for a worn gear, or new digits? For now `--after` refuses both, so either needs `--from`, as above.
- Should a flourish be rejected only if it really would be late? For now it's judged as if every move reversed and the slacker motor had the longer journey, so some that would always fit are rejected. The designer has to give those more time.
- Should one rejected flourish stop the whole design? For now it does, so that nobody installs a show with a flourish silently missing.
- Do the motors need to speed up and slow down gradually? For now each move runs at one speed, so a design's top speed has to be one that a motor can start, stop and reverse at.
- How does a real wall find its hands when it's switched on? For now a stream says where they start, and putting them there is the controller's job. Nothing finds them again later, so a pulse that a motor misses is never made up.

## Rules that must always hold
1. On the minute, every hand is on the exact step that spells the time.
2. A flourish that might not get there is rejected before any motor takes a step.
3. All the hands in a move arrive together, on its last tick.
4. Interchangeable hands take the pairing that needs less travel.
5. Reversing through gear slack never builds up an error, however long the wall runs.
6. No motor is ever stepped faster than its top speed.

## Other rules
- The clock has 24 hours and leading zeros. A stream counts minutes straight on, with no summer time. `play` follows the local time, and jumps to it at the end of a minute if they differ by more than a frame, which is 40 ms, or are in different minutes.
- Flourishes take turns in the order that they're written, beginning again with the first at 00:00. The wall holds the time until a flourish has just long enough left to end on the minute.
- Each flourish is judged on all 1,440 minutes, even those that aren't its turn. It's rejected if it lasts over a minute, or if a move lacks time for a dial's longer travel plus the larger of its two slacks.
- The top speed is rounded down to one step in a whole number of ticks, so `speed 300` with `ticks 1000` allows 250.
- An angle is rounded to the nearest step. A move's length has to be a whole number of ticks, to the microsecond, so with `ticks 3` a tick can be written as 0.333333s.
- Exactly half a turn goes clockwise. Slack doesn't count as travel in a pairing. If both pairings need the same travel, the one whose longer journey is shorter wins, and then the one that doesn't trade.
- Pulses that take up slack are spread over the move with the others, so a reversing hand starts a little late.
- With `--from`, hand 1 starts on each shape's first angle, and every gear has last turned clockwise.
- `--after` refuses a stream whose wall has another size, steps or slack, or that doesn't end on this design's digits.
- `--out` replaces its file only once the stream is whole. If `steps` is interrupted, what it had written stays in a hidden file beside it, until the next stream is saved under that name.
- `play` looks at the terminal's size only when it starts.
- Steps, ticks, speed, slack, turns, columns and rows are each kept in 16 bits, so none can be above 65,535.
- `frames` includes a stream's first and last moments, and nothing later. A frame between two ticks has its own time, rounded down to a millisecond, and the hands of the earlier tick. On damage, it stops after the frames of the records before it.
