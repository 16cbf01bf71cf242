# Notes

## Open questions
- Should one rejected flourish stop the whole design? For now it does, so that nobody installs a show with a flourish silently missing.
- Do the motors need to speed up and slow down gradually? For now each move runs at one speed, so a design's top speed has to be one that a motor can start, stop and reverse at.
- How does a real wall find its hands when it's switched on? For now a stream says where they start, and putting them there is the controller's job.

## Rules that must always hold
1. On the minute, every hand is on the exact step that spells the time.
2. A flourish that might not get there is rejected before any motor takes a step.
3. All the hands in a move arrive together, on its last tick.
4. Interchangeable hands take the pairing that needs less travel.
5. Reversing through gear slack never builds up an error, however long the wall runs.
6. No motor is ever stepped faster than its top speed.
