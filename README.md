# Clock made of clocks
A simulated wall of two-handed dials, whose hands swirl through patterns and then line up to spell the time. From a designer's digits and flourishes, it makes the stream of pulses for the motors, and frames of what those pulses do through gears that have slack.

    stet build -o tmp/clocks

    tmp/clocks play designs/lobby.clocks     # watch it in an 80-column terminal, until Ctrl-C
    tmp/clocks check designs/lobby.clocks    # accept or reject each flourish

    tmp/clocks steps designs/lobby.clocks --from 09:59 --minutes 2 --out tmp/first.steps
    tmp/clocks steps designs/lobby.clocks --after tmp/first.steps --out tmp/next.steps

    tmp/clocks frames tmp/first.steps --fps 1    # a line for each frame: the time, and every hand's step
    tmp/clocks frames tmp/first.steps --format braille --at 60s
    tmp/clocks frames tmp/first.steps --format pgm --at 100s > tmp/wave.pgm

To feed a wall one stream after another, use `--after`, which carries over each hand's place and each gear's slack. The stream's format is at the top of [src/stream.stet](src/stream.stet). A whole day for the lobby's 156 motors is 945 MB, and takes under a second to make.

The exit code is 1 if a design or a stream is refused, and 2 for a wrong option or a file that can't be read or written.

## Writing a design
Start from [designs/lobby.clocks](designs/lobby.clocks). Angles are degrees clockwise from twelve o'clock, and `#` starts a comment.

| Line | Meaning |
|-|-|
| `steps 720` | Steps in one turn of a hand |
| `ticks 1000` | Ticks in a second. A motor can only step on a tick |
| `speed 250` | A motor's top speed, in steps a second |
| `slack 4` | Steps that a motor takes, after it reverses, before its hand follows |
| `motor 3 2 1 slack 11` | Another slack for the dial in column 3, row 2, and its hand 1 (of 2) |
| `hands interchangeable` | Either hand may take either angle. With `distinct`, hand 1 always takes the first |
| `shape ┌ 90 180` | A character that stands for a dial with these two angles |
| `glyphs 0 1 2` | Glyphs that are drawn side by side with shapes, on indented lines below |
| `face HH:MM` | The glyphs across the wall, which give it its size. H and M are the time's digits |
| `flourish wave` | A flourish, with its moves on indented lines below |

| Move | Meaning |
|-|-|
| `move 5s 90 + 15 x, bearing cw` | Go to these two angles |
| `spin 20s cw 2, ccw 2` | Make whole turns |
| `hold 2s` | Stay still |
| `land 6s` | Go to the next minute's digits, where every flourish has to end |

A comma separates the two hands, and without one they both do the same. In a `move` or a `land`, a hand goes the nearest way unless it's given `cw` or `ccw`, which may be followed by a number of extra turns. A move's angle is a sum of numbers and of multiples of `x`, `y` (upward), `radius` and `bearing`, with spaces between the words. Those say where a dial is from the middle of the wall, in dials or, for `bearing`, in degrees.

## What's proved
- A hand's travel ends on exactly its destination, in the direction and with the turns that were asked for.
- Both of a dial's destinations get a hand. Interchangeable hands take the pairing that needs less travel, and distinct ones never trade places.
- After any series of moves, a hand that's driven through the simulated gear has gone exactly as far as it was asked to, whatever the slack.
- In a move with time enough for its pulses, one motor's accumulator sends exactly those pulses, the last of them on the last tick, and never two closer than the top speed allows.

## What's only tested, or checked as it runs
- That the vector loop runs those accumulators correctly side by side is tested against a plain version.
- That an accepted flourish always has time for its pulses is tested on generated flourishes with no tick to spare, and is checked again before every move.
- That the whole program spells the time on each minute is tested. test/controller.py drives its own gears from a real stream, and then checks the frames of a whole day.
- Reading designs, the stream's format and checksums, `--after`, the pictures and `play` are tested.
