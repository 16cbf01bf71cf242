# Clock made of clocks
This program runs a wall of small two-handed dials, whose hands swirl through patterns and then line up to spell the time. It works out the pulses for the wall's motors, and simulates the wall so that you can see what those pulses do.

You give it a *design*, which describes the motors, draws the digits and lists the flourishes. A *flourish* is a series of moves, such as a wave or a spiral, that leads from one minute's digits to the next's. The wall holds the time until its flourish has just long enough left to end on the minute.

Each hand has its own motor, and a *pulse* turns that motor by one step. The gears have *slack*, so a motor that reverses takes a few steps before its hand follows. The program allows for that as it writes a *stream*, which has every motor's pulses for each *tick* of the controller's clock. A *frame* shows where a stream has put the hands at one moment.

## From a design to a frame
Run these from the project's top folder. First build the program, and check that each flourish in [the lobby's design](designs/lobby.clocks) always has time to reach the next digits:

    stet build -o tmp/clocks
    tmp/clocks check designs/lobby.clocks

`check` prints a verdict on each:

    wave: accepted, and uses up to 48% of a motor's steps
    spiral: accepted, and uses up to 48% of a motor's steps
    bloom: accepted, and uses up to 29% of a motor's steps
    lattice: accepted, and uses up to 68% of a motor's steps

Now make a stream that starts at 09:59 and lasts two minutes, and draw the wall one minute into it:

    tmp/clocks steps designs/lobby.clocks --from 09:59 --minutes 2 --out tmp/first.steps
    tmp/clocks frames tmp/first.steps --format braille --at 60s

`steps` prints nothing, and `frames` shows that the hands have landed on 10:00:


     ⢀⠔    ⢀⠔⠒⠒⠂⠒⠒⢲     ⢰⠒⠒⠂⠒⠒⠒⠒⠒⠂⠒⠒⢲    ⢀⠔     ⢰⠒⠒⠂⠒⠒⠒⠒⠒⠂⠒⠒⢲     ⢰⠒⠒⠂⠒⠒⠒⠒⠒⠂⠒⠒⢲
    ⠐⠁    ⠐⠁      ⠸     ⠸           ⠸   ⠐⠁      ⠸           ⠸     ⠸           ⠸
       ⢀⠔         ⢸     ⢸           ⢸           ⢸           ⢸     ⢸           ⢸
      ⠐⠓⠒⠂⠒⠒⢲     ⢸     ⢸     ⢰     ⢸     ⢰     ⢸     ⢰     ⢸     ⢸     ⢰     ⢸
            ⠸     ⠸     ⠸     ⠸     ⠸     ⠸     ⠸     ⠸     ⠸     ⠸     ⠸     ⠸
            ⢸     ⢸     ⢸     ⢸     ⢸     ⢸     ⢸     ⢸     ⢸     ⢸     ⢸     ⢸
     ⢀⠔     ⢸     ⢸     ⢸     ⢸     ⢸     ⠘     ⢸     ⢸     ⢸     ⢸     ⢸     ⢸
    ⠐⠁      ⠸     ⠸     ⠸     ⠸     ⠸           ⠸     ⠸     ⠸     ⠸     ⠸     ⠸
            ⢸     ⢸     ⢸     ⢸     ⢸           ⢸     ⢸     ⢸     ⢸     ⢸     ⢸
     ⢀⠔     ⢸     ⢸     ⢸     ⢸     ⢸     ⢰     ⢸     ⢸     ⢸     ⢸     ⢸     ⢸
    ⠐⠁      ⠸     ⠸     ⠸     ⠸     ⠸     ⠸     ⠸     ⠸     ⠸     ⠸     ⠸     ⠸
            ⢸     ⢸     ⢸     ⢸     ⢸     ⢸     ⢸     ⢸     ⢸     ⢸     ⢸     ⢸
     ⢀⠔     ⢸     ⢸     ⢸     ⠘     ⢸     ⠘     ⢸     ⠘     ⢸     ⢸     ⠘     ⢸
    ⠐⠁      ⠸     ⠸     ⠸           ⠸           ⠸           ⠸     ⠸           ⠸
            ⢸     ⢸     ⢸           ⢸           ⢸           ⢸     ⢸           ⢸
     ⢀⠔     ⠘⠒⠒⠂⠒⠒⠚     ⠘⠒⠒⠂⠒⠒⠒⠒⠒⠂⠒⠒⠚    ⢀⠔     ⠘⠒⠒⠂⠒⠒⠒⠒⠒⠂⠒⠒⠚     ⠘⠒⠒⠂⠒⠒⠒⠒⠒⠂⠒⠒⠚
    ⠐⠁                                  ⠐⠁
    10:00:00.000

To watch the wall move, run `tmp/clocks play designs/lobby.clocks` in a terminal of at least 78 columns and 20 lines. Ctrl-C stops it.

## What's proved
Stet's compiler proves these rules of the code that makes the real stream. They hold for every design and however long the wall runs, within the limits in the next section. The second column names the code that has the claims.

| The hands and motors | Claims on |
|-|-|
| Every minute is exactly a minute long, and ends with every hand on its exact step in the new time's digits. Each move ends on its own pattern or digits. | `Show`, `Show.run_minute`, `run_move`, `Design.shapes` |
| Slack never builds up an error. All the pulses since a stream's start leave each hand and gear just where they're meant to be. | `Show` |
| No two pulses of a motor are closer than its top speed allows, even across moves and minutes. | `Show`, `Hardware.pulse_gap` |
| Every hand that moves takes its last step on the move's last tick, and the others get no pulse. Each motor's pulses are spread evenly over the move. | `run_move`, `interleave` |
| Each hand takes the direction and the extra turns that are written with the angle that it goes to. Interchangeable hands take the pairing that needs less travel, and distinct ones never trade places. | `run_move`, `Move.aims`, `pair`, `travel` |

| Flourishes and schedules | Claims on |
|-|-|
| A flourish is accepted exactly when it *fits* at every time that it's judged on, starting from the minute before. It fits if it lasts a minute at most, and each move has time for every moving dial's longer travel plus its larger slack. | `judge` |
| A flourish is judged on just the times that the schedule gives it, and is "not scheduled" exactly when it has none. Without a schedule, it's judged on all 1,440. | `judge` |
| The wall never starts with a rejected flourish in its design. | `Show` |
| Once the wall has started, every move has time for its pulses, however the hands have traded places or last turned. Making a minute's pulses never crashes. | `turn_motors`, `Show.skip_minute` |
| A schedule's lines are accepted exactly when each is the first to have some time, and every time has a line. Each time then gets the flourish whose turn it is on the first line that has it. | `Schedule.new` |
| In each minute, however the run started, every motor gets just as many pulses as the scheduled flourish needs. | `Design.turn_during`, `Show.run_minute` |

| Streams, plans and frames | Claims on |
|-|-|
| With an accepted design, `--after` goes on exactly when the earlier stream has the same size, steps and slack, and ends on the minute, on this design's digits, with no motor partway across its slack. The run starts at that time, with each hand and gear as it was left. | `Wall.setup`, `Show.resume` |
| `--set` is accepted exactly when the new time's flourish fits, starting from the digits that the wall shows. Passing `check` doesn't promise that. The first minute then lands on the new time, and keeps the rules above. | `Show.set_time`, `Show` |
| Setting the time changes no hand or gear. Setting the time that was coming anyway is never refused, and changes nothing. | `Show.set_time`, `Show.setup` |
| For each minute, a plan counts just the pulses that the stream would send each motor. Adding up those counts is only tested. | `Show.count_minute`, `Show.run_minute` |
| `steps` only saves a stream once it has found that `--out` is none of the files that it read. Telling that two names are one file is left to the system, and only tested. | `steps.run` |
| The simulated wall, which `frames`, `play` and `--after` use, moves just as the gears would if they took its pulses one at a time. | `Wall.new`, `Wall.run`, `Wall.positions` |
| `frames` and `play` never count a frame before the simulated wall has reached its time. That each frame is really taken, and what it shows, are only tested. | `Camera.watch` |

## Where the proofs stop
- **They begin with the design as it was read.** Reading it, including its schedule's lines and names, working out a pattern's angles and rounding them to steps are only tested. So is putting the right glyph in each place of the face, though the glyphs are proved to fill the wall.
- **They leave out the commands.** That `--from`, `--after`, `--set` and `--minutes` reach the proved code, and that its answers are printed correctly, are only tested.
- **They end before the stream is written,** at `send` in [src/tape.stet](src/tape.stet). That the file gets just the proved pulses, with the right header and checksums, is only tested. So is reading it back and giving all of its pulses to the simulated wall, which `frames` and the step from one stream to the next rely on.
- **They suppose the gear in [src/track.stet](src/track.stet),** which has just the slack that the design gives it and never misses a pulse. A real wall also has to start as the stream's header says.

## What's only tested, or checked as it runs
- The whole program is tested by test/controller.py, which drives its own gears from a real stream, and then checks the frames of a whole day against the drawn digits. It keeps the same gears going while the time is set forward and back. It also works out a plan from a scheduled stream's own pulses, with and without `--set`, and compares that with `plan`'s.
- On generated flourishes, the number and direction of each motor's pulses in each move are compared with a model that works from the designer's numbers, with and without setting the time.
- On generated shapes and sums, the step is compared with exact arithmetic, on and beside halfway. A day of the lobby's stream is compared with a checksum.
- Whose turn it is without a schedule, the rest before each flourish, the order of its moves, which digits a `hold` or `spin` keeps, ties between pairings, the numbers in a verdict, and which line or time a schedule's refusal names are tested.
- That an interrupted `steps` leaves the folder as it was is tested with a signal at drawn moments on a simulated disk, and with real signals by test/interrupt.py.
- Each frame's time, the pictures and `play`, including jumps of the clock, are tested.
- Each move is proved to have time for its pulses, and that's checked again before they're sent.
- That each pattern has a shape for every dial, each motor has a slack, and each time in a schedule has one of the design's flourishes, is checked whenever a design is read.

## The commands
| Command | What it does |
|-|-|
| `check DESIGN` | It accepts or rejects each flourish. |
| `steps DESIGN` | It writes a stream, to standard output or to the file that `--out` names. |
| `plan DESIGN` | It lists each minute's flourish, and what it costs the motors. |
| `frames [STREAM]` | It runs a stream, or standard input, on the simulated wall, and writes frames. |
| `play DESIGN` | It shows the wall in the terminal, at the local time or from the one that `--from` gives. |

Each lists its options with `--help`. The exit code is 1 if a design, a stream or a new time is refused, and 2 for a wrong option or a file that can't be read or written.

A frame is normally a line with the time and every hand's step. It can also be a drawing, as above, or a picture:

    tmp/clocks frames tmp/first.steps --fps 1
    tmp/clocks frames tmp/first.steps --format pgm --at 100s > tmp/wave.pgm

## Streams
The stream's format is at the top of [src/stream.stet](src/stream.stet). A whole day for the lobby's 156 motors is 945 MB, and takes about a second to make.

To feed a wall one stream after another, use `--after` in place of `--from`. That carries over each hand's place and each gear's slack:

    tmp/clocks steps designs/lobby.clocks --after tmp/first.steps --out tmp/next.steps

The flourishes and the schedule may differ, but `--after` refuses a stream whose wall has another size, steps or slack, or that doesn't end on this design's digits. So if any motor's slack has changed in the design, put the hands back at their start and use `--from`.

`--out` may replace an old stream, but it's refused if it's the design or the `--after` stream, under any name or link. It replaces its file only once the stream is whole. On Ctrl-C, SIGTERM or SIGHUP, `steps` removes what it had written, leaves any old file as it was, and ends by that signal. A crash or SIGKILL may leave a hidden file beside it, until the next stream is saved under that name.

## Setting the time
With `--after`, `--set HH:MM` has the first minute land on that time in place of the next one, and later minutes count on from there. It may be earlier, later or the same, and the hands needn't be put back at their start.

When summer time begins, the wall goes from 01:59 to 03:00:

    tmp/clocks steps designs/lobby.clocks --from 01:00 --minutes 59 --out tmp/night.steps
    tmp/clocks steps designs/lobby.clocks --after tmp/night.steps --set 03:00 --minutes 60 --out tmp/summer.steps

When it ends, the wall goes from 02:59 back to 02:00:

    tmp/clocks steps designs/lobby.clocks --from 02:00 --minutes 59 --out tmp/night.steps
    tmp/clocks steps designs/lobby.clocks --after tmp/night.steps --set 02:00 --minutes 60 --out tmp/winter.steps

Where the clocks go back an hour sooner, end the night's stream on 01:59, and use `--set 01:00`.

- The first minute is as long as any other, and has the flourish that lands on the new time on any day. The wall rests on the digits that it shows, and a `hold` or `spin` at the flourish's start keeps them.
- The stream starts at the minute before the new time, so `frames` begins summer.steps at 02:59:00.000, with the hands still spelling 01:59.
- `check` only judges a flourish from the minute before its own, and a jump may be farther. So it's judged again on the jump, and if it's too fast for that, the run is refused before anything is written. Give it longer moves, or schedule another flourish for that time. `plan` with the same options gives the same refusal, so try both of the year's changes with `plan` beforehand, and again whenever the design changes:

      tmp/clocks steps designs/lobby.clocks --from 01:59 --minutes 0 --out tmp/trial.steps
      tmp/clocks plan designs/lobby.clocks --after tmp/trial.steps --set 03:00 --minutes 1
      tmp/clocks steps designs/lobby.clocks --from 02:59 --minutes 0 --out tmp/trial.steps
      tmp/clocks plan designs/lobby.clocks --after tmp/trial.steps --set 02:00 --minutes 1

## Writing a design
A design is a text file, and [designs/lobby.clocks](designs/lobby.clocks) is a good one to start from. Angles are degrees clockwise from twelve o'clock, and `#` starts a comment.

| Line | Meaning |
|-|-|
| `steps 720` | Steps in one turn of a hand |
| `ticks 1000` | Ticks in a second. A motor can only step on a tick |
| `speed 250` | A motor's top speed, in steps a second |
| `slack 4` | Steps that a motor takes, after it reverses, before its hand follows |
| `motor 3 2 1 slack 11` | Another slack for the dial in column 3, row 2, counting from the top left, and its hand 1 (of 2) |
| `hands interchangeable` | Either hand may take either angle. With `distinct`, hand 1 always takes the first |
| `shape ┌ 90 180` | A character that stands for a dial with these two angles |
| `glyphs 0 1 2` | Glyphs that are drawn side by side with shapes, on indented lines below |
| `face HH:MM` | The glyphs across the wall, which give it its size. H and M are the time's digits |
| `flourish wave` | A flourish, with its moves on indented lines below |
| `schedule` | Which flourish lands on each time, on indented lines below. Without one, they take turns |

| Move | Meaning |
|-|-|
| `move 5s 90 + 15 x, bearing cw` | Go to these two angles |
| `spin 20s cw 2, ccw 2` | Make whole turns |
| `hold 2s` | Stay still |
| `land 6s` | Go to the next minute's digits, where every flourish has to end |

A comma separates the two hands, and without one they both do the same. Decimals have a point, and a comma directly between two digits is refused, so write `7.5` or `90, 270`. In a `move` or a `land`, a hand goes the nearest way unless it's given `cw` or `ccw`, which may be followed by a number of extra turns. A move's angle is a sum of numbers and of multiples of `x`, `y` (upward), `radius` and `bearing`, with spaces between the words. Those say where a dial is from the middle of the wall, in dials or, for `bearing`, in degrees.

An angle goes to its nearest step, in shapes and moves alike. If it's exactly halfway, it goes to the clockwise one, so with 720 steps 63.75 is step 128 and -0.25 is step 0. Sums are worked out exactly, so reordering one or adding whole turns changes no step. There are three limits:
- A number's digits after the 24th decimal place are ignored.
- A `radius` or a `bearing` that no decimal gives exactly, such as the square root of 2, is taken to about 11 decimal places or more. It's the same for a dial in every sum.
- A number or an angle beyond about 1.8e308 is a mistake.

A flourish is rejected if it lasts over a minute, or if a move lacks time for a dial's longer travel plus the larger of its two slacks. That's cautious on purpose, so some that would always fit are rejected. Unless there's a schedule, each flourish has to fit all 1,440 minutes of the day, even those that aren't its turn.

## A schedule
Added to the lobby's design, this gives quiet nights, a flourish every five minutes by day, and a special one at noon.

    flourish plain
      land 3s

    schedule
      12:00 lattice
      08:00-18:00 every 5 wave spiral bloom
      00:00-23:59 plain

- A line has a time or a range, optionally `every N`, and then one or more flourish names, which may repeat. Times are those that a flourish lands on, so `lattice` runs during 11:59.
- A range includes both ends and may cross midnight. `every N`, from 1 to 1440, keeps its first time and each Nth after it.
- Each time goes to the first line that has it. A line's names take turns over the times that it wins, beginning with the first name at the range's start, alike every day.
- Every time needs a line, and every line has to win a time. No two flourishes may share a name, and none may be named `every`.
- A flourish is judged only on the times that it lands on. `check` calls one that has none `not scheduled`, and it stops nothing, so drafts can stay in the design, as long as they're well formed.

`steps` and `play` follow the schedule, and `--after` may go on with another one, or none.

## A plan
`plan` takes `--from`, `--after` and `--set` as `steps` does, and covers a day unless it's given `--minutes`. With the schedule above, `--from 11:58 --minutes 3` prints:

    11:59 plain 1096
    12:00 lattice 281546
    12:01 plain 3084
    total 285726
    busiest 12 5 2 2708
    resting 78%

A minute's line has the time that it lands on, its flourish, and the pulses of all the motors, including those that take up slack. `busiest` has the column, row, hand and pulses of the motor with the most, and a tie goes to the top row, then the left column, then hand 1. `resting` is the share of the time outside flourishes, rounded down, and a `hold` is inside its flourish.

That schedule takes the lobby's day from 408 million pulses to 37 million, and from 43% resting to 90%.

## Finding your way in the code
| Where | What's there |
|-|-|
| src/main.stet, src/commands/ | Each command has a module, with its tests beside it. start.stet has `--from`, `--after` and `--set`, and output.stet has the rules for `--out`. |
| src/design.stet | This reads a design, with the help of outline, hardware, face, flourish, formula, angle and schedule. |
| src/rehearsal.stet | This judges each flourish. |
| src/show.stet | This goes through a minute. show_start.stet starts a show, and show_move.stet turns a move into pulses, with the help of dial, motor and stepper. |
| src/stream.stet | This writes and reads streams. wall, gear, camera and frame turn one into frames. |
| src/tape.stet, src/track.stet, src/proofs/ | These say what pulses mean to the claims, and hold the longer proofs. |
| src/samples.tests, src/main.tests | These have the designs and the simulated machine that the tests share. |
| test/ | These scripts run the built program. |

A change has to pass `stet prove --thorough`, and then `stet test --thorough --scripts`. [NOTES.md](NOTES.md) has the rules that must always hold, and the finer ones that aren't given here.
