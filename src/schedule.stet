// Which flourish lands on each time of day.
import ./minute { Minute, minutes_per_day }
import ./outline { Line, Mistake, Outline }

type Interval = Int where 1 <= it <= minutes_per_day

// One line of a schedule. `turns` has a flourish's place in the design for each of its names.
data Entry { line: Int, first: Minute, last: Minute, interval: Interval, turns: List<Size> }
  where turns.size > 0

// Whether the time is in the line's range, and is one of those that `every` keeps.
spec fn Entry.has(self, time: Minute) -> Bool {
  (first, last, now) = (@first.since_midnight, @last.since_midnight, time.since_midnight)
  is_in_range = if first <= last { first <= now <= last } else { now >= first or now <= last }
  is_in_range and @first.until(time) % @interval == 0
}

// Whether none of the first `lines` lines has this time.
spec fn is_free(entries: [Entry], lines: Int, time: Minute) -> Bool {
  require 0 <= lines <= entries.size

  every n in 0..lines { not entries[n].has(time) }
}

// Whether line `n` is the first that has this time.
spec fn wins(entries: [Entry], n: Int, time: Minute) -> Bool {
  require 0 <= n < entries.size

  entries[n].has(time) and is_free(entries, n, time)
}

// How many times line `n` wins in this many minutes from its range's start.
spec fn wins_within(entries: [Entry], n: Int, minutes: Int) -> Int {
  require 0 <= n < entries.size

  range_list(0, minutes).count(offset => wins(entries, n, entries[n].first.plus(offset)))
}

// The flourish whose turn it is at a time that line `n` wins.
spec fn turn_at(entries: [Entry], n: Int, time: Minute) -> Int {
  require 0 <= n < entries.size

  entry = entries[n]
  entry.turns[wins_within(entries, n, entry.first.until(time)) % entry.turns.size]
}

pub type Schedule { turns: List<Size> } where turns.size == minutes_per_day

// Returns the place in the design of the flourish that lands on this time.
pub fn Schedule.landing_on(self, time: Minute) -> Size { @turns[time.since_midnight] }

// Whether a design with this many flourishes has all that the schedule names.
pub fn Schedule.suits(self, flourishes: Size) -> Bool { @turns.all(turn => turn < flourishes) }

fn Schedule.new(entries: [Entry]) -> Schedule {
  claim succeeds
    == ((every n in 0..entries.size {
      any time: Minute { wins(entries, n, time) }
    })
      and every time: Minute {
        any entry in entries { entry.has(time) }
      })

  claim if succeeds {
    every n in 0..entries.size {
      every time: Minute {
        if wins(entries, n, time) { result.landing_on(time) == turn_at(entries, n, time) }
      }
    }
  }

  var day = List<Size?>.filled(minutes_per_day, none)
  for n, entry in entries {
    // The earlier lines have taken their times, and the rest are free.
    invariant is_shared_out(day, entries, n)

    if take_free_times(entries, n, edit day) == 0 {
      fail Mistake { line: entry.line, message: "earlier lines take all of this line's times" }
    }
  }

  var turns = List<Size>()
  for since_midnight, turn in day {
    invariant turns.size == since_midnight
      and every done in 0..since_midnight { day[done] == turns[done] }

    time = Minute { since_midnight }
    turns.push(turn
      else fail Mistake { line: none, message: "the schedule has no line for {time}" })
  }

  Schedule { turns }
}

// Whether the day has the flourishes that the first `done` lines give it, and no others.
spec fn is_shared_out(day: [Size?], entries: [Entry], done: Int) -> Bool {
  require 0 <= done <= entries.size

  day.size == minutes_per_day
    and (every time: Minute {
      (day[time.since_midnight] is none) == is_free(entries, done, time)
    })
    and every n in 0..done {
      every time: Minute {
        if wins(entries, n, time) {
          day[time.since_midnight] is some(turn) and turn == turn_at(entries, n, time)
        }
      }
    }
}

// Gives line `n` those of its times that are still free, and returns how many it won.
fn take_free_times(entries: [Entry], n: Size, edit day: [Size?]) -> Size {
  proved require n < entries.size, is_shared_out(day, entries, n)

  claim is_shared_out(day, entries, n + 1)
  claim (result > 0) == any time: Minute { wins(entries, n, time) }

  entry = entries[n]
  var won: Size = 0
  for offset in 0..entry.first.until(entry.last) + 1 {
    invariant won == wins_within(entries, n, offset)
    invariant (won > 0)
      == any time: Minute { wins(entries, n, time) and entry.first.until(time) < offset }
    invariant every time: Minute {
      if wins(entries, n, time) and entry.first.until(time) < offset {
        day[time.since_midnight] is some(turn) and turn == turn_at(entries, n, time)
      } else {
        day[time.since_midnight] == (old day)[time.since_midnight]
      }
    }

    now = entry.first.plus(offset)
    prove wins(entries, n, now)
      == (offset % entry.interval == 0 and day[now.since_midnight] is none)
    if offset % entry.interval == 0 and day[now.since_midnight] is none {
      day[now.since_midnight] = entry.turns[won % entry.turns.size]
      won += 1
    }
  }

  won
}

// Returns none if the design has no schedule.
pub fn Schedule.read(design: Outline) -> Schedule? {
  if design.all(:schedule).is_empty() { return none }

  section = design.only(:schedule)
  if not section.heading.words.is_empty() {
    fail section.heading.mistake("a schedule's lines go below 'schedule', indented")
  }

  places = read_places(design)
  Schedule(section.body.map(line => read_entry(line, places)))
}

// Returns each flourish's place in the design, by its name.
fn read_places(design: Outline) -> Map<Text, Size> {
  var places = Map<Text, Size>()
  for place, section in design.all(:flourish) {
    (line, name) = (section.heading, section.value())
    if name == "every" {
      fail line.mistake("with a schedule, no flourish can be named 'every'")
    }

    if places.has(name) { fail line.mistake("the flourish '{name}' is given twice") }
    places[name] = place
  }

  places
}

fn read_entry(line: Line, places: Map<Text, Size>) -> Entry {
  (interval, names) = match line.words {
    [_, "every", count, _, ..] => (line.whole_number(count, 1, minutes_per_day), line.words[3..])
    [_, name, ..] if name != "every" => (1, line.words[1..])
    else => fail line.mistake("expected a line such as '12:00 wave' or '08:00-18:00 every 5 wave'")
  }

  (first, last) = read_range(line, line.words[0])
  turns = names.map(name => places.get(name) else fail line.mistake("there's no flourish '{name}'"))
  Entry { line: line.number, first, last, interval, turns }
}

// A single time is a range that ends where it starts.
fn read_range(line: Line, word: Str) -> (Minute, Minute) {
  (start, end) = word.cut('-')
  (some(first), some(last)) = (Minute.read(start), Minute.read(end else start))
    else fail line.mistake("expected a time such as 12:00 or 08:00-18:00, not '{word}'")
  (first, last)
}
