import ./samples { at }

fn entry_for(first: Str, last: Str, interval: Interval, turns: List<Size>) -> Entry {
  Entry { line: 1, first: at(first), last: at(last), interval, turns }
}

// Returns the flourishes of this many times in a row, when flourish 0 has all that are left over.
fn turns_from(start: Str, count: Size, entries: List<Entry>) -> List<Size> {
  schedule = Schedule(entries + [entry_for("00:00", "23:59", 1, [0])])
  List.filled_by(count, offset => schedule.landing_on(at(start).plus(offset)))
}

test "a range includes both its ends, which may be one time" {
  expect turns_from("07:59", 5, [entry_for("08:00", "08:02", 1, [1])]) == [0, 1, 1, 1, 0]
  expect turns_from("07:59", 3, [entry_for("08:00", "08:00", 1, [1])]) == [0, 1, 0]
}

test "intervals and turns count on through midnight" {
  expect turns_from("23:56", 12, [entry_for("23:57", "00:05", 2, [1, 2, 3])])
    == [0, 1, 0, 2, 0, 3, 0, 1, 0, 2, 0, 0]
}

test "a time that an earlier line wins uses up no turn, even at the range's start" {
  entries = [entry_for("08:00", "08:02", 2, [9]), entry_for("08:00", "08:05", 1, [1, 2, 3])]
  expect turns_from("08:00", 7, entries) == [9, 1, 9, 2, 3, 1, 0]
}

data SampleLine { first: Minute, last: Minute, interval: Interval, is_dense: Bool, names: u8 }
type SampleLines = List<SampleLine> where it.size <= 5

// Lists a line's times in order, by walking round the clock.
fn plain_times(entry: Entry) -> List<Int> {
  var times: List<Int> = [entry.first.since_midnight]
  while times[times.size - 1] != entry.last.since_midnight {
    times.push((times[times.size - 1] + 1) % 1440)
  }

  times.chunks(entry.interval).map(chunk => chunk[0])
}

test "a schedule agrees with a model that walks round the clock" (
  lines: SampleLines,
  filler_start: Minute?,
) {
  var all = copy lines
  if filler_start is some(first) {
    all.push(SampleLine { first, last: first.plus(1439), interval: 1, is_dense: false, names: 2 })
  }

  // Each name on each line is a different flourish.
  entries = List.filled_by(all.size, n => Entry {
    line: n,
    first: all[n].first,
    last: all[n].last,
    interval: if all[n].is_dense { all[n].interval % 3 + 1 } else { all[n].interval },
    turns: List.filled_by(all[n].names % 4 + 1, name => Size(4 * n + name)),
  })

  var given = Map<Int, Size>()
  for entry in entries {
    won = plain_times(entry).filter(time => not given.has(time))
    if won.is_empty() {
      expect Schedule(entries) fails Mistake { line: some(line), .. } and line == entry.line
      return
    }

    for turn, time in won { given[time] = entry.turns[turn % entry.turns.size] }
  }

  day = List.filled_by(1440, since_midnight => Minute { since_midnight })
  if day.first_where(time => not given.has(time.since_midnight)) is some(gap) {
    expect Schedule(entries) fails Mistake { message, .. } and message.ends_with("for {gap}")
    return
  }

  schedule = Schedule(entries)
  expect day.all(time => given.get(time.since_midnight) == schedule.landing_on(time))
}

// The schedule's first line is line 4.
fn read_lines(lines: Str) -> Schedule? {
  Schedule.read(Outline.read("flourish a\nflourish b\nschedule\n  {lines}\nflourish c"))
}

fn mistake_in(lines: Str) -> Text {
  _ = read_lines(lines) catch mistake { return "{mistake}" }
  "none"
}

test "each kind of line is read, and may name a flourish that comes later" {
  expect read_lines("12:00 c\n  8:00 every 1440 b\n  22:00-06:00 every 5 b b c\n  00:00-23:59 a")
    == Schedule([
      entry_for("12:00", "12:00", 1, [2]),
      entry_for("08:00", "08:00", 1440, [1]),
      entry_for("22:00", "06:00", 5, [1, 1, 2]),
      entry_for("00:00", "23:59", 1, [0]),
    ])
}

test "a malformed line is a mistake" {
  expect mistake_in(each("12:00", "a", "12:00 every", "12:00 every 5", "12:00 every a"))
    == "line 4: expected a line such as '12:00 wave' or '08:00-18:00 every 5 wave'"
}

test "a time or a range has to be on the clock" {
  word = each("24:00", "12:60", "08:00-24:00", "08:00-", "-08:00", "1:00-2:00-3:00", "noon")
  expect mistake_in("{word} a")
    == "line 4: expected a time such as 12:00 or 08:00-18:00, not '{word}'"
}

test "an interval is from 1 to 1440" {
  count = each("0", "1441", "-5", "2.5", "b")
  expect mistake_in("00:00-23:59 every {count} a")
    == "line 4: expected a whole number from 1 to 1440, not '{count}'"
}

test "an unknown name is a mistake, even if its turn would never come" {
  expect mistake_in("12:00 a d") == "line 4: there's no flourish 'd'"
  expect mistake_in("12:00 a every 5") == "line 4: there's no flourish 'every'"
}

test "a line has to win a time" {
  expect mistake_in("08:00-09:00 every 5 a\n  08:10-08:39 every 10 b\n  00:00-23:59 c")
    == "line 5: earlier lines take all of this line's times"
}

test "the earliest time with no line is named" {
  expect mistake_in("08:00-18:00 a\n  18:02-07:58 b") == "the schedule has no line for 07:59"
  expect mistake_in(each("", "00:01-23:58 a")) == "the schedule has no line for 00:00"
  expect mistake_in("00:00-23:58 a") == "the schedule has no line for 23:59"
}

test "a design has one schedule at most, with nothing beside its keyword" {
  expect mistake_in("00:00-23:59 a\nschedule") == "line 5: 'schedule' is given twice"
  expect Schedule.read(
    Outline.read("flourish a\nschedule weekday\n  00:00-23:59 a")
  ) fails Mistake { line: some(2), .. }
}

test "only a schedule needs names that can be told apart" {
  expect mistake_in("00:00-23:59 a\nflourish b") == "line 5: the flourish 'b' is given twice"
  expect mistake_in("00:00-23:59 a\nflourish every")
    == "line 5: with a schedule, no flourish can be named 'every'"
  expect Schedule.read(Outline.read("flourish every\nflourish every")) is none
}
