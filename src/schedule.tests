import ./samples { at }

fn entry_for(first: Str, last: Str, interval: Interval, turns: List<Size>) -> Entry {
  Entry { line: 1, first: at(first), last: at(last), interval, turns }
}

// Returns the flourishes of this many times in a row, when flourish 0 has all that are left over.
fn turns_from(start: Str, count: Size, entries: List<Entry>) -> List<Size> {
  schedule = Schedule(entries + [entry_for("00:00", "23:59", 1, [0])])
  List.filled_by(count, offset => schedule.landing_on(at(start).plus(offset)))
}

test "a range includes both its ends, which may be one time" {
  expect turns_from("07:59", 5, [entry_for("08:00", "08:02", 1, [1])]) == [0, 1, 1, 1, 0]
  expect turns_from("07:59", 3, [entry_for("08:00", "08:00", 1, [1])]) == [0, 1, 0]
}

test "intervals and turns count on through midnight" {
  expect turns_from("23:56", 12, [entry_for("23:57", "00:05", 2, [1, 2, 3])])
    == [0, 1, 0, 2, 0, 3, 0, 1, 0, 2, 0, 0]
}

test "a time that an earlier line wins uses up no turn, even at the range's start" {
  entries = [entry_for("08:00", "08:02", 2, [9]), entry_for("08:00", "08:05", 1, [1, 2, 3])]
  expect turns_from("08:00", 7, entries) == [9, 1, 9, 2, 3, 1, 0]
}

data SampleLine { first: Minute, last: Minute, interval: Interval, is_dense: Bool, names: u8 }
type SampleLines = List<SampleLine> where it.size <= 5

// Lists a line's times in order, by walking round the clock.
fn plain_times(entry: Entry) -> List<Int> {
  var times: List<Int> = [entry.first.since_midnight]
  while times[times.size - 1] != entry.last.since_midnight {
    times.push((times[times.size - 1] + 1) % 1440)
  }

  times.chunks(entry.interval).map(chunk => chunk[0])
}

test "a schedule agrees with a model written from the ticket" (
  lines: SampleLines,
  filler_start: Minute?,
) {
  var all = copy lines
  if filler_start is some(first) {
    all.push(SampleLine { first, last: first.plus(1439), interval: 1, is_dense: false, names: 2 })
  }

  // Each name on each line is a different flourish.
  entries = List.filled_by(all.size, n => Entry {
    line: n,
    first: all[n].first,
    last: all[n].last,
    interval: if all[n].is_dense { all[n].interval % 3 + 1 } else { all[n].interval },
    turns: List.filled_by(all[n].names % 4 + 1, name => Size(4 * n + name)),
  })

  var given = Map<Int, Size>()
  for entry in entries {
    won = plain_times(entry).filter(time => not given.has(time))
    if won.is_empty() {
      expect Schedule(entries) fails Mistake { line: some(line), .. } and line == entry.line
      return
    }

    for turn, time in won { given[time] = entry.turns[turn % entry.turns.size] }
  }

  day = List.filled_by(1440, since_midnight => Minute { since_midnight })
  if day.first_where(time => not given.has(time.since_midnight)) is some(gap) {
    expect Schedule(entries) fails Mistake { message, .. } and message.ends_with("for {gap}")
    return
  }

  schedule = Schedule(entries)
  expect day.all(time => given.get(time.since_midnight) == schedule.landing_on(time))
}
