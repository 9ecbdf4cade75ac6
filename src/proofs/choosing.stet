// Why the search's solutions, which are outlines, stand for the weeks that satisfy the sheet.

part of choosing

spec fn is_judged(day: Stated, limits: Limits, candidates: [Candidate]) -> Bool {
  candidates.size == day.readings.size and every i, candidate in candidates {
    candidate.reading == day.readings[i]
      and (candidate.verdict == :possible)
        == obeys(day.readings[i], day.starts, day.total.meanings, limits)
  }
}

spec fn is_slot_of(day: Stated, limits: Limits, slot: Slot) -> Bool {
  slot.same_as == day.same_as
    and (every reading in day.readings {
      if is_allowed(day, limits, reading) { slot.choices.has(outline_of(reading)) }
    })
    and every choice in slot.choices {
      any reading in day.readings {
        is_allowed(day, limits, reading) and outline_of(reading) == choice
      }
    }
}

spec fn is_puzzle_of(week: StatedWeek, limits: Limits, puzzle: Puzzle) -> Bool {
  has_readable_totals(week)
    and puzzle.shortest_rest == limits.shortest_rest
    and puzzle.totals == week.total.meanings
    and every day in 0..7 { is_slot_of(week.days[day], limits, puzzle.slots[day]) }
}

spec fn outlines_of(readings: [Reading]) -> List<Outline> {
  readings.map(reading => outline_of(reading))
}

spec fn can_be_read(week: StatedWeek, limits: Limits) -> Bool {
  any readings: List<Reading> { satisfies(week, limits, readings) }
}

proof fn lies_within_ends(reading: Reading) {
  claim every i, interval in reading.intervals {
    reading.intervals[0].start <= interval.start
      and interval.end <= reading.intervals[reading.intervals.size - 1].end
  } by {
    is_ordered(reading, 0, i)
  }
}

proof fn is_ordered(reading: Reading, i: Int, j: Int) {
  require 0 <= i <= j < reading.intervals.size
  claim reading.intervals[i].start <= reading.intervals[j].start
  claim reading.intervals[i].end <= reading.intervals[j].end
  decreases j

  if i < j { is_ordered(reading, i, j - 1) }
}

proof fn rest_is_between_ends(puzzle: Puzzle, first: Reading, days: Int, second: Reading) {
  claim are_apart(first, days, second, puzzle.shortest_rest)
    == has_rested(puzzle, outline_of(first), days, outline_of(second))

  // The intervals are in order, so only a shift's two ends can come too close to another.
  lies_within_ends(second)
}

proof fn same_rules(puzzle: Puzzle, readings: [Reading], outlines: [Outline]) {
  require readings.size == 7, outlines.size == 7
  require every day in 0..7 { outlines[day] == outline_of(readings[day]) }
  claim outlines.sum(outline => outline.worked) == readings.sum(reading => reading.worked)
  claim outlines.sum(outline => outline.leave)
    == readings.sum(reading => reading.leave?.minutes else 0)
  claim every day in 0..7 {
    every earlier in 0..day {
      are_apart(readings[earlier], day - earlier, readings[day], puzzle.shortest_rest)
        == has_rested(puzzle, outlines[earlier], day - earlier, outlines[day])
    }
  } by {
    rest_is_between_ends(puzzle, readings[earlier], day - earlier, readings[day])
  }
}

// A reading with this outline that the shift limits allow, which is `wanted` if that will do. It
// leaves the day's total out, so that a day and its repeat get the same one.
spec fn one_with(
  readings: [Reading],
  starts: Bounds?,
  limits: Limits,
  outline: Outline,
  wanted: Reading,
) -> Reading? {
  if readings.has(wanted) and outline_of(wanted) == outline and obeys(wanted, starts, [], limits) {
    return wanted
  }

  readings.first_where(
    reading => outline_of(reading) == outline and obeys(reading, starts, [], limits)
  )
}

proof fn finds_one(day: Stated, limits: Limits, slot: Slot, outline: Outline, wanted: Reading) {
  require is_slot_of(day, limits, slot), slot.choices.has(outline)
  claim one_with(day.readings, day.starts, limits, outline, wanted) is some(reading)
    and is_allowed(day, limits, reading)
    and outline_of(reading) == outline
}

spec fn readings_with(
  week: StatedWeek,
  limits: Limits,
  outlines: [Outline],
  wanted: Reading,
) -> List<Reading> {
  require outlines.size == 7

  range_list(0, 7).map(day => {
    one_with(week.days[day].readings, week.days[day].starts, limits, outlines[day], wanted)
      else day_off()
  })
}

proof fn from_solution(
  week: StatedWeek,
  limits: Limits,
  puzzle: Puzzle,
  outlines: [Outline],
  wanted: Reading,
) {
  require is_puzzle_of(week, limits, puzzle), is_solution(puzzle, outlines)
  claim can_be_read(week, limits)
  claim every day in 0..7 {
    if is_allowed(week.days[day], limits, wanted) and outline_of(wanted) == outlines[day] {
      can_satisfy(week, limits, day, wanted)
    }
  }

  readings = readings_with(week, limits, outlines, wanted)
  prove every day in 0..7 {
    is_allowed(week.days[day], limits, readings[day]) and outline_of(readings[day]) == outlines[day]
  } by {
    finds_one(week.days[day], limits, puzzle.slots[day], outlines[day], wanted)
  }

  same_rules(puzzle, readings, outlines)
  prove satisfies(week, limits, readings)
}

spec fn is_narrowed(judged: [Candidate], possible: Set<Outline>, candidates: [Candidate]) -> Bool {
  candidates.size == judged.size and every i, each in candidates {
    each.reading == judged[i].reading
      and (each.verdict == :possible)
        == (judged[i].verdict == :possible and possible.has(outline_of(each.reading)))
  }
}

spec fn leaves_what_can_satisfy(
  week: StatedWeek,
  limits: Limits,
  day: DayIndex,
  candidates: [Candidate],
) -> Bool {
  lists(candidates, week.days[day].readings) and every each in candidates {
    (each.verdict == :possible) == can_satisfy(week, limits, day, each.reading)
  }
}

// The search sees only outlines, but any allowed reading with the same outline fits in its place.
proof fn extends_to_a_week(
  week: StatedWeek,
  limits: Limits,
  puzzle: Puzzle,
  day: DayIndex,
  reading: Reading,
) {
  require is_puzzle_of(week, limits, puzzle), is_allowed(week.days[day], limits, reading)
  require is_in_a_solution(puzzle, day, outline_of(reading))
  claim can_satisfy(week, limits, day, reading)

  prove every outlines: List<Outline> {
    if is_solution(puzzle, outlines) and outlines[day] == outline_of(reading) {
      can_satisfy(week, limits, day, reading)
    }
  } by {
    from_solution(week, limits, puzzle, outlines, reading)
  }
}

proof fn leaves_the_right_ones(
  week: StatedWeek,
  limits: Limits,
  puzzle: Puzzle,
  day: DayIndex,
  judged: [Candidate],
  possible: Set<Outline>,
  candidates: [Candidate],
) {
  require is_puzzle_of(week, limits, puzzle), is_judged(week.days[day], limits, judged)
  require is_narrowed(judged, possible, candidates)
  require every outline in possible { is_in_a_solution(puzzle, day, outline) }
  require every readings: List<Reading> {
    if satisfies(week, limits, readings) { possible.has(outline_of(readings[day])) }
  }

  claim leaves_what_can_satisfy(week, limits, day, candidates)

  prove every each in candidates {
    if each.verdict == :possible { can_satisfy(week, limits, day, each.reading) }
  } by {
    extends_to_a_week(week, limits, puzzle, day, each.reading)
  }
}

proof fn leaves_one(
  week: StatedWeek,
  limits: Limits,
  day: DayIndex,
  candidates: [Candidate],
  reading: Reading,
) {
  require leaves_what_can_satisfy(week, limits, day, candidates)
  require are_distinct(week.days[day].readings), alone_satisfies(week, limits, day, reading)
  claim candidates.count(each => each.verdict == :possible) == 1
}
