// Why the search's solutions, which are outlines, stand for the weeks that satisfy the sheet.

part of choosing

spec fn is_judged(day: Stated, limits: Limits, candidates: [Candidate]) -> Bool {
  candidates.size == day.readings.size and every i, candidate in candidates {
    candidate.reading == day.readings[i]
      and (candidate.verdict == :possible)
        == obeys(day.readings[i], day.starts, day.total.meanings, limits)
  }
}

spec fn is_slot_of(day: Stated, limits: Limits, slot: Slot) -> Bool {
  slot.same_as == day.same_as
    and (every reading in day.readings {
      if is_allowed(day, limits, reading) { slot.choices.has(outline_of(reading)) }
    })
    and every choice in slot.choices {
      any reading in day.readings {
        is_allowed(day, limits, reading) and outline_of(reading) == choice
      }
    }
}

spec fn is_puzzle_of(week: StatedWeek, limits: Limits, puzzle: Puzzle) -> Bool {
  has_readable_totals(week)
    and puzzle.shortest_rest == limits.shortest_rest
    and puzzle.totals == week.total.meanings
    and every day in 0..7 { is_slot_of(week.days[day], limits, puzzle.slots[day]) }
}

spec fn outlines_of(readings: [Reading]) -> List<Outline> {
  readings.map(reading => outline_of(reading))
}

spec fn can_be_read(week: StatedWeek, limits: Limits) -> Bool {
  any readings: List<Reading> { satisfies(week, limits, readings) }
}

proof fn lies_within_ends(reading: Reading) {
  claim every i, interval in reading.intervals {
    reading.intervals[0].start <= interval.start
      and interval.end <= reading.intervals[reading.intervals.size - 1].end
  } by {
    is_ordered(reading, 0, i)
  }
}

proof fn is_ordered(reading: Reading, i: Int, j: Int) {
  require 0 <= i <= j < reading.intervals.size
  claim reading.intervals[i].start <= reading.intervals[j].start
  claim reading.intervals[i].end <= reading.intervals[j].end
  decreases j

  if i < j { is_ordered(reading, i, j - 1) }
}

proof fn rest_is_between_ends(puzzle: Puzzle, first: Reading, days: Int, second: Reading) {
  claim are_apart(first, days, second, puzzle.shortest_rest)
    == has_rested(puzzle, outline_of(first), days, outline_of(second))

  lies_within_ends(second)
}

proof fn same_rules(puzzle: Puzzle, readings: [Reading], outlines: [Outline]) {
  require readings.size == 7, outlines.size == 7
  require every day in 0..7 { outlines[day] == outline_of(readings[day]) }
  claim outlines.sum(outline => outline.worked) == readings.sum(reading => reading.worked)
  claim every day in 0..7 {
    every earlier in 0..day {
      are_apart(readings[earlier], day - earlier, readings[day], puzzle.shortest_rest)
        == has_rested(puzzle, outlines[earlier], day - earlier, outlines[day])
    }
  } by {
    rest_is_between_ends(puzzle, readings[earlier], day - earlier, readings[day])
  }
}

// The first reading with this outline that the shift limits allow. It leaves the day's total out,
// so that a day and its repeat get the same one.
spec fn first_with(
  readings: [Reading],
  starts: Bounds?,
  limits: Limits,
  outline: Outline,
) -> Reading? {
  readings.first_where(
    reading => outline_of(reading) == outline and obeys(reading, starts, [], limits)
  )
}

proof fn finds_one(day: Stated, limits: Limits, slot: Slot, outline: Outline) {
  require is_slot_of(day, limits, slot), slot.choices.has(outline)
  claim first_with(day.readings, day.starts, limits, outline) is some(reading)
    and is_allowed(day, limits, reading)
    and outline_of(reading) == outline
}

spec fn readings_with(week: StatedWeek, limits: Limits, outlines: [Outline]) -> List<Reading> {
  require outlines.size == 7

  range_list(0, 7).map(day => {
    first_with(week.days[day].readings, week.days[day].starts, limits, outlines[day]) else day_off()
  })
}

proof fn from_solution(week: StatedWeek, limits: Limits, puzzle: Puzzle, outlines: [Outline]) {
  require is_puzzle_of(week, limits, puzzle), is_solution(puzzle, outlines)
  claim can_be_read(week, limits)

  readings = readings_with(week, limits, outlines)
  prove every day in 0..7 {
    is_allowed(week.days[day], limits, readings[day]) and outline_of(readings[day]) == outlines[day]
  } by {
    finds_one(week.days[day], limits, puzzle.slots[day], outlines[day])
  }

  prove every day in 0..7 {
    if week.days[day].same_as is some(source) { readings[source] == readings[day] }
  }

  same_rules(puzzle, readings, outlines)
}
