// Narrows each day's readings by the limits and the totals, and chooses one if it's left alone.

part proofs/choosing

import ./clock { DayIndex }
import ./limits { Bounds, Limits, Verdict, judge, obeys }
import ./readings { Reading, are_distinct, day_off }
import ./search {
  Outline, Puzzle, Slot, Tally, has_rested, is_in_a_solution, is_solution, makes_total, no_work,
  solve,
}
import ./sheets { Stated, StatedWeek }

pub data Candidate { reading: Reading, verdict: Verdict }

pub data Choice { candidates: List<Candidate>, chosen: Reading? }

pub fn Choice.count_left(self) -> Int { @candidates.count(each => each.verdict == :possible) }

// Why the week as a whole has no reading.
pub type Obstacle = unreadable_total | stuck(DayIndex) | total_differs(Set<Tally>)

pub data Decision { days: List<Choice>, obstacle: Obstacle? } where days.size == 7

// Whether one reading for each day satisfies all the limits and all the stated totals.
pub spec fn satisfies(week: StatedWeek, limits: Limits, readings: [Reading]) -> Bool {
  readings.size == 7
    and has_readable_totals(week)
    and (every day in 0..7 {
      is_allowed(week.days[day], limits, readings[day])
        and (if week.days[day].same_as is some(source) { readings[source] == readings[day] })
        and every earlier in 0..day {
          are_apart(readings[earlier], day - earlier, readings[day], limits.shortest_rest)
        }
    })
    and makes_total(
      week.total.meanings,
      readings.sum(reading => reading.worked),
      readings.sum(reading => reading.leave?.minutes else 0),
    )
}

pub spec fn has_readable_totals(week: StatedWeek) -> Bool {
  week.total.fault is none and every day in week.days { day.total.fault is none }
}

pub spec fn is_allowed(day: Stated, limits: Limits, reading: Reading) -> Bool {
  day.readings.has(reading) and obeys(reading, day.starts, day.total.meanings, limits)
}

pub spec fn are_apart(first: Reading, days_between: Int, second: Reading, rest: Int) -> Bool {
  every a in first.intervals {
    every b in second.intervals { days_between * 1440 + b.start - a.end >= rest }
  }
}

// Whether the week can be read with `reading` on `day`, and with nothing else there.
pub spec fn alone_satisfies(
  week: StatedWeek,
  limits: Limits,
  day: DayIndex,
  reading: Reading,
) -> Bool {
  (any readings: List<Reading> { satisfies(week, limits, readings) })
    and every readings: List<Reading> {
      if satisfies(week, limits, readings) { readings[day] == reading }
    }
}

pub spec fn lists(candidates: [Candidate], readings: [Reading]) -> Bool {
  candidates.size == readings.size and every i, each in candidates { each.reading == readings[i] }
}

// Whether the week can be read with `reading` on `day`.
pub spec fn can_satisfy(week: StatedWeek, limits: Limits, day: DayIndex, reading: Reading) -> Bool {
  any readings: List<Reading> {
    satisfies(week, limits, readings) and readings[day] == reading
  }
}

pub fn decide(week: StatedWeek, limits: Limits) -> Decision {
  claim every day in 0..7 {
    if result.days[day].chosen is some(reading) { alone_satisfies(week, limits, day, reading) }
  }

  // And a reading that alone satisfies them is chosen.
  claim every day in 0..7 {
    every reading: Reading {
      if are_distinct(week.days[day].readings) and alone_satisfies(week, limits, day, reading) {
        result.days[day].chosen == reading
      }
    }
  }

  // Each reading is passed on. If the week can be read, those that are left are its readings.
  claim every day in 0..7 { lists(result.days[day].candidates, week.days[day].readings) }
  claim if result.obstacle is none {
    every day in 0..7 {
      every each in result.days[day].candidates {
        (each.verdict == :possible) == can_satisfy(week, limits, day, each.reading)
      }
    }
  }

  claim if result.obstacle is not none {
    every day in result.days { day.chosen is none }
  }

  claim if result.obstacle is none {
    every day in result.days { (day.chosen is not none) == (day.count_left() == 1) }
  }

  claim if result.obstacle is some(:unreadable_total) { not has_readable_totals(week) }

  // A week that can be read is never said to be impossible.
  claim every readings: List<Reading> {
    if satisfies(week, limits, readings) { result.obstacle is none }
  }

  judged = week.days.map(day => judge_day(day, limits))

  // A total that can't be read might disagree, so it isn't the same as none.
  if week.total.fault is not none or week.days.any(day => day.total.fault is not none) {
    return undecided(judged, :unreadable_total)
  }

  puzzle = Puzzle {
    slots: List.filled_by(7, day => slot_of(judged[day], week.days[day].same_as)),
    shortest_rest: limits.shortest_rest,
    totals: week.total.meanings,
  }

  // Each week that satisfies the sheet is a solution of the puzzle.
  prove is_puzzle_of(week, limits, puzzle)
  prove every readings: List<Reading> {
    if satisfies(week, limits, readings) { is_solution(puzzle, outlines_of(readings)) }
  }

  possible = match solve(puzzle) {
    :solved(outlines) => outlines
    :stuck(day) => return undecided(judged, :stuck(day))
    :total_differs(others) => return undecided(judged, :total_differs(others))
  }

  // And each solution stands for such a week.
  prove every outlines: List<Outline> {
    if is_solution(puzzle, outlines) { can_be_read(week, limits) }
  } by {
    from_solution(week, limits, puzzle, outlines, day_off())
  }

  days = List.filled_by(7, day => choose(judged[day], possible[day]))
  prove every day in 0..7 {
    if days[day].chosen is some(reading) { alone_satisfies(week, limits, day, reading) }
  } by {
    if days[day].chosen is some(reading) {
      prove every readings: List<Reading> {
        if satisfies(week, limits, readings) { readings[day] == reading }
      } by {
        prove judged[day].has(Candidate { reading: readings[day], verdict: :possible })
      }
    }
  }

  prove every day in 0..7 {
    leaves_what_can_satisfy(week, limits, day, days[day].candidates)
  } by {
    leaves_the_right_ones(
      week,
      limits,
      puzzle,
      day,
      judged[day],
      possible[day],
      days[day].candidates,
    )
  }

  prove every day in 0..7 {
    every reading: Reading {
      if are_distinct(week.days[day].readings) and alone_satisfies(week, limits, day, reading) {
        days[day].chosen == reading
      }
    }
  } by {
    leaves_one(week, limits, day, days[day].candidates, reading)
  }

  Decision { days, obstacle: none }
}

fn judge_day(day: Stated, limits: Limits) -> List<Candidate> {
  claim is_judged(day, limits, result)

  day.readings.map(reading => Candidate {
    reading,
    verdict: judge(reading, day.starts, day.total.meanings, limits),
  })
}

fn undecided(judged: [List<Candidate>], obstacle: Obstacle) -> Decision {
  require judged.size == 7

  Decision { days: judged.map(candidates => Choice { candidates, chosen: none }), obstacle }
}

// However long a cell is, its readings have only a few outlines, which keeps the search small.
fn slot_of(candidates: [Candidate], same_as: DayIndex?) -> Slot {
  claim result.same_as == same_as
  claim every candidate in candidates {
    if candidate.verdict == :possible { result.choices.has(outline_of(candidate.reading)) }
  }

  claim every choice in result.choices {
    any candidate in candidates {
      candidate.verdict == :possible and outline_of(candidate.reading) == choice
    }
  }

  var choices = List<Outline>()
  for candidate in candidates {
    if candidate.verdict == :possible { choices.push_unique(outline_of(candidate.reading)) }
  }

  Slot { choices, same_as }
}

fn outline_of(reading: Reading) -> Outline {
  claim never panics

  leave = reading.leave_minutes()
  if reading.intervals.is_empty() { return Outline { ..no_work, leave } }
  Outline {
    start: reading.intervals[0].start,
    end: reading.intervals[reading.intervals.size - 1].end,
    worked: reading.worked,
    leave,
  }
}

fn choose(judged: [Candidate], possible: Set<Outline>) -> Choice {
  claim is_narrowed(judged, possible, result.candidates)
  claim (result.chosen is not none) == (result.count_left() == 1)
  claim if result.chosen is some(reading) {
    every each in judged {
      if each.verdict == :possible and possible.has(outline_of(each.reading)) {
        each.reading == reading
      }
    }
  }

  candidates = judged.map(candidate => {
    clashes = candidate.verdict == :possible and not possible.has(outline_of(candidate.reading))
    if clashes { Candidate { ..candidate, verdict: :clashes_with_week } } else { candidate }
  })

  left = candidates.filter(candidate => candidate.verdict == :possible)
  Choice { candidates, chosen: if left.size == 1 { left[0].reading } else { none } }
}
