import random

fn hours(start: Int, end: Int) -> Outline {
  Outline { start: start * 60, end: end * 60, worked: (end - start) * 60 }
}

fn leave_hours(count: Int) -> Outline { Outline { ..no_work, leave: count * 60 } }

fn tally_of(week: [Outline]) -> Tally {
  Tally { worked: week.sum(shift => shift.worked), leave: week.sum(shift => shift.leave) }
}

fn differs_with(totals: [Size]) -> Outcome {
  :total_differs(Set.of(totals.map(worked => Tally { worked, leave: 0 })))
}

// The rest of the week is off.
fn puzzle_of(first_slots: [Slot], rest_hours: Int = 0, totals: [Minutes] = []) -> Puzzle {
  slots = List.filled_by(7, day => first_slots.get(day) else Slot { choices: [no_work] })
  Puzzle { slots, shortest_rest: rest_hours * 60, totals }
}

fn possible_on(day: DayIndex, puzzle: Puzzle) -> List<Outline> {
  :solved(possible) = solve(puzzle) else return []
  puzzle.slots[day].choices.filter(choice => possible[day].has(choice))
}

const short_or_long = Slot { choices: [hours(7, 8), hours(7, 20)] }

test "the week's total settles a day only if one combination makes it" {
  twice = [short_or_long, short_or_long]
  expect possible_on(0, puzzle_of(twice, totals: [26 * 60])) == [hours(7, 20)]
  expect possible_on(0, puzzle_of(twice, totals: [14 * 60])) == short_or_long.choices
  expect solve(puzzle_of(twice, totals: [15 * 60])) == differs_with([120, 840, 1560])
}

test "a later shift can settle an earlier one, by the rest between them" {
  slots = [Slot { choices: [hours(10, 18), hours(22, 30)] }, Slot { choices: [hours(9, 17)] }]
  expect possible_on(0, puzzle_of(slots, rest_hours: 3)).size == 2
  expect possible_on(0, puzzle_of(slots, rest_hours: 4)) == [hours(10, 18)]
  expect solve(puzzle_of(slots, rest_hours: 16)) == :stuck(1)
}

test "shifts can't overlap, even across a day off" {
  slots = [
    Slot { choices: [hours(30, 50)] },
    Slot { choices: [no_work] },
    Slot { choices: [hours(1, 9)] },
  ]
  expect solve(puzzle_of(slots)) == :stuck(2)
}

test "a repeated day has the same choice as its source" {
  slots = [short_or_long, Slot { ..short_or_long, same_as: 0 }]
  expect solve(puzzle_of(slots, totals: [14 * 60])) == differs_with([120, 1560])
  expect possible_on(0, puzzle_of([short_or_long, Slot { choices: [hours(7, 8)], same_as: 0 }]))
    == [hours(7, 8)]
}

fn all_weeks(slots: [Slot]) -> List<List<Outline>> {
  var weeks: List<List<Outline>> = [[]]
  for slot in slots {
    weeks = weeks.flat_map(week => slot.choices.map(choice => week + [choice]))
  }

  weeks
}

fn fits_together(puzzle: Puzzle, week: [Outline]) -> Bool {
  for day, shift in week {
    if puzzle.slots[day].same_as is some(source) and week[source] != shift { return false }
    for earlier, other in week[..day] {
      rest = (day - earlier) * 1440 + shift.start - other.end
      if shift.worked > 0 and other.worked > 0 and rest < puzzle.shortest_rest { return false }
    }
  }

  true
}

const sample_shifts = [
  no_work,
  hours(7, 8),
  hours(7, 20),
  hours(10, 18),
  hours(22, 30),
  hours(30, 52),
  leave_hours(6),
  leave_hours(12),
  Outline { ..hours(7, 8), leave: 6 * 60 },
]

fn random_puzzle(edit rng: random.Rng) -> Puzzle {
  var slots = List<Slot>()
  for day in 0..7 {
    if day > 0 and rng.below(4) == 0 {
      source = rng.below(day)
      slots.push(Slot { choices: slots[source].choices, same_as: source })
    } else {
      count = 1 + rng.below(3)
      slots.push(Slot { choices: List.filled_by(count, _ => sample_shifts[rng.below(9)]) })
    }
  }

  tally = tally_of(slots.map(slot => slot.choices[rng.below(slot.choices.size)]))
  total = tally.worked + rng.below(2) * tally.leave
  puzzle_of(slots, rng.below(13), if rng.below(3) == 0 { [] } else { [total] })
}

test "the search agrees with trying every combination" (seed: u32) {
  var rng = random.new(seed)
  puzzle = random_puzzle(edit rng)
  fitting = all_weeks(puzzle.slots).filter(week => fits_together(puzzle, week))
  solutions = fitting.filter(week => {
    tally = tally_of(week)
    puzzle.totals.is_empty()
      or puzzle.totals[0] == tally.worked
      or puzzle.totals[0] == tally.worked + tally.leave
  })

  match solve(puzzle) {
    :solved(possible) => {
      expect not solutions.is_empty()
      for day in 0..7 {
        expect possible[day] == Set.of(solutions.map(week => week[day]))
      }
    }
    :total_differs(others) =>
      expect solutions.is_empty() and others == Set.of(fitting.map(week => tally_of(week)))
    :stuck(day) => {
      expect all_weeks(puzzle.slots[..day]).any(week => fits_together(puzzle, week))
      expect not all_weeks(puzzle.slots[..day + 1]).any(week => fits_together(puzzle, week))
    }
  }
}
