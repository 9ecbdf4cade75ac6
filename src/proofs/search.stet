// Why the search overlooks no solution, and returns no choice that is part of none.

part of search

// Whether `choice` can follow the days that led to `before`.
spec fn can_come_next(puzzle: Puzzle, day: DayIndex, before: Progress, choice: Outline) -> Bool {
  (if puzzle.slots[day].same_as is some(source) { before.repeated[source] == choice })
    and (choice.worked == 0 or before.free_from <= day * 1440 + choice.start)
}

spec fn is_within_a_week(progress: Progress) -> Bool {
  progress.worked <= 7 * 6_000_000 and progress.leave <= 7 * 6_000_000
}

spec fn is_repeated(puzzle: Puzzle, day: Int) -> Bool {
  any slot in puzzle.slots { slot.same_as is some(source) and source == day }
}

spec fn stepped(puzzle: Puzzle, day: DayIndex, before: Progress, choice: Outline) -> Progress {
  // A spec needs a value for every Progress. No real one comes near these bounds.
  var after = before
  after.leave = min(before.leave + choice.leave, 1 << 56)
  if choice.worked > 0 {
    after.free_from = day * 1440 + choice.end + puzzle.shortest_rest
    after.worked = min(before.worked + choice.worked, 1 << 56)
  }

  if is_repeated(puzzle, day) { after.repeated[day] = choice }
  after
}

// Where the first `days` choices of `week` lead.
spec fn progress_of(puzzle: Puzzle, week: [Outline], days: Int) -> Progress {
  if not (0 < days <= min(week.size, 7)) { return beginning }
  stepped(puzzle, days - 1, progress_of(puzzle, week, days - 1), week[days - 1])
}

// A Progress has all that the rules ask about the days behind it.
spec fn describes(puzzle: Puzzle, progress: Progress, week: [Outline]) -> Bool {
  week.size <= 7
    and progress.worked == week.sum(outline => outline.worked)
    and progress.worked <= week.size * 6_000_000
    and progress.leave == week.sum(outline => outline.leave)
    and progress.leave <= week.size * 6_000_000
    and (every day in 0..week.size {
      (if is_repeated(puzzle, day) { progress.repeated[day] == week[day] })
        and (if week[day].worked > 0 { free_after(puzzle, week, day) <= progress.free_from })
    })
    and (progress.free_from == 0 or any day in 0..week.size {
      week[day].worked > 0 and free_after(puzzle, week, day) == progress.free_from
    })
}

spec fn free_after(puzzle: Puzzle, week: [Outline], day: Int) -> Int {
  require 0 <= day < week.size

  day * 1440 + week[day].end + puzzle.shortest_rest
}

proof fn one_more_day(puzzle: Puzzle, week: [Outline], before: Progress, choice: Outline) {
  require week.size < 7, fits(puzzle, week), describes(puzzle, before, week)
  require puzzle.slots[week.size].choices.has(choice)
  claim fits(puzzle, week + [choice]) == can_come_next(puzzle, week.size, before, choice)
  claim if can_come_next(puzzle, week.size, before, choice) {
    describes(puzzle, stepped(puzzle, week.size, before, choice), week + [choice])
  }
}

proof fn follows(puzzle: Puzzle, week: [Outline], days: Int) {
  require fits(puzzle, week), 0 <= days <= week.size
  claim describes(puzzle, progress_of(puzzle, week, days), week[..days])
  claim if days < week.size {
    can_come_next(puzzle, days, progress_of(puzzle, week, days), week[days])
  }

  decreases days

  if days > 0 { follows(puzzle, week, days - 1) }
}

spec fn is_advance(
  puzzle: Puzzle,
  day: DayIndex,
  before: Set<Progress>,
  after: Set<Progress>,
) -> Bool {
  (every progress in before {
    every choice in puzzle.slots[day].choices {
      if can_come_next(puzzle, day, progress, choice) {
        after.has(stepped(puzzle, day, progress, choice))
      }
    }
  })
    and every next in after {
      any progress in before {
        any choice in puzzle.slots[day].choices {
          can_come_next(puzzle, day, progress, choice)
            and next == stepped(puzzle, day, progress, choice)
        }
      }
    }
}

spec fn is_retrace(
  puzzle: Puzzle,
  day: DayIndex,
  before: Set<Progress>,
  live: Set<Progress>,
  leading: Set<Progress>,
  used: Set<Outline>,
) -> Bool {
  every progress in before {
    every choice in puzzle.slots[day].choices {
      if can_come_next(puzzle, day, progress, choice)
          and live.has(stepped(puzzle, day, progress, choice)) {
        leading.has(progress) and used.has(choice)
      }
    }
  }
}

// Whether `set` has the progress that each solution has made after `days` days.
spec fn holds_solutions(puzzle: Puzzle, days: Int, set: Set<Progress>) -> Bool {
  every week: List<Outline> {
    if is_solution(puzzle, week) { set.has(progress_of(puzzle, week, days)) }
  }
}

spec fn is_reachable(puzzle: Puzzle, days: Int, progress: Progress) -> Bool {
  any week: List<Outline> {
    week.size == days and fits(puzzle, week) and describes(puzzle, progress, week)
  }
}

spec fn is_layer(puzzle: Puzzle, days: Int, layer: Set<Progress>) -> Bool {
  holds_solutions(puzzle, days, layer)
    and every progress in layer { is_reachable(puzzle, days, progress) }
}

proof fn witness(puzzle: Puzzle, week: List<Outline>, progress: Progress) {
  require fits(puzzle, week), describes(puzzle, progress, week)
  claim is_reachable(puzzle, week.size, progress)
}

proof fn reaches(puzzle: Puzzle, day: DayIndex, before: Progress, choice: Outline) {
  require is_reachable(puzzle, day, before), puzzle.slots[day].choices.has(choice)
  require can_come_next(puzzle, day, before, choice)
  claim is_reachable(puzzle, day + 1, stepped(puzzle, day, before, choice))

  prove every week: List<Outline> {
    if week.size == day and fits(puzzle, week) and describes(puzzle, before, week) {
      is_reachable(puzzle, day + 1, stepped(puzzle, day, before, choice))
    }
  } by {
    one_more_day(puzzle, week, before, choice)
  }
}

proof fn advances(puzzle: Puzzle, day: DayIndex, before: Set<Progress>, after: Set<Progress>) {
  require is_layer(puzzle, day, before), is_advance(puzzle, day, before, after)
  claim is_layer(puzzle, day + 1, after)

  prove every week: List<Outline> {
    if is_solution(puzzle, week) { after.has(progress_of(puzzle, week, day + 1)) }
  } by {
    follows(puzzle, week, day)
  }

  prove every progress in before {
    every choice in puzzle.slots[day].choices {
      if can_come_next(puzzle, day, progress, choice) {
        is_reachable(puzzle, day + 1, stepped(puzzle, day, progress, choice))
      }
    }
  } by {
    reaches(puzzle, day, progress, choice)
  }
}

proof fn ends(puzzle: Puzzle, last: Set<Progress>, live: Set<Progress>) {
  require holds_solutions(puzzle, 7, last)
  require every end in last {
    if makes_total(puzzle.totals, end.worked, end.leave) { live.has(end) }
  }

  claim holds_solutions(puzzle, 7, live)

  prove every week: List<Outline> {
    if is_solution(puzzle, week) { live.has(progress_of(puzzle, week, 7)) }
  } by {
    follows(puzzle, week, 7)
  }
}

proof fn retraces(
  puzzle: Puzzle,
  day: DayIndex,
  before: Set<Progress>,
  live: Set<Progress>,
  leading: Set<Progress>,
  used: Set<Outline>,
) {
  require holds_solutions(puzzle, day, before), holds_solutions(puzzle, day + 1, live)
  require is_retrace(puzzle, day, before, live, leading, used)
  claim every week: List<Outline> {
    if is_solution(puzzle, week) {
      leading.has(progress_of(puzzle, week, day)) and used.has(week[day])
    }
  } by {
    follows(puzzle, week, day)
  }
}

spec fn leads_into(
  puzzle: Puzzle,
  day: DayIndex,
  progress: Progress,
  choice: Outline,
  live: Set<Progress>,
) -> Bool {
  puzzle.slots[day].choices.has(choice)
    and can_come_next(puzzle, day, progress, choice)
    and live.has(stepped(puzzle, day, progress, choice))
}

spec fn all_lead_into(
  puzzle: Puzzle,
  day: DayIndex,
  before: Set<Progress>,
  live: Set<Progress>,
  leading: Set<Progress>,
  used: Set<Outline>,
) -> Bool {
  (every progress in leading {
    any choice in puzzle.slots[day].choices { leads_into(puzzle, day, progress, choice, live) }
  })
    and every choice in used {
      any progress in before { leads_into(puzzle, day, progress, choice, live) }
    }
}

spec fn begins_a_solution(puzzle: Puzzle, first_days: [Outline]) -> Bool {
  first_days.size <= 7 and any week: List<Outline> {
    is_solution(puzzle, week) and every day in 0..first_days.size { week[day] == first_days[day] }
  }
}

// Whether the week can be finished from this progress, whichever choices led to it.
spec fn can_finish(puzzle: Puzzle, days: Int, progress: Progress) -> Bool {
  every week: List<Outline> {
    if week.size == days and fits(puzzle, week) and describes(puzzle, progress, week) {
      begins_a_solution(puzzle, week)
    }
  }
}

spec fn can_all_finish(puzzle: Puzzle, days: Int, live: Set<Progress>) -> Bool {
  every progress in live { can_finish(puzzle, days, progress) }
}

// If a choice leads to progress that can finish, the days before it begin a solution too.
proof fn finishes_from(
  puzzle: Puzzle,
  week: List<Outline>,
  before: Progress,
  choice: Outline,
  live: Set<Progress>,
) {
  require week.size < 7, fits(puzzle, week), describes(puzzle, before, week)
  require leads_into(puzzle, week.size, before, choice, live),
    can_all_finish(puzzle, week.size + 1, live)
  claim begins_a_solution(puzzle, week), is_in_a_solution(puzzle, week.size, choice)

  one_more_day(puzzle, week, before, choice)
}

proof fn finishes_by(
  puzzle: Puzzle,
  day: DayIndex,
  before: Progress,
  choice: Outline,
  live: Set<Progress>,
) {
  require leads_into(puzzle, day, before, choice, live), can_all_finish(puzzle, day + 1, live)
  claim can_finish(puzzle, day, before)
  claim if is_reachable(puzzle, day, before) { is_in_a_solution(puzzle, day, choice) }

  prove every week: List<Outline> {
    if week.size == day and fits(puzzle, week) and describes(puzzle, before, week) {
      begins_a_solution(puzzle, week) and is_in_a_solution(puzzle, day, choice)
    }
  } by {
    finishes_from(puzzle, week, before, choice, live)
  }
}

proof fn keeps_no_dead_end(
  puzzle: Puzzle,
  day: DayIndex,
  before: Set<Progress>,
  live: Set<Progress>,
  leading: Set<Progress>,
  used: Set<Outline>,
) {
  require is_layer(puzzle, day, before), can_all_finish(puzzle, day + 1, live)
  require all_lead_into(puzzle, day, before, live, leading, used)
  claim can_all_finish(puzzle, day, leading)
  claim every choice in used { is_in_a_solution(puzzle, day, choice) }

  prove every progress in leading {
    every choice in puzzle.slots[day].choices {
      if leads_into(puzzle, day, progress, choice, live) { can_finish(puzzle, day, progress) }
    }
  } by {
    finishes_by(puzzle, day, progress, choice, live)
  }

  prove every choice in used {
    every progress in before {
      if leads_into(puzzle, day, progress, choice, live) { is_in_a_solution(puzzle, day, choice) }
    }
  } by {
    finishes_by(puzzle, day, progress, choice, live)
  }
}
