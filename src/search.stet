// Finds which of each day's choices belong to some way of reading the whole week.
//
// Trying every combination would take the product of the days' counts. But all that the later days
// need to know of the earlier ones is a small Progress, and many combinations share one. So the
// search goes forward through the week collecting those, and then back to see which lead to an end.

part proofs/search

import ./clock { DayIndex, Time, minutes_per_day }
import ./lengths { Minutes }
import ./limits { agrees_with }

// All that the rest of the week can see of a reading. A day with no shift has no worked time.
pub data Outline { start: Time, end: Time, worked: Minutes, leave: Minutes = 0 } where start <= end

pub const no_work = Outline { start: 0, end: 0, worked: 0 }

pub data Slot {
  choices: List<Outline>,
  // An earlier day, whose choice this day has to share.
  same_as: DayIndex? = none,
}

pub data Puzzle {
  slots: List<Slot>,
  shortest_rest: Minutes,
  // What the week's stated total can mean. It's empty if there isn't one.
  totals: List<Minutes>,
}
  where slots.size == 7,
    every day, slot in slots {
      if slot.same_as is some(source) { source < day }
    }

// Whether these choices for the week's first days can stand together.
pub spec fn fits(puzzle: Puzzle, week: [Outline]) -> Bool {
  week.size <= 7 and every day in 0..week.size {
    puzzle.slots[day].choices.has(week[day])
      and (if puzzle.slots[day].same_as is some(source) { week[source] == week[day] })
      and every earlier in 0..day { has_rested(puzzle, week[earlier], day - earlier, week[day]) }
  }
}

pub spec fn has_rested(puzzle: Puzzle, first: Outline, days_between: Int, second: Outline) -> Bool {
  first.worked == 0
    or second.worked == 0
    or days_between * 1440 + second.start - first.end >= puzzle.shortest_rest
}

pub spec fn is_solution(puzzle: Puzzle, week: [Outline]) -> Bool {
  week.size == 7
    and fits(puzzle, week)
    and makes_total(
      puzzle.totals,
      week.sum(outline => outline.worked),
      week.sum(outline => outline.leave),
    )
}

pub spec fn makes_total(totals: [Minutes], worked: Int, leave: Int) -> Bool {
  totals.is_empty() or any total in totals { total == worked or total == worked + leave }
}

pub spec fn is_in_a_solution(puzzle: Puzzle, day: DayIndex, choice: Outline) -> Bool {
  any week: List<Outline> { is_solution(puzzle, week) and week[day] == choice }
}

pub type WeekMinutes = Int where 0 <= it <= 7 * 6_000_000

// What some days come to.
pub data Tally { worked: WeekMinutes, leave: WeekMinutes }

pub type Outcome =
  // For each day, the choices that are part of some solution.
  | solved(List<Set<Outline>>)
  // None of this day's choices can follow the days before it.
  | stuck(DayIndex)
  // The days fit together, but only to make these other totals.
  | total_differs(Set<Tally>)

data Progress {
  // When the next shift may start, from the beginning of the week.
  free_from: Int,
  worked: Size,
  leave: Size,
  // The choice of each day that another day repeats. The others stay `no_work`, and nothing can
  // repeat the last.
  repeated: [Outline; 6],
}

const beginning = Progress { free_from: 0, worked: 0, leave: 0, repeated: [no_work; 6] }

pub fn solve(puzzle: Puzzle) -> Outcome {
  claim if result is :solved(_) {
    any week: List<Outline> { is_solution(puzzle, week) }
  }

  // No solution is overlooked.
  claim if result is :solved(possible) { possible.size == 7 }
  claim every week: List<Outline> {
    if is_solution(puzzle, week) {
      result is :solved(possible) and every day in 0..7 { possible[day].has(week[day]) }
    }
  }

  // And each choice that's returned is part of one.
  claim if result is :solved(possible) {
    every day in 0..7 {
      every choice in possible[day] { is_in_a_solution(puzzle, day, choice) }
    }
  }

  var layers: List<Set<Progress>> = [Set.of([beginning])]
  proof witness(puzzle, [], beginning)
  for day in 0..7 {
    invariant every done in 0..=day { is_layer(puzzle, done, layers[done]) }

    next = advance(puzzle, day, layers[day])
    proof advances(puzzle, day, layers[day], next)
    if next.is_empty() { return :stuck(day) }
    layers.push(next)
  }

  var live = layers[7].filter(end => agrees_with(puzzle.totals, end.worked, end.leave))
  prove holds_solutions(puzzle, 7, live) by { ends(puzzle, layers[7], live) }
  if live.is_empty() {
    return :total_differs(Set.of(layers[7].map(end => Tally {
      worked: end.worked,
      leave: end.leave,
    })))
  }

  var possible = List.filled(7, Set<Outline>())
  for day in reverse 0..7 {
    // Going back never drops the progress of a solution.
    invariant holds_solutions(puzzle, day, live)
    invariant every week: List<Outline> {
      if is_solution(puzzle, week) {
        every later in day..7 { possible[later].has(week[later]) }
      }
    }

    // And it keeps only the progress that can end in one.
    invariant can_all_finish(puzzle, day, live)

    // So each choice that it has found possible is part of a solution.
    invariant every later in day..7 {
      every choice in possible[later] { is_in_a_solution(puzzle, later, choice) }
    }

    (leading, used) = retrace(puzzle, day, layers[day], live)
    proof retraces(puzzle, day, layers[day], live, leading, used)
    proof keeps_no_dead_end(puzzle, day, layers[day], live, leading, used)
    (live, possible[day]) = (leading, used)
  }

  :solved(possible)
}

// Returns all that can follow from `before` by one more day.
fn advance(puzzle: Puzzle, day: DayIndex, before: Set<Progress>) -> Set<Progress> {
  proved require every progress in before { is_within_a_week(progress) }
  claim is_advance(puzzle, day, before, result)

  var after = Set<Progress>()
  for progress in before {
    for choice in puzzle.slots[day].choices {
      if step(puzzle, day, progress, choice) is some(next) { after.add(next) }
    }
  }

  after
}

// Returns the part of `before` that can lead into `live`, and the day's choices that take it there.
fn retrace(
  puzzle: Puzzle,
  day: DayIndex,
  before: Set<Progress>,
  live: Set<Progress>,
) -> (Set<Progress>, Set<Outline>) {
  proved require every progress in before { is_within_a_week(progress) }
  claim is_retrace(puzzle, day, before, live, result.0, result.1)
  claim all_lead_into(puzzle, day, before, live, result.0, result.1)

  var leading = Set<Progress>(), used = Set<Outline>()
  for progress in before {
    for choice in puzzle.slots[day].choices {
      if step(puzzle, day, progress, choice) is some(next) and live.has(next) {
        leading.add(progress)
        used.add(choice)
      }
    }
  }

  (leading, used)
}

// Returns none if `choice` can't follow the days before it.
fn step(puzzle: Puzzle, day: DayIndex, before: Progress, choice: Outline) -> Progress? {
  proved require is_within_a_week(before)
  claim (result is not none) == can_come_next(puzzle, day, before, choice)
  claim if result is some(next) { next == stepped(puzzle, day, before, choice) }

  if puzzle.slots[day].same_as is some(source) and before.repeated[source] != choice { return none }

  var after = before
  after.leave += choice.leave
  if choice.worked > 0 {
    midnight = day * minutes_per_day
    if midnight + choice.start < before.free_from { return none }
    after.free_from = midnight + choice.end + puzzle.shortest_rest
    after.worked += choice.worked
  }

  if puzzle.slots.any(slot => slot.same_as == day) { after.repeated[day] = choice }
  after
}
