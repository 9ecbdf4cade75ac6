// Finds which of each day's choices belong to some way of reading the whole week.
//
// Trying every combination would take the product of the days' counts. But all that the later days
// need to know of the earlier ones is a small Progress, and many combinations share one. So the
// search goes forward through the week collecting those, and then back to see which lead to an end.

import ./clock { DayIndex, Time, minutes_per_day }
import ./lengths { Minutes }

// All that the rest of the week can see of a reading. A day off has no worked time.
pub data Outline { start: Time, end: Time, worked: Minutes } where start <= end

pub const no_work = Outline { start: 0, end: 0, worked: 0 }

pub data Slot {
  choices: List<Outline>,
  // An earlier day, whose choice this day has to share.
  same_as: DayIndex? = none,
}

pub data Puzzle {
  slots: List<Slot>,
  shortest_rest: Minutes,
  // What the week's stated total can mean. It's empty if there isn't one.
  totals: List<Minutes>,
} where slots.size == 7

pub type Outcome =
  // For each day, the choices that are part of some solution.
  | solved(List<Set<Outline>>)
  // None of this day's choices can follow the days before it.
  | stuck(DayIndex)
  // The days fit together, but only to make these other totals.
  | total_differs(List<Size>)

data Progress {
  // When the next shift may start, from the beginning of the week.
  free_from: Int,
  worked: Size,
  // The choice of each day that another day repeats. The others stay `no_work`.
  repeated: [Outline; 7],
}

const beginning = Progress { free_from: 0, worked: 0, repeated: [no_work; 7] }

pub fn solve(puzzle: Puzzle) -> Outcome {
  var layers: List<Set<Progress>> = [Set.of([beginning])]
  for day in 0..7 {
    next = advance(puzzle, day, layers[day])
    if next.is_empty() { return :stuck(day) }
    layers.push(next)
  }

  var live = layers[7].filter(
    end => puzzle.totals.is_empty() or puzzle.totals.any(total => total == end.worked)
  )
  if live.is_empty() {
    return :total_differs(Set.of(layers[7].map(end => end.worked)).keys().sorted())
  }

  var possible = List.filled(7, Set<Outline>())
  for day in reverse 0..7 {
    (live, possible[day]) = retrace(puzzle, day, layers[day], live)
  }

  :solved(possible)
}

// Returns all that can follow from `before` by one more day.
fn advance(puzzle: Puzzle, day: DayIndex, before: Set<Progress>) -> Set<Progress> {
  var after = Set<Progress>()
  for progress in before {
    for choice in puzzle.slots[day].choices {
      if step(puzzle, day, progress, choice) is some(next) { after.add(next) }
    }
  }

  after
}

// Returns the part of `before` that can lead into `live`, and the day's choices that take it there.
fn retrace(
  puzzle: Puzzle,
  day: DayIndex,
  before: Set<Progress>,
  live: Set<Progress>,
) -> (Set<Progress>, Set<Outline>) {
  var leading = Set<Progress>(), used = Set<Outline>()
  for progress in before {
    for choice in puzzle.slots[day].choices {
      if step(puzzle, day, progress, choice) is some(next) and live.has(next) {
        leading.add(progress)
        used.add(choice)
      }
    }
  }

  (leading, used)
}

// Returns none if `choice` can't follow the days before it.
fn step(puzzle: Puzzle, day: DayIndex, before: Progress, choice: Outline) -> Progress? {
  if puzzle.slots[day].same_as is some(source) and before.repeated[source] != choice { return none }

  var after = before
  if choice.worked > 0 {
    midnight = day * minutes_per_day
    if midnight + choice.start < before.free_from { return none }
    after.free_from = midnight + choice.end + puzzle.shortest_rest
    after.worked += choice.worked
  }

  if puzzle.slots.any(slot => slot.same_as == day) { after.repeated[day] = choice }
  after
}
