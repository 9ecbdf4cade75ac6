// Narrows each day's readings by the limits and the totals, and chooses one if it's left alone.

import ./clock { DayIndex }
import ./limits { Limits, Verdict, judge }
import ./readings { Reading }
import ./search { Outline, Puzzle, Slot, no_work, solve }
import ./sheets { Stated, StatedWeek }

pub data Candidate { reading: Reading, verdict: Verdict }

pub data Choice { candidates: List<Candidate>, chosen: Reading? }

// Why the week as a whole has no reading.
pub type Obstacle = unreadable_total | stuck(DayIndex) | total_differs(List<Size>)

pub data Decision { days: List<Choice>, obstacle: Obstacle? } where days.size == 7

pub fn decide(week: StatedWeek, limits: Limits) -> Decision {
  judged = week.days.map(day => judge_day(day, limits))

  // A total that can't be read might disagree, so it isn't the same as none.
  if week.total.fault is not none or week.days.any(day => day.total.fault is not none) {
    return undecided(judged, :unreadable_total)
  }

  puzzle = Puzzle {
    slots: List.filled_by(7, day => slot_of(judged[day], week.days[day].same_as)),
    shortest_rest: limits.shortest_rest,
    totals: week.total.meanings,
  }

  match solve(puzzle) {
    :solved(possible) => Decision {
      days: List.filled_by(7, day => choose(judged[day], possible[day])),
      obstacle: none,
    }
    :stuck(day) => undecided(judged, :stuck(day))
    :total_differs(others) => undecided(judged, :total_differs(others))
  }
}

fn judge_day(day: Stated, limits: Limits) -> List<Candidate> {
  day.readings.map(reading => Candidate {
    reading,
    verdict: judge(reading, day.starts, day.total.meanings, limits),
  })
}

fn undecided(judged: [List<Candidate>], obstacle: Obstacle) -> Decision {
  Decision { days: judged.map(candidates => Choice { candidates, chosen: none }), obstacle }
}

// However long a cell is, its readings have only a few outlines, which keeps the search small.
fn slot_of(candidates: [Candidate], same_as: DayIndex?) -> Slot {
  var choices = List<Outline>()
  for candidate in candidates {
    if candidate.verdict == :possible { choices.push_unique(outline_of(candidate.reading)) }
  }

  Slot { choices, same_as }
}

fn outline_of(reading: Reading) -> Outline {
  if reading.intervals.is_empty() { return no_work }
  Outline {
    start: reading.intervals[0].start,
    end: reading.intervals[reading.intervals.size - 1].end,
    worked: reading.worked,
  }
}

fn choose(judged: [Candidate], possible: Set<Outline>) -> Choice {
  candidates = judged.map(candidate => {
    clashes = candidate.verdict == :possible and not possible.has(outline_of(candidate.reading))
    if clashes { Candidate { ..candidate, verdict: :clashes_with_week } } else { candidate }
  })

  left = candidates.filter(candidate => candidate.verdict == :possible)
  Choice { candidates, chosen: if left.size == 1 { left[0].reading } else { none } }
}
