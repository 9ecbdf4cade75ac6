// Limits that several files of tests use.

import ./limits { Bounds, Limits }

// A cell with no marks is a shift that starts from 6am up to 6pm.
pub const office = Limits {
  unmarked_start: Bounds { least: 6 * 60, most: 18 * 60 - 1 },
  day_start: Bounds { least: 4 * 60, most: 16 * 60 - 1 },
  night_start: Bounds { least: 16 * 60, most: 28 * 60 - 1 },
  longest_span: 14 * 60,
  worked: Bounds { least: 60, most: 13 * 60 },
  deducted: Bounds { least: 5, most: 2 * 60 },
  shortest_rest: 8 * 60,
}
