import ./samples { office, sheet_of }

test "a repeat takes its source's readings, but has its own total" {
  days = parse_sheet(sheet_of(["10-6 nights = 8", "off", "same as Mon", "ditto = 7"]), office).days
  expect days[2].same_as == 0 and days[3].same_as == 2
  expect days[3].readings == days[0].readings and days[3].starts == office.night_start
  expect days[2].total.meanings.is_empty() and days[3].total.meanings == [420]
}

test "a week can begin on any day" {
  days = parse_sheet(sheet_of(["9-5", "1-2", "same as Sun"], first_day: :saturday), office).days
  expect days[2].same_as == 1
}

test "a repeat has to point back to a cell that's filled in" {
  days = parse_sheet(sheet_of(["ditto", "as Tue", "as Thu", "9-5", " ", "ditto"]), office).days
  for day in [0, 1, 2, 5] {
    expect days[day].cell_fault == :bad_reference and days[day].readings.is_empty()
  }
}

test "a fault stays with the text that has it" {
  week = parse_sheet(sheet_of(["maternity = 8", "9-5 = lots"], "forty"), office)
  expect week.days[0].cell_fault == :unreadable(Unreadable { near: "maternity" })
  expect week.days[1].total.fault == Unreadable { near: "lots" } and week.days[1].readings.size == 4
  expect week.total.fault == Unreadable { near: "forty" }
  expect week.days[2].readings == [day_off()]
}
