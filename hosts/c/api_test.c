// Tests what only the built library shows: its structs as C sees them, and the largest inputs.
#include <stdio.h>
#include <stdlib.h>
#include <string.h>
#include "timecells.h"

#define EXPECT(condition) \
  do { \
    if (!(condition)) { \
      printf("api_test.c:%d: FAILED: %s\n", __LINE__, #condition); \
      exit(1); \
    } \
  } while (0)

enum { HOUR = 60, DAY = 24 * HOUR };

// These rule out nothing but shifts that overlap, and so leave the most to search.
static const timecells_Limits anything = {
  .unmarked_start = {0, 3 * DAY},
  .day_start = {0, 3 * DAY},
  .night_start = {0, 3 * DAY},
  .longest_span = DAY,
  .worked = {0, DAY},
  .deducted = {0, DAY},
  .shortest_rest = 0,
};

// These read a cell that has no marks as a shift by day.
static timecells_Limits by_day(void) {
  timecells_Limits limits = anything;
  limits.unmarked_start = (timecells_Bounds){6 * HOUR, 18 * HOUR - 1};
  limits.longest_span = 14 * HOUR;
  return limits;
}

// Adds a usual lunch for shifts over 6 hours.
static timecells_Limits with_lunch(timecells_Limits limits, int minutes) {
  limits.usual_lunch = (timecells_UsualLunch){.minutes = minutes, .for_shifts_over = 6 * HOUR};
  return limits;
}

static timecells_Bytes bytes(const char *text) {
  return (timecells_Bytes){(const uint8_t *)text, strlen(text)};
}

static timecells_Sheet sheet_with(const char *first_cell) {
  timecells_Sheet sheet = {.first_day = timecells_Weekday_sunday};
  sheet.entries.data[0].cell = bytes(first_cell);
  return sheet;
}

static void test_a_question_is_answered_with_an_explicit_cell(void) {
  timecells_Sheet sheet = sheet_with("10-2, 230-6");
  sheet.total = bytes("7.5");
  timecells_Week week = timecells_read_week(&sheet, &anything);
  EXPECT(!week.worked.is_some && !week.days.data[0].chosen.is_some && week.questions.size == 1);
  EXPECT(week.questions.data[0].topic == timecells_Topic_several_readings);
  EXPECT(week.questions.data[0].day.value == timecells_Weekday_sunday);

  const timecells_Candidate *night = &week.days.data[0].candidates.data[4];
  EXPECT(night->verdict == timecells_Verdict_possible);
  timecells_Text answer = timecells_explicit_cell(&night->reading, week.days.data[0].weekday);
  timecells_drop_Week(&week);

  sheet.entries.data[0].cell = (timecells_Bytes){(const uint8_t *)answer.data, answer.size};
  week = timecells_read_week(&sheet, &anything);
  timecells_drop_Text(&answer);
  EXPECT(week.worked.is_some && week.worked.value == 450 && week.questions.size == 0);

  const timecells_Reading *reading = &week.days.data[0].chosen.value;
  EXPECT(reading->intervals.size == 2 && reading->intervals.data[0].start == 22 * HOUR);
  EXPECT(reading->breaks.size == 1 && reading->breaks.data[0].start == 26 * HOUR);
  timecells_drop_Week(&week);
}

static void test_leave_comes_back_apart_from_time_worked(void) {
  timecells_Limits limits = anything;
  limits.usual_days.data[timecells_Weekday_friday] = 5 * HOUR;
  timecells_Sheet sheet = sheet_with("9am-1pm, sick 2h");
  sheet.entries.data[5].cell = bytes("holiday");  // The sheet begins on Sunday.
  timecells_Week week = timecells_read_week(&sheet, &limits);
  EXPECT(week.worked.is_some && week.worked.value == 4 * HOUR && week.leave.is_some);
  EXPECT(week.leave.value.sick == 2 * HOUR && week.leave.value.holiday == 5 * HOUR);
  EXPECT(week.leave.value.bank_holiday == 0 && !week.days.data[1].chosen.value.leave.is_some);

  const timecells_Reading *friday = &week.days.data[5].chosen.value;
  EXPECT(friday->worked == 0 && friday->leave.is_some && friday->leave.value.minutes == 5 * HOUR);
  EXPECT(friday->leave.value.kind == timecells_LeaveKind_holiday);
  timecells_drop_Week(&week);
}

static void expect_the_same_lunch_when_typed_back(const char *cell, int deducted) {
  timecells_Limits limits = with_lunch(anything, 30);
  timecells_Sheet sheet = sheet_with(cell);
  timecells_Week week = timecells_read_week(&sheet, &limits);
  const timecells_Reading *reading = &week.days.data[0].chosen.value;
  EXPECT(week.worked.is_some && reading->worked == 8 * HOUR - deducted);
  EXPECT(reading->deducted == deducted && reading->skips_lunch == (deducted == 0));
  timecells_Text answer = timecells_explicit_cell(reading, week.days.data[0].weekday);
  timecells_drop_Week(&week);

  sheet.entries.data[0].cell = (timecells_Bytes){(const uint8_t *)answer.data, answer.size};
  week = timecells_read_week(&sheet, &limits);
  timecells_drop_Text(&answer);
  EXPECT(week.worked.is_some && week.worked.value == 8 * HOUR - deducted);
  timecells_drop_Week(&week);
}

static void test_an_explicit_cell_keeps_the_usual_lunch_off_or_on(void) {
  expect_the_same_lunch_when_typed_back("9am-5pm", 30);
  expect_the_same_lunch_when_typed_back("9am-5pm no lunch", 0);
}

static void expect_one_question(const char *cell, timecells_Topic topic) {
  timecells_Sheet sheet = sheet_with(cell);
  timecells_Week week = timecells_read_week(&sheet, &anything);
  EXPECT(week.questions.size == 1 && week.questions.data[0].topic == topic);
  timecells_Text timesheet = timecells_write_timesheet(&week);
  timecells_drop_Text(&timesheet);
  timecells_drop_Week(&week);
}

static void test_a_cell_in_another_encoding_gets_a_question(void) {
  expect_one_question("9\x96" "5", timecells_Topic_unreadable_cell);  // A dash in Windows-1252.
}

static bool has_text(timecells_Text text, const char *part) {
  size_t size = strlen(part);
  for (size_t at = 0; at + size <= text.size; at++) {
    if (memcmp(text.data + at, part, size) == 0) return true;
  }
  return false;
}

static void test_a_buffer_is_reused_for_the_next_sheet(void) {
  timecells_Limits limits = by_day();
  char *buffer = strdup("9-5");
  EXPECT(buffer);
  timecells_Sheet sheet = {.first_day = timecells_Weekday_monday};
  sheet.entries.data[0].cell = bytes(buffer);
  timecells_Week first = timecells_read_week(&sheet, &limits);
  strcpy(buffer, "9-1");
  timecells_Week second = timecells_read_week(&sheet, &limits);
  free(buffer);

  timecells_Text timesheet = timecells_write_timesheet(&first);
  EXPECT(has_text(timesheet, "Mon        8h  9:00am to 5:00pm\n               typed \"9-5\"\n"));
  timecells_drop_Text(&timesheet);

  timesheet = timecells_write_timesheet(&second);
  EXPECT(has_text(timesheet, "Mon        4h  9:00am to 1:00pm\n               typed \"9-1\"\n"));
  timecells_drop_Text(&timesheet);

  timecells_drop_Week(&first);
  timecells_drop_Week(&second);
}

static void test_bad_limits_stop_the_call(void) {
  timecells_Sheet sheet = sheet_with("9-5");
  timecells_Limits backwards = anything;
  backwards.worked = (timecells_Bounds){.least = 2, .most = 1};
  timecells_Heap heap = {0};
  EXPECT(timecells_TRY(&heap, timecells_read_week(&sheet, &backwards)) == timecells_PANICKED);
  timecells_free_heap(&heap);
}

enum { REFUSED = -1, UNSETTLED = -2 };

// The minutes worked in a week of one cell, with a usual lunch for shifts over 6 hours.
static int worked_with_lunch(const char *cell, int lunch, int shortest_break, int longest_break) {
  timecells_Limits limits = with_lunch(by_day(), lunch);
  limits.deducted = (timecells_Bounds){shortest_break, longest_break};

  timecells_Sheet sheet = sheet_with(cell);
  timecells_Heap heap = {0};
  timecells_Week week = {0};
  timecells_TryStatus status = timecells_TRY(&heap, week = timecells_read_week(&sheet, &limits));
  EXPECT(status == timecells_RETURNED || status == timecells_PANICKED);
  int worked = status == timecells_PANICKED ? REFUSED
               : week.worked.is_some        ? (int)week.worked.value
                                            : UNSETTLED;
  timecells_free_heap(&heap);
  return worked;
}

static void test_a_usual_lunch_outside_the_limits_on_a_break_stops_the_call(void) {
  EXPECT(worked_with_lunch("7-830", 30, 45, 120) == REFUSED);
  EXPECT(worked_with_lunch("", 30, 45, 120) == REFUSED);
  EXPECT(worked_with_lunch("", 30, 0, 0) == REFUSED);
  EXPECT(worked_with_lunch("9-5", 4, 5, 120) == REFUSED);
  EXPECT(worked_with_lunch("9-5", 121, 5, 120) == REFUSED);
  EXPECT(worked_with_lunch("9-5", 5, 5, 120) == 475);
  EXPECT(worked_with_lunch("9-5", 120, 5, 120) == 360);
  EXPECT(worked_with_lunch("9-5", 0, 45, 120) == 480);
}

// Limits are accepted, whatever the sheet says, just when their lunch could be typed as a break.
static void test_the_usual_lunch_is_held_to_the_limits_of_a_typed_break(void) {
  for (int most = 0; most <= 5; most++) {
    for (int least = 0; least <= most; least++) {
      for (int lunch = 0; lunch <= 6; lunch++) {
        char typed[32];
        sprintf(typed, "9-5 less %dm", lunch);
        int worked = worked_with_lunch(typed, 0, least, most);
        bool is_bad = worked == UNSETTLED;
        EXPECT(worked_with_lunch("9-5", lunch, least, most) == (is_bad ? REFUSED : worked));
        EXPECT(worked_with_lunch("9-5 no lunch", lunch, least, most) == (is_bad ? REFUSED : 480));
        EXPECT(worked_with_lunch("", lunch, least, most) == (is_bad ? REFUSED : 0));
        EXPECT(worked_with_lunch("?", lunch, least, most) == (is_bad ? REFUSED : UNSETTLED));
      }
    }
  }
}

// Otherwise a timesheet could show one length beside times that come to another.
static void test_a_reading_that_does_not_add_up_stops_the_call(void) {
  timecells_Sheet sheet = sheet_with("9am-5pm");
  timecells_Week week = timecells_read_week(&sheet, &anything);
  EXPECT(week.days.data[0].chosen.is_some);
  week.days.data[0].chosen.value.worked += 1;
  timecells_Heap heap = {0};
  EXPECT(timecells_TRY(&heap, timecells_write_timesheet(&week)) != timecells_RETURNED);
  timecells_free_heap(&heap);
  timecells_drop_Week(&week);
}

static void test_a_megabyte_cell(void) {
  enum { SIZE = 1 << 20 };
  static char cell[SIZE + 1];
  for (int at = 0; at < SIZE; at += 4) memcpy(cell + at, "1-2,", 4);
  expect_one_question(cell, timecells_Topic_unreadable_cell);

  cell[SIZE - 1] = ' ';  // Without its last comma, it can be read.
  expect_one_question(cell, timecells_Topic_impossible_times);

  strcpy(cell + SIZE - 9, ", sick 2h");
  expect_one_question(cell, timecells_Topic_impossible_times);
}

// 720 intervals of a minute give the most readings that a cell can have, since any of its times can
// still jump by 12 hours.
static char *longest_cell(const char *ending) {
  static char cell[720 * 16];
  int size = 0;
  for (int minute = 0; minute < 720; minute++) {
    size += sprintf(cell + size, "%d:%02d-%d:%02d ", minute / 60 + 1, minute % 60,
                    (minute + 1) / 60 % 12 + 1, (minute + 1) % 60);
  }
  strcpy(cell + size, ending);
  return cell;
}

static void test_the_most_readings(void) {
  timecells_Sheet sheet = sheet_with(longest_cell("nights less 1"));
  timecells_Week week = timecells_read_week(&sheet, &anything);
  EXPECT(week.days.data[0].candidates.size == 3 * 1440 * 2 && week.questions.size == 1);
  timecells_drop_Week(&week);

  // A caller can refuse to spend that much on one sheet.
  timecells_Heap heap = {.limit = 16 << 20};
  EXPECT(timecells_TRY(&heap, timecells_read_week(&sheet, &anything)) != timecells_RETURNED);
  timecells_free_heap(&heap);

  // A length of leave can have two meanings, which doubles them.
  sheet = sheet_with(longest_cell("nights less 1, sick 1.30h"));
  week = timecells_read_week(&sheet, &anything);
  EXPECT(week.days.data[0].candidates.size == 3 * 1440 * 2 * 2 && week.questions.size == 1);
  timecells_drop_Week(&week);

  // The usual lunch adds none. It comes off the 3 starts' readings that have no jump, or whose jump
  // is inside one of the 720 intervals and so leaves no gap.
  timecells_Limits limits = with_lunch(anything, 30);
  sheet = sheet_with(longest_cell("nights"));
  week = timecells_read_week(&sheet, &limits);
  size_t count = week.days.data[0].candidates.size, with_lunch = 0;
  for (size_t i = 0; i < count; i++) {
    with_lunch += week.days.data[0].candidates.data[i].reading.deducted == 30;
  }
  EXPECT(count == 3 * 1440 && with_lunch == 3 * (1 + 720));
  timecells_drop_Week(&week);
}

// Each day has 18 outlines or more, which is over 600 million combinations. Leave with two
// meanings doubles each day's.
static void search_the_widest_weeks(bool has_leave) {
  const char *shifts[7] = {
    "1-2 3-4 nights less 101",  "1-2 3-5 nights less 102", "1-2 3-6 nights less 1.30",
    "1-2 3-7 nights less 2",    "1-2 3-8 nights less 3",   "1-2 3-9 nights less 4",
    "1-2 3-10 nights less 5",
  };
  const char *leaves[7] = {"1.58", "1.50", "1.45", "1.30", "1.20", "1.10", "1.05"};
  char cells[7][64];
  for (int day = 0; day < 7; day++) {
    int size = sprintf(cells[day], "%s", shifts[day]);
    if (has_leave) sprintf(cells[day] + size, ", sick %sh", leaves[day]);
  }

  const char *repeats[3] = {"same as Sun", "same as Mon", "same as Tue"};
  for (int repeated = 0; repeated <= 3; repeated++) {
    timecells_Sheet sheet = sheet_with("");
    for (int day = 0; day < 7; day++) {
      sheet.entries.data[day].cell = bytes(6 - day < repeated ? repeats[6 - day] : cells[day]);
    }
    timecells_Week week = timecells_read_week(&sheet, &anything);
    EXPECT(week.questions.size == (size_t)(7 - repeated));
    timecells_drop_Week(&week);
  }
}

static void test_the_widest_search(void) {
  search_the_widest_weeks(false);
  search_the_widest_weeks(true);
}

int main(void) {
  test_a_question_is_answered_with_an_explicit_cell();
  test_leave_comes_back_apart_from_time_worked();
  test_an_explicit_cell_keeps_the_usual_lunch_off_or_on();
  test_a_cell_in_another_encoding_gets_a_question();
  test_a_buffer_is_reused_for_the_next_sheet();
  test_bad_limits_stop_the_call();
  test_the_usual_lunch_is_held_to_the_limits_of_a_typed_break();
  test_a_usual_lunch_outside_the_limits_on_a_break_stops_the_call();
  test_a_reading_that_does_not_add_up_stops_the_call();
  test_a_megabyte_cell();
  test_the_most_readings();
  test_the_widest_search();
}
