// A small caller. It reads one week from standard input, in lines such as
//
//     Mon: 9-1, 2-530 = 7.5
//     Week: 37.5
//
// and prints the timesheet. If the week is settled, it also prints the minutes to which a payroll
// job would apply its rates. It exits with 0 then, with 1 if there are questions, and otherwise 2.
//
// With --lunch, the workplace has a usual lunch of 30 minutes for shifts over 6 hours.
#include <stdio.h>
#include <stdlib.h>
#include <string.h>
#include "timecells.h"

enum { HOUR = 60, DAYS = 7, LABELS = DAYS + 1 };
enum { SETTLED, HAS_QUESTIONS, FAILED };

static const char *const labels[LABELS] = {"Mon", "Tue", "Wed", "Thu", "Fri", "Sat", "Sun", "Week"};
static const char *const leave_names[] = {
  [timecells_LeaveKind_sick] = "sick",
  [timecells_LeaveKind_holiday] = "holiday",
  [timecells_LeaveKind_bank_holiday] = "bank holiday",
};

// A real job would take these from the employee's file.
static const timecells_Limits standard_limits = {
  .unmarked_start = {.least = 6 * HOUR, .most = 18 * HOUR - 1},
  .day_start = {.least = 4 * HOUR, .most = 16 * HOUR - 1},
  .night_start = {.least = 16 * HOUR, .most = 28 * HOUR - 1},
  .longest_span = 14 * HOUR,
  .worked = {.least = 1 * HOUR, .most = 13 * HOUR},
  .deducted = {.least = 5, .most = 2 * HOUR},
  .shortest_rest = 8 * HOUR,
  .usual_days = {{450, 450, 450, 450, 450, 0, 0}},  // 7h30m from Monday to Friday.
};

static bool read_arguments(int argc, char **argv, timecells_Limits *limits) {
  for (int i = 1; i < argc; i++) {
    if (strcmp(argv[i], "--lunch") != 0) {
      fprintf(stderr, "payroll: unknown argument \"%s\"\nusage: payroll [--lunch]\n", argv[i]);
      return false;
    }
    limits->usual_lunch = (timecells_UsualLunch){.minutes = 30, .for_shifts_over = 6 * HOUR};
  }
  return true;
}

static timecells_Bytes between(const char *start, const char *end) {
  return (timecells_Bytes){(const uint8_t *)start, (size_t)(end - start)};
}

// Returns the label that the line begins with, or -1.
static int label_of(const char *line) {
  for (int label = 0; label < LABELS; label++) {
    size_t size = strlen(labels[label]);
    if (strncmp(line, labels[label], size) == 0 && line[size] == ':') return label;
  }
  return -1;
}

// The sheet borrows its text from `lines`, which the caller frees. A day with no line is blank.
static bool read_sheet(timecells_Sheet *sheet, char *lines[LABELS]) {
  for (int number = 1;; number++) {
    char *line = NULL;
    size_t capacity = 0;
    ssize_t size = getline(&line, &capacity, stdin);
    if (size < 0) {
      free(line);
      if (!feof(stdin)) {
        perror("payroll");
        return false;
      }

      // An export that failed mustn't pass for a week off.
      if (number == 1) fprintf(stderr, "payroll: there's no input\n");
      return number > 1;
    }

    int label = label_of(line);
    if (label < 0 || lines[label]) {
      fprintf(stderr, "payroll: line %d needs its own label, from Mon: to Sun: or Week:\n", number);
      free(line);
      return false;
    }

    lines[label] = line;
    const char *start = line + strlen(labels[label]) + 1, *end = line + size;
    if (label == DAYS) {
      sheet->total = between(start, end);
    } else {
      const char *equals = memchr(start, '=', (size_t)(end - start));
      sheet->entries.data[label].cell = between(start, equals ? equals : end);
      sheet->entries.data[label].total = between(equals ? equals + 1 : end, end);
    }
  }
}

// `index` is the day's place in the week. A shift can run on into the next week.
static void print_minutes(const timecells_Day *day, int index) {
  const timecells_Reading *reading = &day->chosen.value;
  for (size_t i = 0; i < reading->intervals.size; i++) {
    timecells_PieceList pieces = timecells_split_at_midnight(&reading->intervals.data[i]);
    for (size_t j = 0; j < pieces.size; j++) {
      int start = (int)pieces.data[j].start, end = (int)pieces.data[j].end;
      int days_later = (int)pieces.data[j].day;
      printf("%s%s %02d:%02d-%02d:%02d %5d\n", index + days_later >= DAYS ? "next " : "",
             labels[(day->weekday + days_later) % DAYS], start / HOUR, start % HOUR, end / HOUR,
             end % HOUR, end - start);
    }
    timecells_drop_PieceList(&pieces);
  }
  if (reading->deducted) printf("%-15s %5d\n", "    break", -(int)reading->deducted);
  if (reading->leave.is_some) {
    const timecells_Leave *leave = &reading->leave.value;
    printf("%s %-12s %4d\n", labels[day->weekday], leave_names[leave->kind], (int)leave->minutes);
  }
}

static int process(const timecells_Sheet *sheet, const timecells_Limits *limits) {
  timecells_Week week = timecells_read_week(sheet, limits);
  timecells_Text timesheet = timecells_write_timesheet(&week);
  fwrite(timesheet.data, 1, timesheet.size, stdout);
  timecells_drop_Text(&timesheet);

  bool is_settled = week.worked.is_some;
  if (is_settled) {
    printf("\nMinutes to pay\n");
    for (int i = 0; i < DAYS; i++) print_minutes(&week.days.data[i], i);
  }
  timecells_drop_Week(&week);

  if (fflush(stdout) != 0 || ferror(stdout)) {
    perror("payroll");
    return FAILED;
  }
  return is_settled ? SETTLED : HAS_QUESTIONS;
}

int main(int argc, char **argv) {
  timecells_Limits limits = standard_limits;
  if (!read_arguments(argc, argv, &limits)) return FAILED;

  timecells_Sheet sheet = {.first_day = timecells_Weekday_monday};
  char *lines[LABELS] = {0};
  int status = read_sheet(&sheet, lines) ? process(&sheet, &limits) : FAILED;
  for (int label = 0; label < LABELS; label++) free(lines[label]);
  return status;
}
