#!/bin/sh
# Builds the library for C, and runs the caller and its tests. It runs in the package's folder.
set -e

stet build --lib c timecells.stet -o dist/c

build() {
  cc -O2 -Wall -Wextra -Werror -iquote dist/c "hosts/c/$1.c" dist/c/timecells_rt.c \
    dist/c/libtimecells.a -pthread -o "dist/$1"
}

# Runs the caller on standard input, and fails unless it exits with the given status. Any further
# arguments are the caller's. Only a refusal may write to standard error.
run_payroll() {
  expected=$1 status=0
  shift
  dist/payroll "$@" > dist/printed.txt 2> dist/message.txt || status=$?
  [ "$status" = "$expected" ] || { echo "payroll exited with $status, not $expected"; exit 1; }
  [ "$status" = 2 ] || diff /dev/null dist/message.txt
}

# Fails unless the caller refuses its input, with a message and no timesheet.
expect_refusal() {
  run_payroll 2 "$@"
  [ ! -s dist/printed.txt ] || { echo "payroll printed a timesheet"; exit 1; }
  grep -q '^payroll: ' dist/message.txt
}

minutes_to_pay() { sed '1,/^Minutes to pay$/d' dist/printed.txt; }

# Fails unless a week of this one line is paid on just these days.
expect_paid_on() {
  printf '%s\n' "$1" | run_payroll 0
  days=$(minutes_to_pay | sed 's/ [0-9].*//' | paste -s -d , -)
  [ "$days" = "$2" ] || { echo "\"$1\" is paid on $days, not $2"; exit 1; }
}

# Prints the README's nth block of code in a language.
readme_block() {
  awk -v fence='```'"$1" -v nth="$2" '/^```/ { inside = $0 == fence && ++seen == nth; next } inside' README.md
}

build api_test
dist/api_test

build payroll

run_payroll 0 < hosts/c/settled.txt
diff hosts/c/settled.expected dist/printed.txt

run_payroll 1 < hosts/c/unsettled.txt
diff hosts/c/unsettled.expected dist/printed.txt

printf 'Mon: 9-5\nMon: 9-6\n' | expect_refusal
grep -q 'line 2 needs its own label' dist/message.txt

# Empty input is no week, wherever it comes from. Nor is input that's blank or can't be read.
: > dist/empty.txt
for option in '' --lunch; do
  expect_refusal $option < dist/empty.txt
  expect_refusal $option < /dev/null
  : | expect_refusal $option
done

for blank in '\n' ' ' '\r\n' '\0' '\357\273\277'; do printf "$blank" | expect_refusal; done
expect_refusal <&-
expect_refusal < hosts

# If an export is cut short, there's no week until a whole label has come through. Any is enough.
for label in Mon Tue Wed Thu Fri Sat Sun Week; do
  for size in $(seq 1 ${#label}); do
    printf '%s:' "$label" | head -c "$size" > dist/cut_short.txt
    expect_refusal < dist/cut_short.txt
    cat dist/cut_short.txt | expect_refusal --lunch
  done
  printf '%s:' "$label" | run_payroll 0
done

for line in 'Mon:' 'Week: 0'; do
  printf '%s\n' "$line" | run_payroll 0
  grep -q '^READY FOR APPROVAL$' dist/printed.txt
  grep -q '^Week  *0m' dist/printed.txt
done

printf 'Mon: midnight-8\nSun: 10-6 nights\n' | run_payroll 0
minutes_to_pay | diff hosts/c/next_week.expected -

# Lines can come in any order, and end in CRLF or in nothing.
printf 'Week: 15.5\r\nSun: 12-8 nights\r\nMon: 9-5 less 30 = 7.5' | run_payroll 0
grep -q '^ *typed "12-8 nights"$' dist/printed.txt
minutes_to_pay | diff hosts/c/any_order.expected -

run_payroll 0 <<END
Mon: 10-6 nights
Tue: bank hol
Wed: 4h holiday + 10-2 nights less 30
Fri: half day sick
END
minutes_to_pay | diff hosts/c/leave.expected -

printf 'Sat: sick\n' | run_payroll 1
grep -q 'How long was the leave?' dist/printed.txt

printf 'Mon: 10-6 nights\nTue: ditto\n' | run_payroll 0 --lunch
minutes_to_pay | diff hosts/c/lunch.expected -

printf 'Mon: 10-6 nights\nTue: ditto\n' | run_payroll 0
grep -v break hosts/c/lunch.expected > dist/no_lunch.expected
minutes_to_pay | diff dist/no_lunch.expected -

printf 'Mon: 9-3 = 6\nTue: 9-301 = 5:31\nWed: 9-5 no lunch = 8\n' | run_payroll 0 --lunch

for argument in --lunch=30 --help lunch ''; do
  expect_refusal "$argument" < hosts/c/settled.txt
  grep -q 'unknown argument' dist/message.txt
  expect_refusal --lunch "$argument" < hosts/c/settled.txt
done

# A shift can reach two days past its cell's. Each day that it's paid on has a name of its own.
set -- Mon Tue Wed Thu Fri Sat Sun 'next Mon' 'next Tue'
while [ $# -ge 3 ]; do
  expect_paid_on "$1: 4pm-midnight" "$1"
  expect_paid_on "$1: 10pm-6am" "$1,$2"
  expect_paid_on "$1: ${2#next } 11:30am-12:30am" "$2,$3"
  shift
done

# The README's examples run as shown. Its first commands build the caller, and each later block of
# them is followed by what it prints.
readme_block c 1 > dist/example.c
readme_block sh 1 | sh -e
for example in 1 2 3; do
  readme_block sh $((example + 1)) | sh > dist/printed.txt || [ $? = 1 ]  # A question exits with 1.
  [ -s dist/printed.txt ]
  readme_block text $example | diff - dist/printed.txt
done
