#!/bin/sh
# Plans a busy tower's long shift with the built program, $PROGRAM: 12 hours, 8 positions and 14
# controllers, each of whom lacks a third of the qualifications.
set -eu

{
  printf 'shift 18:00-06:00\nmax-work 2h\nmin-break 30m\nhandover 5m\n'
  for position in 0 1 2 3 4 5 6 7; do
    echo "position P$position"
    echo "traffic 18:00-23:00 P$position 25"
    echo "traffic 23:00-06:00 P$position 3"
  done

  echo 'max-time P0 1h'
  for position in 0 2 4 6; do echo "combine P$position P$((position + 1)) below 15"; done
  for person in 0 1 2 3 4 5 6 7 8 9 10 11; do
    printf 'controller C%s' "$person"
    for position in 0 1 2 3 4 5 6 7; do
      if [ $(((person + position) % 3)) != 0 ]; then printf ' P%s' "$position"; fi
    done
    echo
  done

  # The night can only be covered by merging.
  for person in 9 10 11; do echo "duty C$person 18:00-00:00"; done
  printf 'instructor C0 P1\ninstructor C1 P3\npractice C2 P5 2h\n'
  printf 'controller T0\ncontroller T1\ntraining T0 P1 2h\ntraining T1 P3 2h\n'
} > shift.txt

"$PROGRAM" shift.txt --searches 4 > first
grep -q 'Every open position is covered' first
[ "$(grep -c ' met$' first)" = 3 ]

# The searches run side by side, but that mustn't change the draft.
"$PROGRAM" shift.txt --searches 4 > second
cmp first second

# C4 goes home sick after midnight. The log up to then is accepted, and stays as it is.
"$PROGRAM" shift.txt --searches 4 --log 01:02 > log
{ cat shift.txt log; echo 'duty C4 18:00-01:02'; } > sick.txt
log_code=0
"$PROGRAM" sick.txt --searches 4 --log 01:03 > later || log_code=$?
grep -v '01:0[23]$' log > before
grep -v '01:0[23]$' later | cmp before -

code=0
"$PROGRAM" sick.txt --searches 4 > replan || code=$?
[ "$code" = "$log_code" ]
[ "$code" = "$(grep -c '^NEEDS ANOTHER PERSON$' replan)" ]
grep -q '^Draft rotation for 01:02-06:00$' replan
if sed -n '/^BOARD/,/^$/p' replan | grep -qw C4; then exit 1; fi

# With rushes, it's still covered, and the log of the whole shift has no handover in one.
{ cat shift.txt; echo 'no-relief P0 18:40-19:20 21:00-21:45'; echo 'no-relief P4 19:30-20:45'; } > rush.txt
"$PROGRAM" rush.txt --searches 4 --log 06:00 > rushed
grep -q '^sat .* P0 ' rushed
awk '$1 == "sat" {
  split($4, time, "-")
  if ($3 == "P0" && time[1] < "19:20" && time[2] > "18:40") exit 1
  if ($3 == "P0" && time[1] < "21:45" && time[2] > "21:00") exit 1
  if ($3 == "P4" && time[1] < "20:45" && time[2] > "19:30") exit 1
}' rushed
