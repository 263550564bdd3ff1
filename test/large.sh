#!/bin/sh
# Runs the built program, $PROGRAM, on a large office and on the longest counts that there can be.
set -eu

# Checks how many lines of the output match a pattern.
expect_lines() {
  found=$(grep -c -- "$2" out || true)
  [ "$found" = "$1" ] || { echo "expected $1 lines with '$2', but found $found"; exit 1; }
}

# There are 5,000 bodies, each with 20 years of holidays and meetings. The odd ones close on the 18th,
# and every fifth one hasn't marked its years complete.
awk 'BEGIN {
  for (body = 1; body <= 5000; body++) {
    printf "body District %d Board\nnotice 3\n", body
    if (body % 5) for (year = 2020; year < 2040; year++) printf "complete %d\n", year
    for (year = 2020; year < 2040; year++) for (month = 1; month <= 12; month++) {
      printf "holiday %d-%02d-%s Closed\n", year, month, body % 2 ? "18" : "01"
      printf "meeting %d-%02d-19 \"Session %d\"\n", year, month, month
    }
  }
}' > office

printf '2027-01\n' | "$PROGRAM" office > out
expect_lines 1 '^January 2027 has 5,000 meetings.$'
expect_lines 2500 'Post by Wed 2027-01-13'
expect_lines 2500 'Post by Thu 2027-01-14'
expect_lines 5000 '2027-01-19: Session 1$'
expect_lines 1000 'for 2027 are not marked complete$'

printf 'board\n4321\n2027-01-19\n' | "$PROGRAM" office > out
expect_lines 5000 '^  [0-9]*\. District'
expect_lines 1 '^District 4321 Board meets'
expect_lines 1 'Post by Wed 2027-01-13'

# The calendar is 521,775 whole weeks, from a Saturday to a Friday. So there are 2,608,874 weekdays
# before its last day.
printf 'body Longest\nnotice 2608874\nbody Beyond\nnotice 2608875\n' > office
printf 'body Endless\nnotice 9223372036854775807\n' >> office
printf '%s\n1\n9999-12-31\n' longest beyond endless | "$PROGRAM" office > out
expect_lines 1 'Post by Mon 0000-01-03'
expect_lines 1043548 '  weekend$'
expect_lines 2 'No deadline'
expect_lines 10000 'Warning'

# Every year that there can be is marked, but for one.
printf 'body Longest\nnotice 2608874\n' > office
awk 'BEGIN { for (year = 0; year <= 9999; year++) if (year != 2027) printf "complete %04d\n", year }' >> office
printf 'longest\n1\n9999-12-31\n' | "$PROGRAM" office > out
expect_lines 1 'Post by Mon 0000-01-03'
expect_lines 1 'Warning'
expect_lines 1 'for 2027 are not marked complete$'

# There are 5,000 bodies with 15 recurring lines each. The odd ones cancel November's last meeting.
awk 'BEGIN {
  count = split("January 1,June 19,July 4,November 11,December 25", fixed, ",")
  split("third Monday of January,third Monday of February,last Monday of May," \
    "first Monday of September,second Monday of October,fourth Thursday of November," \
    "day after fourth Thursday of November", placed, ",")
  for (body = 1; body <= 5000; body++) {
    printf "body District %d Board\nnotice 3\ncomplete 2027\n", body
    for (at = 1; at <= count; at++) printf "holiday every %s observed: Closed\n", fixed[at]
    for (at = 1; at <= 7; at++) printf "holiday every %s: Closed\n", placed[at]
    print "meeting every second Tuesday of the month: Regular session"
    print "meeting every fourth Tuesday of the month: Regular session"
    print "meeting every Monday from 2027-03-01 until 2027-12-31: Workshop"
    if (body % 2) print "cancel 2027-11-29"
  }
}' > office

printf '2027-11\nboard\n4321\nholidays 2027\n' | "$PROGRAM" office > out
expect_lines 1 '^November 2027 has 32,500 meetings.$'
expect_lines 2500 'meets Mon 2027-11-29: Workshop$'
expect_lines 2500 'Post by Mon 2027-11-22'
expect_lines 5000 'Skipped Thu 2027-11-11  holiday: Closed$'
expect_lines 1 '^District 4321 Board has 16 holidays in 2027.$'
expect_lines 0 'Warning'

# Recurring lines can close a body on every weekday that there has ever been.
printf 'body Closed\nnotice 1\n' > office
printf 'holiday every %s\n' Monday Tuesday Wednesday Thursday Friday >> office
printf 'closed\n1\n%s\n' 9999-12-31 'holidays 9999' | "$PROGRAM" office > out
expect_lines 1 'No deadline'
expect_lines 1 '^Closed has 261 holidays in 9999.$'

# There are 5,000 bodies whose meetings move. The odd ones close on Monday, November 1.
awk 'BEGIN {
  for (body = 1; body <= 5000; body++) {
    printf "body District %d Board\nnotice 3\ncomplete 2027\n", body
    if (body % 2) print "holiday every first Monday of November"
    print "holiday every fourth Thursday of November"
    print "holiday every day after fourth Thursday of November"
    print "meeting every Monday or next business day: Workshop"
    print "meeting every last Sunday of the month or next business day: Audit"
    print "meeting every fourth Thursday of the month or next business day: Regular session"
  }
}' > office

printf '2027-11\n' | "$PROGRAM" office > out
expect_lines 1 '^November 2027 has 40,000 meetings.$'
expect_lines 2500 'meets Mon 2027-11-01: Audit$'
expect_lines 2500 'meets Tue 2027-11-02: Audit$'
expect_lines 2500 'meets Tue 2027-11-02: Workshop$'
expect_lines 5000 'meets Mon 2027-11-29: Regular session$'

# A body that first opens on the calendar's last day holds every Monday's meeting then.
printf 'body Late\nnotice 1\nmeeting every Monday or next business day\n' > office
printf 'holiday every %s until 9999-12-30\n' Monday Tuesday Wednesday Thursday Friday >> office
printf '2027-11\n9999-11\n9999-12\n' | "$PROGRAM" office > out
expect_lines 1 '^November 2027 has 0 meetings.$'
expect_lines 0 'Warning'
expect_lines 521775 '^Late meets Fri 9999-12-31$'
expect_lines 521775 'No deadline'

# There are 5,000 bodies that close for good on November 10, so their later meetings stay.
awk 'BEGIN {
  split("Monday Tuesday Wednesday Thursday Friday", weekdays, " ")
  for (body = 1; body <= 5000; body++) {
    printf "body District %d Board\nnotice 3\nmeeting every Sunday or next business day\n", body
    for (at = 1; at <= 5; at++) printf "holiday every %s from 2027-11-10\n", weekdays[at]
  }
}' > office

printf '2027-11\n' | "$PROGRAM" office > out
expect_lines 10000 'meets Mon 2027-11-0[18]$'
expect_lines 15000 'meets Sun 2027-11-[12][418]$'

# There are 5,000 bodies that close for July and August, so September begins with 45,000 meetings.
# One body's notices are due a day before the others'.
awk 'BEGIN {
  split("Monday Tuesday Wednesday Thursday Friday", weekdays, " ")
  for (body = 1; body <= 5000; body++) {
    printf "body District %d Board\nnotice %d\n", body, body == 4321 ? 3 : 2
    print "meeting every Monday or next business day"
    for (at = 1; at <= 5; at++) printf "holiday every %s from 2027-07-01 until 2027-08-31\n", weekdays[at]
  }
}' > office

printf '2027-08\n' | "$PROGRAM" office > out
expect_lines 1 '^August 2027 has 0 meetings.$'
expect_lines 1 '^Warning: check 2027-09 too, as its first notice is due by Mon 2027-06-28$'
