# Notes

## Open questions about the spec
None.

## Rules that must always hold
1. The deadline is a business day for its body, and gives exactly the business days that the body
   requires, counting the deadline and not the meeting day. A notice posted on or before it is never
   late, and no later day would do.
2. One body's holidays never affect another body's count.
3. Every day that was skipped is listed, once, with a true reason, and no other day is.
4. A deadline comes without a warning only if every year from it through the meeting day is marked
   complete for that body. A recurring line never marks one.
5. A month's check leaves out no meeting of that month, and gives each the deadline that it has alone. It
   warns of the next month exactly when that month's check has a deadline before its first day.
6. A year's list has exactly the dates that this body's counts treat as holidays.
7. Every answer is what it would be if each recurring day, except cancelled meetings, had been typed as
   a dated line, at that line's place and earliest first. A moved meeting is typed with its new date.
8. A meeting is never moved off a business day, or past one. Only a recurring line that says
   `or next business day` moves any.
9. A mistake in the file is never passed over, since a lost holiday would make a notice late. Each line
   is a comment, is blank, or is taken into its own body, or else the whole file is refused. That can't
   cover a well-formed line that says the wrong thing, or days in words or inside quotes.
10. Unless it's in quotes, a holiday's name or a meeting's title never has a digit. Nor does it have the
    letters `observed`, in any case, on a recurring holiday's line that has a month and day and no
    `observed` before its colon. A file with such a name is refused.
11. A search for a body's whole name lists that body first. Names are compared as when looking for
    repeated ones.

## Other rules

### The count
- A meeting that isn't moved may be on a weekend or a holiday, and is counted like any other.
- Dates run from 0000-01-01 to 9999-12-31. A count that would pass the first of those gives "No deadline".
  A day outside them has no observed day and no day after, so 9999-12-31 isn't observed for January 1.
- A skipped day gets one reason: the meeting day, or else a holiday, or else the weekend.
- Two holidays of one body on one date are one skipped day with both names, in the file's order.

### A month's check
- A meeting belongs to the month in which it's held, even if its deadline, or the day that it was moved
  from, is in an earlier one. Nothing says that it was moved.
- Meetings with the same deadline keep the file's order, and one with no deadline comes first.
- Meetings that land on one day are all listed, and a repeated meeting line is listed twice.
- The warning about the next month is followed by an empty line, and its date may be before this month
  too. A meeting with no deadline never causes one, and 9999-12 has no next month.
- Nothing is compared with today's date, and nothing records when a notice went up.

### The conversation
- A search matches the typed letters in order, whatever their case or accents, and its words in any
  order. Every match is listed, best first, and even a single match has to be picked.
- `quit` and a month are never searched for. Nor is a number, while a list is waiting for a pick. That
  holds even if it's a body's whole name.
- A number that isn't in the list, or a date that isn't real, is asked for again.
- `holidays YYYY` is written in lower case, and lists a year only where a meeting's date is asked for. The
  list is earliest first, as are a deadline's warnings of unmarked years.

### The file
- A requirement is 1 or more business days, and 0 is refused.
- A file is refused if it has no bodies, two bodies whose names would be typed the same apart from case,
  or a control character other than a tab or the white space at a line's ends.
- One byte-order mark at the very start of any line is passed over, so files that have one can be joined.
- A missing `notice` line and a `cancel` that removes nothing are looked for once every line has been read.

### Recurring lines
- Any wording before the colon that README.md doesn't give refuses the file. `or next business day` is
  written in lower case, once, before any `from` or `until`, and never on a holiday's line.
- The day of the month is one or two digits, so `July 04` is read, and `July 4th` and `July +4` are
  refused. So is a day that no year has. `February 29` gives a day only in leap years.
- Spaces around the colon don't matter, and a colon with nothing after it is no name.
- A day that `observed` adds has the holiday's name, if any, and then ` (observed)`.
- `from` and `until` go by the day that a line gives, before any move, which is the day after in a line
  that has `day after`. An observed day is kept or dropped with the day that it stands for.
- An `until` that's earlier than its `from` is refused, but limits that leave a line no day are accepted.

### Names
- A name is printed with the characters that it's written with, apart from the quotes, tabs and runs of
  spaces that README.md describes. A body's name keeps its quotes.
- It's checked and searched as it would be typed: any dash is a hyphen, curly quotes are straight, any
  run of spaces is one space, and invisible characters are left out. The search is read in the same way.
- A name is in quotes if it begins and ends with a double quote, and has no other between them. The double
  quotes are `"`, `“` and `”`, in any pairing. Spaces and invisible characters outside them are ignored,
  and quotes with nothing visible between them are no name.
- The digits that need quotes are 0 to 9.
