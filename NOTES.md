# Notes

## Open questions about the spec
None.

## Rules that must always hold
1. The deadline is a business day for that body: never a weekend, and never one of its holidays.
2. From the deadline up to the meeting there are exactly as many business days as the body requires,
   counting the deadline and not the meeting day.
3. No later day would meet the requirement, and a notice posted on or before the deadline is never late.
4. One body's holidays never affect another body's count.
5. Every day that was skipped is listed, once, with a true reason, and no other day is.
6. A month's check leaves out no meeting of that month, and gives each the deadline that it has alone.
7. A mistake in the list of bodies is never passed over, since a lost holiday would make a notice late.
   Each line is a comment, is blank, or is taken into its own body, or else the whole file is refused.
   That can't cover a well-formed line that says the wrong thing, or days in words or inside quotes.
8. No file is accepted that has a digit in a holiday's name or a meeting's title, unless that name is in
   quotes.
9. A deadline comes without a warning only if every year from it through the meeting day is marked
   complete for that body. A recurring line never marks one.
10. Every answer is what it would be if each recurring day, except cancelled meetings, had been typed as
    a dated line, at that line's place and earliest first. A moved meeting is typed with its new date.
11. A year's list has exactly the dates that this body's counts treat as holidays.
12. A meeting is never moved off a business day, or past one. Only a recurring line that says
    `or next business day` moves any.
13. A file that was accepted before meetings could be moved gives the same answers as it did then,
    except where rules 9 and 14 to 16 say otherwise.
14. No file is accepted in which a recurring holiday has a month and day, no `observed` before its colon,
    and those letters in its name, in any case, unless that name is in quotes.
15. A month's check warns of the next month exactly when that month's check has a deadline before its
    first day.
16. A search for a body's whole name lists that body first. Names are compared as when looking for
    repeated ones.

## Other rules
- Weekends are Saturday and Sunday, for every body.
- A requirement is 1 or more business days, and 0 is refused.
- A holiday that's dated on a weekend isn't moved to the Friday or the Monday. Only `observed`, on a
  recurring line, adds that day.
- In a recurring line, the day of the month is one or two digits, so `July 04` is read, and `July 4th`
  and `July +4` are refused. Spaces around the colon don't matter, and a colon with nothing after it is
  no name.
- `from` and `until` are compared with the day after, in a line that has `day after`. A line whose limits
  leave it no day is accepted.
- `or next business day` is written in lower case, once, between a recurring meeting's days and any
  `from` or `until`. Anywhere else before a recurring line's colon, it refuses the file.
- With those words, a meeting on a weekend or one of its body's holidays is held on that body's first
  business day after it, however far off, or stays if the calendar has none. Meetings that land on one
  day are all listed.
- `from`, `until` and `cancel` go by the day that a line gives, before any move.
- `cancel` removes only recurring meetings, and is refused if the body's recurring lines give none on
  that day. That's looked for, like a missing `notice` line, once every line has been read.
- `holidays YYYY` is written in lower case, and lists a year only where a meeting's date is asked for.
- A meeting that isn't moved may be on a weekend or a holiday, and is counted like any other.
- A skipped day gets one reason: the meeting day, or else a holiday, or else the weekend.
- A meeting belongs to the month in which it's held, even if its deadline, or the day that it was moved
  from, is in an earlier one. Meetings with the same deadline keep the file's order, and one with no
  deadline comes first.
- The warning about the next month is followed by an empty line, and its date may be before this month
  too. A meeting with no deadline never causes one, and 9999-12 has no next month.
- A month's check compares nothing with today's date, and nothing records when a notice went up.
- A search matches the typed letters in order, whatever their case or accents, and its words in any
  order. Every match is listed, best first, and even a single match has to be picked.
- `quit` and a month are never searched for. Nor is a number, while a list is waiting for a pick. That
  holds even if it's a body's whole name.
- A number that isn't in the list, or a date that isn't real, is asked for again.
- Dates run from 0000-01-01 to 9999-12-31. A count that would pass the first of those gives "No deadline".
  A day outside them has no observed day and no day after, so 9999-12-31 isn't observed for January 1.
- Two holidays of one body on one date are one skipped day with both names, in the file's order. A
  repeated meeting line is listed twice.
- A name is printed as it's written, but checked and searched as it would be typed: any dash is a hyphen,
  curly quotes are straight, any run of spaces is one space, and invisible characters are left out. The
  search itself is read in the same way.
- So spaces and invisible characters outside a name's quotes are ignored, and quotes with nothing
  visible between them are no name. The double quotes are `"`, `“` and `”`, in any pairing.
- A file is refused if it has no bodies, two bodies whose names would be typed the same apart from case,
  or a control character other than a tab or the white space at a line's ends.
