# Meeting Notice Deadlines

Gives the last day on which a public body's meeting notice can be posted. It counts business days
backward from the meeting, and lists each day that it skipped, with the reason.

## Running it

    stet build
    tmp/main examples/county.txt

Type part of a body's name, pick its number, and give the meeting's date:

    Type part of a body's name, a month (YYYY-MM) to check, or quit:
    cncl
      1. City Council
    Pick a number, or search again:
    1
    Meeting date for City Council (YYYY-MM-DD):
    2027-01-19
    City Council meets Tue 2027-01-19
      Post by Wed 2027-01-13 (3 business days ahead)
      Skipped Tue 2027-01-19  meeting day
      Skipped Mon 2027-01-18  holiday: Martin Luther King Jr. Day
      Skipped Sun 2027-01-17  weekend
      Skipped Sat 2027-01-16  weekend

If you type a body's whole name, whatever its case and spacing, that body is number 1.

Type a month instead, to get the same for every meeting that's scheduled in it, with the earliest
deadline first:

    echo 2027-02 | tmp/main examples/county.txt

If a notice for the next month is due before that month begins, the answer ends with a warning, which
gives the earliest such deadline of any body:

    Warning: check 2027-03 too, as its first notice is due by Thu 2027-02-25

**It looks only one month ahead.** If a long requirement or a closure puts a deadline two months before
its meeting, the month in which it's due says nothing of it. Warnings about the next month's holidays are
only in that month's own check.

To see a body's holidays for a year, type `holidays 2027` where its meeting's date is asked for:

    Water Board has 2 holidays in 2027.
      Fri 2027-01-01  New Year's Day
      Fri 2027-12-31  New Year's Day (observed)
      Warning: this body's holidays for 2027 are not marked complete

An empty line lists all the bodies, or goes back to the first question. To finish, type `quit` or end
the input.

## The file of bodies

It's UTF-8 text, which the program only reads, once, as it starts. So start it again after an edit.
One byte-order mark at the very start of any line is passed over, so files that begin with one can be
joined. The lines below a `body` line belong to that body alone.

    # A comment has a line to itself.
    body City Council
    notice 3
    holiday 2027-01-18 Martin Luther King Jr. Day
    # The rest of 2027's holidays go here.
    complete 2027
    meeting 2027-01-19 Budget hearing

Each body has one `notice` line, with its number of business days, and any number of `holiday`, `meeting`,
`cancel` and `complete` lines, in any order. The name after a date is optional. A `complete` line has one
year of four digits, and says that the body's holidays for that year are all entered. If a line can't be
read, the program says which, gives no deadlines, and exits with 2.

**A holiday or a meeting that recurs needs only one line.** In place of its date, it has one of these forms:

    holiday every July 4 observed: Independence Day
    holiday every last Monday of May: Memorial Day
    holiday every day after fourth Thursday of November
    meeting every second Tuesday of the month: Regular session
    meeting every Monday from 2027-03-01 until 2027-06-28: Budget

- The places are first, second, third, fourth and last, and `day after` may come before any of them.
  Months and weekdays are written in full, with capitals. `February 29` gives a day only in leap years.
- The name is optional, and follows the first colon. Any other wording before the colon is a mistake.
- `observed` may follow only a holiday's month and day. That day stays a holiday. If it's a Saturday, the
  Friday before is one too, and if a Sunday, the Monday after. Its name, if any, gains ` (observed)`.
- **A name never adds an observed day.** So if a holiday's line has a month and day, and no `observed`
  before its colon, a name with those letters, in any case, is a mistake unless it's in quotes. To cure
  `holiday every December 25: Christmas Day observed`, put the word before the colon, which adds the day,
  or put the name in quotes, which doesn't.
- A line holds in every year. It may end with `from DATE`, `until DATE` or both, in that order, and then
  gives only days within them, ends included. An observed day is kept or dropped with the day that it
  stands for.

The days act as dated lines would, written at that place, earliest first. A meeting isn't moved for a
holiday, unless its line says so.

**A recurring meeting may say `or next business day`,** after its days and before any `from` or `until`:

    meeting every first Monday of the month or next business day: Regular session
    meeting every Monday or next business day from 2027-01-11 until 2027-03-22

- If the line gives a weekend day or one of the body's holidays, the meeting is held on the body's first
  business day after that, which may be in a later month. If the calendar has none left, it stays.
- It's printed like any other meeting, with its new date, and nothing says that it was moved. Meetings
  that land on one day are all listed. A date that's typed at the question is never moved.
- `from`, `until` and `cancel` go by the day that the line gives. So to cancel a meeting that has moved
  from Monday to Tuesday, cancel the Monday.
- After the colon, or on a dated line, the words are only part of a name. Anywhere else in a recurring
  line, as before a holiday's colon, they're a mistake.

**`cancel 2027-08-10` removes that day's recurring meetings,** for its own body, and never a dated meeting
or a holiday. To move a meeting to a day of your choice, cancel it and add a dated one. A `cancel` line
that removes nothing is a mistake.

**A dated line gives one day.** There are no ranges, so a closure needs a line for each of its days. To
catch one that's written as a range or a list, **a holiday's name or a meeting's title that has a digit
(0 to 9) must be in double quotes,** or the file is refused:

    holiday 2027-07-05 "4th of July (observed)"
    meeting 2027-07-06 "Approve minutes of 2027-06-01"

A name is in quotes if it begins and ends with a double quote, straight or curly, and has no other
between them. Those two aren't printed, and `""` is no name. Any other name is printed as it's written.
A body's name needs no quotes, as in `body Fire District 3`, but can't contain a YYYY-MM-DD.

**Days in a name are never counted.** `holiday 2027-11-25 Thanksgiving and the day after` is **one** day,
and so is `holiday 2027-12-24 "Winter closure through Dec 28"`. Nor can the program tell that a real date
is the wrong one, or that a line was left out or has become part of a comment. To take a body out, comment
out all of its lines, or those that are left will belong to the body above. That includes its `complete`
lines, which would end that body's warnings.

**These three slips can also give a wrong answer with no warning:**
- A recurring line that's run into the name on the line above, even a body's, may be taken for part of
  that name, and then its days are lost.
- `or next business day` after the colon is only part of the title, so
  `meeting every Monday: Budget or next business day` never moves.
- A file that's cut short is accepted if what's left can be read. Cut after the `2`,
  `holiday every December 25 observed` is December 2.

**Only declared holidays count.** A dated one that falls on a weekend needs another line for its observed
day. Check a year's list, and then add that year's `complete` line, since recurring lines never mark one.
It never changes a deadline, but until it's there, an answer ends with a warning if that year has any day
from the deadline through the meeting day itself:

      Warning: this body's holidays for 2027 are not marked complete

The program takes the office's word for it, so a year that's marked gets no warning, even if it has no
holidays.

## What's proved

Everything here goes by the holidays that are in the file. If one is missing, a deadline can be too late,
and a meeting that should move can have the wrong date.

**The count,** for any requirement, holidays and meeting date:
- The deadline is a weekday before the meeting, and isn't one of the body's holidays.
- The business days from the deadline up to the meeting equal the requirement, counting the deadline
  and not the meeting day.
- Posting on or before the deadline meets the requirement, and posting on any later day doesn't. The
  count always ends, and finds a deadline if any day since the year 0 would do.
- The skipped days are exactly the meeting day, and the weekend days and holidays between it and the
  deadline. Each appears once, with the first of these reasons that's true: the meeting day, a holiday,
  the weekend.
- Declaring more holidays, or requiring more days, never makes a deadline later.
- A body's later meeting is never due sooner than its earlier one.

**Recurring lines,** in every year:
- A line gives exactly the days that it describes, within its `from` and `until`.
- `observed` adds the Friday before a holiday on a Saturday, the Monday after one on a Sunday, and no
  other day.
- A recurring holiday counts as it would if each of its days had a dated line. A day with several
  holidays gets all their names.
- A month has the same meetings as if each had a dated line, with the new date of any that's moved.
- A `cancel` removes the recurring meetings that fall on its day before any move, and nothing else.

**A meeting whose line says `or next business day`,** however long its body is closed:
- It's held on a business day, unless the calendar has none left, and then it stays.
- It's never moved back, off a business day, or past one.
- It's listed in the month in which it's held, and in no other.
- A move never changes the deadline's date.
- No other meeting is ever moved.

**A year's list:**
- It has each of the body's holidays in that year once, earliest first, and no other date.
- It agrees with every count. Between a deadline and its meeting, the days that are skipped as holidays
  are exactly those in their year's list, with the same names.

**A month's check:**
- It has every meeting of that month that isn't cancelled, and no other. Each deadline is worked out from
  the meeting's own body alone, so no other body's holidays affect it.
- The earliest deadline comes first, after any meeting that has none. Ties keep the file's order.
- It warns of the next month exactly when that month's check has a deadline before its first day, and
  gives the earliest one.

**The file,** whenever it's accepted:
- No line was passed over. After any byte-order mark, each is blank, a comment, a `body` line, or a
  `notice`, `holiday`, `meeting`, `cancel` or `complete` line that's below one.
- Each body has exactly the name, the requirement, the holiday dates, the meeting dates, the cancelled
  days and the complete years that its own lines give.
- A line's days come from the date after its first word, or from all the words between `every` and its
  first colon. The rest is only a name, even if it mentions other days or another line was run into it.
- Each cancelled day is one on which that body's recurring lines give a meeting, before any move.
- `or next business day` takes effect exactly when it's on a recurring meeting's line, after the days and
  before any `from` or `until`. It's never accepted anywhere else before a recurring line's colon.
- No holiday's name or meeting's title has a digit, unless that name is in quotes.

**The conversation:**
- It only begins once a file has been accepted, and it uses that file's bodies.
- A search for a body's whole name lists a body of that name first. Names are compared as they are when
  looking for repeated ones. That comparison is only tested, and so is refusing a repeated name.
- A number picks the body whose name was printed beside it, and nothing else picks a body. The date is
  asked for under that name, and is counted for that body. Anything that isn't a real date gets no
  deadline.
- `holidays` and a year of four digits, in place of the date, prints that body's list for that year, with
  a warning exactly when the year isn't marked complete.
- The answer to a date or a month gives the body, dates, weekdays and reasons that were worked out, with
  none added or left out.
- A deadline's answer warns of exactly those years that aren't marked complete for that body, from the
  deadline through the meeting day, earliest first.
- A conversation that ends normally has printed each question and reply, whole and in order, and
  nothing else.

The proofs rely on Stet's own library for the calendar, for reading and writing dates and numbers, and
for trimming and splitting text and saying which characters can't be seen. Only the count is proved never
to panic, and only it and the search for a moved meeting's day are proved always to end. The other proofs
are about the calls that return.

## What's only tested

- That a good file is accepted, and that a refusal gives the right line, message and exit code. A
  program that refused every file would meet the proofs about the file.
- That a file without `or next business day` gives the same deadlines as before those words were added,
  if it's accepted.
- That a holiday or a meeting gets the name on its line, without its quotes, and that a day's holiday
  names are in the file's order.
- Refusing a control character, a meeting that's `observed`, a holiday's name that says `observed` in
  place of its line, or a body's name that's repeated or holds a date.
- Which other bodies a search lists, and in what order.
- Reading the command line and the typed lines, `quit`, going back, asking again after a bad number or
  date, and which question follows an answer.

Besides fixed examples, the tests draw offices, write them as files with comments, mixed lines and odd
spacing, and read them back, both whole and with mistakes put in. They also compare all that a drawn
session prints with a separate model, and what drawn recurring lines print with the same days typed out
as dated lines. test/large.sh runs the built program on 5,000 bodies, dated, recurring and moved, and on
counts and a move over the whole calendar.
