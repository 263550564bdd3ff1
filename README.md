# Meeting Notice Deadlines

This program is for a county clerk who posts meeting notices for many public bodies. Each body has to
give a number of business days of notice, and has its own holidays. The program finds the last day on
which a meeting's notice can be posted, and lists each day that it skipped, with the reason.

A business day is a Monday to Friday that isn't one of that body's holidays. The count includes the
deadline, and leaves out the meeting day.

## Finding a deadline

Build the program, and start it with a file of bodies:

    stet build
    tmp/main examples/county.txt

Type part of a body's name, pick its number, and give the meeting's date. Here the clerk types `cncl`,
`1` and `2027-01-19`:

    Type part of a body's name, a month (YYYY-MM) to check, or quit:
    cncl
      1. City Council
    Pick a number, or search again:
    1
    Meeting date for City Council (YYYY-MM-DD):
    2027-01-19
    City Council meets Tue 2027-01-19
      Post by Wed 2027-01-13 (3 business days ahead)
      Skipped Tue 2027-01-19  meeting day
      Skipped Mon 2027-01-18  holiday: Martin Luther King Jr. Day
      Skipped Sun 2027-01-17  weekend
      Skipped Sat 2027-01-16  weekend

- Type a month, such as `2027-02`, in place of a name to check all of its meetings, with the earliest
  deadline first. The answer ends with a warning if a notice for the next month is due before that month
  begins.
- Type `holidays 2027` in place of the date to list that body's holidays for the year.
- An empty line lists all the bodies, or goes back to the first question.
- To finish, type `quit` or end the input.

## Writing the file

The file is UTF-8 text. A `body` line begins a body, and the lines below it belong to that body alone, in
any order.

    # A comment has a line to itself.
    body City Council
    notice 3
    holiday 2027-01-18 Martin Luther King Jr. Day
    holiday every July 4 observed: Independence Day
    meeting 2027-01-19 Budget hearing
    meeting every second Tuesday of the month: Regular session
    cancel 2027-08-10
    # The rest of 2027's holidays go here.
    complete 2027

- `notice` gives the number of business days. Each body has exactly one such line.
- `holiday` and `meeting` give one date, or days that recur, and then an optional name. There are no
  ranges of dates, so a closure needs a line for each of its days.
- `cancel` removes that day's recurring meetings, and it's a mistake if there are none. To move a
  meeting to a day of your choice, cancel it and add a dated one.
- `complete` gives one year of four digits, and says that the body's holidays for it are all entered.
  Check the year's list before you add it. Until then, an answer ends with a warning if that year has
  any day from the deadline through the meeting day.

If a line has a mistake, the program says which line, gives no deadlines, and exits with 2.

### Days that recur

    holiday every December 25 observed: Christmas Day
    holiday every last Monday of May: Memorial Day
    holiday every day after fourth Thursday of November
    meeting every Monday from 2027-03-01 until 2027-06-28: Budget
    meeting every first Monday of the month or next business day

- Months and weekdays are written in full, with capitals. A weekday's place is first, second, third,
  fourth or last, and `day after` may come before it. A name follows the first colon.
- `observed` may follow a holiday's month and day. If that day is a Saturday, the Friday before is a
  holiday too, and if it's a Sunday, so is the Monday after.
- `or next business day` may follow a meeting's days. A meeting that falls on a weekend or a holiday is
  then held on the body's next business day, and is printed with its new date. To cancel it, give the day
  that it was moved from.
- A line holds in every year, unless it ends with `from DATE`, `until DATE` or both, in that order. Both
  dates are included.

### Names

A holiday's name or a meeting's title has to be in double quotes if it has a digit, which catches days
that were written as a range or a list. It also needs them if it says "observed" on a line that could
have that word before its colon, but doesn't.

    holiday 2027-07-05 "4th of July (observed)"
    meeting 2027-07-06 "Approve minutes of 2027-06-01"

Those quotes aren't printed, and a tab or a run of spaces inside any name is printed as one space. A
body's name needs no quotes, as in `body Fire District 3`, but it can't contain a YYYY-MM-DD.

## What can give a wrong answer with no warning

- **Only the holidays in the file count.** The program can't tell that a real date is the wrong one, or
  that a line was left out or has become part of a comment. A deadline can then be too late, and a meeting
  that should move can have the wrong date.
- **A `complete` line is taken on trust,** even if that year has no holidays.
- **Only `observed` before a colon adds an observed day.** A dated holiday on a weekend needs another line
  for the Friday or the Monday.
- **A name never adds a day.** `holiday 2027-11-25 Thanksgiving and the day after` is one day, and so is
  `holiday 2027-12-24 "Winter closure through Dec 28"`.
- **A name never moves a meeting.** `meeting every Monday: Budget or next business day` stays on Monday,
  since the words are after the colon. A date that's typed at the question is never moved either.
- **A recurring line that's run into the line above may be lost,** since it can be taken for part of that
  line's name, even a body's.
- **A body has to be commented out whole.** Any lines that are left belong to the body above, and a
  `complete` line among them ends that body's warnings for its year.
- **A file that's cut short is accepted if what's left can be read.** Cut after the `2`,
  `holiday every December 25 observed` is December 2.
- **The file is read once, at the start,** so start the program again after an edit.
- **A month's check looks only one month ahead.** If a deadline is two months before its meeting, the
  month in which it's due says nothing of it. Warnings about the next month's holidays are only in that
  month's own check.

## What's proved

`stet prove` shows that these hold for every input, given the holidays that are in the file.

- **The count.** The deadline is a business day that gives exactly the required notice, and no later day
  would do. It's found whenever the calendar has one. The skipped days are exactly the meeting day and the
  closed days between it and the deadline, each listed once with a true reason. More holidays or a longer
  requirement never make a deadline later, and a later meeting is never due sooner.
- **Recurring lines.** A line gives exactly the days that it describes, and they count as dated lines
  would. `observed` adds only its Friday or Monday, and `cancel` removes only its day's recurring meetings.
- **Moved meetings.** Only a line that says `or next business day` moves one. It's held on the first
  business day from its own day on, or stays if the calendar has none left. A move never changes the
  deadline's date.
- **A month's check.** It has every meeting that's held in the month and no other, with the earliest
  deadline first. Each deadline comes from the meeting's own body alone. The warning about the next month
  comes exactly when that month has a deadline before its first day, and gives the earliest one.
- **A year's list.** It has each of the body's holidays in that year once, and agrees with every count.
- **A file that's accepted.** No line was passed over. Each body has exactly the name, the requirement, the
  days and the complete years that its own lines give. Each `cancel` removes a meeting, and no holiday's
  name or meeting's title has a digit unless it's in quotes.
- **The conversation.** It uses the bodies of the accepted file. A search for a body's whole name lists a
  body of that name first, and a number picks the body that was printed beside it. The answer to a date, a
  month or a year is for what was asked, and says just what was worked out. A deadline warns of exactly
  the years from it through the meeting day that aren't marked complete, and a year's list warns exactly
  when its year isn't. A session that ends normally has printed every question and reply, in order.

The proofs rely on Stet's own library for the calendar, and for reading and writing dates, numbers and
text. Only the count is proved never to panic, and only it and the search for a moved meeting's day are
proved always to end. The other proofs are about the calls that return.

## What's only tested

- Tests show that a good file is accepted, and that a refusal has the right line, message and exit code.
  A program that refused every file would meet the proofs.
- They cover the other refusals: a control character, a meeting that's `observed`, a name that says
  "observed" without quotes, and a body's name that's repeated or has a date.
- They check that a holiday or a meeting gets the name on its line, and that a day's names are in order.
- They check when two names count as the same, which other bodies a search lists, and in what order.
- They cover the command line, reading what's typed, `quit`, going back, asking again, and which question
  follows an answer.

`stet test --scripts` runs the tests. Besides fixed examples, they compare random files and sessions with
separate models, and test/large.sh runs the built program on 5,000 bodies and on the whole calendar.
