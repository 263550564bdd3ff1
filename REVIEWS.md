# Reviews

## 2027-01-07, at 873c0b8: no bug found

### What was tried, on the built program
- 1,500 drawn files against a model written from README.md, with every form of line, moves, cancels,
  and closures that cross months and years. Their 56,838 meetings, typed dates and years' lists all
  matched, line for line.
- 1,110 drawn searches in lists of 30 to 3,000 bodies, and 488 accented letters. Every match was listed.
- About 40 odd lines: misplaced `or next business day`, pasted spaces, stray line endings and repeats.
  Also both ends of the calendar, and bad picks and dates.
- A file that's empty, UTF-16, doubled, cut short, reached through a link or replaced while in use, and
  the program piped into itself.
- Speed. A month for 5,000 bodies with 12 holidays and three lines that move takes 0.2 s. If they all
  come back from a two-month recess, it takes 2 to 3 s, and prints over 3 million lines. test/large.sh
  passes.

### For the owner to decide
These follow from limits that README.md or NOTES.md gives, but each is a wrong answer with no warning.
Each example is for a body with `notice 3`.

1. **Should a meeting that can move be warned of when it's on January 1?** With `complete 2028` and
   `meeting every first Monday of the month or next business day`, the month 2029-01 says
   "meets Mon 2029-01-01", with no warning, though none of 2029's holidays is entered. Once New Year's
   Day is, it says Tue 2029-01-02. The deadline is the same, but a notice would have gone up with the
   wrong meeting date. NOTES.md mentions a meeting that's moved to January 1, and this one just falls
   on it.
2. **Should a name be refused if a recurring line has been run into it?** Take `complete 2027`, a
   meeting on 2027-11-29, and this as one line:

       holiday every last Monday of May: Memorial Day holiday every fourth Thursday of November: Thanksgiving

   It says to post by 11-24, and the two lines apart give 11-23. A `body` line can swallow one too.
   The last ticket kept the rules for names.
3. **Should a name that ends in `observed` be refused on a recurring line?** With `complete 2027` and
   `holiday every December 25: Christmas Day observed`, the word is only part of the name. A meeting on
   2027-12-28 is due on 12-23, and with the word before the colon, on 12-22. In the same way,
   `meeting every Monday: Budget or next business day` never moves, as the ticket asks.
4. **Should a file have to end with a line break?** One that's cut short in
   `holiday every December 25 observed`, after the `2`, is read as December 2. If `complete 2027` is above
   it, that same meeting is due on 12-23, a day late. The check wouldn't catch a cut between lines.

Two more are as README.md says, and the owner has already accepted them.
`holiday 2027-11-25 Thanksgiving and the day after` is one day, so 11-29's meeting is due on 11-23 and
not 11-22. And a `complete` line that's left from a commented-out body ends the warnings of the one above.

### Noticed, and harmless
- A name is said to be printed as it's written, but a tab or a run of spaces in it is printed as one
  space, even inside quotes.
- A pasted left-to-right mark (U+200E) refuses the file as a control character, though other invisible
  characters are allowed.
- A body that's closed for good by 366 yearly lines takes 4 s for each month that's checked, if one of its
  lines moves.

## 2027-01-07, at f1a5cf8: one small bug, in the order of a search's list

This review looked where the one above didn't. It found no wrong deadline, and that one's questions are
still open.

### Bug: a body whose whole name is typed can be listed below another body

    body Ward 1 District 2
    notice 2
    complete 2027
    body Ward 2 District 2
    notice 5
    complete 2027

- **Input:** with that file, search for `Ward 2 District 2`.
- **Right answer:** Ward 2 District 2 is number 1. NOTES.md says that matches are listed "best first", and
  no match is better than the very name that was typed.
- **What it did:** it listed `1. Ward 1 District 2`, and then `2. Ward 2 District 2`.
- **Other cases:** `Lake Forest Council` is listed below Forest Lake Council, if that's above it in the
  file. With nine wards of nine districts, 44 of the 81 whole names aren't first, and
  `Ward 9 District 9` is 17th.
- **Harm:** a clerk who types the whole name and picks 1 from habit gets the other body's deadline. For
  2027-03-16 that's 03-12, and Ward 2's is 03-09. It's small, since the right body is in the list, and the
  question and the answer both name the one that was picked.

### What was tried, on the built program
- The order of a search's list, for about 200 whole names. Also 50 odd searches, with Greek, Cyrillic,
  Korean, Arabic, Hebrew and Turkish names, ligatures and punctuation.
- 4,000 drawn files, most with typing slips, against a build of 77c2bd2, from before meetings could move.
  Both accepted the same 1,421, and printed the same answers.
- 4,000 damaged files with meetings that move. None caused a panic, and each refusal gave a line.
- 400 drawn offices, whole and then a body at a time. All 28,407 meetings had the same answers.
- About 30 files and sessions by hand: holidays that share an observed day, a cancel on a move's new day,
  moves across a year's end, trailing comments, and a byte-order mark or a line separator in mid-file.
- A real terminal, with a two-minute pause, a stop and resume, Ctrl-C and Ctrl-D. Also bad arguments, a
  file that comes slowly through a pipe, closed input, and output to a full disk, which it reports.
- Speed. A month for 5,000 bodies whose meetings move, with 20 years of holidays, cancels or recesses,
  takes under a second. So do a search of 100,000 bodies and a session of 200,000 answers.

### For the owner to decide
**Should a month's check mention notices that are due in it, for later meetings?** With `notice 5` and
`meeting 2027-03-02`, the month 2027-02 says "February 2027 has 0 meetings", though that notice is due on
02-23. NOTES.md says that a meeting belongs to the month in which it's held. But a clerk who checks each
month as it begins would first see this deadline after it has passed, and nothing says to look ahead.

### Noticed, and harmless
- A search for `coeur` doesn't find Cœur, and `mayor's` doesn't find a name written with `´` or `′`.
- Two files that each begin with a byte-order mark are refused when joined. The message says that the
  line has to begin with `body`, which it seems to do.
