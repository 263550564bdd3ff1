# Reviews

## 2027-01-07, at 873c0b8: no bug found

### What was tried, on the built program
- 1,500 drawn files against a model written from README.md, with every form of line, moves, cancels,
  and closures that cross months and years. Their 56,838 meetings, typed dates and years' lists all
  matched, line for line.
- 1,110 drawn searches in lists of 30 to 3,000 bodies, and 488 accented letters. Every match was listed.
- About 40 odd lines: misplaced `or next business day`, pasted spaces, stray line endings and repeats.
  Also both ends of the calendar, and bad picks and dates.
- A file that's empty, UTF-16, doubled, cut short, reached through a link or replaced while in use, and
  the program piped into itself.
- Speed. A month for 5,000 bodies with 12 holidays and three lines that move takes 0.2 s. If they all
  come back from a two-month recess, it takes 2 to 3 s, and prints over 3 million lines. test/large.sh
  passes.

### For the owner to decide
These follow from limits that README.md or NOTES.md gives, but each is a wrong answer with no warning.
Each example is for a body with `notice 3`.

1. **Should a meeting that can move be warned of when it's on January 1?** With `complete 2028` and
   `meeting every first Monday of the month or next business day`, the month 2029-01 says
   "meets Mon 2029-01-01", with no warning, though none of 2029's holidays is entered. Once New Year's
   Day is, it says Tue 2029-01-02. The deadline is the same, but a notice would have gone up with the
   wrong meeting date. NOTES.md mentions a meeting that's moved to January 1, and this one just falls
   on it.
2. **Should a name be refused if a recurring line has been run into it?** Take `complete 2027`, a
   meeting on 2027-11-29, and this as one line:

       holiday every last Monday of May: Memorial Day holiday every fourth Thursday of November: Thanksgiving

   It says to post by 11-24, and the two lines apart give 11-23. A `body` line can swallow one too.
   The last ticket kept the rules for names.
3. **Should a name that ends in `observed` be refused on a recurring line?** With `complete 2027` and
   `holiday every December 25: Christmas Day observed`, the word is only part of the name. A meeting on
   2027-12-28 is due on 12-23, and with the word before the colon, on 12-22. In the same way,
   `meeting every Monday: Budget or next business day` never moves, as the ticket asks.
4. **Should a file have to end with a line break?** One that's cut short in
   `holiday every December 25 observed`, after the `2`, is read as December 2. If `complete 2027` is above
   it, that same meeting is due on 12-23, a day late. The check wouldn't catch a cut between lines.

Two more are as README.md says, and the owner has already accepted them.
`holiday 2027-11-25 Thanksgiving and the day after` is one day, so 11-29's meeting is due on 11-23 and
not 11-22. And a `complete` line that's left from a commented-out body ends the warnings of the one above.

### Noticed, and harmless
- A name is said to be printed as it's written, but a tab or a run of spaces in it is printed as one
  space, even inside quotes.
- A pasted left-to-right mark (U+200E) refuses the file as a control character, though other invisible
  characters are allowed.
- A body that's closed for good by 366 yearly lines takes 4 s for each month that's checked, if one of its
  lines moves.
