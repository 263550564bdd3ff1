// These tests run the real main on a simulated machine.
import time
import server/scenarios { run_command }
import ./drawn_offices { Day, day_date }
import ./drawn_recurrences { RecurringBody }

pub const county = """
  body City Council
  notice 3
  holiday 2027-01-18 King Day
  meeting 2027-01-19 Budget hearing
  meeting 2027-02-01
  complete 2027

  body Water Board
  notice 3
  holiday 2027-01-15
  complete 2027

  body École Board of Trustees
  notice 1
  holiday 2027-01-01 New Year's Day
  meeting 2027-01-04
  complete 2027
  """

pub const search_prompt = "Type part of a body's name, a month (YYYY-MM) to check, or quit:"
pub const pick_prompt = "Pick a number, or search again:"

pub fn with_file(contents: Str, scene: fn()) {
  scenarios.run(main, autostart: false, files: [("county", contents)], scene)
}

// Types the lines, and returns all that's printed.
pub fn session(input: [u8]) -> Text {
  result = run_command("county", input: input)
  expect result.exit_code == 0 and result.stderr == ""
  result.stdout
}

// What's printed from a search that finds one body, up to the question about its date.
pub fn picking(name: Str) -> Text {
  "{search_prompt}\n  1. {name}\n{pick_prompt}\nMeeting date for {name} (YYYY-MM-DD):"
}

test "the clerk finds a body, picks it and gets its deadline" with scenarios {
  expected = """
    {picking("City Council")}
    City Council meets Tue 2027-01-19
      Post by Wed 2027-01-13 (3 business days ahead)
      Skipped Tue 2027-01-19  meeting day
      Skipped Mon 2027-01-18  holiday: King Day
      Skipped Sun 2027-01-17  weekend
      Skipped Sat 2027-01-16  weekend

    {search_prompt}

    """
  with_file(county, () => {
    expect session("cncl\n1\n2027-01-19\nquit\nwater\n") == expected
  })
}

const example_county: [u8] = embed "../examples/county.txt"

test "the example county gives the deadlines that README.md leads a newcomer to" with scenarios {
  with_file(example_county.utf8() else panic("the example is text"), () => {
    expect session("cncl\n1\n2027-01-19\n").contains("Post by Wed 2027-01-13 (3 business days")
    expect session("2027-02\n").lines().filter(line => line.contains("Post by")) == [
      "  Post by Mon 2027-02-08 (5 business days ahead)",
      "  Post by Wed 2027-02-10 (3 business days ahead)",
    ]
    expect not session("city\n1\n2027-01-19\n").contains("Warning")
    expect session("2027-01\n").contains("January 2027 has 4 meetings.")
    expect session("cncl\n1\nholidays 2027\n").contains("City Council has 16 holidays in 2027.")
    expect session("water\n1\n2027-11-29\n").contains("for 2027 are not marked complete")
  })
}

test "a month lists its meetings, with the earliest deadline first" with scenarios {
  expected = """
    {search_prompt}
    January 2027 has 2 meetings.

    École Board of Trustees meets Mon 2027-01-04
      Post by Thu 2026-12-31 (1 business day ahead)
      Skipped Mon 2027-01-04  meeting day
      Skipped Sun 2027-01-03  weekend
      Skipped Sat 2027-01-02  weekend
      Skipped Fri 2027-01-01  holiday: New Year's Day
      Warning: this body's holidays for 2026 are not marked complete

    City Council meets Tue 2027-01-19: Budget hearing
      Post by Wed 2027-01-13 (3 business days ahead)
      Skipped Tue 2027-01-19  meeting day
      Skipped Mon 2027-01-18  holiday: King Day
      Skipped Sun 2027-01-17  weekend
      Skipped Sat 2027-01-16  weekend

    Warning: check 2027-02 too, as its first notice is due by Wed 2027-01-27

    {search_prompt}

    """
  with_file(county, () => {
    expect session("2027-01\n") == expected
    expect session("board\n2027-02\n").contains("February 2027 has 1 meeting.\n")
    expect session("2028-01\n").ends_with("January 2028 has 0 meetings.\n\n{search_prompt}\n")
  })
}

test "a title in quotes may have a date" with scenarios {
  with_file("body A\nnotice 1\nmeeting 2027-01-19 \"Approve minutes of 2027-01-05\"", () => {
    expect session("2027-01\n").contains("A meets Tue 2027-01-19: Approve minutes of 2027-01-05\n")
  })
}

test "a name in quotes is printed without them, and any other as it's written" with scenarios {
  office = """
    body Fire District 3
    notice 2
    holiday 2027-07-05 “4th of July (observed)”
    meeting 2027-07-06 "Approve minutes of 2027-06-01"
    meeting 2027-07-15 "Oak" and "Elm" rezoning
    meeting 2027-07-22 "Budget"
    meeting 2027-07-29 ""
    complete 2027
    """
  expected = """
    {search_prompt}
    July 2027 has 4 meetings.

    Fire District 3 meets Tue 2027-07-06: Approve minutes of 2027-06-01
      Post by Thu 2027-07-01 (2 business days ahead)
      Skipped Tue 2027-07-06  meeting day
      Skipped Mon 2027-07-05  holiday: 4th of July (observed)
      Skipped Sun 2027-07-04  weekend
      Skipped Sat 2027-07-03  weekend

    Fire District 3 meets Thu 2027-07-15: "Oak" and "Elm" rezoning
      Post by Tue 2027-07-13 (2 business days ahead)
      Skipped Thu 2027-07-15  meeting day

    Fire District 3 meets Thu 2027-07-22: Budget
      Post by Tue 2027-07-20 (2 business days ahead)
      Skipped Thu 2027-07-22  meeting day

    Fire District 3 meets Thu 2027-07-29
      Post by Tue 2027-07-27 (2 business days ahead)
      Skipped Thu 2027-07-29  meeting day

    {search_prompt}

    """
  with_file(office, () => { expect session("2027-07\n") == expected })
}

test "two files that each begin with a byte-order mark can be joined" with scenarios {
  first = "\u{feff}body City Council\nnotice 3\n"
  second = "\u{feff}# The second file.\n\u{feff}body Water Board\nnotice 2\ncomplete 2027\n"
  expected = """
    {picking("Water Board")}
    Water Board meets Tue 2027-03-16
      Post by Fri 2027-03-12 (2 business days ahead)
      Skipped Tue 2027-03-16  meeting day
      Skipped Sun 2027-03-14  weekend
      Skipped Sat 2027-03-13  weekend

    {search_prompt}

    """
  with_file(first + second, () => { expect session("water\n1\n2027-03-16\n") == expected })
}

test "a month is checked with recurring holidays and meetings" with scenarios {
  office = """
    body City Council
    notice 3
    holiday every fourth Thursday of November: Thanksgiving Day
    holiday every day after fourth Thursday of November: Day after Thanksgiving
    meeting every first Tuesday of the month: Regular session
    complete 2030
    body Water Board
    notice 3
    meeting every first Tuesday of December
    """
  expected = """
    {search_prompt}
    December 2030 has 2 meetings.

    City Council meets Tue 2030-12-03: Regular session
      Post by Tue 2030-11-26 (3 business days ahead)
      Skipped Tue 2030-12-03  meeting day
      Skipped Sun 2030-12-01  weekend
      Skipped Sat 2030-11-30  weekend
      Skipped Fri 2030-11-29  holiday: Day after Thanksgiving
      Skipped Thu 2030-11-28  holiday: Thanksgiving Day

    Water Board meets Tue 2030-12-03
      Post by Thu 2030-11-28 (3 business days ahead)
      Skipped Tue 2030-12-03  meeting day
      Skipped Sun 2030-12-01  weekend
      Skipped Sat 2030-11-30  weekend
      Warning: this body's holidays for 2030 are not marked complete

    {search_prompt}

    """
  with_file(office, () => { expect session("2030-12\n") == expected })
}

test "a cancelled meeting is left out, and a dated one on that day stays" with scenarios {
  office = """
    body Budget Committee
    notice 2
    cancel 2027-03-15
    meeting 2027-03-22 Hearing
    meeting every Monday from 2027-03-08 until 2027-03-22: Workshop
    meeting 2027-03-15 Special session
    holiday every Friday: Offices closed
    holiday every second Monday of March: County Day
    complete 2027
    """
  expected = """
    {search_prompt}
    March 2027 has 4 meetings.

    Budget Committee meets Mon 2027-03-08: Workshop
      Post by Wed 2027-03-03 (2 business days ahead)
      Skipped Mon 2027-03-08  meeting day
      Skipped Sun 2027-03-07  weekend
      Skipped Sat 2027-03-06  weekend
      Skipped Fri 2027-03-05  holiday: Offices closed

    Budget Committee meets Mon 2027-03-15: Special session
      Post by Wed 2027-03-10 (2 business days ahead)
      Skipped Mon 2027-03-15  meeting day
      Skipped Sun 2027-03-14  weekend
      Skipped Sat 2027-03-13  weekend
      Skipped Fri 2027-03-12  holiday: Offices closed

    Budget Committee meets Mon 2027-03-22: Hearing
      Post by Wed 2027-03-17 (2 business days ahead)
      Skipped Mon 2027-03-22  meeting day
      Skipped Sun 2027-03-21  weekend
      Skipped Sat 2027-03-20  weekend
      Skipped Fri 2027-03-19  holiday: Offices closed

    Budget Committee meets Mon 2027-03-22: Workshop
      Post by Wed 2027-03-17 (2 business days ahead)
      Skipped Mon 2027-03-22  meeting day
      Skipped Sun 2027-03-21  weekend
      Skipped Sat 2027-03-20  weekend
      Skipped Fri 2027-03-19  holiday: Offices closed

    {search_prompt}
    April 2027 has 0 meetings.

    {search_prompt}

    """
  with_file(office, () => { expect session("2027-03\n2027-04\n") == expected })
}

test "a year's list has the holidays that a count skips, dated or recurring" with scenarios {
  office = """
    body Water Board
    notice 2
    holiday every January 1 observed from 2028-01-01: New Year's Day
    holiday every December 24: Christmas Eve
    holiday every December 25 observed: Christmas Day
    holiday every July 4 observed: "4th of July"
    holiday every last Monday of May
    holiday every February 29: Leap Day
    holiday 2027-03-12 Fair Day
    complete 2028
    """
  expected = """
    {picking("Water Board")}
    Water Board has 7 holidays in 2027.
      Fri 2027-03-12  Fair Day
      Mon 2027-05-31
      Sun 2027-07-04  4th of July
      Mon 2027-07-05  4th of July (observed)
      Fri 2027-12-24  Christmas Eve; Christmas Day (observed)
      Sat 2027-12-25  Christmas Day
      Fri 2027-12-31  New Year's Day (observed)
      Warning: this body's holidays for 2027 are not marked complete

    {picking("Water Board")}
    Water Board meets Tue 2028-01-04
      Post by Thu 2027-12-30 (2 business days ahead)
      Skipped Tue 2028-01-04  meeting day
      Skipped Sun 2028-01-02  weekend
      Skipped Sat 2028-01-01  holiday: New Year's Day
      Skipped Fri 2027-12-31  holiday: New Year's Day (observed)
      Warning: this body's holidays for 2027 are not marked complete

    {search_prompt}

    """
  with_file(office, () => {
    expect session("water\n1\nholidays 2027\nwater\n1\n2028-01-04\n") == expected
  })
}

test "a name may say observed if it's in quotes, or its line couldn't add a day by it"
    with scenarios {
  office = """
    body City Council
    notice 3
    holiday every December 25: "Christmas Day observed"
    holiday every July 4 observed: Observed Fourth
    holiday every last Monday of May: Memorial Day (observed)
    holiday 2027-06-18 Juneteenth (observed)
    meeting every December 28: Budget hearing, observed by the auditor
    complete 2027
    """
  expected = """
    {picking("City Council")}
    City Council has 5 holidays in 2027.
      Mon 2027-05-31  Memorial Day (observed)
      Fri 2027-06-18  Juneteenth (observed)
      Sun 2027-07-04  Observed Fourth
      Mon 2027-07-05  Observed Fourth (observed)
      Sat 2027-12-25  Christmas Day observed

    {search_prompt}
    December 2027 has 1 meeting.

    City Council meets Tue 2027-12-28: Budget hearing, observed by the auditor
      Post by Thu 2027-12-23 (3 business days ahead)
      Skipped Tue 2027-12-28  meeting day
      Skipped Sun 2027-12-26  weekend
      Skipped Sat 2027-12-25  holiday: Christmas Day observed

    {search_prompt}

    """
  with_file(office, () => {
    expect session("city\n1\nholidays 2027\n2027-12\n") == expected
  })
}

test "a month may have no meetings or two from one line, and a year one holiday or none"
    with scenarios {
  office = """
    body Park Board
    notice 1
    holiday every February 29 until 2028-02-29: Leap Day
    meeting every day after last Sunday of the month
    complete 2028
    """
  expected = """
    {search_prompt}
    October 2027 has 0 meetings.

    Warning: check 2027-11 too, as its first notice is due by Fri 2027-10-29

    {search_prompt}
    November 2027 has 2 meetings.

    Park Board meets Mon 2027-11-01
      Post by Fri 2027-10-29 (1 business day ahead)
      Skipped Mon 2027-11-01  meeting day
      Skipped Sun 2027-10-31  weekend
      Skipped Sat 2027-10-30  weekend
      Warning: this body's holidays for 2027 are not marked complete

    Park Board meets Mon 2027-11-29
      Post by Fri 2027-11-26 (1 business day ahead)
      Skipped Mon 2027-11-29  meeting day
      Skipped Sun 2027-11-28  weekend
      Skipped Sat 2027-11-27  weekend
      Warning: this body's holidays for 2027 are not marked complete

    {picking("Park Board")}
    Park Board has 1 holiday in 2028.
      Tue 2028-02-29  Leap Day

    {picking("Park Board")}
    Park Board has 0 holidays in 2032.
      Warning: this body's holidays for 2032 are not marked complete

    {search_prompt}

    """
  with_file(office, () => {
    expect session("2027-10\n2027-11\npark\n1\nholidays 2028\npark\n1\nholidays 2032\n") == expected
  })
}

test "a year's list needs exactly four digits, or it gets the complaint about a date"
    with scenarios {
  year = each("", " 27", " 02027", " +027", " 20x7", " 2027 2028", " 2027-01", "2027")
  with_file(county, () => {
    expect session("city\n1\nholidays{year}\n holidays  2027\r\n")
      == session("city\n1\nsoon\nholidays 2027\n")
  })
}

test "a year's list is only given where a date is asked for" with scenarios {
  with_file(county, () => {
    expect session("holidays 2027\n") == session("zoo\n")
    expect session("city\nholidays 2027\n") == session("city\nzoo\n")
  })
}

test "a line that says so is moved for its own body's holiday, and a typed date never is"
    with scenarios {
  office = """
    body City Council
    notice 3
    meeting every first Monday of the month or next business day: Regular session
    meeting every first Monday of September: Picnic
    holiday every first Monday of September: Labor Day
    complete 2027
    body Water Board
    notice 2
    meeting every first Monday of the month or next business day
    complete 2027
    """
  expected = """
    {search_prompt}
    September 2027 has 3 meetings.

    City Council meets Tue 2027-09-07: Regular session
      Post by Wed 2027-09-01 (3 business days ahead)
      Skipped Tue 2027-09-07  meeting day
      Skipped Mon 2027-09-06  holiday: Labor Day
      Skipped Sun 2027-09-05  weekend
      Skipped Sat 2027-09-04  weekend

    City Council meets Mon 2027-09-06: Picnic
      Post by Wed 2027-09-01 (3 business days ahead)
      Skipped Mon 2027-09-06  meeting day
      Skipped Sun 2027-09-05  weekend
      Skipped Sat 2027-09-04  weekend

    Water Board meets Mon 2027-09-06
      Post by Thu 2027-09-02 (2 business days ahead)
      Skipped Mon 2027-09-06  meeting day
      Skipped Sun 2027-09-05  weekend
      Skipped Sat 2027-09-04  weekend

    Warning: check 2027-10 too, as its first notice is due by Wed 2027-09-29

    {search_prompt}
    October 2027 has 2 meetings.

    City Council meets Mon 2027-10-04: Regular session
      Post by Wed 2027-09-29 (3 business days ahead)
      Skipped Mon 2027-10-04  meeting day
      Skipped Sun 2027-10-03  weekend
      Skipped Sat 2027-10-02  weekend

    Water Board meets Mon 2027-10-04
      Post by Thu 2027-09-30 (2 business days ahead)
      Skipped Mon 2027-10-04  meeting day
      Skipped Sun 2027-10-03  weekend
      Skipped Sat 2027-10-02  weekend

    Warning: check 2027-11 too, as its first notice is due by Wed 2027-10-27

    {picking("City Council")}
    City Council meets Mon 2027-09-06
      Post by Wed 2027-09-01 (3 business days ahead)
      Skipped Mon 2027-09-06  meeting day
      Skipped Sun 2027-09-05  weekend
      Skipped Sat 2027-09-04  weekend

    {search_prompt}

    """
  with_file(office, () => {
    expect session("2027-09\n2027-10\ncity\n1\n2027-09-06\n") == expected
  })
}

test "a meeting is moved past weekends and every kind of holiday" with scenarios {
  office = """
    body Park Board
    notice 2
    holiday every July 4 observed: Independence Day
    holiday every fourth Thursday of November: Thanksgiving Day
    holiday every day after fourth Thursday of November
    holiday 2027-11-29 Furlough
    meeting every July 3 or next business day: Annual meeting
    meeting every fourth Thursday of November or next business day
    complete 2027
    """
  expected = """
    {search_prompt}
    July 2027 has 1 meeting.

    Park Board meets Tue 2027-07-06: Annual meeting
      Post by Thu 2027-07-01 (2 business days ahead)
      Skipped Tue 2027-07-06  meeting day
      Skipped Mon 2027-07-05  holiday: Independence Day (observed)
      Skipped Sun 2027-07-04  holiday: Independence Day
      Skipped Sat 2027-07-03  weekend

    {search_prompt}
    November 2027 has 1 meeting.

    Park Board meets Tue 2027-11-30
      Post by Tue 2027-11-23 (2 business days ahead)
      Skipped Tue 2027-11-30  meeting day
      Skipped Mon 2027-11-29  holiday: Furlough
      Skipped Sun 2027-11-28  weekend
      Skipped Sat 2027-11-27  weekend
      Skipped Fri 2027-11-26  holiday
      Skipped Thu 2027-11-25  holiday: Thanksgiving Day

    {search_prompt}

    """
  with_file(office, () => { expect session("2027-07\n2027-11\n") == expected })
}

test "from and until go by the day before the move, and a tie keeps the line's place"
    with scenarios {
  office = """
    body Budget Committee
    notice 1
    holiday every third Monday of January: Martin Luther King Jr. Day
    meeting 2027-01-19 Hearing
    meeting every Monday or next business day from 2027-01-11 until 2027-01-18: Workshop
    meeting every Monday or next business day from 2027-01-19 until 2027-01-25: Review
    """
  expected = """
    {search_prompt}
    January 2027 has 4 meetings.

    Budget Committee meets Mon 2027-01-11: Workshop
      Post by Fri 2027-01-08 (1 business day ahead)
      Skipped Mon 2027-01-11  meeting day
      Skipped Sun 2027-01-10  weekend
      Skipped Sat 2027-01-09  weekend
      Warning: this body's holidays for 2027 are not marked complete

    Budget Committee meets Tue 2027-01-19: Hearing
      Post by Fri 2027-01-15 (1 business day ahead)
      Skipped Tue 2027-01-19  meeting day
      Skipped Mon 2027-01-18  holiday: Martin Luther King Jr. Day
      Skipped Sun 2027-01-17  weekend
      Skipped Sat 2027-01-16  weekend
      Warning: this body's holidays for 2027 are not marked complete

    Budget Committee meets Tue 2027-01-19: Workshop
      Post by Fri 2027-01-15 (1 business day ahead)
      Skipped Tue 2027-01-19  meeting day
      Skipped Mon 2027-01-18  holiday: Martin Luther King Jr. Day
      Skipped Sun 2027-01-17  weekend
      Skipped Sat 2027-01-16  weekend
      Warning: this body's holidays for 2027 are not marked complete

    Budget Committee meets Mon 2027-01-25: Review
      Post by Fri 2027-01-22 (1 business day ahead)
      Skipped Mon 2027-01-25  meeting day
      Skipped Sun 2027-01-24  weekend
      Skipped Sat 2027-01-23  weekend
      Warning: this body's holidays for 2027 are not marked complete

    {search_prompt}

    """
  with_file(office, () => { expect session("2027-01\n") == expected })
}

test "a cancel goes by the day before the move" with scenarios {
  office = """
    body City Council
    notice 1
    holiday every third Monday of February: Presidents' Day
    holiday every second Monday of October: Columbus Day
    meeting every third Monday of February or next business day: Audit
    cancel 2027-02-15
    meeting every second Monday of October or next business day: Budget
    meeting every second Tuesday of October: Zoning
    cancel 2027-10-12
    complete 2027
    """
  expected = """
    {search_prompt}
    February 2027 has 0 meetings.

    {search_prompt}
    October 2027 has 1 meeting.

    City Council meets Tue 2027-10-12: Budget
      Post by Fri 2027-10-08 (1 business day ahead)
      Skipped Tue 2027-10-12  meeting day
      Skipped Mon 2027-10-11  holiday: Columbus Day
      Skipped Sun 2027-10-10  weekend
      Skipped Sat 2027-10-09  weekend

    {search_prompt}

    """
  with_file(office, () => { expect session("2027-02\n2027-10\n") == expected })
}

test "two meetings of one line that land on one day are both listed" with scenarios {
  office = """
    body School Board
    notice 1
    holiday 2027-03-11 Spring break
    holiday 2027-03-12 Spring break
    holiday 2027-03-15 Spring break
    holiday 2027-03-16 Spring break
    holiday 2027-03-17 Spring break
    meeting every Thursday or next business day from 2027-03-11 until 2027-03-18
    complete 2027
    """
  expected = """
    {search_prompt}
    March 2027 has 2 meetings.

    School Board meets Thu 2027-03-18
      Post by Wed 2027-03-10 (1 business day ahead)
      Skipped Thu 2027-03-18  meeting day
      Skipped Wed 2027-03-17  holiday: Spring break
      Skipped Tue 2027-03-16  holiday: Spring break
      Skipped Mon 2027-03-15  holiday: Spring break
      Skipped Sun 2027-03-14  weekend
      Skipped Sat 2027-03-13  weekend
      Skipped Fri 2027-03-12  holiday: Spring break
      Skipped Thu 2027-03-11  holiday: Spring break

    School Board meets Thu 2027-03-18
      Post by Wed 2027-03-10 (1 business day ahead)
      Skipped Thu 2027-03-18  meeting day
      Skipped Wed 2027-03-17  holiday: Spring break
      Skipped Tue 2027-03-16  holiday: Spring break
      Skipped Mon 2027-03-15  holiday: Spring break
      Skipped Sun 2027-03-14  weekend
      Skipped Sat 2027-03-13  weekend
      Skipped Fri 2027-03-12  holiday: Spring break
      Skipped Thu 2027-03-11  holiday: Spring break

    {search_prompt}

    """
  with_file(office, () => { expect session("2027-03\n") == expected })
}

test "every answer is what it would be if the recurring days were typed as dated lines" (
  council: RecurringBody,
  board: RecurringBody,
  month: time.Month,
  day: Day,
) with scenarios {
  (written, typed) = council.both_ways("Council")
  (written_below, typed_below) = board.both_ways("Board")
  var input = "2027-12\n2028-01\n2027-{month.zero_pad(2)}\n2028-{month.zero_pad(2)}\n"
  for name in ["council", "board"] {
    for asked in ["holidays 2027", "holidays 2028", "{day_date(day)}"] {
      input += "{name}\n1\n{asked}\n"
    }
  }

  (recurring, dated) = (written + written_below, typed + typed_below)
  files: [(Str, [u8]); 2] = [("county", recurring), ("typed", dated)]
  scenarios.run(main, autostart: false, files: files, () => {
    expect session(input) == run_command("typed", input: input).stdout
  })
}
