// These tests run the real main on a simulated machine.
import time
import server/scenarios { run_command }
import ./drawn_offices { Day, day_date }
import ./drawn_recurrences { RecurringBody }

pub const county = """
  body City Council
  notice 3
  holiday 2027-01-18 King Day
  meeting 2027-01-19 Budget hearing
  meeting 2027-02-01
  complete 2027

  body Water Board
  notice 3
  holiday 2027-01-15
  complete 2027

  body École Board of Trustees
  notice 1
  holiday 2027-01-01 New Year's Day
  meeting 2027-01-04
  complete 2027
  """

pub const search_prompt = "Type part of a body's name, a month (YYYY-MM) to check, or quit:"
pub const pick_prompt = "Pick a number, or search again:"

pub fn with_file(contents: Str, scene: fn()) {
  scenarios.run(main, autostart: false, files: [("county", contents)], scene)
}

// Types the lines, and returns all that's printed.
pub fn session(input: [u8]) -> Text {
  result = run_command("county", input: input)
  expect result.exit_code == 0 and result.stderr == ""
  result.stdout
}

// What's printed from a search that finds one body, up to the question about its date.
pub fn picking(name: Str) -> Text {
  "{search_prompt}\n  1. {name}\n{pick_prompt}\nMeeting date for {name} (YYYY-MM-DD):"
}

test "the clerk finds a body, picks it and gets its deadline" with scenarios {
  expected = """
    {picking("City Council")}
    City Council meets Tue 2027-01-19
      Post by Wed 2027-01-13 (3 business days ahead)
      Skipped Tue 2027-01-19  meeting day
      Skipped Mon 2027-01-18  holiday: King Day
      Skipped Sun 2027-01-17  weekend
      Skipped Sat 2027-01-16  weekend

    {search_prompt}

    """
  with_file(county, () => {
    expect session("cncl\n1\n2027-01-19\nquit\nwater\n") == expected
  })
}

const example_county: [u8] = embed "../examples/county.txt"

test "the example county gives the deadlines that README.md leads a newcomer to" with scenarios {
  with_file(example_county.utf8() else panic("the example is text"), () => {
    expect session("cncl\n1\n2027-01-19\n").contains("Post by Wed 2027-01-13 (3 business days")
    expect session("2027-02\n").lines().filter(line => line.contains("Post by")) == [
      "  Post by Mon 2027-02-08 (5 business days ahead)",
      "  Post by Wed 2027-02-10 (3 business days ahead)",
    ]
    expect not session("city\n1\n2027-01-19\n").contains("Warning")
    expect session("2027-01\n").contains("January 2027 has 4 meetings.")
    expect session("cncl\n1\nholidays 2027\n").contains("City Council has 16 holidays in 2027.")
    expect session("water\n1\n2027-11-29\n").contains("for 2027 are not marked complete")
  })
}

test "a title in quotes may have a date" with scenarios {
  with_file("body A\nnotice 1\nmeeting 2027-01-19 \"Approve minutes of 2027-01-05\"", () => {
    expect session("2027-01\n").contains("A meets Tue 2027-01-19: Approve minutes of 2027-01-05\n")
  })
}

test "a name in quotes is printed without them, and any other as it's written" with scenarios {
  office = """
    body Fire District 3
    notice 2
    holiday 2027-07-05 “4th of July (observed)”
    meeting 2027-07-06 "Approve minutes of 2027-06-01"
    meeting 2027-07-15 "Oak" and "Elm" rezoning
    meeting 2027-07-22 "Budget"
    meeting 2027-07-29 ""
    complete 2027
    """
  expected = """
    {search_prompt}
    July 2027 has 4 meetings.

    Fire District 3 meets Tue 2027-07-06: Approve minutes of 2027-06-01
      Post by Thu 2027-07-01 (2 business days ahead)
      Skipped Tue 2027-07-06  meeting day
      Skipped Mon 2027-07-05  holiday: 4th of July (observed)
      Skipped Sun 2027-07-04  weekend
      Skipped Sat 2027-07-03  weekend

    Fire District 3 meets Thu 2027-07-15: "Oak" and "Elm" rezoning
      Post by Tue 2027-07-13 (2 business days ahead)
      Skipped Thu 2027-07-15  meeting day

    Fire District 3 meets Thu 2027-07-22: Budget
      Post by Tue 2027-07-20 (2 business days ahead)
      Skipped Thu 2027-07-22  meeting day

    Fire District 3 meets Thu 2027-07-29
      Post by Tue 2027-07-27 (2 business days ahead)
      Skipped Thu 2027-07-29  meeting day

    {search_prompt}

    """
  with_file(office, () => { expect session("2027-07\n") == expected })
}

test "two files that each begin with a byte-order mark can be joined" with scenarios {
  first = "\u{feff}body City Council\nnotice 3\n"
  second = "\u{feff}# The second file.\n\u{feff}body Water Board\nnotice 2\ncomplete 2027\n"
  expected = """
    {picking("Water Board")}
    Water Board meets Tue 2027-03-16
      Post by Fri 2027-03-12 (2 business days ahead)
      Skipped Tue 2027-03-16  meeting day
      Skipped Sun 2027-03-14  weekend
      Skipped Sat 2027-03-13  weekend

    {search_prompt}

    """
  with_file(first + second, () => { expect session("water\n1\n2027-03-16\n") == expected })
}

test "a year's list has the holidays that a count skips, dated or recurring" with scenarios {
  office = """
    body Water Board
    notice 2
    holiday every January 1 observed from 2028-01-01: New Year's Day
    holiday every December 24: Christmas Eve
    holiday every December 25 observed: Christmas Day
    holiday every July 4 observed: "4th of July"
    holiday every last Monday of May
    holiday every February 29: Leap Day
    holiday 2027-03-12 Fair Day
    complete 2028
    """
  expected = """
    {picking("Water Board")}
    Water Board has 7 holidays in 2027.
      Fri 2027-03-12  Fair Day
      Mon 2027-05-31
      Sun 2027-07-04  4th of July
      Mon 2027-07-05  4th of July (observed)
      Fri 2027-12-24  Christmas Eve; Christmas Day (observed)
      Sat 2027-12-25  Christmas Day
      Fri 2027-12-31  New Year's Day (observed)
      Warning: this body's holidays for 2027 are not marked complete

    {picking("Water Board")}
    Water Board meets Tue 2028-01-04
      Post by Thu 2027-12-30 (2 business days ahead)
      Skipped Tue 2028-01-04  meeting day
      Skipped Sun 2028-01-02  weekend
      Skipped Sat 2028-01-01  holiday: New Year's Day
      Skipped Fri 2027-12-31  holiday: New Year's Day (observed)
      Warning: this body's holidays for 2027 are not marked complete

    {search_prompt}

    """
  with_file(office, () => {
    expect session("water\n1\nholidays 2027\nwater\n1\n2028-01-04\n") == expected
  })
}

test "a name may say observed if it's in quotes, or its line couldn't add a day by it"
    with scenarios {
  office = """
    body City Council
    notice 3
    holiday every December 25: "Christmas Day observed"
    holiday every July 4 observed: Observed Fourth
    holiday every last Monday of May: Memorial Day (observed)
    holiday 2027-06-18 Juneteenth (observed)
    meeting every December 28: Budget hearing, observed by the auditor
    complete 2027
    """
  expected = """
    {picking("City Council")}
    City Council has 5 holidays in 2027.
      Mon 2027-05-31  Memorial Day (observed)
      Fri 2027-06-18  Juneteenth (observed)
      Sun 2027-07-04  Observed Fourth
      Mon 2027-07-05  Observed Fourth (observed)
      Sat 2027-12-25  Christmas Day observed

    {search_prompt}
    December 2027 has 1 meeting.

    City Council meets Tue 2027-12-28: Budget hearing, observed by the auditor
      Post by Thu 2027-12-23 (3 business days ahead)
      Skipped Tue 2027-12-28  meeting day
      Skipped Sun 2027-12-26  weekend
      Skipped Sat 2027-12-25  holiday: Christmas Day observed

    {search_prompt}

    """
  with_file(office, () => {
    expect session("city\n1\nholidays 2027\n2027-12\n") == expected
  })
}

test "a year's list needs exactly four digits, or it gets the complaint about a date"
    with scenarios {
  year = each("", " 27", " 02027", " +027", " 20x7", " 2027 2028", " 2027-01", "2027")
  with_file(county, () => {
    expect session("city\n1\nholidays{year}\n holidays  2027\r\n")
      == session("city\n1\nsoon\nholidays 2027\n")
  })
}

test "a year's list is only given where a date is asked for" with scenarios {
  with_file(county, () => {
    expect session("holidays 2027\n") == session("zoo\n")
    expect session("city\nholidays 2027\n") == session("city\nzoo\n")
  })
}

test "every answer is what it would be if the recurring days were typed as dated lines" (
  council: RecurringBody,
  board: RecurringBody,
  month: time.Month,
  day: Day,
) with scenarios {
  (written, typed) = council.both_ways("Council")
  (written_below, typed_below) = board.both_ways("Board")
  var input = "2027-12\n2028-01\n2027-{month.zero_pad(2)}\n2028-{month.zero_pad(2)}\n"
  for name in ["council", "board"] {
    for asked in ["holidays 2027", "holidays 2028", "{day_date(day)}"] {
      input += "{name}\n1\n{asked}\n"
    }
  }

  (recurring, dated) = (written + written_below, typed + typed_below)
  files: [(Str, [u8]); 2] = [("county", recurring), ("typed", dated)]
  scenarios.run(main, autostart: false, files: files, () => {
    expect session(input) == run_command("typed", input: input).stdout
  })
}
