// The two warnings: of a year that isn't marked complete, and of the next month's notices.
import server/scenarios
import ../main { county, picking, search_prompt, session, with_file }

fn warned_years(meeting: Str) -> List<Text> {
  output = session("city\n1\n{meeting}\n")
  output.lines().filter(line => line.contains("Warning")).map(line => copy line.words().list()[5])
}

fn next_month_warnings(month: Str) -> List<Text> {
  session("{month}\n").lines().filter(line => line.starts_with("Warning")).map(line => copy line)
}

test "a count through a year that isn't marked complete comes with a warning" with scenarios {
  with_file(county, () => {
    expect warned_years("2027-06-15").is_empty()
    expect warned_years("2027-12-31").is_empty()
    expect warned_years("2028-01-01") == ["2028"]
    expect warned_years("2028-01-04") == ["2028"]
    expect warned_years("2027-01-04") == ["2026"]
    expect warned_years("2030-01-02") == ["2029", "2030"]
  })
}

test "a year with only its first holiday entered still comes with a warning" with scenarios {
  expected = """
    {picking("Water Board")}
    Water Board meets Mon 2027-11-29
      Post by Thu 2027-11-25 (2 business days ahead)
      Skipped Mon 2027-11-29  meeting day
      Skipped Sun 2027-11-28  weekend
      Skipped Sat 2027-11-27  weekend
      Warning: this body's holidays for 2027 are not marked complete

    {search_prompt}

    """
  with_file("body Water Board\nnotice 2\nholiday 2027-01-01 New Year's Day\n", () => {
    expect session("water\n1\n2027-11-29\n") == expected
  })
}

test "each body is warned of its own unmarked years, with or without holidays" with scenarios {
  office = """
    body City Council
    complete 2027
    notice 3
    holiday 2027-12-31 New Year's Day (observed)
    holiday 2028-01-17 Martin Luther King Jr. Day
    meeting 2028-01-04
    meeting 2028-01-01
    body Water Board
    notice 2
    meeting 2028-01-04
    body Library Board
    notice 2
    complete 2028
    complete 2027
    complete 2028
    meeting 2028-01-04
    """
  expected = """
    {search_prompt}
    January 2028 has 4 meetings.

    City Council meets Sat 2028-01-01
      Post by Tue 2027-12-28 (3 business days ahead)
      Skipped Sat 2028-01-01  meeting day
      Skipped Fri 2027-12-31  holiday: New Year's Day (observed)
      Warning: this body's holidays for 2028 are not marked complete

    City Council meets Tue 2028-01-04
      Post by Wed 2027-12-29 (3 business days ahead)
      Skipped Tue 2028-01-04  meeting day
      Skipped Sun 2028-01-02  weekend
      Skipped Sat 2028-01-01  weekend
      Skipped Fri 2027-12-31  holiday: New Year's Day (observed)
      Warning: this body's holidays for 2028 are not marked complete

    Water Board meets Tue 2028-01-04
      Post by Fri 2027-12-31 (2 business days ahead)
      Skipped Tue 2028-01-04  meeting day
      Skipped Sun 2028-01-02  weekend
      Skipped Sat 2028-01-01  weekend
      Warning: this body's holidays for 2027 are not marked complete
      Warning: this body's holidays for 2028 are not marked complete

    Library Board meets Tue 2028-01-04
      Post by Fri 2027-12-31 (2 business days ahead)
      Skipped Tue 2028-01-04  meeting day
      Skipped Sun 2028-01-02  weekend
      Skipped Sat 2028-01-01  weekend

    {search_prompt}

    """
  with_file(office, () => { expect session("2028-01\n") == expected })
}

test "a meeting on January 1 is warned of its own year, whether it's listed or typed"
    with scenarios {
  office = """
    body City Council
    notice 3
    meeting every first Monday of the month or next business day
    complete 2028
    body Water Board
    notice 2
    meeting 2029-01-01
    complete 2028
    complete 2029
    """
  expected = """
    {search_prompt}
    January 2029 has 2 meetings.

    City Council meets Mon 2029-01-01
      Post by Wed 2028-12-27 (3 business days ahead)
      Skipped Mon 2029-01-01  meeting day
      Skipped Sun 2028-12-31  weekend
      Skipped Sat 2028-12-30  weekend
      Warning: this body's holidays for 2029 are not marked complete

    Water Board meets Mon 2029-01-01
      Post by Thu 2028-12-28 (2 business days ahead)
      Skipped Mon 2029-01-01  meeting day
      Skipped Sun 2028-12-31  weekend
      Skipped Sat 2028-12-30  weekend

    Warning: check 2029-02 too, as its first notice is due by Wed 2029-01-31

    {picking("City Council")}
    City Council meets Mon 2029-01-01
      Post by Wed 2028-12-27 (3 business days ahead)
      Skipped Mon 2029-01-01  meeting day
      Skipped Sun 2028-12-31  weekend
      Skipped Sat 2028-12-30  weekend
      Warning: this body's holidays for 2029 are not marked complete

    {search_prompt}

    """
  with_file(office, () => { expect session("2029-01\ncity\n1\n2029-01-01\n") == expected })
}

test "a month warns of the next one if a notice for that is due before it begins" with scenarios {
  office = """
    body Water Board
    notice 3
    meeting 2027-03-02
    meeting 2027-04-06
    meeting 2027-05-05
    complete 2027
    body Planning Commission
    notice 5
    meeting 2027-03-02
    meeting 2027-03-16
    complete 2027
    """
  expected = """
    {search_prompt}
    February 2027 has 0 meetings.

    Warning: check 2027-03 too, as its first notice is due by Tue 2027-02-23

    {search_prompt}
    March 2027 has 3 meetings.

    Planning Commission meets Tue 2027-03-02
      Post by Tue 2027-02-23 (5 business days ahead)
      Skipped Tue 2027-03-02  meeting day
      Skipped Sun 2027-02-28  weekend
      Skipped Sat 2027-02-27  weekend

    Water Board meets Tue 2027-03-02
      Post by Thu 2027-02-25 (3 business days ahead)
      Skipped Tue 2027-03-02  meeting day
      Skipped Sun 2027-02-28  weekend
      Skipped Sat 2027-02-27  weekend

    Planning Commission meets Tue 2027-03-16
      Post by Tue 2027-03-09 (5 business days ahead)
      Skipped Tue 2027-03-16  meeting day
      Skipped Sun 2027-03-14  weekend
      Skipped Sat 2027-03-13  weekend

    {search_prompt}
    April 2027 has 1 meeting.

    Water Board meets Tue 2027-04-06
      Post by Thu 2027-04-01 (3 business days ahead)
      Skipped Tue 2027-04-06  meeting day
      Skipped Sun 2027-04-04  weekend
      Skipped Sat 2027-04-03  weekend

    Warning: check 2027-05 too, as its first notice is due by Fri 2027-04-30

    {search_prompt}

    """
  with_file(office, () => { expect session("2027-02\n2027-03\n2027-04\n") == expected })
}

test "the next month's warning goes by its meetings as they're moved and cancelled" with scenarios {
  office = """
    body City Council
    notice 1
    holiday every January 1 observed: New Year's Day
    meeting every first Monday of the month or next business day
    cancel 2027-11-01
    complete 2027
    """
  expected = """
    {search_prompt}
    October 2027 has 1 meeting.

    City Council meets Mon 2027-10-04
      Post by Fri 2027-10-01 (1 business day ahead)
      Skipped Mon 2027-10-04  meeting day
      Skipped Sun 2027-10-03  weekend
      Skipped Sat 2027-10-02  weekend

    {search_prompt}
    December 2027 has 1 meeting.

    City Council meets Mon 2027-12-06
      Post by Fri 2027-12-03 (1 business day ahead)
      Skipped Mon 2027-12-06  meeting day
      Skipped Sun 2027-12-05  weekend
      Skipped Sat 2027-12-04  weekend

    Warning: check 2028-01 too, as its first notice is due by Thu 2027-12-30

    {search_prompt}

    """
  with_file(office, () => { expect session("2027-10\n2027-12\n") == expected })
}

test "the next month's warning may give a day before this month, but looks no further ahead"
    with scenarios {
  with_file("body Council\nnotice 30\nmeeting 2027-03-02", () => {
    expect next_month_warnings("2027-01").is_empty()
    expect next_month_warnings("2027-02")
      == ["Warning: check 2027-03 too, as its first notice is due by Tue 2027-01-19"]
  })
}

test "a meeting with no deadline gives no warning and hides none, and 9999-12 has no next month"
    with scenarios {
  office = """
    body Council
    notice 30
    meeting 0000-02-01
    meeting 0000-02-15
    body Board
    notice 100
    meeting 0000-03-01
    meeting every December 1 from 9999-01-01
    meeting every January 1
    """
  with_file(office, () => {
    expect next_month_warnings("0000-01")
      == ["Warning: check 0000-02 too, as its first notice is due by Tue 0000-01-04"]
    expect next_month_warnings("0000-02").is_empty()
    expect next_month_warnings("9999-11")
      == ["Warning: check 9999-12 too, as its first notice is due by Wed 9999-07-14"]
    expect next_month_warnings("9999-12").is_empty()
  })
}
