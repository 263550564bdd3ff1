// A month's check, with dated, recurring and cancelled meetings.
import server/scenarios
import ../main { county, picking, search_prompt, session, with_file }

test "a month lists its meetings, with the earliest deadline first" with scenarios {
  expected = """
    {search_prompt}
    January 2027 has 2 meetings.

    École Board of Trustees meets Mon 2027-01-04
      Post by Thu 2026-12-31 (1 business day ahead)
      Skipped Mon 2027-01-04  meeting day
      Skipped Sun 2027-01-03  weekend
      Skipped Sat 2027-01-02  weekend
      Skipped Fri 2027-01-01  holiday: New Year's Day
      Warning: this body's holidays for 2026 are not marked complete

    City Council meets Tue 2027-01-19: Budget hearing
      Post by Wed 2027-01-13 (3 business days ahead)
      Skipped Tue 2027-01-19  meeting day
      Skipped Mon 2027-01-18  holiday: King Day
      Skipped Sun 2027-01-17  weekend
      Skipped Sat 2027-01-16  weekend

    Warning: check 2027-02 too, as its first notice is due by Wed 2027-01-27

    {search_prompt}

    """
  with_file(county, () => {
    expect session("2027-01\n") == expected
    expect session("board\n2027-02\n").contains("February 2027 has 1 meeting.\n")
    expect session("2028-01\n").ends_with("January 2028 has 0 meetings.\n\n{search_prompt}\n")
  })
}

test "a month is checked with recurring holidays and meetings" with scenarios {
  office = """
    body City Council
    notice 3
    holiday every fourth Thursday of November: Thanksgiving Day
    holiday every day after fourth Thursday of November: Day after Thanksgiving
    meeting every first Tuesday of the month: Regular session
    complete 2030
    body Water Board
    notice 3
    meeting every first Tuesday of December
    """
  expected = """
    {search_prompt}
    December 2030 has 2 meetings.

    City Council meets Tue 2030-12-03: Regular session
      Post by Tue 2030-11-26 (3 business days ahead)
      Skipped Tue 2030-12-03  meeting day
      Skipped Sun 2030-12-01  weekend
      Skipped Sat 2030-11-30  weekend
      Skipped Fri 2030-11-29  holiday: Day after Thanksgiving
      Skipped Thu 2030-11-28  holiday: Thanksgiving Day

    Water Board meets Tue 2030-12-03
      Post by Thu 2030-11-28 (3 business days ahead)
      Skipped Tue 2030-12-03  meeting day
      Skipped Sun 2030-12-01  weekend
      Skipped Sat 2030-11-30  weekend
      Warning: this body's holidays for 2030 are not marked complete

    {search_prompt}

    """
  with_file(office, () => { expect session("2030-12\n") == expected })
}

test "a cancelled meeting is left out, and a dated one on that day stays" with scenarios {
  office = """
    body Budget Committee
    notice 2
    cancel 2027-03-15
    meeting 2027-03-22 Hearing
    meeting every Monday from 2027-03-08 until 2027-03-22: Workshop
    meeting 2027-03-15 Special session
    holiday every Friday: Offices closed
    holiday every second Monday of March: County Day
    complete 2027
    """
  expected = """
    {search_prompt}
    March 2027 has 4 meetings.

    Budget Committee meets Mon 2027-03-08: Workshop
      Post by Wed 2027-03-03 (2 business days ahead)
      Skipped Mon 2027-03-08  meeting day
      Skipped Sun 2027-03-07  weekend
      Skipped Sat 2027-03-06  weekend
      Skipped Fri 2027-03-05  holiday: Offices closed

    Budget Committee meets Mon 2027-03-15: Special session
      Post by Wed 2027-03-10 (2 business days ahead)
      Skipped Mon 2027-03-15  meeting day
      Skipped Sun 2027-03-14  weekend
      Skipped Sat 2027-03-13  weekend
      Skipped Fri 2027-03-12  holiday: Offices closed

    Budget Committee meets Mon 2027-03-22: Hearing
      Post by Wed 2027-03-17 (2 business days ahead)
      Skipped Mon 2027-03-22  meeting day
      Skipped Sun 2027-03-21  weekend
      Skipped Sat 2027-03-20  weekend
      Skipped Fri 2027-03-19  holiday: Offices closed

    Budget Committee meets Mon 2027-03-22: Workshop
      Post by Wed 2027-03-17 (2 business days ahead)
      Skipped Mon 2027-03-22  meeting day
      Skipped Sun 2027-03-21  weekend
      Skipped Sat 2027-03-20  weekend
      Skipped Fri 2027-03-19  holiday: Offices closed

    {search_prompt}
    April 2027 has 0 meetings.

    {search_prompt}

    """
  with_file(office, () => { expect session("2027-03\n2027-04\n") == expected })
}

test "a month may have no meetings or two from one line, and a year one holiday or none"
    with scenarios {
  office = """
    body Park Board
    notice 1
    holiday every February 29 until 2028-02-29: Leap Day
    meeting every day after last Sunday of the month
    complete 2028
    """
  expected = """
    {search_prompt}
    October 2027 has 0 meetings.

    Warning: check 2027-11 too, as its first notice is due by Fri 2027-10-29

    {search_prompt}
    November 2027 has 2 meetings.

    Park Board meets Mon 2027-11-01
      Post by Fri 2027-10-29 (1 business day ahead)
      Skipped Mon 2027-11-01  meeting day
      Skipped Sun 2027-10-31  weekend
      Skipped Sat 2027-10-30  weekend
      Warning: this body's holidays for 2027 are not marked complete

    Park Board meets Mon 2027-11-29
      Post by Fri 2027-11-26 (1 business day ahead)
      Skipped Mon 2027-11-29  meeting day
      Skipped Sun 2027-11-28  weekend
      Skipped Sat 2027-11-27  weekend
      Warning: this body's holidays for 2027 are not marked complete

    {picking("Park Board")}
    Park Board has 1 holiday in 2028.
      Tue 2028-02-29  Leap Day

    {picking("Park Board")}
    Park Board has 0 holidays in 2032.
      Warning: this body's holidays for 2032 are not marked complete

    {search_prompt}

    """
  with_file(office, () => {
    expect session("2027-10\n2027-11\npark\n1\nholidays 2028\npark\n1\nholidays 2032\n") == expected
  })
}

test "a meeting with no deadline is listed first, and the month before isn't warned"
    with scenarios {
  office = """
    body Water Board
    notice 2
    meeting 2027-03-04
    complete 2027
    body Slow Board
    notice 600000
    meeting 2027-03-16
    """
  expected = """
    {search_prompt}
    February 2027 has 0 meetings.

    {search_prompt}
    March 2027 has 2 meetings.

    Slow Board meets Tue 2027-03-16
      No deadline: the calendar begins less than 600,000 business days before it

    Water Board meets Thu 2027-03-04
      Post by Tue 2027-03-02 (2 business days ahead)
      Skipped Thu 2027-03-04  meeting day

    {search_prompt}

    """
  with_file(office, () => { expect session("2027-02\n2027-03\n") == expected })
}
