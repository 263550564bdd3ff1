// Meetings whose line says `or next business day`.
import server/scenarios
import ../main { picking, search_prompt, session, with_file }

test "a line that says so is moved for its own body's holiday, and a typed date never is"
    with scenarios {
  office = """
    body City Council
    notice 3
    meeting every first Monday of the month or next business day: Regular session
    meeting every first Monday of September: Picnic
    holiday every first Monday of September: Labor Day
    complete 2027
    body Water Board
    notice 2
    meeting every first Monday of the month or next business day
    complete 2027
    """
  expected = """
    {search_prompt}
    September 2027 has 3 meetings.

    City Council meets Tue 2027-09-07: Regular session
      Post by Wed 2027-09-01 (3 business days ahead)
      Skipped Tue 2027-09-07  meeting day
      Skipped Mon 2027-09-06  holiday: Labor Day
      Skipped Sun 2027-09-05  weekend
      Skipped Sat 2027-09-04  weekend

    City Council meets Mon 2027-09-06: Picnic
      Post by Wed 2027-09-01 (3 business days ahead)
      Skipped Mon 2027-09-06  meeting day
      Skipped Sun 2027-09-05  weekend
      Skipped Sat 2027-09-04  weekend

    Water Board meets Mon 2027-09-06
      Post by Thu 2027-09-02 (2 business days ahead)
      Skipped Mon 2027-09-06  meeting day
      Skipped Sun 2027-09-05  weekend
      Skipped Sat 2027-09-04  weekend

    Warning: check 2027-10 too, as its first notice is due by Wed 2027-09-29

    {search_prompt}
    October 2027 has 2 meetings.

    City Council meets Mon 2027-10-04: Regular session
      Post by Wed 2027-09-29 (3 business days ahead)
      Skipped Mon 2027-10-04  meeting day
      Skipped Sun 2027-10-03  weekend
      Skipped Sat 2027-10-02  weekend

    Water Board meets Mon 2027-10-04
      Post by Thu 2027-09-30 (2 business days ahead)
      Skipped Mon 2027-10-04  meeting day
      Skipped Sun 2027-10-03  weekend
      Skipped Sat 2027-10-02  weekend

    Warning: check 2027-11 too, as its first notice is due by Wed 2027-10-27

    {picking("City Council")}
    City Council meets Mon 2027-09-06
      Post by Wed 2027-09-01 (3 business days ahead)
      Skipped Mon 2027-09-06  meeting day
      Skipped Sun 2027-09-05  weekend
      Skipped Sat 2027-09-04  weekend

    {search_prompt}

    """
  with_file(office, () => {
    expect session("2027-09\n2027-10\ncity\n1\n2027-09-06\n") == expected
  })
}

test "a meeting is moved past weekends and every kind of holiday" with scenarios {
  office = """
    body Park Board
    notice 2
    holiday every July 4 observed: Independence Day
    holiday every fourth Thursday of November: Thanksgiving Day
    holiday every day after fourth Thursday of November
    holiday 2027-11-29 Furlough
    meeting every July 3 or next business day: Annual meeting
    meeting every fourth Thursday of November or next business day
    complete 2027
    """
  expected = """
    {search_prompt}
    July 2027 has 1 meeting.

    Park Board meets Tue 2027-07-06: Annual meeting
      Post by Thu 2027-07-01 (2 business days ahead)
      Skipped Tue 2027-07-06  meeting day
      Skipped Mon 2027-07-05  holiday: Independence Day (observed)
      Skipped Sun 2027-07-04  holiday: Independence Day
      Skipped Sat 2027-07-03  weekend

    {search_prompt}
    November 2027 has 1 meeting.

    Park Board meets Tue 2027-11-30
      Post by Tue 2027-11-23 (2 business days ahead)
      Skipped Tue 2027-11-30  meeting day
      Skipped Mon 2027-11-29  holiday: Furlough
      Skipped Sun 2027-11-28  weekend
      Skipped Sat 2027-11-27  weekend
      Skipped Fri 2027-11-26  holiday
      Skipped Thu 2027-11-25  holiday: Thanksgiving Day

    {search_prompt}

    """
  with_file(office, () => { expect session("2027-07\n2027-11\n") == expected })
}

test "from and until go by the day before the move, and a tie keeps the line's place"
    with scenarios {
  office = """
    body Budget Committee
    notice 1
    holiday every third Monday of January: Martin Luther King Jr. Day
    meeting 2027-01-19 Hearing
    meeting every Monday or next business day from 2027-01-11 until 2027-01-18: Workshop
    meeting every Monday or next business day from 2027-01-19 until 2027-01-25: Review
    """
  expected = """
    {search_prompt}
    January 2027 has 4 meetings.

    Budget Committee meets Mon 2027-01-11: Workshop
      Post by Fri 2027-01-08 (1 business day ahead)
      Skipped Mon 2027-01-11  meeting day
      Skipped Sun 2027-01-10  weekend
      Skipped Sat 2027-01-09  weekend
      Warning: this body's holidays for 2027 are not marked complete

    Budget Committee meets Tue 2027-01-19: Hearing
      Post by Fri 2027-01-15 (1 business day ahead)
      Skipped Tue 2027-01-19  meeting day
      Skipped Mon 2027-01-18  holiday: Martin Luther King Jr. Day
      Skipped Sun 2027-01-17  weekend
      Skipped Sat 2027-01-16  weekend
      Warning: this body's holidays for 2027 are not marked complete

    Budget Committee meets Tue 2027-01-19: Workshop
      Post by Fri 2027-01-15 (1 business day ahead)
      Skipped Tue 2027-01-19  meeting day
      Skipped Mon 2027-01-18  holiday: Martin Luther King Jr. Day
      Skipped Sun 2027-01-17  weekend
      Skipped Sat 2027-01-16  weekend
      Warning: this body's holidays for 2027 are not marked complete

    Budget Committee meets Mon 2027-01-25: Review
      Post by Fri 2027-01-22 (1 business day ahead)
      Skipped Mon 2027-01-25  meeting day
      Skipped Sun 2027-01-24  weekend
      Skipped Sat 2027-01-23  weekend
      Warning: this body's holidays for 2027 are not marked complete

    {search_prompt}

    """
  with_file(office, () => { expect session("2027-01\n") == expected })
}

test "a cancel goes by the day before the move" with scenarios {
  office = """
    body City Council
    notice 1
    holiday every third Monday of February: Presidents' Day
    holiday every second Monday of October: Columbus Day
    meeting every third Monday of February or next business day: Audit
    cancel 2027-02-15
    meeting every second Monday of October or next business day: Budget
    meeting every second Tuesday of October: Zoning
    cancel 2027-10-12
    complete 2027
    """
  expected = """
    {search_prompt}
    February 2027 has 0 meetings.

    {search_prompt}
    October 2027 has 1 meeting.

    City Council meets Tue 2027-10-12: Budget
      Post by Fri 2027-10-08 (1 business day ahead)
      Skipped Tue 2027-10-12  meeting day
      Skipped Mon 2027-10-11  holiday: Columbus Day
      Skipped Sun 2027-10-10  weekend
      Skipped Sat 2027-10-09  weekend

    {search_prompt}

    """
  with_file(office, () => { expect session("2027-02\n2027-10\n") == expected })
}

test "two meetings of one line that land on one day are both listed" with scenarios {
  office = """
    body School Board
    notice 1
    holiday 2027-03-11 Spring break
    holiday 2027-03-12 Spring break
    holiday 2027-03-15 Spring break
    holiday 2027-03-16 Spring break
    holiday 2027-03-17 Spring break
    meeting every Thursday or next business day from 2027-03-11 until 2027-03-18
    complete 2027
    """
  expected = """
    {search_prompt}
    March 2027 has 2 meetings.

    School Board meets Thu 2027-03-18
      Post by Wed 2027-03-10 (1 business day ahead)
      Skipped Thu 2027-03-18  meeting day
      Skipped Wed 2027-03-17  holiday: Spring break
      Skipped Tue 2027-03-16  holiday: Spring break
      Skipped Mon 2027-03-15  holiday: Spring break
      Skipped Sun 2027-03-14  weekend
      Skipped Sat 2027-03-13  weekend
      Skipped Fri 2027-03-12  holiday: Spring break
      Skipped Thu 2027-03-11  holiday: Spring break

    School Board meets Thu 2027-03-18
      Post by Wed 2027-03-10 (1 business day ahead)
      Skipped Thu 2027-03-18  meeting day
      Skipped Wed 2027-03-17  holiday: Spring break
      Skipped Tue 2027-03-16  holiday: Spring break
      Skipped Mon 2027-03-15  holiday: Spring break
      Skipped Sun 2027-03-14  weekend
      Skipped Sat 2027-03-13  weekend
      Skipped Fri 2027-03-12  holiday: Spring break
      Skipped Thu 2027-03-11  holiday: Spring break

    {search_prompt}

    """
  with_file(office, () => { expect session("2027-03\n") == expected })
}

test "a meeting that's moved into a new year is warned of, and listed there" with scenarios {
  office = """
    body Finance Committee
    notice 2
    holiday every January 1 observed: New Year's Day
    meeting every last Friday of the month or next business day: Audit
    complete 2027
    """
  expected = """
    {search_prompt}
    December 2027 has 0 meetings.

    Warning: check 2028-01 too, as its first notice is due by Wed 2027-12-29

    {search_prompt}
    January 2028 has 2 meetings.

    Finance Committee meets Mon 2028-01-03: Audit
      Post by Wed 2027-12-29 (2 business days ahead)
      Skipped Mon 2028-01-03  meeting day
      Skipped Sun 2028-01-02  weekend
      Skipped Sat 2028-01-01  holiday: New Year's Day
      Skipped Fri 2027-12-31  holiday: New Year's Day (observed)
      Warning: this body's holidays for 2028 are not marked complete

    Finance Committee meets Fri 2028-01-28: Audit
      Post by Wed 2028-01-26 (2 business days ahead)
      Skipped Fri 2028-01-28  meeting day
      Warning: this body's holidays for 2028 are not marked complete

    {search_prompt}

    """
  with_file(office, () => { expect session("2027-12\n2028-01\n") == expected })
}

test "a meeting stays on the calendar's last day, though that's a holiday" with scenarios {
  office = """
    body Last Board
    notice 1
    holiday every January 1 observed: New Year's Day
    holiday 9999-12-31 Closed
    meeting every last Friday of December or next business day
    complete 9999
    """
  expected = """
    {search_prompt}
    December 9999 has 1 meeting.

    Last Board meets Fri 9999-12-31
      Post by Thu 9999-12-30 (1 business day ahead)
      Skipped Fri 9999-12-31  meeting day

    {picking("Last Board")}
    Last Board has 2 holidays in 9999.
      Fri 9999-01-01  New Year's Day
      Fri 9999-12-31  Closed

    {search_prompt}

    """
  with_file(office, () => {
    expect session("9999-12\nlast\n1\nholidays 9999\n") == expected
  })
}
