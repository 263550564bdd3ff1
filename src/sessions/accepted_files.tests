// Ways of writing a file that are accepted, and how its names are then printed.
import server/scenarios
import ../main { picking, search_prompt, session, with_file }

test "a title in quotes may have a date" with scenarios {
  with_file("body A\nnotice 1\nmeeting 2027-01-19 \"Approve minutes of 2027-01-05\"", () => {
    expect session("2027-01\n").contains("A meets Tue 2027-01-19: Approve minutes of 2027-01-05\n")
  })
}

test "a name in quotes is printed without them, and any other as it's written" with scenarios {
  office = """
    body Fire District 3
    notice 2
    holiday 2027-07-05 “4th of July (observed)”
    meeting 2027-07-06 "Approve minutes of 2027-06-01"
    meeting 2027-07-15 "Oak" and "Elm" rezoning
    meeting 2027-07-22 "Budget"
    meeting 2027-07-29 ""
    complete 2027
    """
  expected = """
    {search_prompt}
    July 2027 has 4 meetings.

    Fire District 3 meets Tue 2027-07-06: Approve minutes of 2027-06-01
      Post by Thu 2027-07-01 (2 business days ahead)
      Skipped Tue 2027-07-06  meeting day
      Skipped Mon 2027-07-05  holiday: 4th of July (observed)
      Skipped Sun 2027-07-04  weekend
      Skipped Sat 2027-07-03  weekend

    Fire District 3 meets Thu 2027-07-15: "Oak" and "Elm" rezoning
      Post by Tue 2027-07-13 (2 business days ahead)
      Skipped Thu 2027-07-15  meeting day

    Fire District 3 meets Thu 2027-07-22: Budget
      Post by Tue 2027-07-20 (2 business days ahead)
      Skipped Thu 2027-07-22  meeting day

    Fire District 3 meets Thu 2027-07-29
      Post by Tue 2027-07-27 (2 business days ahead)
      Skipped Thu 2027-07-29  meeting day

    {search_prompt}

    """
  with_file(office, () => { expect session("2027-07\n") == expected })
}

test "a name may say observed if it's in quotes, or its line couldn't add a day by it"
    with scenarios {
  office = """
    body City Council
    notice 3
    holiday every December 25: "Christmas Day observed"
    holiday every July 4 observed: Observed Fourth
    holiday every last Monday of May: Memorial Day (observed)
    holiday 2027-06-18 Juneteenth (observed)
    meeting every December 28: Budget hearing, observed by the auditor
    complete 2027
    """
  expected = """
    {picking("City Council")}
    City Council has 5 holidays in 2027.
      Mon 2027-05-31  Memorial Day (observed)
      Fri 2027-06-18  Juneteenth (observed)
      Sun 2027-07-04  Observed Fourth
      Mon 2027-07-05  Observed Fourth (observed)
      Sat 2027-12-25  Christmas Day observed

    {search_prompt}
    December 2027 has 1 meeting.

    City Council meets Tue 2027-12-28: Budget hearing, observed by the auditor
      Post by Thu 2027-12-23 (3 business days ahead)
      Skipped Tue 2027-12-28  meeting day
      Skipped Sun 2027-12-26  weekend
      Skipped Sat 2027-12-25  holiday: Christmas Day observed

    {search_prompt}

    """
  with_file(office, () => {
    expect session("city\n1\nholidays 2027\n2027-12\n") == expected
  })
}

test "two files that each begin with a byte-order mark can be joined" with scenarios {
  first = "\u{feff}body City Council\nnotice 3\n"
  second = "\u{feff}# The second file.\n\u{feff}body Water Board\nnotice 2\ncomplete 2027\n"
  expected = """
    {picking("Water Board")}
    Water Board meets Tue 2027-03-16
      Post by Fri 2027-03-12 (2 business days ahead)
      Skipped Tue 2027-03-16  meeting day
      Skipped Sun 2027-03-14  weekend
      Skipped Sat 2027-03-13  weekend

    {search_prompt}

    """
  with_file(first + second, () => { expect session("water\n1\n2027-03-16\n") == expected })
}

test "a tab or a run of spaces in a name is printed as one space, even in quotes" with scenarios {
  office = "# The county\r\nbody\tCity   Council \r\n\r\n  notice  2\r\n"
    + "holiday 2027-03-15 County\tDay\r\n"
    + "meeting 2027-03-16 \"Room  101\"\r\n".repeat(2)
    + "complete 2027"
  expected = """
    {search_prompt}
    March 2027 has 2 meetings.

    City Council meets Tue 2027-03-16: Room 101
      Post by Thu 2027-03-11 (2 business days ahead)
      Skipped Tue 2027-03-16  meeting day
      Skipped Mon 2027-03-15  holiday: County Day
      Skipped Sun 2027-03-14  weekend
      Skipped Sat 2027-03-13  weekend

    City Council meets Tue 2027-03-16: Room 101
      Post by Thu 2027-03-11 (2 business days ahead)
      Skipped Tue 2027-03-16  meeting day
      Skipped Mon 2027-03-15  holiday: County Day
      Skipped Sun 2027-03-14  weekend
      Skipped Sat 2027-03-13  weekend

    {search_prompt}

    """
  with_file(office, () => { expect session("2027-03\n") == expected })
}
